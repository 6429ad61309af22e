// Reads one hunk of a unified diff, and finds the old lines that its edits touch.

// The lines from `first` to `last`, counted from 1.
pub data Span { first: Int, last: Int } where 1 <= first <= last

// `start` is the number of the hunk's first old line, or of the one after it if it has none.
pub data Header { start: Int, old_count: Int, new_count: Int }
  where start >= 1, new_count >= 0, 0 <= old_count <= Int.max_value() - start

// What a line of a hunk is.
pub type Mark = context | removed | added

// Reads `@@ -START,COUNT +START,COUNT @@`, which anything may follow.
pub fn read_header(line: [u8]) -> Header? {
  (old_range, rest) = (try line.strip_prefix("@@ -")).cut_bytes(" +")
  (new_range, heading) = (try rest).cut_bytes(" @@")
  if heading is none { return none }
  (number, old_count) = try read_range(old_range)
  (_, new_count) = try read_range(new_range)

  // A range with no lines has the number of the line before it.
  start = if old_count == 0 { try number.checked_add(1) } else { number }
  if start < 1 or old_count > Int.max_value() - start { return none }
  Header { start, old_count, new_count }
}

// A count that's left out is 1.
fn read_range(text: [u8]) -> (Int, Int)? {
  (start, count) = text.cut(',')
  (try start.parse_digits(10), if count is some(digits) { try digits.parse_digits(10) } else { 1 })
}

// Reads the lines from `at` until the header's counts are met, and moves `at` past them. Returns
// none if they can't be met.
pub fn read_body(header: Header, lines: [[u8]], edit at: Size) -> List<Mark>? {
  claim if result is some(marks) {
    marks.count(mark => mark is not :added) == header.old_count
      and marks.count(mark => mark is not :removed) == header.new_count
  }

  var marks = List<Mark>(), old_left = header.old_count, new_left = header.new_count
  while old_left > 0 or new_left > 0 {
    invariant old_left >= 0
      and marks.count(mark => mark is not :added) + old_left == header.old_count
    invariant new_left >= 0
      and marks.count(mark => mark is not :removed) + new_left == header.new_count

    line = try lines.get(at)
    at += 1
    mark: Mark = match line.first() {
      none | some(' ') => :context
      some('-') => :removed
      some('+') => :added
      some('\\') => continue
      else => return none
    }

    if mark is not :added { old_left -= 1 }
    if mark is not :removed { new_left -= 1 }
    if old_left < 0 or new_left < 0 { return none }
    marks.push(mark)
  }

  marks
}

// Returns the lines of each unbroken run of removed and added lines, in order.
pub fn edits_in(marks: [Mark], start: Int) -> List<Span> {
  require start >= 1
  claim has_runs(result, marks, start, marks.size) and are_runs(result, marks, start)

  // The run so far has removed the old lines from `first` up to `next`.
  var edits = List<Span>(), first = start, next = start
  spec var from = 0
  for i, mark in marks {
    invariant 0 <= from <= i and (from == 0 or marks[from - 1] is :context)
    invariant every k in from..i { marks[k] is not :context }
    invariant first == old_line(marks, start, from) and next == old_line(marks, start, i)

    if mark is not :added { next += 1 }
    if mark is :context {
      first = next
      spec from = i + 1
    } else if marks.get(i + 1) is none | some(:context) {
      edits.push(lines_of_edit(first, next))
    }
  }

  edits
}

// An edit that removes nothing touches the lines on each side of it.
fn lines_of_edit(first: Int, next: Int) -> Span {
  if first < next { return Span { first, last: next - 1 } }
  Span { first: max(next - 1, 1), last: next }
}

// The number of the old line that's at this place in the hunk, or else comes next.
spec fn old_line(marks: [Mark], start: Int, at: Int) -> Int {
  if 0 <= at <= marks.size { start + marks[..at].count(mark => mark is not :added) } else { 0 }
}

spec fn is_run(marks: [Mark], from: Int, to: Int) -> Bool {
  0 <= from < to <= marks.size
    and (every k in from..to { marks[k] is not :context })
    and (from == 0 or marks[from - 1] is :context)
    and (to == marks.size or marks[to] is :context)
}

spec fn is_span_of(span: Span, marks: [Mark], start: Int, from: Int, to: Int) -> Bool {
  (first, next) = (old_line(marks, start, from), old_line(marks, start, to))
  if first < next { return span.first == first and span.last == next - 1 }
  span.last == next and span.first == if next == 1 { 1 } else { next - 1 }
}

// Each run that has ended by `end` has its span.
spec fn has_runs(spans: [Span], marks: [Mark], start: Int, end: Int) -> Bool {
  every to in 0..end + 1 {
    every from in 0..to {
      if is_run(marks, from, to) {
        any span in spans { is_span_of(span, marks, start, from, to) }
      }
    }
  }
}

spec fn are_runs(spans: [Span], marks: [Mark], start: Int) -> Bool {
  every span in spans {
    any to in 0..marks.size + 1 {
      any from in 0..to {
        is_run(marks, from, to) and is_span_of(span, marks, start, from, to)
      }
    }
  }
}
