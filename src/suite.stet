// Parses the two inputs: a suite, which has a line for each test, and a list of changed branches.
import ./catalog { Problem, Test }
import ./strays

// `coverage[i]` holds the branches that `tests[i]` exercises.
pub data Suite<R> { tests: List<Test>, coverage: List<R> }
  where tests.size == coverage.size,
    tests.sum(listed => listed.time.micros()) <= max_total_time.micros()

pub data BadLine { number: Int, problem: Problem }

// A Duration can't hold much more than this, so a larger total would come out wrong.
const max_total_time = 36_000 * 365 * 24h

pub spec fn can_be_timed(tests: [Test]) -> Bool {
  tests.sum(listed => listed.time.micros()) <= max_total_time.micros()
}

// Some of a suite's lines in a row, which can be parsed without the rest. They stop at a bad one.
pub type Part<R: Owned> {
  is_first: Bool,
  tests: List<Test> = [],
  coverage: List<R> = [],
  line_numbers: List<Int> = [],  // each test's, counted from the start of this part
  line_count: Int = 0,
  problem: Problem? = none,  // with the last line
}

pub fn Part.new<R>(is_first: Bool) -> Part<R> { Part { is_first } }

pub fn Part.test_count(self) -> Size { @tests.size }

pub fn Part.has_bad_line(self) -> Bool { @problem is not none }

// `text` may stop inside a line only if the suite does, or that line has a zero byte. `read_row`
// has to read from the given place to the end of that line, or fail if the line is bad.
pub fn Part.add_lines(edit self, text: [u8], read_row: fn([u8], edit Size) -> R fails Problem) {
  claim if text.last() is some(last) and last != '\n' { @has_bad_line() }
  claim if text.has(0) { @has_bad_line() }

  intact = text[..text.find_or_end(0)]
  whole = intact[..whole_lines_size(intact)]
  lines = if @is_first and @line_count == 0 { without_byte_order_mark(whole) } else { whole }
  var at: Size = 0
  while at < lines.size and not @has_bad_line() {
    @line_count += 1
    head = head_of(lines[at..])
    if is_ignored(head) {
      at += lines[at..].find_or_end('\n') + 1
      continue
    }

    found = catalog.read_test(head) catch problem {
      @problem = problem
      return
    }

    at += head.size
    start = at
    row = read_row(lines, edit at) catch problem {
      @problem = problem
      return
    }

    if strays.has_stray_word(lines[start..at]) {
      @problem = :stray_word
      return
    }

    @coverage.push(row)
    @tests.push(found)
    @line_numbers.push(@line_count)
    at += 1
  }

  if whole.size < text.size and not @has_bad_line() {
    @line_count += 1
    @problem = if intact.size < text.size { :zero_byte } else { :no_newline }
  }
}

// Returns how much of the text `add_lines` can take before more is read. It doesn't wait for the
// end of a line that has a zero byte, since a crash can leave more of them than memory holds.
pub fn ready_size(text: [u8]) -> Size {
  size = whole_lines_size(text)
  if size == 0 and text.has(0) { text.size } else { size }
}

fn whole_lines_size(text: [u8]) -> Size { (text.find_last('\n') else -1) + 1 }

fn without_byte_order_mark(text: [u8]) -> [u8] { text.strip_prefix([0xef, 0xbb, 0xbf]) else text }

// Returns the lines of a file that has to end with a newline, unless it's empty.
pub fn whole_lines(text: [u8]) -> List<[u8]> {
  claim fails == (text.last() is some(last) and last != '\n')

  if whole_lines_size(text) < text.size {
    fail BadLine { number: text.count(byte => byte == '\n') + 1, problem: :cut_short }
  }

  without_byte_order_mark(text).lines()
}

const gaps = ascii_set_where(byte => byte.is_space() and byte != '\n')

// Returns the first line as far as its branches, without looking for the end of so long a line.
fn head_of(text: [u8]) -> [u8] {
  var end = 0
  for _ in 0..catalog.field_count {
    end = text.skip(end, gaps)
    end += text[end..].find_in_or_end(catalog.spaces)
  }

  text[..end]
}

fn is_ignored(line: [u8]) -> Bool { line.trim_start().first() is none | some('#') }

// Joins a suite's parts, which have to come in order, and checks the rules that span them.
pub type Loader<R: Owned> {
  tests: List<Test> = [],
  coverage: List<R> = [],
  test_names: Set<Text> = Set(),
  total_time: Duration = 0s,
  pub readonly lines_read: Int = 0,
}

pub fn Loader.new<R>() -> Loader<R> { Loader {} }

pub fn Loader.reserve(edit self, test_count: Size) {
  @tests.reserve_exact(test_count)
  @coverage.reserve_exact(test_count)
  @test_names.reserve(test_count)
}

pub fn Loader.add(edit self, take part: Part<R>) {
  for i, found in part.tests {
    number = @lines_read + part.line_numbers[i]
    if not @test_names.add(found.name) { fail BadLine { number, problem: :repeated_name } }
    @total_time += found.time
    if @total_time > max_total_time { fail BadLine { number, problem: :too_much_time } }
  }

  @lines_read += part.line_count
  if part.problem is some(problem) { fail BadLine { number: @lines_read, problem } }
  @tests.append(take part.tests)
  @coverage.append(take part.coverage)
}

pub fn Loader.finish(take self) -> Suite<R> {
  Suite { tests: take @tests, coverage: take @coverage }
}

// Returns each changed branch once. There are no comments here, so that none can hide a branch.
pub fn read_changes(text: [u8]) -> List<Text> {
  claim if succeeds { result.all_distinct(name => name) }
  claim if succeeds {
    every name: Text {
      result.has(name) == is_in_lines(name, without_byte_order_mark(text).lines())
    }
  }

  var changes = Set<Text>()
  lines = without_byte_order_mark(text).lines()
  for index, line in lines {
    invariant every other: Text { changes.has(other) == is_in_lines(other, lines[..index]) }

    words = line.words().list()
    for k, word in words {
      invariant every other: Text {
        changes.has(other) == (is_in_lines(other, lines[..index]) or words[..k].has(other.bytes))
      }

      name = catalog.read_name(word) catch problem { fail BadLine { number: index + 1, problem } }
      changes.add(name)
    }
  }

  changes.keys()
}

spec fn is_in_lines(word: Str, lines: [[u8]]) -> Bool {
  any line in lines { line.word_list().has(word.bytes) }
}
