// Why the filter never turns a changed branch away.
part of changes

// A word may end here, and the filter lets it through.
spec fn passes(hasher: Hasher, filter: [u32], text: [u8], end: Int) -> Bool {
  opaque

  reach <= end <= text.size - 8
    and text[end] <= ' '
    and lets_through(filter, hasher.hash_at(text, end))
}

// The filter never turns a changed branch away, whatever is around it.
pub proof fn changed_branch_passes(changes: Changes, name: [u8], text: [u8], start: Int, end: Int) {
  require changes.numbers.has(name),
    words.ends_at(name, text, start, end),
    reach <= end <= text.size - 8
  claim passes(changes.hasher, changes.filter, text, end)

  endings.same_ending(changes.hasher, text, end, endings.padded(name), reach + name.size)
}

proof fn passes_in_part(hasher: Hasher, filter: [u32], text: [u8], from: Int, to: Int, end: Int) {
  require 0 <= from, reach <= end <= to - from - 8, to <= text.size
  claim passes(hasher, filter, text[from..to], end) == passes(hasher, filter, text, from + end)
}

spec fn Changes.ends_at(self, number: Int, text: [u8], start: Int, end: Int) -> Bool {
  opaque

  any name, its in @numbers { its == number and words.ends_at(name, text, start, end) }
}

// `found` has just the changed branches that end before `at`.
spec fn Changes.has_read(self, text: [u8], start: Int, at: Int, found: DenseRow) -> Bool {
  opaque

  every number: Int {
    found.set().has(number) == any end in start..at { @ends_at(number, text, start, end) }
  }
}

proof fn none_passes(
  changes: Changes,
  text: [u8],
  start: Int,
  from: Int,
  to: Int,
  found: DenseRow,
) {
  require changes.has_read(text, start, from, found),
    reach <= from <= to,
    from == to or to + 7 <= text.size
  require every end in from..to { not passes(changes.hasher, changes.filter, text, end) }
  claim changes.has_read(text, start, to, found)

  prove every end in from..to {
    every name, _ in changes.numbers { not words.ends_at(name, text, start, end) }
  } by {
    changed_branch_passes(changes, name, text, start, end)
  }
}

// A block is marked if anything in it passes, as far as `size` bytes in.
spec fn are_marked(hasher: Hasher, filter: [u32], batch: [u8], passed: [u8], size: Int) -> Bool {
  every end in reach..reach + size {
    if passes(hasher, filter, batch, end) {
      passed.get((end - reach) / 64) is some(mark) and mark != 0
    }
  }
}

// In order, these are all the places before `size` that pass and are in a marked block.
spec fn are_listed(
  hasher: Hasher,
  filter: [u32],
  batch: [u8],
  passed: [u8],
  ends: [u16],
  size: Int,
) -> Bool {
  opaque

  ends.sorted((a, b) => a <= b)
    and (every listed in ends { listed < size })
    and every end in reach..reach + size {
      if passes(hasher, filter, batch, end) and passed.get((end - reach) / 64) != 0 {
        any listed in ends { reach + listed == end }
      }
    }
}

proof fn list_next(
  hasher: Hasher,
  filter: [u32],
  batch: [u8],
  passed: [u8],
  before: [u16],
  size: Int,
  next: u16,
  after: [u16],
) {
  require are_listed(hasher, filter, batch, passed, before, size), 0 <= size <= next
  require every end in reach + size..reach + next { not passes(hasher, filter, batch, end) }
  require after
    == if passes(hasher, filter, batch, reach + next) { before + [next] } else { before }
  claim are_listed(hasher, filter, batch, passed, after, next + 1)
}

proof fn are_the_lines_words(changes: Changes, text: [u8], start: Int, end: Int, found: DenseRow) {
  require words.is_line(text, start, end), changes.has_read(text, start, end + 1, found)
  claim every number: Int {
    found.set().has(number) == any word in text[start..end].word_list() {
      changes.number_of(word) is some(its) and its == number
    }
  }

  prove every name, _ in changes.numbers {
    text[start..end].word_list().has(name)
      == any at in start..end + 1 { words.ends_at(name, text, start, at) }
  } by {
    words.are_listed(name, text, start, end)
  }
}
