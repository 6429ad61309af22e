// Why the filter never turns a changed branch away.
part of changes

spec fn Hasher.mix(self, near: u64, far: u64) -> Int {
  opaque

  Int(((near +% far +% (far <<% 3)) *% @multiplier) >> @shift)
}

spec fn Hasher.hash_at(self, text: [u8], end: Int) -> Int {
  opaque

  if end < reach or end + 8 > text.size { return 0 }
  @mix(text.load_le64(end - @near), text.load_le64(end - @far))
}

spec fn padded(name: [u8]) -> [u8] { repeated_byte(0, reach) + name + repeated_byte(0, 8) }

spec fn lets_through(filter: [u32], hash: Int) -> Bool {
  hash >= 0 and filter.get(hash / 32) is some(bits) and has_bit32(bits, hash % 32)
}

spec fn is_filtered(name: [u8], hasher: Hasher, filter: [u32]) -> Bool {
  name.size >= hasher.far and lets_through(filter, hasher.hash_at(padded(name), reach + name.size))
}

// A hash depends only on the `far` bytes before the end, whatever else is loaded with them.
proof fn same_ending(hasher: Hasher, a: [u8], a_end: Int, b: [u8], b_end: Int) {
  require reach <= a_end <= a.size - 8, reach <= b_end <= b.size - 8
  require a[a_end - hasher.far..a_end] == b[b_end - hasher.far..b_end]
  claim hasher.hash_at(a, a_end) == hasher.hash_at(b, b_end)

  same_low_bytes(a, a_end - hasher.near, b, b_end - hasher.near, hasher.near)
  mixes_low_bytes(hasher, a.load_le64(a_end - hasher.near), a.load_le64(a_end - hasher.far))
}

spec fn low_bytes(word: u64, count: Int) -> u64 {
  require 1 <= count <= 8

  word & (u64.max_value() >> (64 - 8 * count))
}

proof fn same_low_bytes(a: [u8], i: Int, b: [u8], j: Int, count: Int) {
  require 1 <= count <= 8, 0 <= i <= a.size - 8, 0 <= j <= b.size - 8
  require every k in i..i + count { a[k] == b[k - i + j] }
  claim low_bytes(a.load_le64(i), count) == low_bytes(b.load_le64(j), count)
}

proof fn mixes_low_bytes(hasher: Hasher, near: u64, far: u64) {
  claim hasher.mix(near, far)
      == hasher.mix(low_bytes(near, hasher.near), low_bytes(far, hasher.near)) by {
    cases hasher.near
  }
}

// A word may end here, and the filter lets it through.
spec fn passes(hasher: Hasher, filter: [u32], text: [u8], end: Int) -> Bool {
  opaque

  reach <= end <= text.size - 8
    and text[end] <= ' '
    and lets_through(filter, hasher.hash_at(text, end))
}

// The filter never turns a changed branch away, whatever is around it.
pub proof fn changed_branch_passes(changes: Changes, name: [u8], text: [u8], start: Int, end: Int) {
  require changes.numbers.has(name),
    words.ends_at(name, text, start, end),
    reach <= end <= text.size - 8
  claim passes(changes.hasher, changes.filter, text, end)

  same_ending(changes.hasher, text, end, padded(name), reach + name.size)
}

proof fn passes_in_part(hasher: Hasher, filter: [u32], text: [u8], from: Int, to: Int, end: Int) {
  require 0 <= from, reach <= end <= to - from - 8, to <= text.size
  claim passes(hasher, filter, text[from..to], end) == passes(hasher, filter, text, from + end)
}

spec fn Changes.ends_at(self, number: Int, text: [u8], start: Int, end: Int) -> Bool {
  opaque

  any name, its in @numbers { its == number and words.ends_at(name, text, start, end) }
}

// `found` has just the changed branches that end before `at`.
spec fn Changes.has_read(self, text: [u8], start: Int, at: Int, found: DenseRow) -> Bool {
  opaque

  every number: Int {
    found.set().has(number) == any end in start..at { @ends_at(number, text, start, end) }
  }
}

proof fn none_passes(
  changes: Changes,
  text: [u8],
  start: Int,
  from: Int,
  to: Int,
  found: DenseRow,
) {
  require changes.has_read(text, start, from, found),
    reach <= from <= to,
    from == to or to + 7 <= text.size
  require every end in from..to { not passes(changes.hasher, changes.filter, text, end) }
  claim changes.has_read(text, start, to, found)

  prove every end in from..to {
    every name, _ in changes.numbers { not words.ends_at(name, text, start, end) }
  } by {
    changed_branch_passes(changes, name, text, start, end)
  }
}

// A block is marked if anything in it passes, as far as `size` bytes in.
spec fn are_marked(hasher: Hasher, filter: [u32], batch: [u8], passed: [u8], size: Int) -> Bool {
  every end in reach..reach + size {
    if passes(hasher, filter, batch, end) {
      passed.get((end - reach) / 64) is some(mark) and mark != 0
    }
  }
}

// In order, these are all the places before `size` that pass and are in a marked block.
spec fn are_listed(
  hasher: Hasher,
  filter: [u32],
  batch: [u8],
  passed: [u8],
  ends: [u16],
  size: Int,
) -> Bool {
  opaque

  ends.sorted((a, b) => a <= b)
    and (every listed in ends { listed < size })
    and every end in reach..reach + size {
      if passes(hasher, filter, batch, end) and passed.get((end - reach) / 64) != 0 {
        any listed in ends { reach + listed == end }
      }
    }
}

proof fn list_next(
  hasher: Hasher,
  filter: [u32],
  batch: [u8],
  passed: [u8],
  before: [u16],
  size: Int,
  next: u16,
  after: [u16],
) {
  require are_listed(hasher, filter, batch, passed, before, size), 0 <= size <= next
  require every end in reach + size..reach + next { not passes(hasher, filter, batch, end) }
  require after
    == if passes(hasher, filter, batch, reach + next) { before + [next] } else { before }
  claim are_listed(hasher, filter, batch, passed, after, next + 1)
}

proof fn are_the_lines_words(changes: Changes, text: [u8], start: Int, end: Int, found: DenseRow) {
  require words.is_line(text, start, end), changes.has_read(text, start, end + 1, found)
  claim every number: Int {
    found.set().has(number) == any word in text[start..end].word_list() {
      changes.number_of(word) is some(its) and its == number
    }
  }

  prove every name, _ in changes.numbers {
    text[start..end].word_list().has(name)
      == any at in start..end + 1 { words.ends_at(name, text, start, at) }
  } by {
    words.are_listed(name, text, start, end)
  }
}
