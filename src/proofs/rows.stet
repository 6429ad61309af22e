// How a row's bytes stand for its words, and its words for its numbers.
part of rows

spec fn are_ascending(words: [Word]) -> Bool {
  every j in 0..words.size {
    words[j].bits != 0 and every i in 0..j { words[i].at < words[j].at }
  }
}

spec fn set_of(words: [Word]) -> Numbers {
  opaque

  claim every n: Int {
    result.has(n) == any word in words { word.set().has(n) }
  }

  claim if are_ascending(words) { result.size() == words.sum(word => word.bits.count_ones()) }

  last = words.last() else return no_numbers()
  earlier = set_of(words[..words.size - 1])
  prove if are_ascending(words) {
    are_ascending(words[..words.size - 1]) and earlier.intersection(last.set()) == no_numbers()
  }

  earlier.union(last.set())
}

// The numbers in the word's lowest `count` bits.
spec fn Word.low_set(self, count: Int) -> Numbers {
  require 0 <= count <= 64
  claim every n: Int {
    result.has(n) == (n >= 0 and n / 64 == @at and n % 64 < count and has_bit(@bits, n % 64))
  }

  claim result.size() == range_list(0, count).count(k => has_bit(@bits, k))

  if count == 0 { return no_numbers() }
  lower = @low_set(count - 1)
  if has_bit(@bits, count - 1) { lower.with_key(64 * @at + count - 1) } else { lower }
}

spec fn Layout.stride(self) -> Int { @at_size + @bits_size }
spec fn Layout.at_mask(self) -> u32 { u32.max_value() >> (32 - 8 * @at_size) }
spec fn Layout.bits_mask(self) -> u64 { u64.max_value() >> (64 - 8 * @bits_size) }

spec fn Layout.word_at(self, packed: [u8], offset: Int) -> Word {
  opaque

  if offset < 0 or offset + widest_word > packed.size { return Word { at: 0, bits: 0 } }
  Word {
    at: packed.load_le32(offset) & @at_mask(),
    bits: packed.load_le64(offset + @at_size) & @bits_mask(),
  }
}

spec fn Layout.unpack(self, packed: [u8], offset: Int) -> [Word] {
  decreases packed.size - offset

  if offset + widest_word > packed.size { return [] }
  [@word_at(packed, offset)] + @unpack(packed, offset + @stride())
}

// The masks hide whatever is stored after a word.
proof fn word_is_kept(layout: Layout, before: [u8], after: [u8], offset: Int) {
  require 0 <= offset, offset + widest_word <= before.size, before.size == after.size
  require every k in offset..offset + layout.stride() { before[k] == after[k] }
  claim layout.word_at(before, offset) == layout.word_at(after, offset)

  prove before.load_le64(offset + layout.at_size) & layout.bits_mask()
    == after.load_le64(offset + layout.at_size) & layout.bits_mask()
}

proof fn unpacks(layout: Layout, packed: [u8], words: [Word], from: Int) {
  require 0 <= from <= words.size, packed.size == (words.size - 1) * layout.stride() + widest_word
  require every i, word in words { layout.word_at(packed, i * layout.stride()) == word }
  decreases words.size - from
  claim layout.unpack(packed, from * layout.stride()) == words[from..]

  if from < words.size { unpacks(layout, packed, words, from + 1) }
}

proof fn skips_words(layout: Layout, packed: [u8], skipped: Int) {
  require skipped >= 0, are_ascending(layout.unpack(packed, 0))
  decreases skipped

  spec later = layout.unpack(packed, skipped * layout.stride())
  claim are_ascending(later) and set_of(layout.unpack(packed, 0)).has_all(set_of(later))

  if skipped > 0 { skips_words(layout, packed, skipped - 1) }
}

spec fn numbers_below(end: Int) -> Numbers {
  opaque

  claim every n: Int { result.has(n) == (0 <= n < end) }

  if end <= 0 { return no_numbers() }
  numbers_below(end - 1).with_key(min(end - 1, Int.max_value()))
}

spec fn set_of_blocks(blocks: [Block]) -> Numbers {
  opaque

  claim every n: Int { result.has(n) == blocks_have(blocks, n) }

  numbers_below(blocks.size * block_bits).filter(n => blocks_have(blocks, n))
}

spec fn blocks_have(blocks: [Block], n: Int) -> Bool {
  n >= 0 and n / block_bits < blocks.size and has_bit(blocks[n / block_bits][n / 64 % 16], n % 64)
}

// The words are fit to be a row, and hold the set's numbers that come before word `end`.
spec fn are_listed(words: [Word], set: Numbers, end: Int) -> Bool {
  opaque

  are_ascending(words)
    and (every word in words { word.at < end })
    and every n: Int { set_of(words).has(n) == (set.has(n) and 0 <= n < 64 * end) }
}

proof fn list_next(words: [Word], set: Numbers, end: Int, word: Word, after: [Word]) {
  require are_listed(words, set, end), 0 <= end <= word.at
  require every n: Int {
    if 64 * end <= n < 64 * (word.at + 1) { set.has(n) == word.set().has(n) }
  }

  require after == if word.bits == 0 { words } else { words + [word] }
  claim are_listed(after, set, word.at + 1)

  prove every n: Int {
    set_of(after).has(n) == (set_of(words).has(n) or word.set().has(n))
  }
}

proof fn list_gap(words: [Word], set: Numbers, end: Int, later: Int) {
  require are_listed(words, set, end), end <= later
  require every n: Int {
    if 64 * end <= n < 64 * later { not set.has(n) }
  }

  claim are_listed(words, set, later)
}

proof fn list_all(words: [Word], set: Numbers, end: Int) {
  require are_listed(words, set, end),
    every n: Int {
      if set.has(n) { 0 <= n < 64 * end }
    }

  claim are_ascending(words) and set_of(words) == set
}

spec fn keeps_zeros(before: [Block], after: [Block]) -> Bool {
  before.size == after.size and every position in 0..before.size {
    every k in 0..16 {
      if before[position][k] == 0 { after[position][k] == 0 }
    }
  }
}

pub proof fn sizes_add(whole: Numbers, one: Numbers, other: Numbers) {
  require every n: Int {
    whole.has(n) == (one.has(n) or other.has(n)) and not (one.has(n) and other.has(n))
  }

  claim whole.size() == one.size() + other.size()

  prove one.intersection(other) == no_numbers() and whole == one.union(other)
}

// A subset is smaller, unless it's the whole set.
pub proof fn subset_size(outer: Numbers, inner: Numbers) {
  require outer.has_all(inner)
  claim inner.size() <= outer.size() and (inner.size() == outer.size()) == inner.has_all(outer)

  sizes_add(outer, inner, outer.difference(inner))
}

spec fn folds_to(at: Int) -> Int {
  opaque

  if 0 <= at <= u32.max_value() { folded_bit(u32(at)) } else { 0 }
}

pub proof fn subset_folds_inside(
  outer: Numbers,
  outer_folded: u64,
  inner: Numbers,
  inner_folded: u64,
) {
  require is_folded(outer, outer_folded), is_folded(inner, inner_folded)
  claim if outer.has_all(inner) { inner_folded & ~outer_folded == 0 }
}

// The list begins with the set's numbers, of which there are `count`.
spec fn are_first(numbers: [Int], count: Int, set: Numbers) -> Bool {
  count == set.size()
    and count <= numbers.size
    and every n: Int { numbers[..count].has(n) == set.has(n) }
}
