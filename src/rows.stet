// Sets of numbers, as rows of bits.
//
// A test reaches a small part of a subsystem, so its Row keeps only the words that have a bit set.
// One side of each comparison is a DenseRow, which has every word, so that no search is needed.
part proofs/rows

import masks

// A plain set. Each type here has a `set()` that says which one it stands for, for claims to use.
pub type Numbers = SpecSet<Int>

pub spec fn no_numbers() -> Numbers { SpecSet<Int>() }

// Holds the numbers from `at * 64` up to the start of the next word.
pub data Word { at: u32, bits: u64 }

pub spec fn Word.set(self) -> Numbers {
  opaque

  claim every n: Int {
    result.has(n) == (n >= 0 and n / 64 == @at and has_bit(@bits, n % 64))
  }

  claim result.size() == @bits.count_ones()

  @low_set(64)
}

// The words are packed in ascending order, with the same few bytes for each `at` and `bits`.
pub type Row { packed: List<u8> = [], layout: Layout = Layout {}, pub readonly size: Size = 0 }
  claim are_ascending(@layout.unpack(@packed, 0))
  claim @size == set_of(@layout.unpack(@packed, 0)).size()

pub spec fn Row.set(self) -> Numbers { set_of(@layout.unpack(@packed, 0)) }

type AtSize = u8 where 1 <= it <= 4
type BitsSize = u8 where 1 <= it <= 8
type Layout { at_size: AtSize = 1, bits_size: BitsSize = 1 }

// Every word is loaded as if it were this long, so the last one is padded.
const widest_word = 12

pub type DenseRow { words: List<u64> }

pub spec fn DenseRow.set(self) -> Numbers {
  opaque

  claim every n: Int { result.has(n) == words_have(@words, n) }

  numbers_below(64 * @words.size).filter(n => words_have(@words, n))
}

spec fn words_have(words: [u64], n: Int) -> Bool {
  n >= 0 and n / 64 < words.size and has_bit(words[n / 64], n % 64)
}

pub fn Row.empty() -> Row {
  claim result.set() == no_numbers()

  Row {}
}

// The words have to be in ascending order, and none may be empty.
pub simd fn Row.of_words(words: [Word]) -> Row {
  proved require are_ascending(words)
  claim result.set() == set_of(words)

  last = words.last() else return Row {}
  var any_bits: u64 = 1, size = 0
  for i, word in words {
    invariant any_bits != 0 and every earlier in words[..i] { earlier.bits <= any_bits }
    invariant size == words[..i].sum(each => each.bits.count_ones())

    any_bits |= word.bits
    size += word.bits.count_ones()
  }

  layout = Layout {
    at_size: u8((last.at | 1).bit_width().ceil_div(8)),
    bits_size: u8(any_bits.bit_width().ceil_div(8)),
  }

  prove last.at <= layout.at_mask() and any_bits <= layout.bits_mask()
  stride = layout.at_size + layout.bits_size
  var packed = List.filled((words.size - 1) * stride + widest_word, u8(0))
  for i, word in words {
    invariant every j in 0..i { layout.word_at(packed, j * stride) == words[j] }

    layout.store(edit packed, i * stride, word)
  }

  proof unpacks(layout, packed, words, 0)
  Row { packed, layout, size }
}

// It writes past the word's end, so words have to be stored in order.
inline fn Layout.store(self, edit packed: [u8], offset: Size, word: Word) {
  proved require offset + widest_word <= packed.size
  proved require word.at <= @at_mask() and word.bits <= @bits_mask()
  claim @word_at(packed, offset) == word
  claim every earlier in 0..=offset - @stride() {
    @word_at(packed, earlier) == @word_at(old packed, earlier)
  } by {
    word_is_kept(self, old packed, packed, earlier)
  }

  packed.store_le32(offset, word.at)
  packed.store_le64(offset + @at_size, word.bits)
  prove packed.load_le32(offset) & @at_mask() == word.at
  prove packed.load_le64(offset + @at_size) == word.bits
}

inline fn Layout.load(self, packed: [u8], offset: Size) -> Word {
  proved require offset + widest_word <= packed.size
  claim result == @word_at(packed, offset)

  Word {
    at: packed.load_le32(offset) & (0xffff_ffff >> (32 - 8 * @at_size)),
    bits: packed.load_le64(offset + @at_size) & (u64.max_value() >> (64 - 8 * @bits_size)),
  }
}

pub type Words { packed: [u8], layout: Layout, offset: Size = 0 }
  claim are_ascending(@layout.unpack(@packed, @offset))

// The numbers in the words that are still to come.
pub spec fn Words.set(self) -> Numbers { set_of(@layout.unpack(@packed, @offset)) }

// What's still to come is the row from word `end` on.
pub spec fn Words.is_at(self, row: Row, end: Int) -> Bool {
  end >= 0 and every n: Int { @set().has(n) == (row.set().has(n) and n >= 64 * end) }
}

pub Words is Iterator {
  inline fn next(edit self) -> Word? {
    claim if result is some(word) {
      word.set().has(64 * word.at + word.bits.trailing_zeros())
        and (old self).set() == word.set().union(@set())
        and every n: Int {
          if @set().has(n) { n >= 64 * (word.at + 1) }
        }
    } else {
      (old self).set() == no_numbers() and @set() == no_numbers()
    }

    if @offset + widest_word > @packed.size { return none }
    word = @layout.load(@packed, @offset)
    @offset += @layout.at_size + @layout.bits_size
    word
  }
}

pub inline fn Row.words(self) -> Words {
  claim result.set() == @set()

  Words { packed: @packed, layout: @layout }
}

// Leaves out the first `skipped` words.
inline fn Row.words_from(self, skipped: Size) -> Words {
  claim @set().has_all(result.set())

  proof skips_words(@layout, @packed, skipped)
  Words {
    packed: @packed,
    layout: @layout,
    offset: skipped * (@layout.at_size + @layout.bits_size),
  }
}

fn Row.word_count(self) -> Size {
  if @packed.is_empty() { return 0 }
  (@packed.size - widest_word) / (@layout.at_size + @layout.bits_size) + 1
}

pub simd fn Row.has_all(self, other: Row) -> Bool {
  claim result == @set().has_all(other.set())

  var rest = @words()
  for word in other.words() {
    invariant _rest.set().difference(rest.set()) == other.set().difference(@set())

    own = rest.next_from(word.at) else return false
    absent = word.bits & ~own.bits
    prove absent == 0
      or word.set().difference(own.set()).has(64 * word.at + absent.trailing_zeros())
    if own.at != word.at or absent != 0 { return false }
  }

  true
}

// Passes over the words before `at`, and takes the next.
inline fn Words.next_from(edit self, at: u32) -> Word? {
  claim if result is some(word) {
    word.at >= at and every n: Int {
      ((old self).set().has(n) and n >= 64 * at) == (word.set().has(n) or @set().has(n))
        and (n >= 64 * (word.at + 1) or not @set().has(n))
    }
  } else {
    every n: Int { n < 64 * at or not (old self).set().has(n) }
  }

  loop {
    invariant every n: Int { n < 64 * at or @set().has(n) == (old self).set().has(n) }

    word = try @next()
    if word.at >= at { return word }
  }
}

// Returns the first of the row's numbers, in ascending order, that passes the test.
pub inline fn Row.first_where(self, is_wanted: pure fn(Int) -> Bool) -> Int? {
  claim if result is some(first) { @set().has(first) and is_wanted(first) }
  claim every n: Int {
    if @set().has(n) and n < (result else n + 1) { not is_wanted(n) }
  }

  for word in @words() {
    invariant @set().has_all(_rest.set())
    invariant every n: Int {
      if @set().has(n) and not _rest.set().has(n) { not is_wanted(n) }
    }

    var left = copy word
    while left.bits != 0 {
      invariant word.set().has_all(left.set())
      invariant every n: Int {
        if word.set().has(n) and not left.set().has(n) { not is_wanted(n) }
      }

      number = left.take_first()
      if is_wanted(number) { return number }
    }
  }

  none
}

inline fn Word.take_first(edit self) -> Int {
  proved require @bits != 0
  claim (old self).set().has(result) and @set() == (old self).set().without(result)
  claim every n: Int {
    if @set().has(n) { n > result }
  }

  first = Int(@at) * 64 + masks.first_set_bit(@bits)
  @bits = masks.clear_first_set_bit(@bits)
  first
}

// Returns each number once, in ascending order.
pub simd fn Row.numbers(self) -> List<Int> {
  claim result.size == @size and every n: Int { result.has(n) == @set().has(n) }

  var numbers = List.filled(@size, 0), count = 0
  spec var seen = no_numbers()
  for word in @words() {
    invariant @set().has_all(_rest.set()) and seen == @set().difference(_rest.set())

    spec earlier = seen
    var left = copy word
    while left.bits != 0 {
      invariant word.set().has_all(left.set())
        and seen == earlier.union(word.set().difference(left.set()))
      invariant are_first(numbers, count, seen) and numbers.size == @size

      numbers[count] = left.take_first()
      spec seen = seen.with_key(numbers[count])
      count += 1
    }
  }

  prove seen == @set()
  numbers
}

inline fn folded_bit(at: u32) -> Int { Int((at *% 0x9e37_79b1) >> 26) }

pub spec fn is_folded(set: Numbers, folded: u64) -> Bool {
  opaque

  every bit in 0..64 {
    has_bit(folded, bit) == any n: Int { set.has(n) and folds_to(n / 64) == bit }
  }
}

// Folds the row into one word, which has all the bits that any subset's does.
pub fn Row.folded(self) -> u64 {
  claim is_folded(@set(), result)

  var folded: u64 = 0
  for word in @words() {
    invariant @set().has_all(_rest.set())
    invariant every n: Int {
      if @set().has(n) { _rest.set().has(n) or has_bit(folded, folds_to(n / 64)) }
    }

    invariant every bit in 0..64 {
      if has_bit(folded, bit) {
        any n: Int { @set().has(n) and folds_to(n / 64) == bit }
      }
    }

    prove folds_to(word.at) == folded_bit(word.at)
    folded |= u64(1) << folded_bit(word.at)
  }

  folded
}

// Equal rows have the same hash.
pub fn Row.hash(self) -> u64 {
  var hash: u64 = 0
  for word in @words() {
    hash = (hash.rotate_left(29) +% word.bits +% word.at) *% 0x9e37_79b9_7f4a_7c15
  }

  hash
}

pub inline fn Row.prefetch(self) {
  @packed.prefetch(0)
  @packed.prefetch(64)
}

// Returns a width that has room for every number in the row.
pub fn Row.width(self) -> Size {
  if @packed.size < widest_word { return 0 }
  last = @layout.load(@packed, @packed.size - widest_word)
  (Int(last.at) + 1) * 64
}

// Returns a width that has room for every number in the rows.
pub fn width_of(rows: [Row]) -> Size {
  var width = 0
  for row in rows { width = max(width, row.width()) }
  width
}

// Returns an empty set. The rows that it's used with must have no number that's `width` or more.
pub fn DenseRow.new(width: Size) -> DenseRow {
  claim result.set() == no_numbers()

  DenseRow { words: List.filled(width.ceil_div(64), 0) }
}

pub inline fn DenseRow.has(self, number: Size) -> Bool {
  claim result == @set().has(number)

  (@words[number / 64] >> (number % 64)) & 1 == 1
}

pub inline fn DenseRow.add(edit self, number: Size) {
  claim @set() == (old self).set().with_key(number)

  @words[number / 64] |= u64(1) << (number % 64)
}

pub simd fn DenseRow.add_all(edit self, row: Row) {
  claim @set() == (old self).set().union(row.set())

  for word in row.words() {
    invariant @set().union(_rest.set()) == (old self).set().union(row.set())

    @words[word.at] |= word.bits
  }
}

pub simd fn DenseRow.remove_all(edit self, row: Row) {
  claim @set() == (old self).set().difference(row.set())

  for word in row.words() {
    invariant @set().difference(_rest.set()) == (old self).set().difference(row.set())

    @words[word.at] &= ~word.bits
  }
}

pub inline fn DenseRow.has_word(self, word: Word) -> Bool {
  claim result == @set().has_all(word.set())

  absent = @absent_part(word)
  prove absent.bits == 0 or absent.set().has(64 * absent.at + absent.bits.trailing_zeros())
  absent.bits == 0
}

inline fn DenseRow.absent_part(self, word: Word) -> Word {
  claim result.at == word.at and result.set() == word.set().difference(@set())

  Word { ..word, bits: word.bits & ~@words[word.at] }
}

pub simd fn DenseRow.has_all(self, row: Row) -> Bool {
  claim result == @set().has_all(row.set())

  for word in row.words() {
    invariant _rest.set().difference(@set()) == row.set().difference(@set())

    if not @has_word(word) { return false }
  }

  true
}

// Returns how many of the row's numbers aren't in this set.
pub simd fn DenseRow.count_missing(self, row: Row) -> Size {
  claim result == row.set().difference(@set()).size()
  claim (result == 0) == @set().has_all(row.set()) by {
    subset_size(row.set().difference(@set()), no_numbers())
  }

  var count = 0, rest = row.words()
  while @count_next(edit rest) is some(more) {
    invariant count + rest.set().difference(@set()).size() == row.set().difference(@set()).size()

    count += more
  }

  count
}

// Like `count_missing`, but it may stop counting once it's past `limit`.
//
// A row can begin with a long stretch that nearly every set has. So this first tries the words from
// `bookmark` on, and leaves that where it stopped, for the row's next comparison.
pub simd fn DenseRow.count_missing_past(self, row: Row, limit: Size, edit bookmark: Size) -> Size {
  claim min(limit + 1, row.set().difference(@set()).size())
    <= result
    <= row.set().difference(@set()).size()
  claim (result == 0) == @set().has_all(row.set()) by {
    subset_size(row.set().difference(@set()), no_numbers())
  }

  if bookmark > 0 {
    later = row.words_from(bookmark)
    proof subset_size(row.set().difference(@set()), later.set().difference(@set()))
    count = @count_past(later, limit, edit bookmark)
    if count > limit { return count }
    bookmark = 0
  }

  @count_past(row.words(), limit, edit bookmark)
}

// Counts the missing numbers until they're past `limit`, and moves `bookmark` along the words.
inline fn DenseRow.count_past(self, words: Words, limit: Size, edit bookmark: Size) -> Size {
  claim min(limit + 1, words.set().difference(@set()).size())
    <= result
    <= words.set().difference(@set()).size()

  var count = 0, rest = copy words
  while @count_next(edit rest) is some(more) {
    invariant count + rest.set().difference(@set()).size() == words.set().difference(@set()).size()

    count += more
    if count > limit { break }
    bookmark += 1
  }

  count
}

// Takes the next word, and returns how many of its numbers aren't in this set.
inline fn DenseRow.count_next(self, edit rest: Words) -> Int? {
  claim (old rest).set().difference(@set()).size()
    == if result is some(count) { count + rest.set().difference(@set()).size() } else { 0 }

  absent = @absent_part(try rest.next())
  proof sizes_add((old rest).set().difference(@set()), absent.set(), rest.set().difference(@set()))
  absent.bits.count_ones()
}

// Returns the row's numbers that aren't in this set.
pub fn DenseRow.missing(self, row: Row) -> Row {
  claim result.set() == row.set().difference(@set())

  var words = List<Word>()
  spec wanted = row.set().difference(@set())
  spec var end = 0
  for word in row.words() {
    invariant _rest.is_at(row, end) and are_listed(words, wanted, end)

    absent = @absent_part(word)
    spec before = words
    if absent.bits != 0 { words.push(absent) }
    proof list_next(before, wanted, end, absent, words)
    spec end = word.at + 1
  }

  Row.of_words(words)
}

// Returns the numbers in this set, and leaves it empty.
pub fn DenseRow.take_row(edit self) -> Row {
  claim result.set() == (old self).set() and @set() == no_numbers()

  var words = List<Word>()
  spec wanted = @set()
  for at, edit bits in @words {
    invariant are_listed(words, wanted, at)
    invariant @words.size == old @words.size and every k in 0..@words.size {
      @words[k] == if k < at { 0 } else { (old @words)[k] }
    }

    spec before = words
    if bits != 0 {
      words.push(Word { at: u32(at), bits: replace(edit bits, 0) })
      proof list_next(before, wanted, at, words[before.size], words)
    }
  }

  proof list_all(words, wanted, @words.size)
  Row.of_words(words)
}

pub const block_bits = 1024

pub type Block = [u64; 16]

pub spec fn block_set(position: Int, words: Block) -> Numbers {
  opaque

  claim every n: Int {
    result.has(n) == (n >= 0 and n / block_bits == position and has_bit(words[n / 64 % 16], n % 64))
  }

  numbers_below((position + 1) * block_bits)
    .filter(n => n >= 0 and n / block_bits == position and has_bit(words[n / 64 % 16], n % 64))
}

// A dense set that remembers which of its blocks are in use, so that it's quick to empty.
pub type RowBuilder {
  blocks: List<Block> = [],
  in_use: List<u8> = [],   // 1 or 0 for each block, padded to a multiple of 64
  taken: List<Word> = [],  // scratch space
}
  claim @in_use.size % 64 == 0 and @blocks.size <= @in_use.size
  claim every position, words in @blocks {
    if @in_use[position] == 0 {
      every k in 0..16 { words[k] == 0 }
    }
  }

pub spec fn RowBuilder.set(self) -> Numbers { set_of_blocks(@blocks) }

pub fn RowBuilder.new() -> RowBuilder {
  claim result.set() == no_numbers()

  RowBuilder {}
}

pub fn RowBuilder.make_room(edit self, block_count: Size) {
  claim @set() == (old self).set()

  @blocks.grow_to(block_count, [0; 16])
  @in_use.grow_to(block_count.round_up(64), 0)
}

// Returns the words for the numbers from `position * block_bits`, to have bits set in them.
pub inline fn RowBuilder.block(edit self, position: Size) -> edit Block {
  @in_use[position] = 1
  @blocks[position]
}

pub inline fn RowBuilder.add(edit self, number: Size) {
  claim @set() == (old self).set().with_key(number)

  @block(number / block_bits)[number / 64 % 16] |= u64(1) << (number % 64)
}

pub fn RowBuilder.add_all(edit self, row: Row) {
  claim @set() == (old self).set().union(row.set())

  @make_room(row.width().ceil_div(block_bits))
  for word in row.words() {
    invariant @set().union(_rest.set()) == (old self).set().union(row.set())

    @add_word(word)
  }
}

inline fn RowBuilder.add_word(edit self, word: Word) {
  claim @set() == (old self).set().union(word.set())

  @block(word.at / 16)[word.at % 16] |= word.bits
}

// Removes the row's numbers from this set, and returns those that weren't in it.
pub fn RowBuilder.subtract(edit self, row: Row) -> Row {
  claim @set() == (old self).set().difference(row.set())
  claim result.set() == row.set().difference((old self).set())

  @make_room(row.width().ceil_div(block_bits))
  @taken.grow_to(row.word_count(), Word { at: 0, bits: 0 })
  Row.of_words(@taken[..subtract_words(edit @blocks, row, edit @taken)])
}

// Lists the parts of the row's words that weren't in the blocks, and returns their number.
simd fn subtract_words(edit blocks: [Block], row: Row, edit absent: [Word]) -> Size {
  spec had = set_of_blocks(old blocks)
  spec wanted = row.set().difference(had)
  claim set_of_blocks(blocks) == had.difference(row.set()) and keeps_zeros(old blocks, blocks)
  claim result <= absent.size
    and are_ascending(absent[..result])
    and set_of(absent[..result]) == wanted

  var count = 0
  spec var end = 0
  for word in row.words() {
    invariant _rest.is_at(row, end)
      and 0 <= count <= absent.size
      and are_listed(absent[..count], wanted, end)
    invariant every n: Int {
      set_of_blocks(blocks).has(n) == (had.has(n) and not (row.set().has(n) and n < 64 * end))
    }

    spec before = absent[..count]
    missing = subtract_word(edit blocks, word)
    absent[count] = missing
    count += Int(missing.bits != 0)
    proof list_next(before, wanted, end, missing, absent[..count])
    spec end = word.at + 1
  }

  proof list_all(absent[..count], wanted, end)
  count
}

inline fn subtract_word(edit blocks: [Block], word: Word) -> Word {
  spec had = set_of_blocks(old blocks)
  claim set_of_blocks(blocks) == had.difference(word.set()) and keeps_zeros(old blocks, blocks)
  claim result.at == word.at and result.set() == word.set().difference(had)

  edit bits = blocks[word.at / 16][word.at % 16]
  missing = Word { ..word, bits: word.bits & ~bits }
  bits &= ~word.bits
  missing
}

spec fn is_block_of(set: Numbers, position: Int, words: Block) -> Bool {
  every n: Int {
    if n >= 0 and n / block_bits == position { set.has(n) == has_bit(words[n / 64 % 16], n % 64) }
  }
}

// Yields the position of each block that may hold a number.
pub inline fn RowBuilder.positions(self) -> InUse {
  claim every n: Int {
    if @set().has(n) { n >= 0 and result.has(n / block_bits) }
  }

  InUse { marks: @in_use }
}

pub inline fn RowBuilder.bits_at(self, position: Size, word: Size) -> u64 {
  claim every n: Int {
    if n >= 0 and n / block_bits == position and n / 64 % 16 == word {
      @set().has(n) == has_bit(result, n % 64)
    }
  }

  @blocks[position][word]
}

// Yields the position of each mark that isn't 0. `left` has those to come of the 64 before `end`.
pub type InUse { marks: [u8], end: Size = 0, left: u64 = 0 }

pub spec fn InUse.has(self, position: Int) -> Bool {
  if position < @end {
    has_bit(@left, position - @end + 64)
  } else {
    position < @marks.size and @marks[position] != 0
  }
}

pub InUse is Iterator {
  inline fn next(edit self) -> Size? {
    claim every position: Int {
      if result is some(first) {
        (old self).has(position) == (position == first or @has(position))
          and (position > first or not @has(position))
      } else {
        not (old self).has(position) and not @has(position)
      }
    }

    while @left == 0 {
      invariant every position: Int { @has(position) == (old self).has(position) }

      if @end >= @marks.size { return none }
      marks = @marks[@end..][..64]
      @left = masks.bitmask_x64(k => marks[k] != 0)
      @end += 64
    }

    first = @end - 64 + masks.first_set_bit(@left)
    @left = masks.clear_first_set_bit(@left)
    first
  }
}

// Returns the numbers in this set, and leaves it empty.
pub simd fn RowBuilder.take_row(edit self) -> Row {
  claim result.set() == (old self).set() and @set() == no_numbers()

  var count = 0
  spec wanted = @set()
  spec var done = 0
  for position in (InUse { marks: @in_use }) {
    invariant 0 <= done <= @blocks.size and @blocks.size == old @blocks.size
    invariant every p: Int {
      _rest.has(p) == (done <= p < @in_use.size and @in_use[p] != 0)
    }

    invariant every p in 0..@blocks.size {
      every k in 0..16 {
        @blocks[p][k] == if p < done { 0 } else { (old @blocks)[p][k] }
      }
    }

    invariant 0 <= count <= @taken.size and are_listed(@taken[..count], wanted, 16 * done)

    proof list_gap(@taken[..count], wanted, 16 * done, 16 * position)
    count = take_block(edit @blocks[position], position, edit @taken, count, proof_only(wanted))
    spec done = position + 1
  }

  proof list_all(@taken[..count], wanted, 16 * done)
  @in_use.fill(0)
  Row.of_words(@taken[..count])
}

// Moves the block's words to `taken`, after the first `count`, and returns the new count.
inline fn take_block(
  edit words: Block,
  position: Size,
  edit taken: List<Word>,
  count: Size,
  wanted: ProofOnly<Numbers>,
) -> Size {
  proved require count <= taken.size and are_listed(taken[..count], wanted, 16 * position)
  proved require is_block_of(wanted, position, words)
  claim result <= taken.size and are_listed(taken[..result], wanted, 16 * (position + 1))
  claim every k in 0..16 { words[k] == 0 }

  var any: u64 = 0
  for k in 0..16 {
    invariant if any == 0 {
      every j in 0..k { words[j] == 0 }
    }

    any |= words[k]
  }

  if any == 0 { return count }

  // Every word is stored, and an empty one is overwritten, since a branch would be unpredictable.
  spec earlier = taken[..count]
  if taken.size < count + 16 { taken.grow_by(count + 16, Word { at: 0, bits: 0 }) }
  edit next = taken[count..count + 16]
  var kept = 0
  for k, bits in words {
    spec before = earlier + next[..kept]
    word = Word { at: u32(position * 16 + k), bits }
    next[kept] = word
    kept += Int(bits != 0)
    proof list_next(before, wanted, word.at, word, earlier + next[..kept])
  }

  spec all = earlier + next[..kept]
  prove taken[..count + kept] == all
  words = [0; 16]
  count + kept
}
