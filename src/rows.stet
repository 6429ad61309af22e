// Sets of numbers, as rows of bits.
//
// A test reaches a small part of a subsystem, so its Row keeps only the words that have a bit set.
// One side of each comparison is a DenseRow, which has every word, so that no search is needed.
import masks

// Holds the numbers from `at * 64` up to the start of the next word.
pub data Word { at: u32, bits: u64 }

// The words are packed in ascending order, with the same few bytes for each `at` and `bits`.
pub type Row { packed: List<u8> = [], layout: Layout = Layout {}, pub readonly size: Size = 0 }

type AtSize = u8 where 1 <= it <= 4
type BitsSize = u8 where 1 <= it <= 8
type Layout { at_size: AtSize = 1, bits_size: BitsSize = 1 }

// Every word is loaded as if it were this long, so the last one is padded.
const widest_word = 12

pub type DenseRow { words: List<u64> }

pub fn Row.empty() -> Row { Row {} }

// The words have to be in ascending order, and none may be empty.
pub simd fn Row.of_words(words: [Word]) -> Row {
  last = words.last() else return Row {}
  var any_bits: u64 = 1, size = 0
  for word in words {
    any_bits |= word.bits
    size += word.bits.count_ones()
  }

  layout = Layout {
    at_size: u8((last.at | 1).bit_width().ceil_div(8)),
    bits_size: u8(any_bits.bit_width().ceil_div(8)),
  }

  stride = layout.at_size + layout.bits_size
  var packed = List.filled((words.size - 1) * stride + widest_word, u8(0))
  for i, word in words {
    packed.store_le32(i * stride, word.at)
    packed.store_le64(i * stride + layout.at_size, word.bits)
  }

  Row { packed, layout, size }
}

pub type Words { packed: [u8], layout: Layout, offset: Size = 0 }

pub Words is Iterator {
  inline fn next(edit self) -> Word? {
    if @offset + widest_word > @packed.size { return none }
    word = Word {
      at: @packed.load_le32(@offset) & (0xffff_ffff >> (32 - 8 * @layout.at_size)),
      bits: @packed.load_le64(@offset + @layout.at_size)
        & (u64.max_value() >> (64 - 8 * @layout.bits_size)),
    }

    @offset += @layout.at_size + @layout.bits_size
    word
  }
}

pub inline fn Row.words(self) -> Words { Words { packed: @packed, layout: @layout } }

fn Row.word_count(self) -> Size {
  if @packed.is_empty() { return 0 }
  (@packed.size - widest_word) / (@layout.at_size + @layout.bits_size) + 1
}

// Returns the first of the row's numbers, in ascending order, that passes the test.
pub inline fn Row.first_where(self, is_wanted: fn(Int) -> Bool) -> Int? {
  for word in @words() {
    var left = word.bits
    while left != 0 {
      number = Int(word.at) * 64 + left.trailing_zeros()
      if is_wanted(number) { return number }
      left &= left - 1
    }
  }

  none
}

// Returns each number once, in ascending order.
pub simd fn Row.numbers(self) -> List<Int> {
  var numbers = List.filled(@size, 0), count = 0
  _ = @first_where(number => {
    numbers[count] = number
    count += 1
    false
  })

  numbers
}

// Folds the row into one word, which has all the bits that any subset's does.
pub fn Row.folded(self) -> u64 {
  var folded: u64 = 0
  for word in @words() { folded |= u64(1) << Int((word.at *% 0x9e37_79b1) >> 26) }
  folded
}

// Equal rows have the same hash.
pub fn Row.hash(self) -> u64 {
  var hash: u64 = 0
  for word in @words() {
    hash = (hash.rotate_left(29) +% word.bits +% word.at) *% 0x9e37_79b9_7f4a_7c15
  }

  hash
}

pub inline fn Row.prefetch(self) {
  @packed.prefetch(0)
  @packed.prefetch(64)
}

// Returns a width that has room for every number in the row.
pub fn Row.width(self) -> Size {
  if @packed.size < widest_word { return 0 }
  last = Words { ..@words(), offset: @packed.size - widest_word }.first() else return 0
  (Int(last.at) + 1) * 64
}

// Returns a width that has room for every number in the rows.
pub fn width_of(rows: [Row]) -> Size {
  var width = 0
  for row in rows { width = max(width, row.width()) }
  width
}

// Returns an empty set. The rows that it's used with must have no number that's `width` or more.
pub fn DenseRow.new(width: Size) -> DenseRow {
  DenseRow { words: List.filled(width.ceil_div(64), 0) }
}

pub inline fn DenseRow.has(self, number: Size) -> Bool {
  (@words[number / 64] >> (number % 64)) & 1 == 1
}

pub inline fn DenseRow.add(edit self, number: Size) {
  @words[number / 64] |= u64(1) << (number % 64)
}

pub simd fn DenseRow.add_all(edit self, row: Row) {
  for word in row.words() { @words[word.at] |= word.bits }
}

pub simd fn DenseRow.remove_all(edit self, row: Row) {
  for word in row.words() { @words[word.at] &= ~word.bits }
}

pub inline fn DenseRow.has_word(self, word: Word) -> Bool { word.bits & ~@words[word.at] == 0 }

pub simd fn DenseRow.has_all(self, row: Row) -> Bool {
  for word in row.words() {
    if not @has_word(word) { return false }
  }

  true
}

// Returns how many of the row's numbers aren't in this set.
pub simd fn DenseRow.count_missing(self, row: Row) -> Size {
  var count = 0
  for word in row.words() { count += (word.bits & ~@words[word.at]).count_ones() }
  count
}

// Like `count_missing`, but it may stop counting once it's past `limit`.
pub simd fn DenseRow.count_missing_past(self, row: Row, limit: Size) -> Size {
  var count = 0
  for word in row.words() {
    count += (word.bits & ~@words[word.at]).count_ones()
    if count > limit { break }
  }

  count
}

// Returns the row's numbers that aren't in this set.
pub fn DenseRow.missing(self, row: Row) -> Row {
  var words = List<Word>()
  for word in row.words() {
    if not @has_word(word) {
      words.push(Word { ..word, bits: word.bits & ~@words[word.at] })
    }
  }

  Row.of_words(words)
}

// Returns the numbers in this set, and leaves it empty.
pub fn DenseRow.take_row(edit self) -> Row {
  var words = List<Word>()
  for at, edit bits in @words {
    if bits != 0 {
      words.push(Word { at: u32(at), bits: replace(edit bits, 0) })
    }
  }

  Row.of_words(words)
}

pub const block_bits = 1024

pub type Block = [u64; 16]

// A dense set that remembers which of its blocks are in use, so that it's quick to empty.
pub type RowBuilder {
  blocks: List<Block> = [],
  in_use: List<u8> = [],   // 1 or 0 for each block, padded to a multiple of 64
  taken: List<Word> = [],  // scratch space
}

pub fn RowBuilder.new() -> RowBuilder { RowBuilder {} }

pub fn RowBuilder.make_room(edit self, block_count: Size) {
  @blocks.grow_to(block_count, [0; 16])
  @in_use.grow_to(block_count.round_up(64), 0)
}

// Returns the words for the numbers from `position * block_bits`, to have bits set in them.
pub inline fn RowBuilder.block(edit self, position: Size) -> edit Block {
  @in_use[position] = 1
  @blocks[position]
}

pub inline fn RowBuilder.add(edit self, number: Size) {
  @block(number / block_bits)[number / 64 % 16] |= u64(1) << (number % 64)
}

pub fn RowBuilder.add_all(edit self, row: Row) {
  @make_room(row.width().ceil_div(block_bits))
  for word in row.words() { @block(word.at / 16)[word.at % 16] |= word.bits }
}

// Removes the row's numbers from this set, and returns those that weren't in it.
pub fn RowBuilder.subtract(edit self, row: Row) -> Row {
  @make_room(row.width().ceil_div(block_bits))
  @taken.grow_to(row.word_count(), Word { at: 0, bits: 0 })
  Row.of_words(@taken[..subtract_words(edit @blocks, row, edit @taken)])
}

// Lists the parts of the row's words that weren't in the blocks, and returns their number.
simd fn subtract_words(edit blocks: [Block], row: Row, edit absent: [Word]) -> Size {
  var count = 0
  for word in row.words() {
    edit bits = blocks[word.at / 16][word.at % 16]
    absent[count] = Word { ..word, bits: word.bits & ~bits }
    count += Int(word.bits & ~bits != 0)
    bits &= ~word.bits
  }

  count
}

// Passes on the position and the words of each block that may hold a number.
pub inline fn RowBuilder.each_block(self, visit: fn(Size, Block)) {
  each_in_use(@in_use, position => visit(position, @blocks[position]))
}

inline fn each_in_use(in_use: [u8], visit: fn(Size)) {
  for group in 0..in_use.size / 64 {
    marks = in_use.chunk(group, 64)
    var left = masks.bitmask_x64(k => marks[k] != 0)
    while left != 0 {
      visit(group * 64 + masks.first_set_bit(left))
      left = masks.clear_first_set_bit(left)
    }
  }
}

// Returns the numbers in this set, and leaves it empty.
pub simd fn RowBuilder.take_row(edit self) -> Row {
  var count = 0
  each_in_use(@in_use, position => {
    edit words = @blocks[position]
    var any: u64 = 0
    for k in 0..16 { any |= words[k] }
    if any == 0 { return }

    // Every word is stored, and an empty one is overwritten, since a branch would be unpredictable.
    if @taken.size < count + 16 { @taken.grow_by(count + 16, Word { at: 0, bits: 0 }) }
    edit next = @taken[count..count + 16]
    var kept = 0
    for k, bits in words {
      next[kept] = Word { at: u32(position * 16 + k), bits }
      kept += Int(bits != 0)
    }

    count += kept
    words = [0; 16]
  })

  @in_use.fill(0)
  Row.of_words(@taken[..count])
}
