// Finds the changed branches among a test's branches.
//
// Nearly all of a suite's words aren't changed branches, so they're never even split apart. The
// bytes before each space are hashed and tried against a filter, which turns most of them away.
// The filter never turns a changed branch away, and what it lets through is looked up in full.
part proofs/changes

import masks
import ./rows { DenseRow, Row }
import ./words

// A word's hash depends on at most this many of its last bytes.
const reach = 16

// The text is read in blocks of 64 bytes. Their hashes can also load a little on each side.
const window_size = reach + 64 + 8

// The filter has about this many bits for each changed branch, until it would outgrow the cache.
const bits_per_change = 256
const max_bits = 1 << 19
const filter_size = max_bits / 32

// The blocks are tried this many at a time, before any of their words is looked up.
const batch_size = 256

pub type Changes {
  numbers: Map<List<u8>, u32>,
  hasher: Hasher,
  filter: List<u32>,  // a bit is set for each changed branch's hash
}
  claim @filter.size == filter_size
  claim every name, _ in @numbers { is_filtered(name, @hasher, @filter) }

// Hashes the same number of bytes from the end of every word, by two loads that may overlap.
type Hasher { near: Back, far: Back, multiplier: u64, shift: Shift }
  claim @near == min(@far, 8) and @multiplier == golden_ratio <<% (64 - 8 * @near)

const golden_ratio: u64 = 0x9e37_79b9_7f4a_7c15

type Back = Int where 1 <= it <= reach
type Shift = Int where 45 <= it < 64
type Hash = Int where 0 <= it < max_bits

// A load goes past a word that's shorter than 8 bytes. The multiplier shifts those bytes out.
fn Hasher.new(shortest_word: Int, word_count: Size) -> Hasher {
  claim result.far <= shortest_word

  near = min(shortest_word, 8)
  Hasher {
    near,
    far: min(shortest_word, reach),
    multiplier: golden_ratio <<% (64 - 8 * near),
    shift: 64 - min((word_count + 1) * bits_per_change, max_bits - 1).bit_width(),
  }
}

inline fn Hasher.hash(self, text: [u8], end: Size) -> Hash {
  require reach <= end, end + 8 <= text.size
  claim result == @hash_at(text, end)

  far = text.load_le64(end - @far)
  Int(((text.load_le64(end - @near) +% far +% (far <<% 3)) *% @multiplier) >> @shift)
}

// Numbers the branches by their positions. Each has to be one word, and none may repeat.
pub fn Changes.of(names: [Text]) -> Changes {
  claim every word: List<u8> {
    if result.number_of(word) is some(number) {
      names.get(number)?.bytes == word
    } else {
      every name in names { name.bytes != word }
    }
  }

  hasher = Hasher.new(names.map(name => name.size).min() else reach, names.size)
  var numbers = Map<List<u8>, u32>(), filter = List.filled(filter_size, u32(0))
  for number, name in names {
    invariant filter.size == filter_size
    invariant every word, earlier in numbers {
      is_filtered(word, hasher, filter) and names.get(earlier)?.bytes == word
    }

    invariant every earlier in names[..number] { numbers.has(earlier.bytes) }

    numbers[name.bytes] = u32(number)
    text = concat([[u8(0); reach], name, [u8(0); 8]])
    prove text == padded(name.bytes)
    let_through(edit filter, hasher.hash(text, reach + name.size))
  }

  Changes { numbers, hasher, filter }
}

pub spec fn Changes.number_of(self, word: [u8]) -> u32? { @numbers.get(word) }

fn let_through(edit filter: [u32], hash: Hash) {
  claim every other: Int {
    if other == hash or lets_through(old filter, other) { lets_through(filter, other) }
  }

  filter[hash / 32] |= u32(1) << (hash % 32)
}

// What one core needs for reading rows.
pub type Scratch {
  found: DenseRow,
  passed: [u8; batch_size] = [0; batch_size],  // for each block, whether any word passed the filter
  ends: List<u16>,                             // where the words that passed end
}

pub fn Changes.new_scratch(self) -> Scratch {
  Scratch { found: DenseRow.new(@numbers.size), ends: List.filled(batch_size * 64 + 1, 0) }
}

// Returns the changed branches among the words from `at` to the end of that line, and moves `at`
// there.
pub fn Changes.read_row(self, text: [u8], edit at: Size, edit scratch: Scratch) -> Row {
  start = at
  loop {
    if at >= reach { @read_blocks(text, start, edit at, edit scratch) }

    // This is the end of the line, or too near an end of the text for a whole window.
    is_last = at == text.size or text[at] == '\n'
    if is_last or text[at].is_space() { @look_up(text[start..at], edit scratch.found) }
    if is_last { return scratch.found.take_row() }
    at += 1
  }
}

// Moves `at` to the end of the line, or to where there's no room for a window, and finds each
// changed branch that ends on the way. The line's words begin at `start`.
fn Changes.read_blocks(self, text: [u8], start: Size, edit at: Size, edit scratch: Scratch) {
  require reach <= at

  loop {
    batch = text[at - reach..]
    size = @try_blocks(batch, edit scratch.passed)
    count = @list_ends(batch, scratch.passed, edit scratch.ends)
    ends = scratch.ends[..count]
    @look_up_each(
      text[start..],
      at - start,
      ends[..ends.partition_point(end => end < size)],
      edit scratch.found,
    )
    at += size
    if size < batch_size * 64 { return }
  }
}

// Marks the blocks in which some word passes the filter, and returns how many bytes it has tried.
// It stops at a newline. The first block begins `reach` bytes in.
simd fn Changes.try_blocks(self, batch: [u8], edit passed: [u8; batch_size]) -> Size {
  hasher = @hasher
  filter = @filter[..filter_size]
  passed = [0; batch_size]
  block_count = min((batch.size - window_size + 64) / 64, batch_size)
  for block in 0..block_count {
    window = batch[block * 64..][..window_size]
    var any: u32 = 0
    each_end(window, end => any |= bits_from(filter, hasher.hash(window, reach + end)))
    passed[block] = u8(any & 1)
    newlines = masks.bitmask_x64(k => window[reach + k] == '\n')
    if newlines != 0 { return block * 64 + masks.first_set_bit(newlines) }
  }

  block_count * 64
}

// Lists where each word that passes the filter ends, in the marked blocks, and returns their
// number.
simd fn Changes.list_ends(self, batch: [u8], passed: [u8; batch_size], edit ends: [u16]) -> Size {
  hasher = @hasher
  filter = @filter[..filter_size]
  var count = 0
  for group in 0..batch_size / 64 {
    var marked = masks.bitmask_x64(k => passed[group * 64 + k] != 0)
    while marked != 0 {
      offset = (group * 64 + masks.first_set_bit(marked)) * 64
      window = batch[offset..][..window_size]
      each_end(window, end => {
        ends[count] = u16(offset + end)
        count += Int(bits_from(filter, hasher.hash(window, reach + end))) & Int(end < 64)
      })

      marked = masks.clear_first_set_bit(marked)
    }
  }

  count
}

// The hash's own bit is the lowest, and the rest mean nothing.
inline fn bits_from(filter: [u32], hash: Hash) -> u32 { filter[hash / 32] >> (hash % 32) }

// Passes on the place of each space or control character in a window's block. They go four at a
// time, which is usually all of them, so that no branch depends on their number. The spare ones
// are 64.
inline fn each_end(window: [u8], visit: fn(Size)) {
  require window.size == window_size

  var left = masks.bitmask_x64(k => window[reach + k] <= ' ')
  loop {
    for _ in 0..4 {
      visit(masks.first_set_bit(left))
      left = masks.clear_first_set_bit(left)
    }

    if left == 0 { return }
  }
}

// The ends are counted from `offset` in the text. One at a control character isn't a word's.
simd fn Changes.look_up_each(self, text: [u8], offset: Size, ends: [u16], edit found: DenseRow) {
  for end in ends {
    if text[offset + end].is_space() { @look_up(text[..offset + end], edit found) }
  }
}

// Adds the word that `text` ends with, if it's a changed branch.
inline fn Changes.look_up(self, text: [u8], edit found: DenseRow) {
  if @numbers.get(text[last_word_start(text)..]) is some(number) { found.add(number) }
}

inline fn last_word_start(text: [u8]) -> Size {
  if text.size >= 64 {
    last_bytes = text[text.size - 64..]
    gap = masks.bitmask_x64(k => last_bytes[k] <= ' ').bit_width()
    if gap > 0 and last_bytes[gap - 1].is_space() { return text.size - 64 + gap }
  }

  (text.find_last_where(byte => byte.is_space()) else -1) + 1
}
