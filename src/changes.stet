// Finds the changed branches among a test's branches.
//
// Nearly all of a suite's words aren't changed branches, so they're never even split apart. The
// bytes before each space are hashed and tried against a filter, which turns most of them away.
// The filter never turns a changed branch away, and what it lets through is looked up in full.
import masks
import ./rows { DenseRow, Row }

// A word's hash depends on at most this many of its last bytes.
const reach = 16

// The text is read in blocks of 64 bytes. Their hashes can also load a little on each side.
const window_size = reach + 64 + 8

const filter_words = 1 << 14

pub type Changes {
  numbers: Map<List<u8>, u32>,
  hasher: Hasher,
  filter: Box<[u32; filter_words]>,  // a bit is set for each changed branch's hash
}

// Hashes the same number of bytes from the end of every word, by two loads that may overlap.
type Hasher { near: Back, far: Back, multiplier: u64 }

type Back = Int where 1 <= it <= reach
type Hash = Int where 0 <= it < filter_words * 32

// A load goes past a word that's shorter than 8 bytes. The multiplier shifts those bytes out.
fn Hasher.new(shortest_word: Int) -> Hasher {
  near = min(shortest_word, 8)
  Hasher {
    near,
    far: min(shortest_word, reach),
    multiplier: 0x9e37_79b9_7f4a_7c15 <<% (64 - 8 * near),
  }
}

inline fn Hasher.hash(self, text: [u8], end: Size) -> Hash {
  require reach <= end, end + 8 <= text.size

  far = text.load_le64(end - @far)
  Int(((text.load_le64(end - @near) +% far +% (far <<% 3)) *% @multiplier) >> 45)
}

// Numbers the branches by their positions. Each has to be one word, and none may repeat.
pub fn Changes.of(names: [Text]) -> Changes {
  var changes = Changes {
    numbers: Map(),
    hasher: Hasher.new(names.map(name => name.size).min() else reach),
    filter: Box.of([0; filter_words]),
  }

  for number, name in names {
    changes.numbers[name.bytes] = u32(number)
    padded = concat([[u8(0); reach], name, [u8(0); 8]])
    hash = changes.hasher.hash(padded, reach + name.size)
    changes.filter[hash / 32] |= u32(1) << (hash % 32)
  }

  changes
}

// Returns the changed branches among the words from `at` to the end of that line, and moves `at`
// there.
pub fn Changes.read_row(self, text: [u8], edit at: Size) -> Row {
  var found = DenseRow.new(@numbers.size)
  start = at
  loop {
    if at >= reach { @read_blocks(text, start, edit at, edit found) }

    // This is the end of the line, or too near an end of the text for a whole window.
    is_last = at == text.size or text[at] == '\n'
    if is_last or text[at].is_space() { @look_up(text[start..at], edit found) }
    if is_last { return found.take_row() }
    at += 1
  }
}

// Moves `at` to the end of the line, or to where there's no room for a window, and finds each
// changed branch that ends on the way. The line's words begin at `start`.
simd fn Changes.read_blocks(self, text: [u8], start: Size, edit at: Size, edit found: DenseRow) {
  require reach <= at

  while at - reach + window_size <= text.size {
    window = text[at - reach..at - reach + window_size]
    newlines = masks.bitmask_x64(k => window[reach + k] == '\n')

    // This takes in control characters, which aren't spaces, but those are told apart below.
    var ends = masks.bitmask_x64(k => window[reach + k] <= ' ')
    if newlines != 0 or @may_have_any(window, ends) {
      size = masks.first_set_bit(newlines)
      while masks.first_set_bit(ends) < size {
        end = masks.first_set_bit(ends)
        if @filter_bits(window, end) & 1 == 1 and window[reach + end].is_space() {
          @look_up(text[start..at + end], edit found)
        }

        ends = masks.clear_first_set_bit(ends)
      }

      if size < 64 {
        at += size
        return
      }
    }

    at += 64
  }
}

// Words are tried four at a time, which is usually all of a block's, so that no branch depends on
// their number. A spare try hashes the end of the block, and does no harm.
inline fn Changes.may_have_any(self, window: [u8], ends: u64) -> Bool {
  require window.size == window_size

  var left = ends, bits: u32 = 0
  loop {
    for _ in 0..4 {
      bits |= @filter_bits(window, masks.first_set_bit(left))
      left = masks.clear_first_set_bit(left)
    }

    if left == 0 { return bits & 1 == 1 }
  }
}

// The lowest bit of the result is set if the word before `end` in the block passes the filter.
inline fn Changes.filter_bits(self, window: [u8], end: Size) -> u32 {
  require window.size == window_size, end <= 64

  hash = @hasher.hash(window, reach + end)
  @filter[hash / 32] >> (hash % 32)
}

// Adds the word that `text` ends with, if it's a changed branch.
inline fn Changes.look_up(self, text: [u8], edit found: DenseRow) {
  if @numbers.get(text[last_word_start(text)..]) is some(number) { found.add(number) }
}

inline fn last_word_start(text: [u8]) -> Size {
  if text.size >= 64 {
    last_bytes = text[text.size - 64..]
    gap = masks.bitmask_x64(k => last_bytes[k] <= ' ').bit_width()
    if gap > 0 and last_bytes[gap - 1].is_space() { return text.size - 64 + gap }
  }

  (text.find_last_where(byte => byte.is_space()) else -1) + 1
}
