// Finds the changed branches among a test's branches.
//
// Nearly all of a suite's words aren't changed branches, so they're never even split apart. The
// bytes before each space are hashed and tried against a filter, which turns most of them away.
// The filter never turns a changed branch away, and what it lets through is looked up in full.
part proofs/changes

import masks
import ./endings { Hasher, bits_from, filter_size, is_filtered, let_through, lets_through, reach }
import ./rows { DenseRow, Row, no_numbers }
import ./words

// The text is read in blocks of 64 bytes. Their hashes can also load a little on each side.
const window_size = reach + 64 + 8

// The blocks are tried this many at a time, before any of their words is looked up.
const batch_size = 256

// A block's ends are taken this many at a time, which is usually all of them, so that no branch
// depends on their number. The spare ones are 64.
const ends_at_once = 4

pub type Changes {
  numbers: Map<List<u8>, u32>,
  hasher: Hasher,
  filter: List<u32>,  // a bit is set for each changed branch's hash
}
  claim @filter.size == filter_size
  claim every name, _ in @numbers { is_filtered(name, @hasher, @filter) }

// Numbers the branches by their positions. Each has to be one word.
pub fn Changes.of(names: [Text]) -> Changes {
  proved require names.all_distinct(name => name)
  claim every position, name in names {
    result.number_of(name.bytes) is some(number) and number == position
  }

  claim every word: List<u8> {
    if result.number_of(word) is some(number) { names.get(number)?.bytes == word }
  }

  hasher = Hasher.new(names.map(name => name.size).min() else reach, names.size)
  var numbers = Map<List<u8>, u32>(), filter = List.filled(filter_size, u32(0))
  for number, name in names {
    numbers[name.bytes] = u32(number)
    text = concat([[u8(0); reach], name, [u8(0); 8]])
    let_through(edit filter, hasher.hash(text, reach + name.size))
  }

  Changes { numbers, hasher, filter }
}

pub spec fn Changes.number_of(self, word: [u8]) -> u32? { @numbers.get(word) }

// What one core needs for reading rows.
pub type Scratch { found: DenseRow, batch: Batch }
  claim @found.set() == no_numbers()

type Batch {
  passed: [u8; batch_size] = [0; batch_size],  // for each block, whether any word passed the filter
  ends: List<u16>,                             // where the words that passed end
}

pub fn Changes.new_scratch(self) -> Scratch {
  Scratch {
    found: DenseRow.new(@numbers.size),
    batch: Batch { ends: List.filled(batch_size * 64 + 1, 0) },
  }
}

// Returns the changed branches among the words from `at` to the end of that line, and moves `at`
// there.
pub fn Changes.read_row(self, text: [u8], edit at: Size, edit scratch: Scratch) -> Row {
  claim words.is_line(text, old at, at)
  claim every number: Int {
    result.set().has(number) == any word in text[old at..at].word_list() {
      @number_of(word) is some(its) and its == number
    }
  }

  start = at
  @find_all(text, edit at, edit scratch.batch, edit scratch.found)
  proof are_the_lines_words(self, text, start, at, scratch.found)
  scratch.found.take_row()
}

fn Changes.find_all(self, text: [u8], edit at: Size, edit scratch: Batch, edit found: DenseRow) {
  require at <= text.size
  proved require found.set() == no_numbers()
  claim words.is_line(text, old at, at) and @has_read(text, old at, at + 1, found)

  start = at
  loop {
    // Going by blocks or by bytes, each changed branch that ends before `at` has been found.
    invariant words.is_in_line(text, start, at) and @has_read(text, start, at, found)

    if at >= reach { @read_blocks(text, start, edit at, edit scratch, edit found) }

    // This is the end of the line, or too near an end of the text for a whole window.
    @look_up(text, start, at, edit found)
    if at == text.size or text[at] == '\n' { return }
    at += 1
  }
}

// Moves `at` to the end of the line, or to where there's no room for a window, and finds each
// changed branch that ends on the way. The line's words begin at `start`.
fn Changes.read_blocks(
  self,
  text: [u8],
  start: Size,
  edit at: Size,
  edit scratch: Batch,
  edit found: DenseRow,
) {
  require reach <= at
  proved require words.is_in_line(text, start, at) and @has_read(text, start, at, found)
  claim words.is_in_line(text, start, at) and @has_read(text, start, at, found)

  loop {
    batch = text[at - reach..]
    size = @try_blocks(batch, edit scratch.passed)
    count = @list_ends(batch, scratch.passed, edit scratch.ends)
    ends = scratch.ends[..count]

    prove every end in at..at + size {
      if passes(@hasher, @filter, text, end) {
        any listed in ends { at + listed == end }
      }
    } by {
      passes_in_part(@hasher, @filter, text, at - reach, text.size, end - at + reach)
    }

    @look_up_each(text, start, at, size, ends, edit found)
    at += size
    if size < batch_size * 64 { return }
  }
}

// Marks the blocks in which some word passes the filter, and returns how many bytes it has tried.
// It stops at a newline. The first block begins `reach` bytes in.
simd fn Changes.try_blocks(self, batch: [u8], edit passed: [u8; batch_size]) -> Size {
  claim result <= batch_size * 64 and (result == 0 or reach + result + 8 <= batch.size)
  claim every k in reach..reach + result { batch[k] != '\n' }
  claim are_marked(@hasher, @filter, batch, passed, result)

  hasher = @hasher
  filter = @filter[..filter_size]
  passed = [0; batch_size]
  block_count = min((batch.size - window_size + 64) / 64, batch_size)
  for block in 0..block_count {
    invariant every k in reach..reach + block * 64 { batch[k] != '\n' }
    invariant are_marked(hasher, filter, batch, passed, block * 64)

    window = batch[block * 64..block * 64 + window_size]
    passed[block] = try_block(hasher, filter, window)
    prove every end in reach + block * 64..reach + block * 64 + 64 {
      batch[end] == window[end - block * 64]
        and if passes(hasher, filter, batch, end) { passed[block] != 0 }
    } by {
      passes_in_part(hasher, filter, batch, block * 64, block * 64 + window_size, end - block * 64)
    }

    newlines = masks.bitmask_x64(k => window[reach + k] == '\n')

    if newlines != 0 { return block * 64 + masks.first_set_bit(newlines) }
  }

  block_count * 64
}

// Returns 1 if some word in the window's block passes the filter, and usually 0 if none does.
inline fn try_block(hasher: Hasher, filter: [u32], window: [u8]) -> u8 {
  require window.size == window_size
  claim every end in reach..reach + 64 {
    if passes(hasher, filter, window, end) { result != 0 }
  }

  var left = ends_in(window), any: u32 = 0
  loop {
    for _ in 0..ends_at_once {
      invariant every end in reach..reach + 64 {
        if passes(hasher, filter, window, end) { has_bit(left, end - reach) or any & 1 == 1 }
      }

      any |= bits_from(filter, hasher.hash(window, reach + masks.first_set_bit(left)))
      left = masks.clear_first_set_bit(left)
    }

    if left == 0 { return u8(any & 1) }
  }
}

// Lists where each word that passes the filter ends, in the marked blocks, and returns their
// number.
simd fn Changes.list_ends(self, batch: [u8], passed: [u8; batch_size], edit ends: [u16]) -> Size {
  claim result <= ends.size
    and are_listed(@hasher, @filter, batch, passed, ends[..result], batch_size * 64)

  hasher = @hasher
  filter = @filter[..filter_size]
  var count: Size = 0
  for group in 0..batch_size / 64 {
    var marked = masks.bitmask_x64(k => passed[group * 64 + k] != 0)
    spec var next = group * 64
    while marked != 0 {
      invariant group * 64 <= next <= group * 64 + 64
      invariant every block in group * 64..group * 64 + 64 {
        has_bit(marked, block - group * 64) == (block >= next and passed[block] != 0)
      }

      invariant count <= ends.size
        and are_listed(hasher, filter, batch, passed, ends[..count], next * 64)

      block = group * 64 + masks.first_set_bit(marked)
      count = list_block(hasher, filter, batch, proof_only(passed), block * 64, edit ends, count)
      spec next = block + 1
      marked = masks.clear_first_set_bit(marked)
    }
  }

  count
}

// Adds the ends in the block at `offset` to the first `listed`, and returns the new count.
inline fn list_block(
  hasher: Hasher,
  filter: [u32],
  batch: [u8],
  passed: ProofOnly<[u8; batch_size]>,
  offset: Size,
  edit ends: [u16],
  listed: Size,
) -> Size {
  proved require listed <= ends.size
    and are_listed(hasher, filter, batch, passed, ends[..listed], offset)
  claim result <= ends.size
    and are_listed(hasher, filter, batch, passed, ends[..result], offset + 64)

  window = batch[offset..offset + window_size]
  var left = ends_in(window), count = listed
  prove every end in reach + offset..reach + offset + 64 {
    passes(hasher, filter, batch, end)
      == (has_bit(left, end - offset - reach)
        and lets_through(filter, hasher.hash_at(window, end - offset)))
  }

  spec all = left
  spec var done = 0
  loop {
    for _ in 0..ends_at_once {
      invariant 0 <= done <= 64
        and every k in 0..64 { has_bit(left, k) == (k >= done and has_bit(all, k)) }
      invariant 0 <= count <= ends.size
        and are_listed(hasher, filter, batch, passed, ends[..count], offset + done)

      end = masks.first_set_bit(left)
      spec before = ends[..count]
      ends[count] = u16(offset + end)
      count += Int(bits_from(filter, hasher.hash(window, reach + end))) & Int(end < 64)
      proof if end < 64 {
        list_next(
          hasher,
          filter,
          batch,
          passed,
          before,
          offset + done,
          u16(offset + end),
          ends[..count],
        )
      }

      spec done = if end < 64 { end + 1 } else { done }
      left = masks.clear_first_set_bit(left)
    }

    if left == 0 { return count }
  }
}

// Has a bit for each space or control character in a window's block.
inline fn ends_in(window: [u8]) -> u64 {
  require window.size == window_size
  claim every end in reach..reach + 64 { has_bit(result, end - reach) == (window[end] <= ' ') }

  masks.bitmask_x64(k => window[reach + k] <= ' ')
}

// The ends are counted from `offset` in the text, and only those before `size` are on the line.
simd fn Changes.look_up_each(
  self,
  text: [u8],
  start: Size,
  offset: Size,
  size: Size,
  ends: [u16],
  edit found: DenseRow,
) {
  proved require max(start, reach) <= offset and (size == 0 or offset + size + 8 <= text.size)
  proved require @has_read(text, start, offset, found) and ends.sorted((a, b) => a <= b)
  proved require every end in offset..offset + size {
    if passes(@hasher, @filter, text, end) {
      any listed in ends { offset + listed == end }
    }
  }

  claim @has_read(text, start, offset + size, found)

  spec var done = 0
  for k, end in ends {
    invariant done == (if k == 0 { 0 } else { ends[k - 1] + 1 }) and done <= size

    if end >= size { break }
    proof none_passes(self, text, start, offset + done, offset + end, found)
    @look_up(text, start, offset + end, edit found)
    spec done = end + 1
  }
}

// If a word ends at `end` and is a changed branch, adds it. A control character doesn't end one.
inline fn Changes.look_up(self, text: [u8], start: Size, end: Size, edit found: DenseRow) {
  proved require start <= end and @has_read(text, start, end, found)
  claim @has_read(text, start, end + 1, found)

  if end != text.size and not text[end].is_space() { return }
  from = start + last_word_start(text[start..end])
  proof words.last_word(text, start, from, end)
  prove every number: Int {
    @ends_at(number, text, start, end)
      == (@numbers.get(text[from..end]) is some(its) and its == number)
  }

  if @numbers.get(text[from..end]) is some(number) { found.add(number) }
}

inline fn last_word_start(text: [u8]) -> Size {
  claim words.is_last_start(text, result)

  if text.size >= 64 {
    last_bytes = text[text.size - 64..]
    gaps = masks.bitmask_x64(k => last_bytes[k] <= ' ')
    gap = gaps.bit_width()

    if gap > 0 and last_bytes[gap - 1].is_space() { return text.size - 64 + gap }
  }

  (text.find_last_where(byte => byte.is_space()) else -1) + 1
}
