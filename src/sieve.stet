// Finds the words of a test's line that a diff's edits may have changed.
//
// Nearly all of a suite's words are about other lines, so they're never even split apart. The few
// bytes on each side of a colon are tried against a coarse filter. If they pass, more of the path
// and the whole line number are tried against a fine one. Neither turns a changed branch away.
part proofs/sieve

import masks
import ./catalog
import ./diff { Edit }
import ./endings { Hash, Hasher, bits_from, filter_size, let_through, max_bits, reach }
import ./hunks { Span }
import ./impact { Distance }
import ./places
import ./words

// The coarse filter sees a *tail* of this many bytes before a colon, less any that a path lacks.
const tail_size = 4
type Lacking = Int where 0 <= it <= tail_size

// It also sees an *opening*, which is the low four bits of each of the three bytes after the colon.
// That needs no parsing. It has a line number's first digits, and whatever follows a short one.
const opening_count = 4096
type Opening = Int where 0 <= it < opening_count

// The text is read in blocks of 64 bytes, with a tail before each and an opening after it.
const window_size = tail_size + 64 + 3

// In the fine filter, a file's lines share a bit if they're this far apart.
const line_cycle = 4096

pub type Sieve { lacking: Lacking, coarse: List<u32>, fine: List<u32> }
  claim @coarse.size == filter_size and @fine.size == filter_size

pub fn Sieve.of(edits: [Edit], around: Distance) -> Sieve {
  claim admits_all(result.lacking, result.coarse, result.fine, edits, around)

  var lacking: Lacking = 0
  for i, one in edits {
    invariant every seen in edits[..i] {
      seen.lines is none or seen.path.size + lacking >= tail_size
    }

    if one.lines is not none { lacking = max(lacking, tail_size - one.path.size) }
  }

  var coarse = List.filled(filter_size, u32(0)), fine = List.filled(filter_size, u32(0))
  for i, one in edits {
    invariant admits_all(lacking, coarse, fine, edits[..i], around)

    span = impact.widened(one.lines else continue, around)
    text = concat([[u8(0); reach], one.path, [u8(0); 8]])
    colon = reach + one.path.size
    add_coarse(edit coarse, lacking, text.load_le32(colon - tail_size), span)
    add_fine(edit fine, path_hash(text, colon), span)
  }

  Sieve { lacking, coarse, fine }
}

fn add_coarse(edit filter: [u32], lacking: Lacking, tail: u32, span: Span) {
  claim keeps(old filter, filter)
  claim every line in span.first..span.last + 1 { has_line(filter, lacking, tail, line) }

  // A span may have billions of lines.
  if span.last - span.first >= opening_count {
    add_openings(edit filter, lacking, tail, 0, opening_count)
    return
  }

  for k in 0..span.last - span.first + 1 {
    (start, end) = openings_of(span.first + k)
    add_openings(edit filter, lacking, tail, start, end)
  }
}

fn add_openings(edit filter: [u32], lacking: Lacking, tail: u32, start: Int, end: Int) {
  require 0 <= start, end <= opening_count
  claim keeps(old filter, filter)
  claim every opening in start..end { has_opening(filter, lacking, tail, opening) }

  for opening in start..end {
    let_through(edit filter, coarse_hash(spread(tail, opening), lacking))
  }
}

// Returns the range of the openings that this line's number can have.
fn openings_of(line: Int) -> (Int, Int) {
  require line >= 1
  claim every opening: Int {
    if may_open(line, opening) { result.0 <= opening < result.1 }
  }

  if line < 10 { return (line * 256, line * 256 + 256) }
  if line < 100 {
    return (line / 10 * 256 + line % 10 * 16, line / 10 * 256 + line % 10 * 16 + 16)
  }

  var lead = line
  while lead >= 1000 { lead /= 10 }

  opening = lead / 100 * 256 + lead / 10 % 10 * 16 + lead % 10
  (opening, opening + 1)
}

// Lays a tail and an opening out as they'd be loaded from around a colon.
fn spread(tail: u32, opening: Opening) -> u64 {
  u64(tail)
    | (u64(opening / 256) << 40)
    | (u64(opening / 16 % 16) << 48)
    | (u64(opening % 16) << 56)
}

inline fn coarse_hash(bytes: u64, lacking: Lacking) -> Hash {
  claim result == coarse_hash_of(bytes, lacking)

  seen: u64 = 0x0f0f_0f00_ffff_ffff & (u64.max_value() <<% (8 * lacking))
  Int(((bytes & seen) *% endings.golden_ratio) >> 45)
}

fn add_fine(edit filter: [u32], path: Hash, span: Span) {
  claim keeps(old filter, filter)
  claim every line in span.first..span.last + 1 { has_number(filter, path, line % line_cycle) } by {
    prove line % line_cycle == (span.first + (line - span.first) % line_cycle) % line_cycle
  }

  for k in 0..min(span.last - span.first + 1, line_cycle) {
    invariant every line in span.first..span.first + k {
      has_number(filter, path, line % line_cycle)
    }

    let_through(edit filter, fine_hash(path, (span.first + k) % line_cycle))
  }
}

// Hashes the last bytes of the word so far. It takes as many as there are, up to a limit, so that
// one short path in a diff doesn't blur the others.
inline fn path_hash(text: [u8], colon: Size) -> Hash {
  require reach <= colon, colon + 8 <= text.size
  claim result == path_hash_at(text, colon)

  before = text[colon - reach..colon]
  size = reach - masks.bitmask_x16(k => before[k] <= ' ').bit_width()
  proof run_is(text, colon, reach, size)
  if size == 0 { 0 } else { Hasher.new(size, max_bits).hash(text, colon) }
}

inline fn fine_hash(path: Hash, line: Size) -> Hash { (path + line) % max_bits }

// Returns some of the text's words, which include each changed branch.
pub fn Sieve.sift(self, text: [u8]) -> List<[u8]> {
  claim every word in result { text.word_list().has(word) }
  claim every word in text.word_list() {
    every colon in 0..word.size {
      every line: Int {
        if places.spells(word, word[..colon], line) and @admits(word[..colon], line) {
          result.has(word)
        }
      }
    }
  }

  colons = @passing_colons(text)
  found = colons.map(colon => word_around(text, colon))
  prove every word in text.word_list() {
    every colon in 0..word.size {
      every line: Int {
        if places.spells(word, word[..colon], line) and @admits(word[..colon], line) {
          any at in 0..text.size { @passes(text, at) and is_around(word, text, at) }
        }
      }
    }
  } by {
    listed_word_passes(self, text, word, colon, line)
  }

  found
}

simd fn Sieve.passing_colons(self, text: [u8]) -> List<Size> {
  claim @has_tried(text, text.size, result)

  lacking = @lacking
  coarse = @coarse[..filter_size]
  var found = List<Size>(), at = min(tail_size, text.size)
  @try_each(text, 0, at, edit found)
  while at + 64 + 3 <= text.size {
    invariant min(tail_size, text.size) <= at <= text.size and @has_tried(text, at, found)

    window = text[at - tail_size..at - tail_size + window_size]
    var colons = masks.bitmask_x64(k => window[tail_size + k] == ':')
    spec var done = 0
    while colons != 0 {
      invariant 0 <= done <= 64 and @has_tried(text, at + done, found)
      invariant every k in 0..64 { has_bit(colons, k) == (k >= done and text[at + k] == ':') }

      k = masks.first_set_bit(colons)
      prove @has_tried(text, at + k, found)
      hash = coarse_hash(window.load_le64(k), lacking)
      if bits_from(coarse, hash) & 1 == 1 { @try_colon(text, at + k, edit found) }
      spec done = k + 1
      colons = masks.clear_first_set_bit(colons)
    }

    at += 64
  }

  @try_each(text, at, text.size, edit found)
  found
}

// This is for the ends of the text, where there's no room for a window.
fn Sieve.try_each(self, text: [u8], start: Size, end: Size, edit found: List<Size>) {
  proved require start <= end <= text.size and @has_tried(text, start, found)
  claim @has_tried(text, end, found)

  for at in start..end {
    if text[at] == ':' { @try_colon(text, at, edit found) }
  }
}

// Adds the colon, unless the fine filter turns it away.
inline fn Sieve.try_colon(self, text: [u8], colon: Size, edit found: List<Size>) {
  proved require text.get(colon) == ':' and @has_tried(text, colon, found)
  claim @has_tried(text, colon + 1, found)

  if reach <= colon and colon + 8 <= text.size {
    hash = fine_hash(path_hash(text, colon), number_in_cycle(text, colon + 1))
    if bits_from(@fine, hash) & 1 == 0 { return }
  }

  found.push(colon)
}

// Reads the digits from `start`, however many there are.
inline fn number_in_cycle(text: [u8], start: Size) -> Size {
  require start <= text.size
  claim every end in start..text.size + 1 {
    if are_digits(text, start, end) { result == value_of_digits(text[start..end], 10) % line_cycle }
  }

  var number = 0, at = start
  while at < text.size and text[at].is_digit() {
    number = (number * 10 + Int(text[at] - '0')) % line_cycle
    at += 1
  }

  number
}

fn word_around(text: [u8], colon: Size) -> [u8] {
  require text.get(colon) == ':'
  claim text.word_list().has(result)
  claim every word: List<u8> {
    if is_around(word, text, colon) { word == result }
  }

  start = (text[..colon].find_last_where(byte => byte.is_space()) else -1) + 1
  end = colon + text[colon..].find_in_or_end(catalog.spaces)
  prove words.ends_at(text[start..end], text, 0, end)
  proof words.are_listed(text[start..end], text, 0, text.size)
  text[start..end]
}
