// Why the filters never turn a changed branch away.
part of sieve

spec fn keeps(before: [u32], after: [u32]) -> Bool {
  every hash: Int {
    if endings.lets_through(before, hash) { endings.lets_through(after, hash) }
  }
}

spec fn seen_of(bytes: u64, lacking: Lacking) -> u64 {
  bytes & (0x0f0f_0f00_ffff_ffff & (u64.max_value() <<% (8 * lacking)))
}

spec fn coarse_hash_of(bytes: u64, lacking: Lacking) -> Int {
  opaque

  Int((seen_of(bytes, lacking) *% endings.golden_ratio) >> 45)
}

spec fn has_opening(filter: [u32], lacking: Lacking, tail: u32, opening: Int) -> Bool {
  0 <= opening < opening_count
    and endings.lets_through(filter, coarse_hash_of(spread(tail, opening), lacking))
}

// A number's first three digits.
spec fn lead_of(line: Int) -> Int {
  if line < 1000 { line } else { lead_of(line / 10) }
}

// The opening's hex digits begin as the line's decimal ones do.
spec fn may_open(line: Int, opening: Int) -> Bool {
  opaque

  (a, b, c) = (opening / 256, opening / 16 % 16, opening % 16)
  0 <= opening < opening_count
    and if line < 10 {
      a == line
    } else if line < 100 {
      b < 10 and a * 10 + b == line
    } else {
      b < 10 and c < 10 and a * 100 + b * 10 + c == lead_of(line)
    }
}

spec fn has_line(filter: [u32], lacking: Lacking, tail: u32, line: Int) -> Bool {
  every opening in 0..opening_count {
    if may_open(line, opening) { has_opening(filter, lacking, tail, opening) }
  }
}

spec fn has_number(filter: [u32], path: Int, number: Int) -> Bool {
  endings.lets_through(filter, (path + number) % max_bits)
}

// How many bytes before `end` aren't spaces or control characters, up to a limit.
spec fn run_before(text: [u8], end: Int, limit: Int) -> Int {
  decreases limit
  claim 0 <= result <= max(limit, 0)
  claim if 0 <= limit <= end <= text.size { is_run(text, end, limit, result) }

  if limit <= 0 or end <= 0 or end > text.size or text[end - 1] <= ' ' { return 0 }
  1 + run_before(text, end - 1, limit - 1)
}

spec fn is_run(text: [u8], end: Int, limit: Int, size: Int) -> Bool {
  0 <= size <= limit <= end <= text.size
    and (every k in end - size..end { text[k] > ' ' })
    and (size == limit or text[end - size - 1] <= ' ')
}

proof fn run_is(text: [u8], end: Int, limit: Int, size: Int) {
  require is_run(text, end, limit, size)
  claim run_before(text, end, limit) == size
}

spec fn path_hash_at(text: [u8], colon: Int) -> Int {
  opaque

  size = run_before(text, colon, reach)
  if size == 0 { 0 } else { Hasher.new(size, max_bits).hash_at(text, colon) }
}

spec fn tail_of(path: [u8]) -> u32 {
  endings.padded(path).load_le32(reach + path.size - tail_size)
}

spec fn hash_of(path: [u8]) -> Int { path_hash_at(endings.padded(path), reach + path.size) }

spec fn is_admitted(lacking: Lacking, coarse: [u32], fine: [u32], path: [u8], line: Int) -> Bool {
  path.size + lacking >= tail_size
    and has_line(coarse, lacking, tail_of(path), line)
    and has_number(fine, hash_of(path), line % line_cycle)
}

// Both filters have the bits for this line of this file.
pub spec fn Sieve.admits(self, path: [u8], line: Int) -> Bool {
  is_admitted(@lacking, @coarse, @fine, path, line)
}

spec fn admits_all(
  lacking: Lacking,
  coarse: [u32],
  fine: [u32],
  edits: [Edit],
  around: Int,
) -> Bool {
  every one in edits {
    every line: Int {
      if line >= 1 and impact.is_on(one, one.path, line, around) {
        is_admitted(lacking, coarse, fine, one.path, line)
      }
    }
  }
}

// These are all the digits from `start`.
spec fn are_digits(text: [u8], start: Int, end: Int) -> Bool {
  0 <= start <= end <= text.size
    and (every k in start..end { text[k] is '0'..='9' })
    and (end == text.size or text[end] is not '0'..='9')
}

// There's a colon here, and neither filter turns it away.
spec fn Sieve.passes(self, text: [u8], colon: Int) -> Bool {
  0 <= colon < text.size
    and text[colon] == ':'
    and @passes_coarse(text, colon)
    and @passes_fine(text, colon)
}

spec fn Sieve.passes_coarse(self, text: [u8], colon: Int) -> Bool {
  if colon < tail_size or colon + 4 > text.size { return true }
  endings.lets_through(@coarse, coarse_hash_of(text.load_le64(colon - tail_size), @lacking))
}

spec fn Sieve.passes_fine(self, text: [u8], colon: Int) -> Bool {
  opaque

  if colon < reach or colon + 8 > text.size { return true }
  any end in colon + 1..text.size + 1 {
    are_digits(text, colon + 1, end)
      and has_number(
        @fine,
        path_hash_at(text, colon),
        value_of_digits(text[colon + 1..end], 10) % line_cycle,
      )
  }
}

// `found` has only colons, and each that passes before `end`.
spec fn Sieve.has_tried(self, text: [u8], end: Int, found: [Size]) -> Bool {
  (every colon in found { text.get(colon) == ':' }) and every at in 0..end {
    if @passes(text, at) {
      any colon in found { colon == at }
    }
  }
}

// This whole word of the text has the byte at `at`.
spec fn is_around(word: [u8], text: [u8], at: Int) -> Bool {
  opaque

  any end in at + 1..text.size + 1 { end - word.size <= at and words.ends_at(word, text, 0, end) }
}

proof fn listed_word_passes(sieve: Sieve, text: [u8], word: [u8], colon: Int, line: Int) {
  require text.word_list().has(word), 0 <= colon < word.size
  require places.spells(word, word[..colon], line), sieve.admits(word[..colon], line)
  claim any at in 0..text.size { sieve.passes(text, at) and is_around(word, text, at) }

  words.are_listed(word, text, 0, text.size)
  prove every end in 0..text.size + 1 {
    if words.ends_at(word, text, 0, end) {
      sieve.passes(text, end - word.size + colon) and is_around(word, text, end - word.size + colon)
    }
  } by {
    word_passes(sieve, text, word, end, colon, line)
  }
}

proof fn word_passes(sieve: Sieve, text: [u8], word: [u8], end: Int, colon: Int, line: Int) {
  require words.ends_at(word, text, 0, end), 0 <= colon < word.size
  require places.spells(word, word[..colon], line), sieve.admits(word[..colon], line)
  claim sieve.passes(text, end - word.size + colon)

  path = word[..colon]
  start = end - word.size
  at = start + colon
  digits_end = at + 1 + decimal(line).size
  prove text[at + 1..digits_end] == decimal(line)
  prove are_digits(text, at + 1, digits_end)
  if at >= reach and at + 8 <= text.size { same_path_hash(text, at, path) }
  if at >= tail_size and at + 4 <= text.size {
    digits_open(text, at, digits_end, line)
    same_coarse_hash(text, at, path, sieve.lacking)
  }
}

proof fn same_path_hash(text: [u8], colon: Int, path: [u8]) {
  require reach <= colon <= text.size - 8, path.size <= colon
  require text[colon - path.size..colon] == path
  require colon == path.size or text[colon - path.size - 1] <= ' '
  claim path_hash_at(text, colon) == hash_of(path)

  size = run_before(text, colon, reach)
  (other, end) = (endings.padded(path), reach + path.size)
  run_is(other, end, reach, size)
  if size > 0 {
    endings.same_ending(Hasher.new(size, max_bits), text, colon, other, end)
  }
}

spec fn opening_at(text: [u8], colon: Int) -> Opening {
  require 0 <= colon, colon + 4 <= text.size

  Int(text[colon + 1] % 16) * 256 + Int(text[colon + 2] % 16) * 16 + Int(text[colon + 3] % 16)
}

proof fn digits_open(text: [u8], colon: Int, end: Int, line: Int) {
  require 0 <= colon, colon + 4 <= text.size, colon + 1 < end <= text.size
  require (every k in colon + 1..end { text[k] is '0'..='9' }), text[colon + 1] != '0'
  require line == value_of_digits(text[colon + 1..end], 10)
  decreases end
  claim may_open(line, opening_at(text, colon))
  claim if end >= colon + 4 { line >= 100 }

  if end > colon + 4 {
    digits_open(text, colon, end - 1, value_of_digits(text[colon + 1..end - 1], 10))
  }
}

proof fn same_coarse_hash(text: [u8], colon: Int, path: [u8], lacking: Lacking) {
  require tail_size <= colon <= text.size - 4, path.size <= colon, path.size + lacking >= tail_size
  require text[colon - path.size..colon] == path
  claim coarse_hash_of(text.load_le64(colon - tail_size), lacking)
    == coarse_hash_of(spread(tail_of(path), opening_at(text, colon)), lacking)

  (other, end) = (endings.padded(path), reach + path.size)
  same_seen(text, colon, other, end, lacking)
}

proof fn same_seen(text: [u8], colon: Int, other: [u8], end: Int, lacking: Lacking) {
  require tail_size <= colon <= text.size - 4, tail_size <= end <= other.size
  require every k in end - tail_size + lacking..end { other[k] == text[k - end + colon] }
  claim seen_of(text.load_le64(colon - tail_size), lacking)
    == seen_of(spread(other.load_le32(end - tail_size), opening_at(text, colon)), lacking)
}
