// Finds the words after a test's kind that can't be branches. They're the sign of a comment, or of
// another test's line that has been run together with this one.
//
// Every command passes the whole suite through this. So a block of 64 bytes is split into words
// only if one of them begins and ends as a stray word does.
import masks
import ./catalog { spaces }
import ./words

spec fn is_stray(word: [u8]) -> Bool {
  word.first() == '#' or word == "required".bytes or word == "optional".bytes
}

// `required` and `optional` both have this many letters.
const kind_size = 8

// Holds a block, and a kind and a gap after its last byte.
const window_size = 64 + kind_size + 1

pub simd fn has_stray_word(text: [u8]) -> Bool {
  claim result == any word in text.word_list() { is_stray(word) }

  proof strays_are_listed(text)
  if any_begins(text, 0, min(1, text.size)) { return true }
  var at: Size = 0
  while at + window_size <= text.size {
    invariant every from in 0..at + 1 { not stray_begins(text, from) }

    if has_suspect(text, at) and any_begins(text, at + 1, at + 65) { return true }
    at += 64
  }

  any_begins(text, at + 1, text.size)
}

// Returns true if a stray word follows a gap in the block at `at`, and usually false if none does.
inline fn has_suspect(text: [u8], at: Size) -> Bool {
  require at + window_size <= text.size
  claim result or every from in at + 1..at + 65 { not stray_begins(text, from) }

  window = text[at..at + window_size]
  suspects = masks.bitmask_x64(k => {
    // If these loads came after the `and`, they'd be split into small vectors, which is far slower.
    difference = mismatch(window[k + 1], window[k + kind_size], window[k + kind_size + 1])
    window[k] <= ' ' and difference == 0
  })

  suspects != 0
}

// Takes a word's first byte, and those where a kind would have its last letter and a gap. On
// vectors, this arithmetic is quicker than the comparisons in its claim.
inline fn mismatch(first: u8, last: u8, gap: u8) -> u8 {
  claim (result == 0) == (first == '#' or (gap <= ' ' and (first, last) is ('r', 'd') | ('o', 'l')))

  letters = min((first ^ 'r') | (last ^ 'd'), (first ^ 'o') | (last ^ 'l'))
  min(first ^ '#', letters | gap.saturating_sub(' '))
}

// Says whether a stray word begins anywhere from `start` up to `end`.
fn any_begins(text: [u8], start: Size, end: Size) -> Bool {
  require end <= text.size
  claim result == any from in start..end { stray_begins(text, from) }

  for at in start..end {
    if at > 0 and not text[at - 1].is_space() { continue }
    word = text[at..at + text[at..].find_in_or_end(spaces)]
    if word.starts_with("#") or word == "required" or word == "optional" { return true }
  }

  false
}

spec fn stray_begins(text: [u8], from: Int) -> Bool {
  (from == 0 or words.is_gap(text, from - 1)) and any end in from..text.size + 1 {
    words.is_word(text, from, end) and is_stray(text[from..end])
  }
}

proof fn strays_are_listed(text: [u8]) {
  claim (any word in text.word_list() { is_stray(word) })
    == any from in 0..text.size { stray_begins(text, from) }

  prove every word: List<u8> {
    text.word_list().has(word) == any end in 0..text.size + 1 { words.ends_at(word, text, 0, end) }
  } by {
    words.are_listed(word, text, 0, text.size)
  }
}
