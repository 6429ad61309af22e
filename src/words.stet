// What the words of a line are, for claims about the code that reads them without splitting it.

// Reading from `start`, the line ends at `end`.
pub spec fn is_line(text: [u8], start: Int, end: Int) -> Bool {
  is_in_line(text, start, end) and (end == text.size or text[end] == '\n')
}

pub spec fn is_in_line(text: [u8], start: Int, end: Int) -> Bool {
  0 <= start <= end <= text.size and every k in start..end { text[k] != '\n' }
}

pub spec fn is_gap(text: [u8], at: Int) -> Bool {
  at == text.size or (0 <= at < text.size and text[at].is_space())
}

// Reading from `start`, this whole word ends at `end`.
pub spec fn ends_at(word: [u8], text: [u8], start: Int, end: Int) -> Bool {
  opaque

  from = end - word.size
  0 <= start <= from < end <= text.size
    and text[from..end] == word
    and (from == start or is_gap(text, from - 1))
    and is_gap(text, end)
    and every k in from..end { not text[k].is_space() }
}

// Those are the words that std finds.
pub proof fn are_listed(word: [u8], text: [u8], start: Int, end: Int) {
  require 0 <= start <= end <= text.size, is_gap(text, end)
  decreases end - start
  claim text[start..end].word_list().has(word)
    == any at in start..end + 1 { ends_at(word, text, start, at) }

  line = text[start..end]
  from = start + line.word_start(0)
  if from == end { return }
  to = start + line.word_end(from - start + 1)
  are_listed(word, text, to, end)
}

pub spec fn is_last_start(text: [u8], from: Int) -> Bool {
  0 <= from <= text.size
    and (from == 0 or text[from - 1].is_space())
    and every k in from..text.size { not text[k].is_space() }
}

pub proof fn last_word(text: [u8], start: Int, from: Int, end: Int) {
  require 0 <= start <= end <= text.size,
    is_gap(text, end),
    is_last_start(text[start..end], from - start)
  claim every word: List<u8> {
    ends_at(word, text, start, end) == (from < end and word == text[from..end])
  }
}

pub spec fn line_end(text: [u8], at: Int) -> Int {
  opaque

  claim if 0 <= at <= text.size { is_line(text, at, result) }

  if 0 <= at <= text.size { at + text[at..].find_or_end('\n') } else { at }
}

// The word is one of those from `at` to the end of that line.
pub spec fn is_ahead(word: [u8], text: [u8], at: Int) -> Bool {
  opaque

  any end in at..line_end(text, at) + 1 { ends_at(word, text, at, end) }
}

pub proof fn pass_gap(text: [u8], at: Int) {
  require 0 <= at < text.size, text[at].is_space(), text[at] != '\n'
  claim line_end(text, at + 1) == line_end(text, at)
  claim every word: List<u8> { is_ahead(word, text, at + 1) == is_ahead(word, text, at) }
}

pub spec fn is_word(text: [u8], at: Int, end: Int) -> Bool {
  0 <= at < end <= text.size and is_gap(text, end) and every k in at..end { not text[k].is_space() }
}

pub proof fn pass_word(text: [u8], at: Int, end: Int) {
  require is_word(text, at, end)
  claim line_end(text, end) == line_end(text, at)
  claim every word: List<u8> {
    is_ahead(word, text, at) == (word == text[at..end] or is_ahead(word, text, end))
  }
}

// A word can be added at the end of this line.
pub spec fn is_open_line(text: [u8]) -> Bool {
  is_in_line(text, 0, text.size) and (text.is_empty() or text[text.size - 1] == ' ')
}

pub proof fn add_word(line: [u8], added: [u8]) {
  require is_open_line(line), is_word(added, 0, added.size)
  claim every word: List<u8> {
    is_ahead(word, line + added + [' '], 0) == (word == added or is_ahead(word, line, 0))
  }
}
