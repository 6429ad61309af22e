// What the words of a line are, for claims about the code that reads them without splitting it.

// Reading from `start`, the line ends at `end`.
pub spec fn is_line(text: [u8], start: Int, end: Int) -> Bool {
  is_in_line(text, start, end) and (end == text.size or text[end] == '\n')
}

pub spec fn is_in_line(text: [u8], start: Int, end: Int) -> Bool {
  0 <= start <= end <= text.size and every k in start..end { text[k] != '\n' }
}

pub spec fn is_gap(text: [u8], at: Int) -> Bool {
  at == text.size or (0 <= at < text.size and text[at].is_space())
}

// Reading from `start`, this whole word ends at `end`.
pub spec fn ends_at(word: [u8], text: [u8], start: Int, end: Int) -> Bool {
  opaque

  from = end - word.size
  0 <= start <= from < end <= text.size
    and text[from..end] == word
    and (from == start or is_gap(text, from - 1))
    and is_gap(text, end)
    and every k in from..end { not text[k].is_space() }
}

// Those are the words that std finds.
pub proof fn are_listed(word: [u8], text: [u8], start: Int, end: Int) {
  require 0 <= start <= end <= text.size, is_gap(text, end)
  decreases end - start
  claim text[start..end].word_list().has(word)
    == any at in start..end + 1 { ends_at(word, text, start, at) }

  line = text[start..end]
  from = start + line.word_start(0)
  prove every k in start..from { line[k - start].is_space() and text[k].is_space() }
  if from == end { return }
  to = start + line.word_end(from - start + 1)
  prove every k in from..to { not line[k - start].is_space() and not text[k].is_space() }
  prove line[to - start..] == text[to..end] and line[from - start..to - start] == text[from..to]
  prove line.word_list() == [text[from..to]] + text[to..end].word_list()
  are_listed(word, text, to, end)
  prove ends_at(text[from..to], text, start, to)
  prove every at in start..end + 1 {
    ends_at(word, text, start, at)
      == (ends_at(word, text, to, at) or (at == to and word == text[from..to]))
  }
}

pub spec fn is_last_start(text: [u8], from: Int) -> Bool {
  0 <= from <= text.size
    and (from == 0 or text[from - 1].is_space())
    and every k in from..text.size { not text[k].is_space() }
}

pub proof fn last_word(text: [u8], start: Int, from: Int, end: Int) {
  require 0 <= start <= end <= text.size,
    is_gap(text, end),
    is_last_start(text[start..end], from - start)
  claim every word: List<u8> {
    ends_at(word, text, start, end) == (from < end and word == text[from..end])
  }

  prove every k in from..end {
    text[k] == text[start..end][k - start] and not text[k].is_space()
  }
}

pub spec fn line_end(text: [u8], at: Int) -> Int {
  opaque

  claim if 0 <= at <= text.size { is_line(text, at, result) }

  if 0 <= at <= text.size { at + text[at..].find_or_end('\n') } else { at }
}

// The word is one of those from `at` to the end of that line.
pub spec fn is_ahead(word: [u8], text: [u8], at: Int) -> Bool {
  opaque

  any end in at..line_end(text, at) + 1 { ends_at(word, text, at, end) }
}

pub proof fn pass_gap(text: [u8], at: Int) {
  require 0 <= at < text.size, text[at].is_space(), text[at] != '\n'
  claim line_end(text, at + 1) == line_end(text, at)
  claim every word: List<u8> { is_ahead(word, text, at + 1) == is_ahead(word, text, at) }

  prove line_end(text, at + 1) == line_end(text, at)
  prove every word: List<u8> {
    every end in at..text.size + 1 {
      ends_at(word, text, at + 1, end) == ends_at(word, text, at, end)
    }
  }
}

pub spec fn is_word(text: [u8], at: Int, end: Int) -> Bool {
  0 <= at < end <= text.size and is_gap(text, end) and every k in at..end { not text[k].is_space() }
}

pub proof fn pass_word(text: [u8], at: Int, end: Int) {
  require is_word(text, at, end)
  claim line_end(text, end) == line_end(text, at)
  claim every word: List<u8> {
    is_ahead(word, text, at) == (word == text[at..end] or is_ahead(word, text, end))
  }

  prove line_end(text, end) == line_end(text, at) and ends_at(text[at..end], text, at, end)
  prove every word: List<u8> {
    every later in at..text.size + 1 {
      ends_at(word, text, at, later)
        == (ends_at(word, text, end, later) or (later == end and word == text[at..end]))
    }
  }
}

// A word can be added at the end of this line.
pub spec fn is_open_line(text: [u8]) -> Bool {
  is_in_line(text, 0, text.size) and (text.is_empty() or text[text.size - 1] == ' ')
}

pub proof fn add_word(line: [u8], added: [u8]) {
  require is_open_line(line), is_word(added, 0, added.size)
  claim every word: List<u8> {
    is_ahead(word, line + added + [' '], 0) == (word == added or is_ahead(word, line, 0))
  }

  longer = line + added + [' ']
  end = longer.size - 1
  prove longer[line.size..end] == added and is_word(longer, line.size, end)
  prove line_end(line, 0) == line.size and line_end(longer, 0) == longer.size
  prove ends_at(added, longer, 0, end)
  prove every word: List<u8> {
    every at in 0..longer.size + 1 {
      ends_at(word, longer, 0, at) == (ends_at(word, line, 0, at) or (at == end and word == added))
    }
  }
}
