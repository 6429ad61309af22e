// How a core's tables stand for the numbering in numbering.stet.
part of names

spec fn Tables.is_valid(self) -> Bool {
  book = @history.book()
  @max_stems == @history.max_stems
    and @stems.size == book.stem_count + 1
    and @block_count == book.block_count
    and @next_whole == book.next_whole
    and spell(@known, @stems, book)
    and have_own_pages(@stems, @pages)
    and have_lanes(@stems, @pages, @history.addresses)
}

// The maps have the book's entries, and each stem's record is its entry's.
spec fn spell(known: [Map<List<u8>, u32>], stems: [Stem], book: Book) -> Bool {
  opaque

  known.size == 4
    and stems.size > 0
    and stems[0].size == 0
    and stems[0].shape is :whole
    and (every position in 1..stems.size { stems[position].is_entered_at(position, book) })
    and every spelling: Spelling {
      found = known[Int(spelling.shape)].get(spelling.bytes)
      if book.entries.get(spelling) is some(entry) {
        found is some(value)
          and if spelling.shape is :whole {
            value == entry.first
          } else {
            value == entry.position
              and 0 < value < stems.size
              and stems[value].block * block_bits == entry.first
          }
      } else {
        found is none
      }
    }
}

spec fn Stem.is_entered_at(self, position: Int, book: Book) -> Bool {
  if @size > 64 { return true }
  spelling = Spelling { shape: @shape, bytes: @spelling[..@size] }
  shapes.is_stem(@shape, spelling.bytes)
    and book.entries.get(spelling) == Entry { position, first: @block * block_bits }
}

// The first page is empty, and no other is used twice.
spec fn have_own_pages(stems: [Stem], pages: [Page]) -> Bool {
  opaque

  pages.size > 0 and is_blank(pages[0]) and every i, stem in stems {
    stem.lower < pages.size
      and stem.upper < pages.size
      and (stem.upper == 0 or stem.upper != stem.lower)
      and every j, other in stems {
        i == j or not (stem.owns(other.lower) or stem.owns(other.upper))
      }
  }
}

spec fn is_blank(page: Page) -> Bool {
  every word in 0..16 {
    every k in 0..32 { page[word][k] == 0 }
  }
}

spec fn Stem.owns(self, page: Int) -> Bool { page != 0 and (page == @lower or page == @upper) }

spec fn Stem.lane(self, pages: [Page], word: Int, lane: Int) -> u8 {
  opaque

  page = pages.get(if lane < 32 { @lower } else { @upper }) else return 0
  if 0 <= word < 16 and 0 <= lane < 64 { page[word][lane % 32] } else { 0 }
}

spec fn have_lanes(stems: [Stem], pages: [Page], addresses: [u32]) -> Bool {
  opaque

  (every address in addresses { address / 4096 < stems.size }) and every position, stem in stems {
    every word in 0..16 {
      every lane in 0..64 {
        stem.lane(pages, word, lane) == (lanes_of(addresses, position, word).get(lane) else 0)
      }
    }
  }
}

proof fn unused_stem(addresses: [u32], position: Int) {
  require every address in addresses { address / 4096 < position }
  claim every word in 0..16 { lanes_of(addresses, position, word).size == 1 }

  if addresses.size > 0 { unused_stem(addresses[..addresses.size - 1], position) }
}

// A mask of the lanes that hold an ending says where it is, and one for 00 says how many are in
// use.
spec fn is_mask_of(mask: u64, lanes: [u8], ending: u8) -> Bool {
  every lane in 0..64 { has_bit(mask, lane) == ((lanes.get(lane) else 0) == ending) }
}

// Some word that's still ahead on the line has this number.
spec fn is_owed(n: Int, history: History, text: [u8], at: Int) -> Bool {
  opaque

  any word: List<u8> {
    words.is_ahead(word, text, at) and history.number_of(word) == n
  }
}

// Every word from `from` up to `to` has a number, and those are what `after` adds to `before`.
spec fn is_read(
  history: History,
  text: [u8],
  from: Int,
  before: Numbers,
  to: Int,
  after: Numbers,
) -> Bool {
  opaque

  0 <= to <= text.size
    and words.line_end(text, to) == words.line_end(text, from)
    and (every word: List<u8> {
      if history.number_of(word) is none {
        words.is_ahead(word, text, to) == words.is_ahead(word, text, from)
      }
    })
    and every n: Int {
      (after.has(n) or is_owed(n, history, text, to))
        == (before.has(n) or is_owed(n, history, text, from))
    }
}

proof fn read_gap(
  history: History,
  text: [u8],
  from: Int,
  first: Numbers,
  at: Int,
  found: Numbers,
) {
  require is_read(history, text, from, first, at, found)
  require 0 <= at < text.size, text[at].is_space(), text[at] != '\n'
  claim is_read(history, text, from, first, at + 1, found)

  words.pass_gap(text, at)
}

proof fn read_word(
  history: History,
  text: [u8],
  from: Int,
  first: Numbers,
  at: Int,
  before: Numbers,
  end: Int,
  after: Numbers,
) {
  require is_read(history, text, from, first, at, before), words.is_word(text, at, end)
  require history.number_of(text[at..end]) is some(number)
    and 0 <= number <= Int.max_value()
    and after == before.with_key(number)
  claim is_read(history, text, from, first, end, after)

  words.pass_word(text, at, end)
}

proof fn read_block(
  history: History,
  text: [u8],
  from: Int,
  first: Numbers,
  at: Int,
  before: Numbers,
  end: Int,
  after: Numbers,
  had: Numbers,
  has: Numbers,
) {
  require is_read(history, text, from, first, at, before), is_read(history, text, at, had, end, has)
  require before.has_all(had), after == before.difference(had).union(has)
  claim is_read(history, text, from, first, end, after)
}

// The text has this stem, then room for its digits, and then a space or a tab.
spec fn Stem.begins(self, text: [u8], at: Int) -> Bool {
  end = at + @size + @shape.digits
  at >= 0
    and at + 3 <= end < min(at + 64, text.size)
    and text[end] is ' ' | '\t'
    and every k in 0..@size { text[at + k] == @spelling[k] and @spelling[k] > ' ' }
}

proof fn name_in_run(tables: Tables, position: Int, text: [u8], at: Int, value: Int) {
  require tables.is_valid(), 0 <= position < tables.stems.size

  spec stem = tables.stems[position]
  spec end = at + stem.size + stem.shape.digits
  spec number = tables.history.number_of(text[at..end])

  require stem.begins(text, at), shapes.value_at(stem.shape, text, end) == value

  claim words.is_word(text, at, end)
  claim if stem.shape is not :address {
    number == stem.block * block_bits + value
  } else if lanes_of(tables.history.addresses, position, value / 256).find(u8(value % 256))
      is some(lane) {
    number == stem.block * block_bits + value / 256 * 64 + lane
  }

  // A name that matches the run's stem would also have been split there if it were read alone.
  shapes.stem_takes_any_digits(stem.shape, text[at..end])
}

proof fn first_lane(tables: Tables, position: Int, word: Int, ending: u8, lane: Int) {
  require tables.is_valid(), 0 <= position < tables.stems.size, 0 <= word < 16, 0 <= lane < 64
  require every k in 0..lane + 1 {
    (tables.stems[position].lane(tables.pages, word, k) == ending) == (k == lane)
  }

  claim lanes_of(tables.history.addresses, position, word).find(ending) == lane
}

spec fn Tables.wholes(self) -> Map<List<u8>, u32> { @known.get(Int(Shape.whole)) else Map() }

spec fn Tables.has_whole_at(self, position: Int, text: [u8], start: Int, end: Int) -> Bool {
  words.is_word(text, start, end)
    and @wholes().entry_list().get(position) is some(entry)
    and entry.key == text[start..end]
}

spec fn are_true_wholes(spellings: [Spelling], history: History) -> Bool {
  every spelling in spellings {
    if spelling.shape is :whole { history.is_whole(spelling.bytes) }
  }
}

proof fn whole_number(tables: Tables, name: [u8]) {
  require tables.is_valid()
  claim tables.wholes().has(name) == tables.history.book().entries.has(numbering.whole(name))
  claim if tables.history.is_whole(name) {
    tables.history.number_of(name) == tables.wholes().get(name).map(number => Int(number))
  }
}

proof fn wholes_stay_whole(before: Tables, after: Tables, spellings: [Spelling], addresses: [u32]) {
  require before.is_valid(),
    after.is_valid(),
    after.history == before.history.then(spellings, addresses)
  require every name, _ in before.wholes() { before.history.is_whole(name) }
  require are_true_wholes(spellings, after.history)
  claim every name, _ in after.wholes() { after.history.is_whole(name) } by {
    numbering.number_is_kept(before.history, after.history, name)
    numbering.entry_was_asked_for(before.history, spellings, numbering.whole(name))
  }
}

// The line's words that have numbers have been added to `first`, and the rest are in `unknown`.
spec fn is_sorted_out(
  history: History,
  text: [u8],
  start: Int,
  first: Numbers,
  found: Numbers,
  unknown: [u8],
) -> Bool {
  opaque

  (every n: Int {
    found.has(n) == (first.has(n) or is_owed(n, history, text, start))
  })
    and every word: List<u8> {
      words.is_ahead(word, unknown, 0)
        == (words.is_ahead(word, text, start) and history.number_of(word) is none)
    }
}

spec data Line { history: History, text: List<u8>, start: Int, first: Numbers }

// The same, as far as `at`.
spec fn Line.is_at(self, at: Int, found: Numbers, unknown: [u8]) -> Bool {
  opaque

  0 <= at <= @text.size
    and words.line_end(@text, at) == words.line_end(@text, @start)
    and (every n: Int {
      (found.has(n) or is_owed(n, @history, @text, at))
        == (@first.has(n) or is_owed(n, @history, @text, @start))
    })
    and every word: List<u8> {
      (words.is_ahead(word, unknown, 0)
          or (words.is_ahead(word, @text, at) and @history.number_of(word) is none))
        == (words.is_ahead(word, @text, @start) and @history.number_of(word) is none)
    }
}

proof fn pass_unknown(line: Line, at: Int, end: Int, found: Numbers, unknown: [u8]) {
  require line.is_at(at, found, unknown),
    words.is_open_line(unknown),
    words.is_word(line.text, at, end)
  require line.text.size <= Size.max_items(), line.history.number_of(line.text[at..end]) is none
  claim line.is_at(end, found, unknown + line.text[at..end] + [' '])

  words.pass_word(line.text, at, end)
  words.add_word(unknown, line.text[at..end])
}

proof fn end_line(line: Line, at: Int, found: Numbers, unknown: [u8]) {
  require line.is_at(at, found, unknown), words.is_line(line.text, at, at)
  claim at == words.line_end(line.text, line.start)
  claim is_sorted_out(line.history, line.text, line.start, line.first, found, unknown)
}

proof fn read_again(
  earlier: History,
  history: History,
  text: [u8],
  start: Int,
  first: Numbers,
  before: Numbers,
  waiting: [u8],
  found: Numbers,
  unknown: [u8],
) {
  require earlier.leads_to(history), is_sorted_out(earlier, text, start, first, before, waiting)
  require is_sorted_out(history, waiting, 0, before, found, unknown)
  claim is_sorted_out(history, text, start, first, found, unknown)

  prove every word: List<u8> {
    earlier.number_of(word) is none or earlier.number_of(word) == history.number_of(word)
  } by {
    numbering.number_is_kept(earlier, history, word)
  }
}

proof fn all_are_read(
  tables: Tables,
  text: [u8],
  start: Int,
  first: Numbers,
  found: Numbers,
  unknown: [u8],
) {
  spec history = tables.history

  require tables.is_valid()
  require 0 <= start <= text.size <= Size.max_items(), first == no_numbers(), unknown.is_empty()
  require is_sorted_out(history, text, start, first, found, unknown)

  claim history.numbers(text[start..words.line_end(text, start)], found)

  end = words.line_end(text, start)
  prove every word: List<u8> { not words.is_ahead(word, unknown, 0) }
  prove every word: List<u8> {
    text[start..end].word_list().has(word) == words.is_ahead(word, text, start)
  } by {
    words.are_listed(word, text, start, end)
  }

  prove every word in text[start..end].word_list() {
    history.number_of(word) is some(number) and found.has(number)
  }
}
