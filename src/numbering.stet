// Says which number a name has, for claims to use. That depends on the Journal's entries alone, and
// not on which core follows them or how many it takes at a time. names.stet is proved to match it.
import ./rows { Numbers, block_bits }
import ./shapes { Shape, split, stem_of }

// A stem, or a whole name.
pub data Spelling { shape: Shape, bytes: List<u8> }

pub spec fn whole(name: [u8]) -> Spelling { Spelling { shape: :whole, bytes: name } }

pub spec fn stem_in(name: [u8]) -> Spelling {
  Spelling { shape: split(name).0, bytes: stem_of(name) }
}

// The Journal, as far as someone has followed it.
pub spec data History { max_stems: Int, spellings: List<Spelling> = [], addresses: List<u32> = [] }

pub spec fn History.leads_to(self, later: History) -> Bool {
  @max_stems == later.max_stems
    and @spellings.is_prefix_of(later.spellings)
    and @addresses.is_prefix_of(later.addresses)
}

pub spec fn History.then(self, spellings: [Spelling], addresses: [u32]) -> History {
  History { ..self, spellings: @spellings + spellings, addresses: @addresses + addresses }
}

// Returns none if the name needs more from the Journal.
pub spec fn History.number_of(self, name: [u8]) -> Int? {
  opaque

  if @is_whole(name) { return @book().entries.get(whole(name))?.first }
  (shape, value) = split(name)
  stem = try @book().entries.get(stem_in(name))
  if shape is not :address { return stem.first + value }
  lane = try lanes_of(@addresses, stem.position, value / 256).find(u8(value % 256))
  stem.first + value / 256 * 64 + lane
}

// A name is looked up whole if it has no digits, or there's no room for its stem or its lane.
pub spec fn History.is_whole(self, name: [u8]) -> Bool {
  opaque

  (shape, value) = split(name)
  if shape is :whole { return true }
  stem = @book().entries.get(stem_in(name)) else return @book().stem_count >= @max_stems
  lanes = lanes_of(@addresses, stem.position, value / 256)
  shape is :address and lanes.size == 64 and not lanes.has(u8(value % 256))
}

// Every word of the line has a number, and the row has those and no others.
pub spec fn History.numbers(self, line: [u8], row: Numbers) -> Bool {
  (every word in line.word_list() { @number_of(word) is some(number) and row.has(number) })
    and every n: Int {
      if row.has(n) {
        any word in line.word_list() { @number_of(word) == n }
      }
    }
}

// Any two readers of one Journal give a name the same number, and give no other name that number.
pub proof fn readers_agree(one: History, a: [u8], other: History, b: [u8], journal: History) {
  require one.leads_to(journal), other.leads_to(journal)
  require one.number_of(a) is not none, other.number_of(b) is not none
  claim (one.number_of(a) == other.number_of(b)) == (a == b)

  number_is_kept(one, journal, a)
  number_is_kept(other, journal, b)
  if journal.number_of(a) == journal.number_of(b) { number_is_unique(journal, a, b) }
}

// What some spellings have been given, and what the next one would get.
pub spec data Book {
  entries: SpecMap<Spelling, Entry> = SpecMap<Spelling, Entry>(),
  stem_count: Int = 0,
  block_count: Int = 0,
  next_whole: Int = 0,
}

// A stem has a position, counted from 1, and a block of numbers. A whole name has just one number.
pub spec data Entry { position: Int, first: Int }

pub spec fn History.book(self) -> Book { book_of(@spellings, @max_stems) }

pub spec fn book_of(spellings: [Spelling], max_stems: Int) -> Book {
  opaque

  last = spellings.last() else return Book {}
  book_of(spellings[..spellings.size - 1], max_stems).after(last, max_stems)
}

pub spec fn Book.after(self, spelling: Spelling, max_stems: Int) -> Book {
  if @entries.has(spelling) { return self }
  if spelling.shape is :whole { return @with_whole(spelling) }
  if @stem_count < max_stems { @with_stem(spelling) } else { self }
}

pub spec fn Book.with_whole(self, spelling: Spelling) -> Book {
  is_full = @next_whole % block_bits == 0
  first = if is_full { @block_count * block_bits } else { @next_whole }
  Book {
    ..self,
    entries: @entries.with_entry(spelling, Entry { position: 0, first }),
    block_count: @block_count + Int(is_full),
    next_whole: first + 1,
  }
}

pub spec fn Book.with_stem(self, spelling: Spelling) -> Book {
  entry = Entry { position: @stem_count + 1, first: @block_count * block_bits }
  Book {
    ..self,
    entries: @entries.with_entry(spelling, entry),
    stem_count: @stem_count + 1,
    block_count: @block_count + 1,
  }
}

// The endings that have lanes in one word of a stem's block: 00, and then the first 63 others.
pub spec fn lanes_of(addresses: [u32], position: Int, word: Int) -> [u8] {
  opaque

  claim 1 <= result.size <= 64 and result[0] == 0 and every k in 1..result.size { result[k] != 0 }

  last = addresses.last() else return [0]
  lanes = lanes_of(addresses[..addresses.size - 1], position, word)
  if last / 4096 == position and last / 256 % 16 == word {
    with_ending(lanes, u8(last % 256))
  } else {
    lanes
  }
}

pub spec fn with_ending(lanes: [u8], ending: u8) -> [u8] {
  if lanes.size < 64 and not lanes.has(ending) { lanes + [ending] } else { lanes }
}

pub proof fn lanes_after(addresses: [u32], address: u32) {
  claim every position: Int {
    every word in 0..16 {
      lanes = lanes_of(addresses, position, word)
      is_its = address / 4096 == position and address / 256 % 16 == word
      lanes_of(addresses + [address], position, word)
        == if is_its { with_ending(lanes, u8(address % 256)) } else { lanes }
    }
  }
}

spec fn end_of(spelling: Spelling, entry: Entry) -> Int {
  entry.first + if spelling.shape is :whole { 1 } else { block_bits }
}

// No two entries share a number, and none has a number that's still to be given out.
spec fn Book.is_sound(self) -> Bool {
  free_end = (@next_whole + block_bits - 1) / block_bits * block_bits
  0 <= @next_whole <= @block_count * block_bits
    and (every spelling, entry in @entries {
      end = end_of(spelling, entry)
      end <= @block_count * block_bits and (end <= @next_whole or entry.first >= free_end)
    })
    and every a, one in @entries {
      every b, other in @entries {
        a == b or end_of(a, one) <= other.first or end_of(b, other) <= one.first
      }
    }
}

proof fn book_is_sound(spellings: [Spelling], max_stems: Int) {
  claim book_of(spellings, max_stems).is_sound()

  if spellings.size > 0 { book_is_sound(spellings[..spellings.size - 1], max_stems) }
}

spec fn History.spelling_of(self, name: [u8]) -> Spelling {
  if @is_whole(name) { whole(name) } else { stem_in(name) }
}

proof fn number_is_in_entry(history: History, name: [u8]) {
  claim if history.number_of(name) is some(number) {
    spelling = history.spelling_of(name)
    history.book().entries.get(spelling) is some(entry)
      and entry.first <= number < end_of(spelling, entry)
  }
}

proof fn number_is_unique(history: History, a: [u8], b: [u8]) {
  require history.number_of(a) is not none, history.number_of(a) == history.number_of(b)
  claim a == b

  prove history.spelling_of(a) == history.spelling_of(b) by {
    book_is_sound(history.spellings, history.max_stems)
    number_is_in_entry(history, a)
    number_is_in_entry(history, b)
  }

  if not history.is_whole(a) { shapes.splitting_loses_nothing(a, b) }
}

proof fn entries_are_kept(
  spellings: [Spelling],
  later: [Spelling],
  max_stems: Int,
  spelling: Spelling,
) {
  require spellings.is_prefix_of(later)
  decreases later.size

  spec before = book_of(spellings, max_stems)
  spec after = book_of(later, max_stems)
  claim after.stem_count >= before.stem_count
  claim if before.entries.has(spelling)
      or (spelling.shape is not :whole and before.stem_count >= max_stems) {
    after.entries.get(spelling) == before.entries.get(spelling)
  }

  if later.size == spellings.size { return }

  entries_are_kept(spellings, later[..later.size - 1], max_stems, spelling)
}

proof fn lanes_are_kept(addresses: [u32], later: [u32], position: Int, word: Int) {
  require addresses.is_prefix_of(later)
  decreases later.size
  claim lanes_of(addresses, position, word).is_prefix_of(lanes_of(later, position, word))

  if later.size == addresses.size { return }

  lanes_are_kept(addresses, later[..later.size - 1], position, word)
}

// More entries never change how a name is looked up, or its number once it has one.
pub proof fn number_is_kept(history: History, later: History, name: [u8]) {
  require history.leads_to(later)
  claim if history.is_whole(name) { later.is_whole(name) }
  claim if history.number_of(name) is not none { later.number_of(name) == history.number_of(name) }

  (_, value) = split(name)
  entries_are_kept(history.spellings, later.spellings, later.max_stems, whole(name))
  entries_are_kept(history.spellings, later.spellings, later.max_stems, stem_in(name))
  if history.book().entries.get(stem_in(name)) is some(stem) {
    lanes_are_kept(history.addresses, later.addresses, stem.position, value / 256)
  }
}

pub proof fn entry_was_asked_for(history: History, more: [Spelling], spelling: Spelling) {
  decreases more.size
  claim if history.then(more, []).book().entries.has(spelling) {
    history.book().entries.has(spelling) or more.has(spelling)
  }

  if more.last() is some(last) {
    earlier = more[..more.size - 1]
    entry_was_asked_for(history, earlier, spelling)
  }
}
