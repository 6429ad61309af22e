// Reads a suite with the rows of bits that each command needs.
import ./changes { Changes }
import ./names { Journal, Names }
import ./numbering { History }
import ./reading { Sizes }
import ./rows { Row, RowBuilder }
import ./suite { Suite }
import ./variations { Bases, Variation }
import ./words

// These are all that the cores share as they read.
locked port Numbering = Journal { exchange }
locked port SharedBases = Bases { find, add }

// What each core keeps to itself.
type Reader { names: Names = Names.new(), found: RowBuilder = RowBuilder.new() }
  claim @found.set() == rows.no_numbers()

fn Reader.read_row(edit self, text: [u8], edit at: Size) -> Variation {
  claim words.is_line(text, old at, at) and @names.history().numbers(text[old at..at], result.set())

  @names.read_line(text, edit at, edit @found, (progress, take needs) => {
    Numbering.exchange(progress, needs)
  })

  (summary, sketch) = variations.sample(@found)
  Variation.take_from(
    edit @found,
    summary,
    SharedBases.find(sketch),
    (take row) => SharedBases.add(sketch, row),
  )
}

// Whichever cores read two lines, and whenever, one's row contains the other's exactly when it has
// all of its words.
pub proof fn rows_compare_as_their_words(journal: History, outer: ReadLine, inner: ReadLine) {
  require outer.is_from(journal), inner.is_from(journal)
  claim outer.row.set().has_all(inner.row.set())
    == every word in inner.text.word_list() { outer.text.word_list().has(word) }

  prove every a in outer.text.word_list() {
    every b in inner.text.word_list() {
      (outer.history.number_of(a) == inner.history.number_of(b)) == (a == b)
    }
  } by {
    numbering.readers_agree(outer.history, a, inner.history, b, journal)
  }
}

// What a call of `read_row` read, what it returned, and how far its core had followed the Journal.
pub spec data ReadLine { text: List<u8>, row: Variation, history: History }

spec fn ReadLine.is_from(self, journal: History) -> Bool {
  @text.size <= Size.max_items()
    and @history.leads_to(journal)
    and @history.numbers(@text, @row.set())
}

// Keeps every branch. Reads standard input if there's no path.
pub fn read_all(path: Path?, sizes: Sizes = Sizes {}) -> Suite<Variation> {
  with Numbering = Journal.new(), SharedBases = Bases.new() {
    reading.read_suite(
      path,
      () => Reader {},
      (edit reader, text, edit at) => reader.read_row(text, edit at),
      sizes,
    )
  }
}

// Keeps only the changed branches, numbered by their positions.
pub fn read_only(changed: [Text], path: Path?) -> Suite<Row> {
  proved require changed.all_distinct(name => name)

  wanted = Changes.of(changed)
  reading.read_suite(
    path,
    () => wanted.new_scratch(),
    (edit scratch, text, edit at) => wanted.read_row(text, edit at, edit scratch),
  )
}
