// Reads a suite with the rows of bits that each command needs.
import ./changes { Changes }
import ./names { Journal, Names }
import ./reading { Sizes }
import ./rows { Row, RowBuilder }
import ./suite { Suite }
import ./variations { Bases, Variation }

// These are all that the cores share as they read.
locked port Numbering = Journal { exchange }
locked port SharedBases = Bases { find, add }

// What each core keeps to itself.
type Reader { names: Names = Names.new(), found: RowBuilder = RowBuilder.new() }

fn Reader.read_row(edit self, text: [u8], edit at: Size) -> Variation {
  @names.read_line(text, edit at, edit @found, (progress, take needs) => {
    Numbering.exchange(progress, needs)
  })

  (summary, sketch) = variations.sample(@found)
  Variation.take_from(
    edit @found,
    summary,
    SharedBases.find(sketch),
    (take row) => SharedBases.add(sketch, row),
  )
}

// Keeps every branch. Reads standard input if there's no path.
pub fn read_all(path: Path?, sizes: Sizes = Sizes {}) -> Suite<Variation> {
  with Numbering = Journal.new(), SharedBases = Bases.new() {
    reading.read_suite(
      path,
      () => Reader {},
      (edit reader, text, edit at) => reader.read_row(text, edit at),
      sizes,
    )
  }
}

// Keeps only the changed branches, numbered by their positions. None of them may repeat.
pub fn read_only(changed: [Text], path: Path?) -> Suite<Row> {
  wanted = Changes.of(changed)
  reading.read_suite(
    path,
    () => wanted.new_scratch(),
    (edit scratch, text, edit at) => wanted.read_row(text, edit at, edit scratch),
  )
}
