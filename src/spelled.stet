// Reads a suite for a diff, whose changed branches are known only by how the suite spells them.
//
// A suite may be a pipe, so it's read once. The branches that may have changed are numbered as the
// cores meet them. Then those that did are numbered again, as a list of them would be.
import parallel
import system
import ./catalog
import ./diff { Edit }
import ./impact { Distance, Impact }
import ./places
import ./reading { Sizes }
import ./rows { Row, RowBuilder }
import ./sieve { Sieve }
import ./suite { Suite }

type NameList { numbers: Map<Text, Size> = Map() }

// This is all that the cores share as they read.
locked port Met = NameList { number_of, names }

fn NameList.number_of(edit self, take name: Text) -> Size {
  @numbers.get_or_insert(name, @numbers.size)
}

fn NameList.names(self) -> List<Text> { @numbers.keys() }

// What each core keeps to itself. A word that can't be printed has no number.
type Reader { numbers: Map<List<u8>, Size?> = Map(), found: RowBuilder = RowBuilder.new() }

// Keeps only the changed branches, numbered by their positions in the Impact.
pub fn read_changed(
  edits: [Edit],
  around: Distance,
  path: Path?,
  sizes: Sizes = Sizes {},
) -> (Impact, Suite<Row>) {
  wanted = Sieve.of(edits, around)
  (loaded, names) = with Met = NameList {} {
    loaded = reading.read_suite(
      path,
      () => Reader {},
      (edit reader, text, edit at) => {
        line = text[at..at + text[at..].find_or_end('\n')]
        at += line.size
        reader.row_of(wanted.sift(line), edits, around)
      },
      sizes,
    )

    (loaded, Met.names())
  }

  changed = Impact.of(edits, names.flat_map(name => places.spelled_in(name)), around)
  coverage = renumbered(loaded.coverage, names, changed.branches)
  (changed, Suite { tests: take loaded.tests, coverage })
}

fn Reader.row_of(edit self, words: [[u8]], edits: [Edit], around: Distance) -> Row {
  for word in words {
    number = @numbers.get_or_insert_by(word, () => first_number(word, edits, around))
    if number is some(known) { include(edit @found, known) }
  }

  @found.take_row()
}

// A changed branch will be printed, so it's refused here, where its line is known.
fn first_number(word: [u8], edits: [Edit], around: Distance) -> Size? {
  name = catalog.read_name(word) catch problem {
    escaped = system.decode_file_name(word)
    if Impact.of(edits, places.spelled_in(escaped), around).branches.is_empty() { return none }
    fail problem
  }

  Met.number_of(name)
}

fn include(edit found: RowBuilder, number: Size) {
  found.make_room(number / rows.block_bits + 1)
  found.add(number)
}

// The rows hold positions in `names`. Those returned hold the same names' positions in `kept`.
fn renumbered(all: [Row], names: [Text], kept: [Text]) -> List<Row> {
  proved require kept.all_distinct(name => name)
  claim result.size == all.size
  claim every i, row in result {
    every position: Int {
      row.set().has(position)
        == any number, name in names { all[i].set().has(number) and kept.get(position) == name }
    }
  }

  var positions = Map<Text, Size>()
  for position, name in kept {
    invariant every i in 0..position { positions.get(kept[i]) is some(its) and its == i }
    invariant every other, its in positions { its < position and kept[its] == other }

    positions[name] = position
  }

  moves: List<Size?> = names.map(name => positions.get(name))
  prove every number, name in names {
    every position: Int {
      is_moved(moves, number, position) == (kept.get(position) == name)
    }
  }

  parallel.map(all, row => moved(row, moves, kept.size))
}

fn moved(row: Row, moves: [Size?], width: Size) -> Row {
  claim every position: Int {
    result.set().has(position)
      == any number in 0..moves.size { row.set().has(number) and is_moved(moves, number, position) }
  }

  var found = rows.DenseRow.new(width)
  numbers = row.numbers()
  for k, number in numbers {
    invariant every position: Int {
      found.set().has(position) == any seen in numbers[..k] { is_moved(moves, seen, position) }
    }

    if moves[number] is some(position) { found.add(position) }
  }

  found.take_row()
}

spec fn is_moved(moves: [Size?], number: Int, position: Int) -> Bool {
  0 <= number < moves.size and moves[number] is some(to) and to == position
}
