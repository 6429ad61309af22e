// Reads the two inputs: a suite, which has a line for each test, and a list of changed branches.
import parallel
import ./catalog { Problem, Test }
import ./changes { Changes }
import ./names { Journal, Names }
import ./rows { Row, RowBuilder }

// `coverage[i]` holds the numbers of the branches that `tests[i]` exercises.
pub data Suite { tests: List<Test>, coverage: List<Row> } where tests.size == coverage.size

pub data BadLine { number: Int, problem: Problem }

// A Duration can't hold much more than this, so a larger total would come out wrong.
const max_total_time = 36_000 * 365 * 24h

// A suite can be gigabytes long, so it's read a piece at a time.
pub type Loader {
  tests: List<Test> = [],
  coverage: List<Row> = [],
  test_names: Set<Text> = Set(),
  branches: Names = Names.new(),
  journal: Journal = Journal.new(),
  found: RowBuilder = RowBuilder.new(),
  only: Changes? = none,
  total_time: Duration = 0s,
  lines_read: Int = 0,
}

pub fn Loader.new() -> Loader { Loader {} }

// Keeps only these branches, numbered by their positions. None of them may repeat.
pub fn Loader.for_branches(names: [Text]) -> Loader { Loader { only: Changes.of(names) } }

// `text` holds whole lines.
pub fn Loader.add_lines(edit self, text: [u8]) {
  lines = if @lines_read == 0 { without_byte_order_mark(text) } else { text }
  var branch_texts = List<[u8]>()
  for line in lines.lines() {
    @lines_read += 1
    if is_ignored(line) { continue }
    {
      (found, branch_text) = catalog.read_test(line)
      @add_test(found)
      branch_texts.push(branch_text)
    } catch problem {
      fail BadLine { number: @lines_read, problem }
    }
  }

  @coverage.append(@rows_of(branch_texts))
}

fn without_byte_order_mark(text: [u8]) -> [u8] { text.strip_prefix([0xef, 0xbb, 0xbf]) else text }

fn is_ignored(line: [u8]) -> Bool { line.trim_start().first() is none | some('#') }

fn Loader.rows_of(edit self, branch_texts: [[u8]]) -> List<Row> {
  if @only is some(wanted) {
    return parallel.map(branch_texts, text => {
      var at: Size = 0
      wanted.read_row(text, edit at)
    })
  }

  branch_texts.map(text => {
    var at: Size = 0
    @branches.read_line(text, edit at, edit @found, (progress, take needs) => {
      @journal.exchange(progress, needs)
    })

    @found.take_row()
  })
}

fn Loader.add_test(edit self, take found: Test) {
  if not @test_names.add(found.name) { fail Problem.repeated_name }
  @total_time += found.time
  if @total_time > max_total_time { fail Problem.too_much_time }
  @tests.push(found)
}

pub fn Loader.finish(take self) -> Suite { Suite { tests: take @tests, coverage: take @coverage } }

// Returns each changed branch once. There are no comments here, so that none can hide a branch.
pub fn read_changes(text: [u8]) -> List<Text> {
  var changes = Set<Text>()
  for index, line in without_byte_order_mark(text).lines() {
    for word in line.words() {
      name = catalog.read_name(word) catch problem { fail BadLine { number: index + 1, problem } }
      changes.add(name)
    }
  }

  changes.keys()
}
