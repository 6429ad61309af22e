// Reads the two inputs: a suite, which has a line for each test, and a list of changed branches.
import ./catalog { Problem, Test }
import ./rows { Row }

// `coverage[i]` holds the numbers of the branches that `tests[i]` exercises.
pub data Suite { tests: List<Test>, coverage: List<Row> } where tests.size == coverage.size

pub data BadLine { number: Int, problem: Problem }

// A Duration can't hold much more than this, so a larger total would come out wrong.
const max_total_time = 36_000 * 365 * 24h

// A suite can be gigabytes long, so it's read a piece at a time.
pub type Loader {
  tests: List<Test> = [],
  coverage: List<Row> = [],
  test_names: Set<Text> = Set(),
  branches: Map<List<u8>, u32> = Map(),
  adds_branches: Bool = true,
  total_time: Duration = 0s,
  lines_read: Int = 0,
}

pub fn Loader.new() -> Loader { Loader {} }

// Keeps only these branches, numbered by their positions. None of them may repeat.
pub fn Loader.for_branches(names: [Text]) -> Loader {
  var loader = Loader { adds_branches: false }
  for number, name in names { loader.branches[name.bytes] = u32(number) }
  loader
}

// `text` holds whole lines.
pub fn Loader.add_lines(edit self, text: [u8]) {
  for line in (if @lines_read == 0 { without_byte_order_mark(text) } else { text }).lines() {
    @lines_read += 1
    if is_ignored(line) { continue }
    @add_line(line) catch problem { fail BadLine { number: @lines_read, problem } }
  }
}

fn without_byte_order_mark(text: [u8]) -> [u8] { text.strip_prefix([0xef, 0xbb, 0xbf]) else text }

fn is_ignored(line: [u8]) -> Bool { line.trim_start().first() is none | some('#') }

fn Loader.add_line(edit self, line: [u8]) {
  (found, branches) = catalog.read_test(line)
  var numbers = List<u32>()
  for name in branches.words() {
    if @adds_branches {
      next = u32(@branches.size)
      numbers.push(@branches.get_or_insert(name, next))
    } else if @branches.get(name) is some(number) {
      numbers.push(number)
    }
  }

  @add_test(found)
  @coverage.push(Row.of(numbers))
}

fn Loader.add_test(edit self, take found: Test) {
  if not @test_names.add(found.name) { fail Problem.repeated_name }
  @total_time += found.time
  if @total_time > max_total_time { fail Problem.too_much_time }
  @tests.push(found)
}

pub fn Loader.finish(take self) -> Suite { Suite { tests: take @tests, coverage: take @coverage } }

// Returns each changed branch once. There are no comments here, so that none can hide a branch.
pub fn read_changes(text: [u8]) -> List<Text> {
  var names = Set<Text>()
  for index, line in without_byte_order_mark(text).lines() {
    for word in line.words() {
      name = catalog.read_name(word) catch problem { fail BadLine { number: index + 1, problem } }
      names.add(name)
    }
  }

  names.keys()
}
