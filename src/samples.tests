// Small suites for generated tests. Each field has few values, so that ties and overlaps are
// common.
import random
import ./catalog { FlakeRate, Test }
import ./names { Journal, Names }
import ./rows { DenseRow, Row, RowBuilder }
import ./suite { Loader, Part, Suite }
import ./variations { Bases, Variation }

pub const limit = FlakeRate { percent: 1.0 }

pub table Flakes | percent: F64 {
  none_seen      | 0.0
  rare           | 0.5
  at_limit       | 1.0
  over           | 1.5
  often          | 40.0
}

pub type Kind = plain | usual | common | required
pub type Seconds = Int where 0 <= it <= 6
pub type Budget = Int where 0 <= it <= 15
pub type Branch = Int where 0 <= it < 6
pub data Sample { seconds: Seconds, flakes: Flakes, kind: Kind, branches: List<Branch> }

pub fn Sample.is_required(self) -> Bool { @kind is :required }
pub fn Sample.is_reliable(self) -> Bool { @flakes is :none_seen | :rare | :at_limit }

pub fn Sample.fits(self, required: Int, budget: Int) -> Bool {
  @is_required() or @seconds + required <= budget
}

pub fn required_seconds(all: [Sample]) -> Int {
  all.filter(sample => sample.is_required()).sum(sample => sample.seconds)
}

// These run from one that the required tests are over, to one that leaves time for any other test.
pub fn budgets_for(all: [Sample]) -> List<Int> {
  List.filled_by(8, k => required_seconds(all) - 1 + k).filter(budget => budget >= 0)
}

// The branches are spread out, over several words.
pub const spacing = 300

pub fn tests_of(samples: [Sample]) -> List<Test> {
  List.filled_by(samples.size, i => Test {
    name: "t{i}",
    time: samples[i].seconds * 1s,
    flake: FlakeRate { percent: samples[i].flakes.percent },
    is_required: samples[i].is_required(),
  })
}

pub fn suite_of(samples: [Sample]) -> Suite<Row> {
  Suite {
    tests: tests_of(samples),
    coverage: samples.map(sample => row_of(sample.branches.map(branch => u32(branch * spacing)))),
  }
}

pub fn suite_from(lines: [Str]) -> Suite<Row> { suite_from_parts([lines.join("\n") + "\n"]) }

pub fn suite_from_parts(parts: [Str]) -> Suite<Row> {
  var loader = Loader<Row>.new(), journal = Journal.new(), known = Names.new()
  for i, lines in parts {
    var part = Part<Row>.new(i == 0)
    part.add_lines(lines, (text, edit at) => {
      var found = RowBuilder.new()
      known.read_line(
        text,
        edit at,
        edit found,
        (progress, take needs) => journal.exchange(progress, needs),
      )
      found.take_row()
    })

    loader.add(part)
  }

  loader.finish()
}

// Each set gets the base that the program would give it.
pub fn variations_of(sets: [List<u32>]) -> List<Variation> {
  var bases = Bases.new(), found = RowBuilder.new()
  sets.map(numbers => {
    found.add_all(row_of(numbers))
    (summary, sketch) = variations.sample(found)
    offered = bases.find(sketch)
    Variation.take_from(edit found, summary, offered, (take row) => bases.add(sketch, row))
  })
}

// Most sets are an earlier one with up to `drift` numbers added or removed. Each has enough words
// to be sketched, so that they share bases.
pub fn families(seed: Int, count: Size, drift: Size) -> List<List<u32>> {
  var rng = random.new(seed), sets = List<List<u32>>()
  for i in 0..count {
    var numbers = if i < 3 {
      List.filled_by(300, _ => u32(rng.below(100_000)))
    } else {
      copy sets[rng.below(i)]
    }

    for _ in 0..rng.below(2) * drift { numbers.push(u32(rng.below(100_000))) }
    for _ in 0..rng.below(2) * drift {
      if not numbers.is_empty() { _ = numbers.swap_remove(rng.below(numbers.size)) }
    }

    sets.push(numbers)
  }

  sets
}

// The numbers may repeat, and come in any order.
pub fn row_of(numbers: [u32]) -> Row {
  var dense = DenseRow.new(Int(numbers.max() else 0) + 1)
  for number in numbers { dense.add(number) }
  dense.take_row()
}
