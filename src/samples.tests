// Small suites for generated tests. Each field has few values, so that ties and overlaps are
// common.
import ./catalog { FlakeRate, Test }
import ./rows { Row }
import ./suite { Loader, Suite }

pub const limit = FlakeRate { percent: 1.0 }

pub table Flakes | percent: F64 {
  none_seen      | 0.0
  rare           | 0.5
  at_limit       | 1.0
  over           | 1.5
  often          | 40.0
}

pub type Kind = plain | usual | common | required
pub type Seconds = Int where 0 <= it <= 6
pub type Budget = Int where 0 <= it <= 15
pub type Branch = Int where 0 <= it < 6
pub data Sample { seconds: Seconds, flakes: Flakes, kind: Kind, branches: List<Branch> }

pub fn Sample.is_required(self) -> Bool { @kind is :required }
pub fn Sample.is_reliable(self) -> Bool { @flakes is :none_seen | :rare | :at_limit }

// The branches are spread out, over several words.
pub const spacing = 300

pub fn suite_of(samples: [Sample]) -> Suite {
  Suite {
    tests: List.filled_by(samples.size, i => Test {
      name: "t{i}",
      time: samples[i].seconds * 1s,
      flake: FlakeRate { percent: samples[i].flakes.percent },
      is_required: samples[i].is_required(),
    }),
    coverage: samples.map(sample => Row.of(sample.branches.map(branch => u32(branch * spacing)))),
  }
}

pub fn suite_from(lines: [Str]) -> Suite {
  var loader = Loader.new()
  loader.add_lines(lines.join("\n"))
  loader.finish()
}
