// Small suites for generated tests. Each field has few values, so that ties and overlaps are
// common.
import ./catalog { FlakeRate, Test }
import ./names { Journal, Names }
import ./rows { Row, RowBuilder }
import ./suite { Loader, Part, Suite }

pub const limit = FlakeRate { percent: 1.0 }

pub table Flakes | percent: F64 {
  none_seen      | 0.0
  rare           | 0.5
  at_limit       | 1.0
  over           | 1.5
  often          | 40.0
}

pub type Kind = plain | usual | common | required
pub type Seconds = Int where 0 <= it <= 6
pub type Budget = Int where 0 <= it <= 15
pub type Branch = Int where 0 <= it < 6
pub data Sample { seconds: Seconds, flakes: Flakes, kind: Kind, branches: List<Branch> }

pub fn Sample.is_required(self) -> Bool { @kind is :required }
pub fn Sample.is_reliable(self) -> Bool { @flakes is :none_seen | :rare | :at_limit }

// The branches are spread out, over several words.
pub const spacing = 300

pub fn suite_of(samples: [Sample]) -> Suite<Row> {
  Suite {
    tests: List.filled_by(samples.size, i => Test {
      name: "t{i}",
      time: samples[i].seconds * 1s,
      flake: FlakeRate { percent: samples[i].flakes.percent },
      is_required: samples[i].is_required(),
    }),
    coverage: samples.map(sample => Row.of(sample.branches.map(branch => u32(branch * spacing)))),
  }
}

pub fn suite_from(lines: [Str]) -> Suite<Row> { suite_from_parts([lines.join("\n")]) }

pub fn suite_from_parts(parts: [Str]) -> Suite<Row> {
  var loader = Loader<Row>.new(), journal = Journal.new(), known = Names.new()
  for i, lines in parts {
    var part = Part<Row>.new(i == 0)
    part.add_lines(lines, (text, edit at) => {
      var found = RowBuilder.new()
      known.read_line(
        text,
        edit at,
        edit found,
        (progress, take needs) => journal.exchange(progress, needs),
      )
      found.take_row()
    })

    loader.add(part)
  }

  loader.finish()
}
