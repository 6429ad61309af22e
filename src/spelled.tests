import sim
import system { FakeDisk }
import ./coverage
import ./hunks { Span }
import ./spellings

with Fs, Disk, FileInfo, FileControl = FakeDisk.new()

const paths: List<Text> = ["", "a.c", "inode.c", "fs/ext4/inode.c", "fs/jbd2/inode.c", "a.c:5"]

fn any_edit() -> Edit {
  first = sim.one_of([1, 5, 7, 57, 58, 160, 999, 1057])
  Edit { path: sim.one_of(paths), lines: Span { first, last: first + sim.one_of([0, 1, 100]) } }
}

// This is the rule as the ticket words it.
fn is_changed(word: Str, edits: [Edit], around: Int) -> Bool {
  edits.any(one => {
    span = one.lines else return false
    rest = word.strip_prefix("{one.path}:") else return false
    line = rest.cut(':').0.to_int() else return false
    (rest == "{line}" or rest.starts_with("{line}:"))
      and max(span.first - around, 1) <= line <= span.last + around
  })
}

test "cores that read at once find the rows that a list of the changed branches gets" (count: u8) {
  edits = List.filled_by(count % 8, _ => any_edit())
  around = sim.one_of([0, 2, 5000])
  lines = List.filled_by(6, _ => spellings.any_suite_line())
  Fs.write_file("suite", List.filled_by(6, i => "t{i} 1s 0% optional{lines[i]}\n").join(""))
  expected = lines.join(" ").words().filter(word => is_changed(word, edits, around))
  (changed, loaded) = read_changed(edits, around, "suite", Sizes { least_stretch: 20 })
  expect changed.branches.sorted() == Set.of(expected.map(word => "{word}")).keys().sorted()
  expect loaded.coverage == coverage.read_only(changed.branches, "suite").coverage
}

test "the rows don't depend on which core meets a branch first" {
  lines = List.filled_by(12, i => "t{i} 1s 0% optional f.c:{20 - i} f.c:{1 + i % 3}\n")
  Fs.write_file("suite", lines.join(""))
  edits = [Edit { path: "f.c", lines: Span { first: 2, last: 20 } }]
  simulate(only: [], () => {
    (changed, loaded) = read_changed(edits, 0, "suite", Sizes { least_stretch: 20 })
    for i, row in loaded.coverage {
      expect row.numbers().map(number => changed.branches[number])
        == [1 + i % 3, 20 - i].filter(line => line >= 2).map(line => "f.c:{line}")
    }
  })
}
