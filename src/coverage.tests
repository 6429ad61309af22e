import system { FakeDisk }
import ./containment
import ./samples
import ./spellings

with Fs, Disk, FileInfo, FileControl = FakeDisk.new()

fn write_suite(lines: [Text]) {
  Fs.files["suite"] =
    copy List.filled_by(lines.size, i => "t{i} 1s 0% optional {lines[i]}\n").join("").bytes
}

fn plain_subsets(lines: [Text]) -> List<List<Int>> {
  sets = lines.map(line => Set.of(line.words().list()))
  sets.map(outer => List.filled_by(sets.size, i => i).filter(i => outer.has_all(sets[i])))
}

fn fast_subsets(sizes: Sizes) -> List<List<Int>> {
  containment.subsets_of_each(read_all("suite", sizes).coverage).map(row => row.numbers())
}

test "the map of a file matches a plain comparison of its words" (count: u8, stretch: u8) {
  parts = List.filled_by(4, _ => spellings.any_suite_line())
  lines =
    List.filled_by(count % 12, _ => parts.filter(_ => spellings.any_name().size % 2 == 0).join(""))
  write_suite(lines)
  expect fast_subsets(Sizes { piece: 500, least_stretch: Int(stretch) * 8 + 1 })
    == plain_subsets(lines)
}

test "cores that meet the same new names and similar rows at once agree on them" {
  lines = samples.families(1, 8, 1).map(numbers => {
    numbers.first_items(60)
      .map(n => match n % 3 {
        0 => "0xffff{n.hex(5)}"
        1 => "a.c:{n}"
        else => "{n}:taken"
      })
      .join(" ")
  })

  write_suite(lines)
  simulate(
    only: [],
    () => expect fast_subsets(Sizes { least_stretch: 600 }) == plain_subsets(lines),
  )
}
