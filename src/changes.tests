import ./spellings

fn plain_numbers(names: [Text], line: Str) -> List<Int> {
  List.filled_by(names.size, i => i).filter(i => line.words().any(word => word == names[i]))
}

// Reads each line in turn, from the end of the one before.
fn fast_numbers(names: [Text], lines: [Text]) -> List<List<Int>> {
  changes = Changes.of(names)
  text = lines.join("\n")
  var at: Size = 0, scratch = changes.new_scratch()
  lines.map(line => {
    start = at
    row = changes.read_row(text, edit at, edit scratch)
    expect at == start + line.size
    at += 1
    row.numbers()
  })
}

test "matches looking for each changed branch in the line's words" (count: u8, shortest: u8) {
  drawn = List.filled_by(count % 80, _ => spellings.any_name())
  names = Set.of(drawn.filter(name => name.size > shortest % 20)).keys()
  lines = List.filled_by(4, _ => spellings.any_line())
  expect fast_numbers(names, lines) == lines.map(line => plain_numbers(names, line))
}

test "a branch is found wherever it lies in a block, and only as a whole word of its line" {
  name: Text = each("x", "a.c:57", "inode.c:57", "0xffffffff81400a3c")
  for indent in 0..140 {
    gap = " ".repeat(indent)
    lines = [" ".repeat(20), "{gap}{name}", "{gap}y{name} {name}y \u{1}{name}", "{gap}{name} "]
    expect fast_numbers([name], lines) == [[], [0], [], [0]]
  }
}

test "a block may hold many words" {
  names = List.filled_by(26, k => "{Char(u8('a' + k))}")
  line = names.join(" ")
  for name in names {
    expect fast_numbers([name], [line, line, line]) == [[0], [0], [0]]
  }
}

test "a line may take several batches, in which every word is a changed branch or none is" {
  filler: Str = each("x ", "y ")
  for extra in 0..5 {
    line = "{filler.repeat(batch_size * 32 - 2)}{" ".repeat(extra)}z {filler.repeat(100)}"
    expected: List<Int> = if filler == "x " { [0, 1] } else { [1] }
    expect fast_numbers(["x", "z"], [" ".repeat(20), line, "x"]) == [[], expected, [0]]
  }
}
