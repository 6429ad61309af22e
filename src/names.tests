import sim
import ./spellings

// Several readers that share a Journal, as the cores do.
type Readers { journal: Journal = Journal.new(), all: List<Names> }

fn readers(count: Size, max_stems: Size = default_max_stems) -> Readers {
  Readers { all: List.filled(count, Names.new(max_stems)) }
}

// The next line is there to be left alone, and to let this one's last names be read in runs.
fn Readers.numbers(edit self, reader: Size, line: Str, has_next_line: Bool = true) -> List<Int> {
  text = if has_next_line { "{line}\n{line} {" next:57".repeat(9)}" } else { "{line}" }
  var at: Size = 0, found = RowBuilder.new()
  @all[reader].read_line(text, edit at, edit found, (progress, take needs) => {
    @journal.exchange(progress, needs)
  })

  expect at == line.size
  found.take_row().numbers()
}

// A name's own number is what it gets alone, when it's too near the end to be read in a run.
fn Readers.expect_plain_numbers(edit self, lines: [Text]) {
  rows = List.filled_by(lines.size, i => @numbers(Sim.below(@all.size), lines[i]))
  var numbers = Map<Text, Int>()
  for i, line in lines {
    for name in line.words() {
      if numbers.has(name) { continue }
      alone = @numbers(Sim.below(@all.size), name, has_next_line: false)
      expect alone.size == 1
      numbers[name] = alone[0]
    }

    expect rows[i] == Set.of(line.words().map(name => numbers[name])).keys().sorted()
  }

  expect Set.of(numbers.values()).size == numbers.size
}

test "each name has a number of its own, for every reader" (line_count: u8, max_stems: u8) {
  lines = List.filled_by(line_count % 12, _ => spellings.any_line())
  var team = readers(3, max_stems % 64)
  team.expect_plain_numbers(lines + lines)
}

test "every line and address of a stem has its own number, even once the lanes run out" {
  names = each(
    List.filled_by(1100, k => "inode.c:{k}"),
    List.filled_by(600, k => "0xffffffff81400{(k * 7).hex(3)}"),
    List.filled_by(600, k => "0xffffffff81400{(k * 4).hex(3)}"),
    List.filled_by(600, k => "0xffffffff81400{(k * 7 % 600).hex(3)}"),
    List.filled_by(1100, k => "branch-{k}-taken"),
  )

  var team = readers(2)
  team.expect_plain_numbers([names[..100].join(" "), names[50..].join(" "), names.join("\t")])
}

test "a run stops at a name that only looks like the others" {
  var team = readers(1)
  stem: Str = each("a.c:", "a.c:1", "0xffffffff81400a", "0xffffffff814000")
  usual = "{stem}57 {stem}58 {stem}59"
  for odd in ["{stem}5", "{stem}577", "{stem}5 7", "{stem} 57", "{stem}5g", "{stem}57\u{1}"] {
    team.expect_plain_numbers([usual, "{usual} {odd} {usual}", "{usual} {odd}"])
  }
}

test "words are split where a list of changes splits them" {
  var team = readers(1)
  for byte in 0..256 {
    if byte == '\n' { continue }
    line = "a.c:57 a.c:58{Char(u8(byte))}a.c:59 a.c:57"
    expect team.numbers(0, line).size == Set.of(line.words().list()).size
  }
}

test "a whole name that also has a stem is noticed" {
  tables = Names.new().tables
  expect tables.has_only_true_wholes(Journal {
    spellings: [Spelling { shape: :whole, bytes: "taken".bytes }],
  })

  expect not tables.has_only_true_wholes(Journal {
    spellings: [Spelling { shape: :whole, bytes: "a.c:57".bytes }],
  })
}
