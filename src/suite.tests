import ./changes { Changes }
import ./rows { Row }
import ./samples

fn load(parts: [Str]) -> Suite<Row> { samples.suite_from_parts(parts) }

fn numbers_in(loaded: Suite<Row>) -> List<List<Int>> {
  loaded.coverage.map(row => row.numbers().sorted())
}

test "a branch has the same number in every test" {
  loaded =
    load(["a 1s 0% optional x y x\r\n\n # note\n", "b 2s 1% required z\ty\nc 0s 0% optional\n"])
  expect loaded.tests.map(each_test => each_test.name) == ["a", "b", "c"]
  expect numbers_in(loaded) == [[0, 1], [1, 2], []]
}

test "lines are counted across pieces, with blanks and comments" {
  expect load(["# note\n\n", "a 1s 0% optional\nb\n"]) fails BadLine {
    number: 4,
    problem: :bad_time,
  }
}

test "the last line needs a newline, whatever it holds" {
  last: Str = each("b 1s 0% optional x", "b 1s 0% optional x\r", "b 1", "# note", " ", "\u{feff}")
  expect load([last]) fails BadLine { number: 1, problem: :no_newline }
  expect load(["a 1s 0% optional x\n", "\n{last}"]) fails BadLine {
    number: 3,
    problem: :no_newline,
  }

  expect load(["a\n{last}"]) fails BadLine { number: 1, problem: :bad_time }
}

test "two tests can't share a name" {
  expect load(["a 1s 0% optional x\na 2s 0% required y\n"]) fails BadLine {
    number: 2,
    problem: :repeated_name,
  }
}

test "the total time has to fit in a Duration" {
  expect load(["a 20000y 0% optional\nb 20000y 0% optional\n"]) fails BadLine {
    number: 2,
    problem: :too_much_time,
  }
}

test "a loader can keep just the changed branches" {
  wanted = Changes.of(["z", "unknown", "x"])
  var part = Part<Row>.new(true), loader = Loader<Row>.new(), scratch = wanted.new_scratch()
  part.add_lines(
    "a 1s 0% optional x y z\nb 1s 0% optional y\n",
    (text, edit at) => wanted.read_row(text, edit at, edit scratch),
  )
  loader.add(part)
  expect numbers_in(loader.finish()) == [[0, 2], []]
}

test "every word is a changed branch, and counts once" {
  expect read_changes("b a\r\n\n#c\tb") == ["b", "a", "#c"]
  expect read_changes("a\n\u{1b}[2J") fails BadLine { number: 2, problem: :bad_name }
}

test "a byte-order mark isn't part of the first name" {
  expect read_changes("\u{feff}a") == ["a"]
  expect load(["\u{feff}a 1s 0% optional\n"]).tests[0].name == "a"
  expect load(["\n", "\u{feff}a 1s 0% optional\n"]).tests[0].name == "\u{feff}a"
}

test "a test's branches are all that follows its kind, and a field can't be on the next line" {
  var part = Part<List<u8>>.new(true)
  part.add_lines(
    "  a\t1s  0% required a.c:1  b.c:2\nb 1s 0% optional \nc 1s 0%\noptional\n",
    (text, edit at) => {
      branches = text[at..].cut('\n').0
      at += branches.size
      copy branches
    },
  )

  expect part.coverage.map(branches => branches.utf8_lossy()) == [" a.c:1  b.c:2", " "]
  expect part.line_count == 3 and part.problem == :bad_kind
}
