fn shown(all: [Place]) -> List<Text> {
  all.map(place => "{place.branch} {place.path} {place.line}")
}

test "a branch is on a line if it's spelled PATH:LINE, or begins PATH:LINE:" {
  expect shown(spelled_in("fs/é.c:57")) == ["fs/é.c:57 fs/é.c 57"]
  expect shown(spelled_in("f.c:570:else")) == ["f.c:570:else f.c 570"]
  expect shown(spelled_in("a:1:20")) == ["a:1:20 a 1", "a:1:20 a:1 20"]
  branch: Str = each("0xff10", "f.c:", "f.c:057", "f.c:0", "f.c:57a", "f.c:+57", "f.c:57-57")
  expect spelled_in(branch).is_empty()
}

test "a file of places has blank lines, and any number of places for a branch" {
  expect shown(read_places("\u{feff}0x10 f.c:6\r\n \n\n 0x10\tc:/h.h:3 \n"))
    == ["0x10 f.c 6", "0x10 c:/h.h 3"]
  expect read_places("").is_empty()
}

test "a bad line of places is refused, with its number" {
  line: Str = each("b", "b f.c", "b f.c:", "b :5", "b f.c:05", "b ??:0", "b f.c:5 x", "# a note")
  expect read_places("a f.c:1\n\n{line}\n") fails BadLine { number: 3, problem: :bad_place }
  expect read_places("\u{1b} f.c:1\n") fails BadLine { number: 1, problem: :bad_name }
  expect read_places("b \"f.c\":1\n") fails BadLine { number: 1, problem: :bad_path }
  expect read_places("a f.c:1\nb f.c:1") fails BadLine { number: 2, problem: :cut_short }
  expect read_places("\u{feff}") fails BadLine { number: 1, problem: :cut_short }
}
