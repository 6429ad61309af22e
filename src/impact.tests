fn edit_of(path: Str, first: Int, last: Int) -> Edit { Edit { path, lines: Span { first, last } } }

fn shown(found: Impact) -> List<Text> {
  found.changes.map(change => match change {
    :branch(position) => found.branches[position]
    :edit_alone(position) => "edit {position}"
  })
}

fn spelled(branches: [Str]) -> List<Place> { branches.flat_map(name => places.spelled_in(name)) }

test "changes come in order of edit, then line, then bytes, each at its first place" {
  edits = [edit_of("g", 9, 10), edit_of("f", 1, 1), edit_of("g", 10, 11), edit_of("g", 9, 9)]
  all = spelled(["g:11", "g:10", "g:9:2", "g:9:10", "g:9", "f:2", "g:8", "gg:9"])
  expect shown(Impact.of(edits, all, 0)) == ["g:9", "g:9:10", "g:9:2", "g:10", "edit 1", "g:11"]
}

test "any distance reaches the whole of a file, but no other file, and nothing in a new one" {
  edits = [edit_of("f", 5, 5), Edit { path: "g", lines: none }]
  all = spelled(["f:9223372036854775807", "f:1", "g:5", "e:5"])
  expect shown(Impact.of(edits, all, Int.max_value())) == ["f:1", "f:9223372036854775807", "edit 1"]
}

type Few = Int where 0 <= it < 4
type Line = Int where 1 <= it <= 12

const few_names: List<Text> = ["a", "a:1", "b", "B"]

test "matches trying every place for every edit" (
  drawn_edits: List<(Few, Line, Few)>,
  drawn_places: List<(Few, Few, Line)>,
  around: Few,
) {
  edits = drawn_edits.map(((path, first, more)) => edit_of(few_names[path], first, first + more))
  all = drawn_places.map(((name, path, line)) => {
    Place { branch: few_names[name], path: few_names[path], line }
  })

  var expected = List<Text>()
  for position, (path, first, more) in drawn_edits {
    var changes_any = false
    for line in first - around..=first + more + around {
      for name in few_names.sorted() {
        is_there = drawn_places.any(at => few_names[at.0] == name and at.1 == path and at.2 == line)
        if not is_there { continue }
        changes_any = true
        expected.push_unique(name)
      }
    }

    if not changes_any { expected.push("edit {position}") }
  }

  found = Impact.of(edits, all, around)
  expect shown(found) == expected
  expect found.branches == expected.filter(name => not name.starts_with("edit"))
}
