// Each of these begins or ends like another, to tempt a run into matching half a word.
table Word | text: Str {
  one      | "1"
  two      | "2"
  twelve   | "12"
  longer   | "121"
}

table Gap | text: Str {
  usual   | " "
  again   | " "
  double  | "  "
  tab     | "\t"
  ending  | "\r"
}

fn names_of(words: [Str]) -> Names {
  var known = Names.new()
  for word in words { known.add(word) }
  known
}

fn split_by(known: Names, text: Str) -> (List<u32>, List<Text>) {
  var unknown = List<Text>()
  numbers = known.look_up(text, (start, end) => unknown.push(text[start..end]))
  (numbers, unknown)
}

test "a run stops at a word that only begins like the next name" {
  known = names_of(["a", "b", "c", "d"])
  expect split_by(known, "a b cc d") == ([0, 1, 3], ["cc"])
  expect split_by(known, "a b c") == ([0, 1, 2], [])
  expect split_by(known, " c d a b ") == ([2, 3, 0, 1], [])
}

test "matches looking up each word by itself" (added: List<Word>, words: List<(Gap, Word)>) {
  in_order = Set.of(added).keys()
  text = words.map(((gap, word)) => "{gap.text}{word.text}").join("")
  (numbers, unknown) = split_by(names_of(added.map(word => word.text)), text)
  expect numbers == words.filter_map(((_, word)) => in_order.find(word).map(at => u32(at)))
  expect unknown.join(",")
    == words.filter(((_, word)) => not added.has(word)).map(((_, word)) => word.text).join(",")
}

test "words are split where a list of changes splits them" {
  for byte in 0..256 {
    text: [u8] = ['a', u8(byte), 'b']
    var count = 0
    _ = Names.new().look_up(text, (_, _) => count += 1)
    expect count == text.words().count()
  }
}
