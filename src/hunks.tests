// Takes a hunk with its lines joined by `|`, and returns its edits and the number of lines left.
fn read(hunk: Str) -> (List<(Int, Int)>, Int)? {
  lines = hunk.bytes.split('|').list()
  header = try read_header(lines[0])
  var at: Size = 1
  marks = try read_body(header, lines, edit at)
  (edits_in(marks, header.start).map(span => (span.first, span.last)), lines.size - at)
}

test "an edit's lines are the old ones that it removes" {
  expect read("@@ -56,5 +56,4 @@ int write(void)| a|-b|+B| c|-d| e") == ([(57, 57), (59, 59)], 0)
  expect read("@@ -10 +11 @@|-a|+A") == ([(10, 10)], 0)
  expect read("@@ -7,3 +7,2 @@|+A|-a|-b|+B|-c") == ([(7, 9)], 0)
  expect read("@@ -7 +7 @@| a") == ([], 0)
}

test "an edit that only adds has the lines on each side, or line 1 at the top" {
  expect read("@@ -100,2 +99,4 @@| f|+x|+y| g") == ([(100, 101)], 0)
  expect read("@@ -40,0 +39 @@|+e") == ([(40, 41)], 0)
  expect read("@@ -0,0 +1 @@|+top") == ([(1, 1)], 0)
  expect read("@@ -1 +1,3 @@|+top| a|+next") == ([(1, 1), (1, 2)], 0)
  expect read("@@ -5 +5,2 @@|+x| a") == ([(4, 5)], 0)
}

test "the counts say where a hunk ends, whatever its lines look like" {
  expect read("@@ -8,3 +8,3 @@||--- a/x|+++ b/x| @@ -1 +1 @@|-- |2.39.5") == ([(9, 9)], 2)
  expect read(`@@ -9,2 +9 @@|-a|-b|\ No newline|+c|\ No newline`) == ([(9, 10)], 1)
}

test "a hunk has to meet its counts" {
  body: Str = each(" a", " a|-b", " a|-b|-c|+B", " a|+b| c", " a|b| c", " a|@@ -9 +9 @@| c")
  expect read("@@ -1,2 +1,2 @@|{body}") is none
}

test "a header has two ranges of plain numbers, and no old line 0" {
  line: Str = each(
    "@@ -1 +1",
    "@@ -1 @@",
    "@@ -1, +1 @@",
    "@@ -x +1 @@",
    "@@ --1 +1 @@",
    "@@ -1 +1,-1 @@",
    "@@ -1  +1 @@",
    "@@ -0 +1 @@",
    "@@@ -1 -1 +1 @@@",
    "@@ -1,99999999999999999999 +1 @@",
    "@@ -9223372036854775807,0 +1 @@",
    "@@ -9223372036854775807,2 +1 @@",
  )

  expect read_header(line) is none
}
