// These tests write `|` for a newline.
fn read(text: Str, prefix: Str = "") -> List<Text> {
  read_edits(text.replace("|", "\n"), prefix).map(found => {
    if found.lines is some(span) { "{found.path}:{span.first}-{span.last}" } else { found.path }
  })
}

const hunk = "@@ -3 +3 @@|-a|+A|"
const entry = "--- a/f.c|+++ b/f.c|{hunk}"

test "a path is the old one, up to any tab, without its first folder, after the prefix" {
  expect read("--- a/fs/old.c|+++ b/fs/new.c|{hunk}") == ["fs/old.c:3-3"]
  expect read("--- z.c\t2027/01/08 10:00|+++ z.c.new\tnow|{hunk}", "/src/") == ["/src/z.c:3-3"]
  expect read("--- /usr/é.c|+++ /dev/null|{hunk}") == ["usr/é.c:3-3"]
}

test "a new file, or a git entry with no hunk, is one edit under its new path" {
  new = "--- /dev/null\t1970|+++ b/n.c|@@ -0,0 +1,2 @@|+a|+b|"
  expect read(new, "p/") == ["p/n.c"]
  expect read("diff --git a/n.c b/n.c|new file mode 100644|{new}") == ["n.c"]
  expect read("diff --git a/x b/y|rename from x|diff --git a/f.c b/f.c|{entry}diff --git a/z b/z|")
    == ["y", "f.c:3-3", "z"]
}

test "a git entry with no hunk isn't hidden by another file's plain diff" {
  expect read("diff --git a/fw.bin b/fw.bin|Binary files differ|{entry}") == ["fw.bin", "f.c:3-3"]
  expect read("diff --git a/e.c b/f.c|rename from e.c|{entry}") == ["f.c", "f.c:3-3"]
}

test "a plain diff loses its first folder, even after a git entry with no prefixes" {
  expect read("diff --git fs/fw.bin fs/fw.bin|{entry}") == ["fs/fw.bin", "f.c:3-3"]
  expect read("diff --git a/f.c a/f.c|--- a/f.c|+++ a/f.c|{hunk}{entry}")
    == ["a/f.c:3-3", "f.c:3-3"]
}

test "text outside headers and hunks is ignored" {
  mail = "From 1|@@|- f(E)|+ g(E)|---|--- old|note|+++ new|"
  expect read("{mail}{entry}+extra||@@ -9 +9 @@|-b|+B|-- |2.39.5||") == ["f.c:3-3", "f.c:9-9"]
}

test "diff -r's notes on files that it doesn't compare are ignored" {
  notes = "Binary files a/fw.bin and b/fw.bin differ|Only in b: new.c|"
  expect read("{notes}diff -ru a/f.c b/f.c|{entry}{notes}") == ["f.c:3-3"]
}

test "lines may end in CRLF, and only paths need be UTF-8" {
  expect read("\u{feff}--- a/f.c\r|+++ b/f.c\r|@@ -1,2 +1 @@\r|\r|-a\rb\r|") == ["f.c:2-2"]
  bad: [u8] = [0xff]
  text = concat([bad, "\n--- f\t", bad, "\n+++ f\n@@ -1 +0,0 @@ ", bad, "\n-", bad, "\n"])
  expect read_edits(text, "").size == 1
  expect read_edits(concat(["--- ", bad, "\n+++ f\n"]), "") fails bad_line(0, :bad_path)
}

test "only an empty diff may have no entry" {
  expect read("") == []
  expect read(each("|", "\u{feff}|", "f.c:1|", "--- a/f.c|")) fails bad_line(0, :no_entry)
}

test "a diff needs its last newline" {
  expect read("\u{feff}") fails bad_line(0, :cut_short)
  expect read("{entry}-- ") fails bad_line(5, :cut_short)
}

test "a pair needs a hunk, and a hunk needs a pair" {
  rest: Text = each("", "note|", entry, "diff --git a/g b/g|{hunk}")
  expect read("--- a/g|+++ b/g|{rest}") fails bad_line(0, :no_hunk)
  expect read(hunk) fails bad_line(0, :stray_hunk)
  between: Str = each("diff --git a/g b/g", "diff -u g h", "--- a/g", "+++ b/g", "From 2")
  expect read("{entry}{between}|{hunk}") fails bad_line(6, :stray_hunk)
}

test "a bad hunk is refused at its header" {
  header: Str = each("@@ -9 +9", "@@@ -9 -9 +9 @@@")
  expect read("{entry}{header}|-a|+A|") fails bad_line(5, :bad_hunk_header)
  expect read("{entry}@@ -9,2 +9,2 @@|-a|+A|") fails bad_line(5, :short_hunk)
  expect read("--- /dev/null|+++ b/n.c|@@ -0,0 +1,2 @@|+a|") fails bad_line(2, :short_hunk)
}

test "every hunk has to remove or add a line, whatever its entry and the hunks around it" {
  start: Text = each(
    "--- a/f.c|+++ b/f.c|",
    "--- /dev/null|+++ b/f.c|",
    "--- a/f.c|+++ /dev/null|",
    "{copy_header}--- a/f.c|+++ b/n.c|",
  )

  before = start + hunk.repeat(each(0, 1))
  idle: Str = each("@@ -0,0 +0,0 @@|", "@@ -7 +7 @@| same|", `@@ -7,2 +7,2 @@||\ note| -a|+b|`)
  expect read(before + idle + hunk.repeat(each(0, 1))) fails bad_line(before.count("|"), :no_edit)
}

test "no path may be quoted, or have a space or a control character" {
  path: Str = each("\"a/\\303.c\"", "a/f g.c", "a b/f.c", "a/f.c ", "a/\u{1b}.c", "a/f\r.c")
  expect read("--- {path}\t|+++ b/f.c|{hunk}") fails bad_line(0, :bad_path)
  expect read("--- a/f.c|+++ {path}\t|{hunk}") fails bad_line(1, :bad_path)
  expect read("|diff --git {path} b/f.c|") fails BadLine { number: 2, .. }
  expect read("|diff --git a/f.c {path}|") fails BadLine { number: 2, .. }
}

test "only one entry may have hunks for an old path" {
  expect read("{entry}--- old/f.c|+++ b/g.c|{hunk}") fails bad_line(5, :repeated_path)
  new = "--- /dev/null|+++ b/f.c|@@ -0,0 +1 @@|+a|"
  expect read("{entry}{new}{new}diff --git a/f.c b/f.c|") == ["f.c:3-3", "f.c", "f.c", "f.c"]
}

const copy_header = "diff --git a/f.c b/n.c|copy from f.c|copy to n.c|"

test "a copy's hunks are checked" {
  expect read("{copy_header}--- a/f.c|+++ b/n.c|") fails bad_line(3, :no_hunk)
  expect read("{copy_header}--- a/f.c|+++ b/n.c|@@ -3 +3 @@|-a|") fails bad_line(5, :short_hunk)
}

test "a copy with no hunk doesn't hide a plain diff of its source" {
  after: Str = each("b/f.c", "/dev/null")
  expect read("{copy_header}--- a/f.c|+++ {after}|{hunk}") == ["n.c", "f.c:3-3"]
}

test "a line that's past the header doesn't make an entry a copy" {
  expect read("diff --git a/f.c b/f.c|old mode 100644||copy from e.c|{entry}") == ["f.c:3-3"]
  expect read("copy from e.c|diff --git a/f.c b/f.c|{entry}copy from e.c|") == ["f.c:3-3"]
}

// Some of these are what others would be with a prefix, or without their first folder.
const file_paths = ["f.c", "a/f.c", "b/f.c", "a/a/f.c", "fs/f.c", "fs/ext4/g.c", "dev/null"]

type File = Int where 0 <= it < 7

type Action =
  | edited
  | added
  | deleted
  | made_executable
  | moved
  | moved_and_edited
  | copied
  | copied_and_edited

table Prefixes | before: Str | after: Str {
  usual        | "a/"        | "b/"
  mnemonic     | "i/"        | "w/"
  omitted      | ""          | ""
}

data FileChange { action: Action, from: File, to: File, prefixes: Prefixes, ends_mail: Bool }
  where from != to

type Patch = List<FileChange> where it.size <= 4

fn FileChange.source(self) -> Str { file_paths[@from] }

fn FileChange.target(self) -> Str {
  if @action is :edited | :added | :deleted | :made_executable {
    @source()
  } else {
    file_paths[@to]
  }
}

fn FileChange.as_git_writes_it(self) -> Text {
  (before, after) = ("{@prefixes.before}{@source()}", "{@prefixes.after}{@target()}")
  body = "index 1..2 100644|--- {before}|+++ {after}|{hunk}"
  modes = "old mode 100644|new mode 100755|"
  rename = "similarity index 90%|rename from {@source()}|rename to {@target()}|"
  duplicate = "similarity index 90%|copy from {@source()}|copy to {@target()}|"
  rest: Text = match @action {
    :edited => body
    :added => "new file mode 100644|--- /dev/null|+++ {after}|@@ -0,0 +1 @@|+a|"
    :deleted => "deleted file mode 100644|--- {before}|+++ /dev/null|@@ -1 +0,0 @@|-a|"
    :made_executable => modes
    :moved => rename
    :moved_and_edited => modes + rename + body
    :copied => duplicate
    :copied_and_edited => modes + duplicate + body
  }

  // The next mail's message has lines that would matter in this entry's header.
  next_mail = "|From 2|Subject: more||copy from {before}|rename from {before}|---|"
  "diff --git {before} {after}|{rest}{if @ends_mail { next_mail } else { "" }}"
}

fn FileChange.old_lines(self) -> Str? {
  match @action {
    :edited | :moved_and_edited => "3-3"
    :deleted => "1-1"
    else => none
  }
}

test "a git patch is read as what was done to each file, whatever its prefixes" (patch: Patch) {
  text = patch.map(change => change.as_git_writes_it()).join("")
  edited = patch.filter(change => change.old_lines() is not none).map(change => change.from)
  if Set.of(edited).size < edited.size {
    expect read(text) fails BadLine { problem: :repeated_path, .. }
    return
  }

  expect read(text, "/src/") == patch.map(change => {
    span = change.old_lines() else return "/src/{change.target()}"
    "/src/{change.source()}:{span}"
  })
}
