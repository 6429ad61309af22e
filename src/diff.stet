// Reads a unified diff, as from `git diff`, `git format-patch` or `diff -u`.
import ./catalog { Problem }
import ./hunks { Span }
import ./suite { BadLine }

// A file that's new, or that changes with no hunk, has no `lines` that the suite could know.
pub data Edit { path: Text, lines: Span? }

// The paths in an entry's header. /dev/null is none.
data Paths { before: Str?, after: Str? }

// What a `diff --git` line and the lines of its header say. The paths are as they're written.
data GitHeader { paths: Paths, has_prefixes: Bool, is_copy: Bool }

// Returns the edits in order, with `prefix` before each path.
pub fn read_edits(text: [u8], prefix: Str) -> List<Edit> {
  claim if text.last() is some(last) and last != '\n' { fails }

  // Only an empty diff is taken to change nothing.
  claim if succeeds and not text.is_empty() { not result.is_empty() }

  lines = suite.whole_lines(text)
  var edits = List<Edit>(), edited = Set<Text>(), at: Size = 0
  while at < lines.size {
    if lines[at].starts_with(git_header) {
      git = read_git_header(lines, at)
      at = next_header(lines, at + 1)
      if is_pair(lines, at) and git.own_paths(read_pair(lines, at)) is some(paths) {
        edits.append(read_entry(lines, edit at, paths, prefix, edit edited))
      } else {
        edits.push(git.resolve(git.paths).whole_file(prefix))
      }
    } else if is_pair(lines, at) {
      paths = read_pair(lines, at).without_prefixes()
      edits.append(read_entry(lines, edit at, paths, prefix, edit edited))
    } else if is_hunk_header(lines[at]) {
      fail bad_line(at, :stray_hunk)
    } else {
      at = next_header(lines, at + 1)
    }
  }

  if edits.is_empty() and not text.is_empty() { fail bad_line(0, :no_entry) }
  edits
}

// Returns the edits under the pair at `at`, and moves `at` to the entry's end. `edited` has the old
// paths of the earlier entries with hunks.
fn read_entry(
  lines: [[u8]],
  edit at: Size,
  paths: Paths,
  prefix: Str,
  edit edited: Set<Text>,
) -> List<Edit> {
  if paths.before is some(path) and not edited.add(path) { fail bad_line(at, :repeated_path) }
  spans = read_hunks(lines, edit at)
  path = paths.before else return [paths.whole_file(prefix)]
  spans.map(span => Edit { path: "{prefix}{path}", lines: span })
}

fn bad_line(at: Size, problem: Problem) -> BadLine { BadLine { number: at + 1, problem } }

const git_header = "diff --git "
const no_file = "/dev/null"

fn is_pair(lines: [[u8]], at: Size) -> Bool {
  at + 1 < lines.size and lines[at].starts_with("--- ") and lines[at + 1].starts_with("+++ ")
}

fn is_hunk_header(line: [u8]) -> Bool { line.starts_with("@@ -") or line.starts_with("@@@ -") }

// Passes over the text that's ignored.
fn next_header(lines: [[u8]], start: Size) -> Size {
  for at in start..lines.size {
    if lines[at].starts_with(git_header) or is_pair(lines, at) or is_hunk_header(lines[at]) {
      return at
    }
  }

  lines.size
}

fn read_git_header(lines: [[u8]], at: Size) -> GitHeader {
  [before, after] =
    lines[at][git_header.size..].split(' ').list() else fail bad_line(at, :bad_git_header)
  (renamed, copied) = (git_field(lines, at, "rename from "), git_field(lines, at, "copy from "))
  GitHeader {
    paths: Paths { before: read_path(before, at), after: read_path(after, at) },
    has_prefixes: before != after and renamed != before and copied != before,
    is_copy: copied is not none,
  }
}

// A git entry's header ends at the first line that begins with none of these.
const git_fields: List<Text> = [
  "old mode ",
  "new mode ",
  "deleted file mode ",
  "new file mode ",
  "similarity index ",
  "dissimilarity index ",
  "copy from ",
  "copy to ",
  "rename from ",
  "rename to ",
  "index ",
]

// Returns what follows `name` in the header under the `diff --git` line at `at`.
fn git_field(lines: [[u8]], at: Size, name: Str) -> [u8]? {
  for line in lines[at + 1..] {
    if line.strip_prefix(name) is some(value) { return value }
    if not git_fields.any(field => line.starts_with(field)) { break }
  }

  none
}

fn read_pair(lines: [[u8]], at: Size) -> Paths {
  Paths {
    before: read_path(lines[at]["--- ".size..].cut('\t').0, at),
    after: read_path(lines[at + 1]["+++ ".size..].cut('\t').0, at + 1),
  }
}

fn read_path(word: [u8], at: Size) -> Str? {
  path = catalog.read_path(word) catch problem { fail bad_line(at, problem) }
  if path == no_file { none } else { path }
}

fn Paths.without_prefixes(self) -> Paths {
  Paths { before: without_prefix(@before), after: without_prefix(@after) }
}

fn without_prefix(path: Str?) -> Str? { (try path).cut('/').1 else path }

// Returns the files that these paths name, if they're written as this entry's are.
fn GitHeader.resolve(self, written: Paths) -> Paths {
  if @has_prefixes { written.without_prefixes() } else { written }
}

// Returns the files that the hunks under this pair change, or none if they aren't this entry's.
// Where diffs have been joined, the pair after a `diff --git` line may be another file's.
fn GitHeader.own_paths(self, pair: Paths) -> Paths? {
  (own, found) = (@resolve(@paths), @resolve(pair))
  if found.before is not none and found.before != own.before { return none }
  if found.after is not none and found.after != own.after { return none }
  if not @is_copy { return found }

  // A copy is a new file, so a pair that deletes its source is another entry.
  Paths { before: none, after: try found.after }
}

// If the new path is /dev/null too, it's cut as any other is.
fn Paths.whole_file(self, prefix: Str) -> Edit {
  Edit { path: "{prefix}{@after else no_file[1..]}", lines: none }
}

// After one of these, a hunk may belong to another file or another mail.
const entry_ends: List<Text> = ["diff ", "--- ", "+++ ", "From "]

// Returns the edits' lines in the hunks under the pair at `at`, and moves `at` to the entry's end.
fn read_hunks(lines: [[u8]], edit at: Size) -> List<Span> {
  pair = at
  at += 2
  var spans = List<Span>()
  while at < lines.size and not entry_ends.any(end => lines[at].starts_with(end)) {
    start = at
    at += 1
    if not is_hunk_header(lines[start]) { continue }
    header = hunks.read_header(lines[start]) else fail bad_line(start, :bad_hunk_header)
    marks = hunks.read_body(header, lines, edit at) else fail bad_line(start, :short_hunk)
    found = hunks.edits_in(marks, header.start)
    if found.is_empty() { fail bad_line(start, :no_edit) }
    spans.append(found)
  }

  if spans.is_empty() { fail bad_line(pair, :no_hunk) }
  spans
}
