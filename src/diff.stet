// Reads a unified diff, as from `git diff`, `git format-patch` or `diff -u`.
import ./catalog { Problem }
import ./hunks { Span }
import ./suite { BadLine }

// A file that's new, or that changes with no hunk, has no `lines` that the suite could know.
pub data Edit { path: Text, lines: Span? }

// The paths in an entry's header, less their first folders. /dev/null is none.
data Paths { before: Str?, after: Str? }

// Returns the edits in order, with `prefix` before each path.
pub fn read_edits(text: [u8], prefix: Str) -> List<Edit> {
  claim if text.last() is some(last) and last != '\n' { fails }

  lines = suite.whole_lines(text)
  var edits = List<Edit>(), edited = Set<Text>(), has_entry = false, at: Size = 0
  while at < lines.size {
    if lines[at].starts_with(git_header) {
      has_entry = true
      paths = read_git_header(lines, at)
      at = next_header(lines, at + 1)
      if not (is_pair(lines, at) and read_pair(lines, at).agree_with(paths)) {
        edits.push(paths.whole_file(prefix))
      }
    } else if is_pair(lines, at) {
      has_entry = true
      paths = read_pair(lines, at)
      if paths.before is some(path) and not edited.add(path) { fail bad_line(at, :repeated_path) }
      spans = read_hunks(lines, edit at)
      if paths.before is some(path) {
        for span in spans { edits.push(Edit { path: "{prefix}{path}", lines: span }) }
      } else {
        edits.push(paths.whole_file(prefix))
      }
    } else if is_hunk_header(lines[at]) {
      fail bad_line(at, :stray_hunk)
    } else {
      at = next_header(lines, at + 1)
    }
  }

  if not has_entry and not text.is_empty() { fail bad_line(0, :no_entry) }
  edits
}

fn bad_line(at: Size, problem: Problem) -> BadLine { BadLine { number: at + 1, problem } }

const git_header = "diff --git "
const no_file = "/dev/null"

fn is_pair(lines: [[u8]], at: Size) -> Bool {
  at + 1 < lines.size and lines[at].starts_with("--- ") and lines[at + 1].starts_with("+++ ")
}

fn is_hunk_header(line: [u8]) -> Bool { line.starts_with("@@ -") or line.starts_with("@@@ -") }

// Passes over the text that's ignored.
fn next_header(lines: [[u8]], start: Size) -> Size {
  for at in start..lines.size {
    if lines[at].starts_with(git_header) or is_pair(lines, at) or is_hunk_header(lines[at]) {
      return at
    }
  }

  lines.size
}

fn read_git_header(lines: [[u8]], at: Size) -> Paths {
  [before, after] =
    lines[at][git_header.size..].split(' ').list() else fail bad_line(at, :bad_git_header)
  Paths { before: read_path(before, at), after: read_path(after, at) }
}

fn read_pair(lines: [[u8]], at: Size) -> Paths {
  Paths {
    before: read_path(lines[at]["--- ".size..].cut('\t').0, at),
    after: read_path(lines[at + 1]["+++ ".size..].cut('\t').0, at + 1),
  }
}

fn read_path(word: [u8], at: Size) -> Str? {
  path = catalog.read_path(word) catch problem { fail bad_line(at, problem) }
  if path == no_file { none } else { path.cut('/').1 else path }
}

// Where diffs have been joined, the pair after a `diff --git` line may be another file's.
fn Paths.agree_with(self, git: Paths) -> Bool {
  (@before is none or @before == git.before) and (@after is none or @after == git.after)
}

// If the new path is /dev/null too, it's cut as any other is.
fn Paths.whole_file(self, prefix: Str) -> Edit {
  Edit { path: "{prefix}{@after else no_file[1..]}", lines: none }
}

// After one of these, a hunk may belong to another file or another mail.
const entry_ends: List<Text> = ["diff ", "--- ", "+++ ", "From "]

// Returns the edits' lines in the hunks under the pair at `at`, and moves `at` to the entry's end.
fn read_hunks(lines: [[u8]], edit at: Size) -> List<Span> {
  pair = at
  at += 2
  var spans = List<Span>(), has_hunk = false
  while at < lines.size and not entry_ends.any(end => lines[at].starts_with(end)) {
    start = at
    at += 1
    if not is_hunk_header(lines[start]) { continue }
    header = hunks.read_header(lines[start]) else fail bad_line(start, :bad_hunk_header)
    marks = hunks.read_body(header, lines, edit at) else fail bad_line(start, :short_hunk)
    spans.append(hunks.edits_in(marks, header.start))
    has_hunk = true
  }

  if not has_hunk { fail bad_line(pair, :no_hunk) }
  spans
}
