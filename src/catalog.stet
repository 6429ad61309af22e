// What the maintainers say about each test, apart from its branches.
import time

// How often a test fails at random. It's written as a percentage, such as 0.5%.
pub data FlakeRate { percent: F64 } where 0.0 <= percent <= 100.0

pub FlakeRate is Shown {
  fn text(self) -> Text { "{@percent}%" }
}

pub FlakeRate is FromText {
  misfit = "must be from 0% to 100%"

  fn read(text: Str) -> FlakeRate? {
    digits = try text.strip_suffix("%")
    percent = try digits.to_float()
    if 0.0 <= percent <= 100.0 { FlakeRate { percent } } else { none }
  }
}

pub type RunningTime = Duration where it >= 0s

pub data Test { name: Text, time: RunningTime, flake: FlakeRate, is_required: Bool }

pub fn Test.is_reliable(self, limit: FlakeRate) -> Bool { @flake.percent <= limit.percent }

pub table Problem | message: Str {
  bad_name        | "a name has to be UTF-8, with no control characters"
  bad_time        | "expected a running time after the name, such as 1.5s, 250ms or 2m"
  bad_flake_rate  | "expected a flake rate from 0% to 100% after the running time"
  bad_kind        | "expected `required` or `optional` after the flake rate"
  stray_word      | "a branch can't begin with `#`, or be `required` or `optional`"
  zero_byte       | "this line has a zero byte, so the suite may be damaged"
  no_newline      | "the last line has no newline, so the suite may be cut short"
  repeated_name   | "an earlier test has the same name"
  too_much_time   | "the running times add up to more than 36,000 years"
  cut_short       | "the last line has no newline, so the file may be cut short"
  bad_path        | "a path has to be UTF-8 and unquoted, with no spaces or control characters"
  bad_git_header  | "expected two paths after `diff --git`, with no spaces in them"
  bad_hunk_header | "expected a two-way hunk header, such as `@@ -56,5 +56,4 @@`"
  stray_hunk      | "a hunk has to be under a `---` line and a `+++` line"
  short_hunk      | "this hunk's lines don't meet its counts"
  no_edit         | "this hunk has no removed or added line, and word diffs aren't supported"
  no_hunk         | "these `---` and `+++` lines have no hunk"
  repeated_path   | "an earlier entry edits this file, so these line numbers don't fit the suite"
  no_entry        | "expected a unified diff, but no line begins a file's entry"
  bad_place       | "expected BRANCH PATH:LINE, with a LINE from 1 and no leading zeros"
}

// Reads a name that will be printed.
pub fn read_name(word: [u8]) -> Str {
  claim if succeeds { result.bytes == word }

  name = word.utf8() else fail Problem.bad_name
  for character in name.chars {
    if character.is_unsafe_to_print() { fail Problem.bad_name }
  }

  name
}

// Git quotes a path that has unusual characters, and a branch can't have a space.
pub fn read_path(word: [u8]) -> Str {
  if word.starts_with("\"") or word.has(' ') { fail Problem.bad_path }
  read_name(word) catch _ { fail Problem.bad_path }
}

pub const spaces = ascii_set_where(byte => byte.is_space())

pub const field_count = 4

// Reads `NAME TIME FLAKE_RATE KIND`, which a test's line begins with.
pub fn read_test(head: [u8]) -> Test {
  fields = head.words_n(field_count + 1)
  name = read_name(fields.first() else fail Problem.bad_name)
  running_time = read_time(fields.get(1)) else fail Problem.bad_time
  flake = read_flake_rate(fields.get(2)) else fail Problem.bad_flake_rate
  is_required = read_is_required(fields.get(3)) else fail Problem.bad_kind
  Test { name, time: running_time, flake, is_required }
}

fn read_time(field: [u8]?) -> RunningTime? {
  text = try field?.utf8()
  RunningTime.of(try time.parse_duration(text))
}

fn read_flake_rate(field: [u8]?) -> FlakeRate? { FlakeRate.read(try field?.utf8()) }

fn read_is_required(field: [u8]?) -> Bool? {
  match try field?.utf8() {
    "required" => true
    "optional" => false
    else => none
  }
}
