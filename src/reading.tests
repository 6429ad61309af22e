import sim
import system { FakeDisk }
import ./catalog
import ./spellings
import ./suite { BadLine }

with Fs, Disk, FileInfo, FileControl = FakeDisk.new()

// Each test's name and the words of its branches, or else the first bad line.
type Answer = tests(List<(Text, List<Text>)>) | bad(BadLine)

fn words_of(text: [u8]) -> List<Text> { text.words().map(word => word.utf8_lossy()) }

// Takes the whole text, a line at a time.
fn plain_answer(text: Str) -> Answer {
  var tests = List<(Text, List<Text>)>()
  lines = text.trim_prefix("\u{feff}").bytes.split('\n').list()
  for index, line in lines[..lines.size - 1] {
    number = index + 1
    if line.has(0) { return :bad(BadLine { number, problem: :zero_byte }) }
    if line.trim().is_empty() or line.trim_start().starts_with("#") { continue }
    found = catalog.read_test(line) catch problem { return :bad(BadLine { number, problem }) }
    branches = copy words_of(line)[4..]
    if branches.any(word => spellings.is_stray(word)) {
      return :bad(BadLine { number, problem: :stray_word })
    }

    if tests.any(other => other.0 == found.name) {
      return :bad(BadLine { number, problem: :repeated_name })
    }

    tests.push((found.name, branches))
  }

  if text.is_empty() or text.ends_with("\n") { return :tests(tests) }
  :bad(BadLine { number: lines.size, problem: if text.has(0) { :zero_byte } else { :no_newline } })
}

fn read_words(edit _state: Int, text: [u8], edit at: Size) -> List<Text> {
  branches = text[at..].cut('\n').0
  at += branches.size
  words_of(branches)
}

fn answer_of(load: fn() -> Suite<List<Text>> fails BadLine | io.Error) -> Answer {
  loaded = load() catch BadLine(line) { return :bad(line) }
  :tests(List.filled_by(loaded.tests.size, i => (loaded.tests[i].name, loaded.coverage[i])))
}

fn any_suite(line_count: Int) -> Text {
  var text = sim.one_of(["", "\u{feff}"]) + ""
  for i in 0..line_count {
    text.add(match Sim.below(40) {
      0 => "t{i} soon"
      1 => "t{Sim.below(i + 1)} 1s 0% optional"
      2 => "\u{feff}t{i} 1s 0% optional x"
      3..=6 => sim.one_of(["", " ", "#", " # t 1s 0% optional x"]) + ""
      7 => "t{i} 1s 0% optional{spellings.any_doubtful_line()}"
      8 => sim.one_of(["", "# ", "t{i} 1s 0% optional x"]) + "\u{0}".repeat(sim.one_of([1, 150]))
      else => "t{i} 1s 0% optional{" b{i}".repeat(sim.one_of([0, 1, 2, 30]))}"
    })

    if i + 1 < line_count or Sim.below(2) == 0 { text.add(sim.one_of(["\n", "\n", "\r\n"])) }
  }

  text
}

test "matches reading a line at a time, however it's divided" (lines: u8, piece: u8, stretch: u8) {
  text = any_suite(lines % 16)
  Fs.files["suite"] = copy text.bytes
  sizes = Sizes { piece: Int(piece % 100) + 1, least_stretch: Int(stretch % 100) + 1 }
  expect answer_of(() => read_suite("suite", () => 0, read_words, sizes)) == plain_answer(text)
  expect answer_of(() => read_stream(io.reader("suite"), 0, read_words, sizes))
    == plain_answer(text)
}

test "the first of several bad lines is reported, whichever core finds one first" {
  lines = List.filled_by(12, i => if i is 5 | 7 | 11 { "t{i}\n" } else { "t{i} 1s 0% optional\n" })
  Fs.files["suite"] = copy lines.join("").bytes
  simulate(only: [], () => {
    expect answer_of(() => read_suite("suite", () => 0, read_words, Sizes { least_stretch: 20 }))
      == :bad(BadLine { number: 6, problem: :bad_time })
  })
}

test "the cores read just the size that they're given, and fail if the file has shrunk" {
  Fs.files["suite"] = copy "a 1s 0% optional x\nb".bytes
  file = io.open("suite")
  expect read_file(file, 30, () => 0, read_words, Sizes {}) fails io.Error { reason: :changed, .. }
  expect read_file(file, 19, () => 0, read_words, Sizes {}).coverage == [["x"]]
}

test "a rewrite that keeps the file's size is noticed" {
  Fs.write_file("suite", "a 1s 0% optional x")
  file = io.open("suite")
  before = file.stat()
  check_unchanged(file, before)
  Fs.time += 1
  Fs.write_file("suite", "a 1s 0% optional y")
  expect check_unchanged(file, before) fails io.Error { reason: :changed, .. }
}
