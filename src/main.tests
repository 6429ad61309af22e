// These tests run the real main on a simulated machine.
import sim
import server/scenarios { CommandResult, main_host, run_command, start_command }
import ./samples { Budget, Flakes, Sample }
import ./spellings

const demo_suite: [u8] = embed "../demo/suite.txt"

fn with_demo(scene: fn()) {
  scenarios.run(main, autostart: false, files: [("suite", demo_suite.utf8_lossy())], scene)
}

fn lines(each_line: [Str]) -> Text { each_line.map(line => "{line}\n").join("") }

test "maps the demo" with scenarios {
  with_demo(() => {
    expect run_command("map suite") == CommandResult {
      stdout: lines([
        "smoke contains mount",
        "write-small contains smoke",
        "write-small contains mount",
        "write-large contains smoke",
        "write-large contains mount",
        "write-large contains write-small",
        "write-large-v2 equals write-large",
        "rename contains mount",
        "stress contains mount",
        "stress contains rename",
        "resize contains mount",
      ]),
    }
  })
}

test "finds the demo's redundant tests" with scenarios {
  common = [
    "mount is covered by smoke",
    "write-small is covered by write-large",
    "write-large-v2 is covered by write-large",
  ]

  with_demo(() => {
    expect run_command("redundant suite")
      == CommandResult { stdout: lines(common), stderr: "redundant: 3 of 8 tests, 55s of 27m5s\n" }

    // Once stress counts as reliable, it can replace rename.
    expect run_command("redundant suite --flake-limit 15%").stdout
      == lines(common) + "rename is covered by stress\n"
    expect run_command("redundant suite --flake-limit 0%").stdout == lines([
      "mount is covered by smoke",
      "write-small is covered by write-large-v2",
      "write-large is covered by write-large-v2",
    ])

    expect run_command("redundant suite --flake-limit 15").exit_code == 2
  })
}

test "a quick test isn't dropped for one that a ten-minute run can't afford" with scenarios {
  with_demo(() => {
    input = lines(["quick 1s 0% optional x", "soak 25m 0% optional x y"])
    expect run_command("redundant -", input: input)
      == CommandResult { stderr: "redundant: 0 of 2 tests, 0s of 25m1s\n" }
    expect run_command("redundant -", input: input + "long 11m 0% optional y\n") == CommandResult {
      stdout: "long is covered by soak\n",
      stderr: "redundant: 1 of 3 tests, 11m0s of 36m1s\n",
    }
  })
}

test "redundant takes a budget, and the required tests' time counts against it" with scenarios {
  input = lines([
    "smoke 20s 0% required s",
    "a 1s 0% optional x",
    "b 40s 0% optional x y",
    "c 1s 0% optional z",
    "d 41s 0% optional z w",
    "e 1s 0% optional s",
  ])

  with_demo(() => {
    expect run_command("redundant - --budget 1m", input: input) == CommandResult {
      stdout: lines(["a is covered by b", "e is covered by smoke"]),
      stderr: "redundant: 2 of 6 tests, 2s of 1m44s\n",
    }

    expect run_command("redundant - --budget 19s", input: input) == CommandResult {
      stdout: lines(["a is covered by b", "c is covered by d", "e is covered by smoke"]),
      stderr: "redundant: 3 of 6 tests, 3s of 1m44s\n",
    }

    expect run_command("redundant suite --budget={each("-1s", "10")}").exit_code == 2
  })
}

const demo_changes: [u8] = embed "../demo/changes.txt"

test "selects a run for the demo's patch" with scenarios {
  with_demo(() => {
    expect run_command("select suite -", input: demo_changes.utf8_lossy()) == CommandResult {
      exit_code: 1,
      stdout: lines([
        "run smoke 2s required",
        "run write-small 4s",
        "run rename 3s",
        "run stress 20s unreliable",
        "covered inode.c:57 by write-small",
        "covered namei.c:21 by rename",
        "covered journal.c:9 by stress unreliable",
        "skipped resize.c:130 needs resize 25m0s",
        "untested xattr.c:7",
      ]),
      stderr: lines([
        "run: 4 tests, 29s of 10m0s",
        "changed branches: 3 covered, 1 skipped for time, 1 untested",
      ]),
    }
  })
}

test "selects a run for the demo's patch and a named test" with scenarios {
  with_demo(() => {
    expect run_command("select suite - --also write-large", input: demo_changes) == CommandResult {
      exit_code: 1,
      stdout: lines([
        "run smoke 2s required",
        "run write-large 45s asked",
        "run rename 3s",
        "run stress 20s unreliable",
        "covered inode.c:57 by write-large",
        "covered namei.c:21 by rename",
        "covered journal.c:9 by stress unreliable",
        "skipped resize.c:130 needs resize 25m0s",
        "untested xattr.c:7",
      ]),
      stderr: lines([
        "run: 4 tests, 1m10s of 10m0s",
        "changed branches: 3 covered, 1 skipped for time, 1 untested",
      ]),
    }
  })
}

const demo_patch: [u8] = embed "../demo/patch.diff"

test "selects a run for the demo's diff" with scenarios {
  with_demo(() => {
    expect run_command("select suite - --diff", input: demo_patch) == CommandResult {
      exit_code: 1,
      stdout: lines([
        "run smoke 2s required",
        "run write-small 4s",
        "covered inode.c:57 by write-small",
        "untested inode.c:59-59",
        "untested xattr.c",
      ]),
      stderr: lines([
        "run: 2 tests, 6s of 10m0s",
        "changed branches: 1 covered, 0 skipped for time, 2 untested",
      ]),
    }
  })
}

test "select exits with 0 only if every change is covered within the budget" with scenarios {
  with_demo(() => {
    expect run_command("select suite - --budget 25m2s", input: "resize.c:130").exit_code == 0
    expect run_command("select suite - --budget 25m1s", input: "resize.c:130").exit_code == 1
    expect run_command("select suite -", input: "xattr.c:7").exit_code == 1
    expect run_command("select suite -", input: "").exit_code == 0
    expect run_command("select suite - --budget 1s", input: "inode.c:12") == CommandResult {
      exit_code: 1,
      stdout: lines(["run smoke 2s required", "covered inode.c:12 by smoke"]),
      stderr: lines([
        "run: 1 test, 2s of 1s (the required tests alone are over the budget)",
        "changed branches: 1 covered, 0 skipped for time, 0 untested",
      ]),
    }
  })
}

test "select takes the flake limit that it's given" with scenarios {
  with_demo(() => {
    expect run_command("select suite - --flake-limit 0%", input: "inode.c:57").stdout == lines([
      "run smoke 2s required",
      "run write-large-v2 50s",
      "covered inode.c:57 by write-large-v2",
    ])
  })
}

test "select refuses bad arguments" with scenarios {
  with_demo(() => {
    result = run_command(each("select - -", "select suite x", "select suite - --budget=-1s"))
    expect result.exit_code == 2 and result.stdout == ""
  })
}

test "a suite can come from standard input, and be empty" with scenarios {
  with_demo(() => {
    expect run_command("map -", input: "a 1s 0% optional x\nb 1s 0% optional\n")
      == CommandResult { stdout: "a contains b\n" }
    expect run_command("map -", input: "") == CommandResult {}
  })
}

test "a bad suite prints no answer, and exits with 2" with scenarios {
  with_demo(() => {
    expect run_command("map x")
      == CommandResult { exit_code: 2, stderr: "covers: \"x\": no such file or folder\n" }
    expect run_command("map -", input: "a 1s 0% optional x\na 1s 0% optional x\n")
      == CommandResult { exit_code: 2, stderr: "covers: -:2: an earlier test has the same name\n" }
  })
}

// The cut takes off resize.c:130, which only resize reaches.
test "a test isn't called redundant because its line was cut short" with scenarios {
  with_demo(() => {
    result = run_command("redundant -", input: demo_suite[..demo_suite.size - 14])
    expect result == CommandResult {
      exit_code: 2,
      stderr: "covers: -:9: the last line has no newline, so the suite may be cut short\n",
    }
  })
}

test "a comment after a test isn't coverage" with scenarios {
  with_demo(() => {
    input = lines(["a 1s 0% optional x # should also reach z", "b 5s 0% optional z"])
    expect run_command("redundant -", input: input).stdout == ""
    expect_refused(input, 1, "`#`")
    expect_refused(
      "b 5s 0% optional z\na 1s 0% optional x #should also reach z\nc 1s 0% optional x",
      2,
      "`#`",
    )
  })
}

test "a test isn't lost in the line before it" with scenarios {
  with_demo(() => {
    expect_refused("a 1s 0% optional x ysmoke 2s 0% required z\n", 1, "`required`")
    expect_refused(
      "# required or optional\na 1s 0% optional x\rb 2s 0% optional z\r\n",
      2,
      "`optional`",
    )
  })
}

test "a test isn't lost under zero bytes" with scenarios {
  zeros = "\u{0}".repeat(22)
  with_demo(() => {
    expect_refused("b 5s 0% optional z\na 1s 0% optional x {zeros} z\n", 2, "zero byte")
    expect_refused("# note{zeros} z\nb 5s 0% optional z\nc 1s 0% optional y\u{0}\n", 1, "zero byte")
  })
}

test "a test's name and a changed branch are never stray words" with scenarios {
  with_demo(() => {
    overwrite("suite", "required 1s 0% optional a#1 required.c:3 Optional\r\n")
    result = run_command("select suite -", input: "a#1 required.c:3 Optional # required")
    expect result.exit_code == 1
    expect result.stdout == lines([
      "run required 1s",
      "covered a#1 by required",
      "covered required.c:3 by required",
      "covered Optional by required",
      "untested #",
      "untested required",
    ])
  })
}

test "a reader that goes away ends the tool with 141" with scenarios {
  with_demo(() => {
    process = start_command("map suite")
    process.close_output()
    expect process.wait_for_exit(1m) == 141
  })
}

// Writes in place, as a shell's `>` does, so that a command that has the file open sees it.
fn overwrite(path: Str, text: Str) { main_host().edit_disk(disk => disk.write_file(path, text)) }

// Only b reaches z, both before the suite is written again and after.
test "a test isn't called redundant for half of its line" with scenarios {
  with_demo(() => {
    overwrite("suite", "a 1s 0% optional x y\nb 1s 0% optional z\n")
    (result, _) = sim.pause_at_file_operation(
      each(1..=10),
      1m,
      () => run_command("redundant suite"),
      _ => overwrite("suite", "a 1s 0% optional x y\nb 1s 0% optional x z\n"),
    )

    expect result.stdout == ""
  })
}

// Each list has texts of the same size, and longer ones that a cut at that size would spoil.
const suite_versions = [
  "a 1s 0% optional x\n",
  "b 2s 0% required y\n",
  "a 1s 0% optional x\nb 2s 0% required y\n",
  "c 3s 0% optional x y\n",
]

const changes_versions = ["x y\n", "y z\n", "x y\nz\n", "z xx y\n"]

test "an input that's rewritten at any moment is read as one version, or refused" with scenarios {
  with_demo(() => {
    overwrite("suite", suite_versions[0])
    overwrite("changes", changes_versions[0])
    (path, versions) = each(("suite", suite_versions), ("changes", changes_versions))
    overwrite(path, versions[each(0..4)])
    before = run_command("select suite changes")

    (operation, rewritten) = (each(1..=16), versions[each(0..4)])
    (result, rewrite) = sim.pause_at_file_operation(
      operation,
      1m,
      () => run_command("select suite changes"),
      _ => overwrite(path, rewritten),
    )

    if operation == 16 { expect rewrite is none }  // So no operation was left out.
    if rewrite is not none and result.exit_code == 2 {
      expect result.stdout == "" and result.stderr.starts_with("covers: \"{path}\": ")
    } else {
      expect [before, run_command("select suite changes")].has(result)
    }
  })
}

// The proofs stop before the fields are read and the answers are worded. So these tests write a
// suite out, and check what's printed against the rules alone.
type Samples = List<Sample> where it.size <= 8

// There's a name of each shape. No sample has the last.
const branch_names = [
  "a.c:57", "a.c:157", "a.c:1157", "0xffff81400a3c", "0xffff81400a00", "x", "a.c:58",
]

fn suite_lines(all: [Sample], names: [Str] = branch_names) -> List<Text> {
  List.filled_by(all.size, i => {
    kind = if all[i].is_required() { "required" } else { "optional" }
    branches = all[i].branches.map(branch => names[branch]).join(" ")
    "t{i} {all[i].seconds * 1000}ms {all[i].flakes.percent}% {kind} {branches}"
  })
}

fn with_suite(all: [Sample], scene: fn()) {
  scenarios.run(main, autostart: false, files: [("suite", lines(suite_lines(all)))], scene)
}

fn positions(count: Size) -> List<Int> { List.filled_by(count, i => i) }

fn contains(outer: Sample, inner: Sample) -> Bool {
  inner.branches.all(branch => outer.branches.has(branch))
}

fn plain_map(all: [Sample]) -> Text {
  firsts = all.map(one => all.find_where(other => contains(one, other) and contains(other, one)))
  var text = ""
  for i, outer in all {
    if firsts[i] is some(first) and first != i {
      text.add("t{i} equals t{first}\n")
      continue
    }

    for j, inner in all {
      if j != i and firsts[j] == j and contains(outer, inner) { text.add("t{i} contains t{j}\n") }
    }
  }

  text
}

test "map prints a plain set comparison" (all: Samples) with scenarios {
  with_suite(all, () => expect run_command("map suite") == CommandResult { stdout: plain_map(all) })
}

fn position_of(name: Str) -> Int {
  name.trim_prefix("t").to_int() else panic("not a test's name")
}

fn is_within(sample: Sample, limit: Flakes) -> Bool { sample.flakes.percent <= limit.percent }

test "redundant prints only tests that can all be deleted" (all: Samples, limit: Flakes)
    with scenarios {
  with_suite(all, () => {
    (required, budget) = (samples.required_seconds(all), sim.one_of(samples.budgets_for(all)))
    result = run_command("redundant suite --budget {budget}s --flake-limit {limit.percent}%")
    pairs = result.stdout.lines().map(line => {
      [dropped, "is", "covered", "by", kept] = line.words().list() else panic("an unknown line")
      (position_of(dropped), position_of(kept))
    })

    expect result.exit_code == 0 and result.stderr.starts_with("redundant: {pairs.size} of ")
    for (dropped, kept) in pairs {
      expect pairs.all(pair => pair.0 != kept) and contains(all[kept], all[dropped])
      expect not all[dropped].is_required()
      expect is_within(all[kept], limit) or not is_within(all[dropped], limit)
      expect all[kept].fits(required, budget) or not all[dropped].fits(required, budget)
    }
  })
}

fn mark(sample: Sample, limit: Flakes) -> Str {
  if is_within(sample, limit) { "" } else { " unreliable" }
}

fn plain_outcome(all: [Sample], running: [Int], branch: Int, limit: Flakes) -> Text {
  name = branch_names[branch]
  reaching = positions(all.size).filter(i => all[i].branches.any(other => other == branch))
  in_run = reaching.filter(i => running.has(i))
  if in_run.min_by(i => (not is_within(all[i], limit), all[i].seconds)) is some(best) {
    return "covered {name} by t{best}{mark(all[best], limit)}\n"
  }

  quickest = reaching.min_by(i => all[i].seconds) else return "untested {name}\n"
  "skipped {name} needs t{quickest} {all[quickest].seconds}s{mark(all[quickest], limit)}\n"
}

type Change = Int where 0 <= it < 7

test "select prints each change once, with what its run does for it" (
  all: Samples,
  changes: List<Change>,
  budget: Budget,
  limit: Flakes,
) with scenarios {
  with_suite(all, () => {
    input = changes.map(branch => branch_names[branch]).join("\n")
    options = "--budget {budget}s --flake-limit {limit.percent}%"
    result = run_command("select suite - {options}", input: input)
    running =
      positions(all.size).filter(i => all[i].is_required() or result.stdout.contains("run t{i} "))
    runs = running.map(i => {
      required = if all[i].is_required() { " required" } else { "" }
      "run t{i} {all[i].seconds}s{required}{mark(all[i], limit)}\n"
    })

    outcomes = Set.of(changes).keys().map(branch => plain_outcome(all, running, branch, limit))
    expect result.stdout == (runs + outcomes).join("")

    counts =
      ["covered", "skipped", "untested"].map(word => outcomes.count(line => line.starts_with(word)))
    expect result.stderr.ends_with(
      ": {counts[0]} covered, {counts[1]} skipped for time, {counts[2]} untested\n"
    )

    fits = running.sum(i => all[i].seconds) <= budget
    expect fits or running.all(i => all[i].is_required())
    expect result.exit_code
      == if fits and outcomes.all(line => line.starts_with("covered")) { 0 } else { 1 }
  })
}

// Tries every command, on a file and on a pipe, and `select` with changes, none, a diff and a name.
fn expect_refused(text: [u8], line_number: Int, reason: Str) {
  scenarios.write_file("suite", text)
  scenarios.write_file("changes", branch_names.join(" "))
  scenarios.write_file("empty", "")
  scenarios.write_file("patch", "--- a/a.c\n+++ b/a.c\n@@ -57 +56,0 @@\n-a\n")
  for file in ["suite", "-"] {
    commands = [
      "map {file}",
      "redundant {file}",
      "select {file} changes",
      "select {file} empty",
      "select {file} patch --diff",
      "select {file} changes --also missing",
    ]

    for command in commands {
      result = run_command(command, input: text)
      expect result.exit_code == 2 and result.stdout == ""
      expect result.stderr.starts_with("covers: {file}:{line_number}: ")
      expect result.stderr.contains(reason) and result.stderr.lines().size == 1
    }
  }
}

fn any_layout_of(all: [Sample]) -> Text {
  var whole = sim.one_of(["", "\u{feff}"]) + ""
  for line in suite_lines(all) {
    whole.add(line + sim.one_of(["\n", "\r\n", "\n \n", "\n# a note\n"]))
  }

  whole
}

test "wherever a suite is cut, only whole lines get an answer" (all: Samples) with scenarios {
  whole = any_layout_of(all)
  text = whole.bytes[..Sim.below(whole.size + 1)]
  with_suite(all, () => {
    if text.last() is none | some('\n') {
      kept = all[..text.lines().count(line => line.has('%'))]
      expect run_command("map -", input: text) == CommandResult { stdout: plain_map(kept) }
    } else {
      expect_refused(text, text.count(byte => byte == '\n') + 1, "newline")
    }
  })
}

test "wherever zero bytes fall on a suite, it's refused at the first of them" (all: Samples)
    with scenarios {
  var text = concat([any_layout_of(all), sim.one_of(["\n", "# the end\n"])])
  first = Sim.below(text.size)
  text[first..].first_items(sim.one_of([1, 2, 30, 1000])).fill(0)
  with_demo(() => expect_refused(text, text[..first].count(byte => byte == '\n') + 1, "zero byte"))
}

test "a suite is refused at its first stray word, and for no other word" (count: u8)
    with scenarios {
  all = List.filled_by(count % 6, _ => spellings.any_doubtful_line())
  text = List.filled_by(all.size, i => "t{i} 1s 0% optional{all[i]}\n").join("")
  with_demo(() => {
    if all.find_where(line => line.words().any(word => spellings.is_stray(word))) is some(first) {
      expect_refused(text, first + 1, "a branch can't")
    } else {
      expect run_command("redundant -", input: text).exit_code == 0
    }
  })
}

test "a diff's edits change the branches on their lines" with scenarios {
  tests = lines([
    "smoke 2s 0% required fs/super.c:40",
    "near 1s 0% optional fs/inode.c:56 fs/inode.c:570 fs/inode.c:057 xfs/inode.c:57",
    "write 4s 0% optional fs/inode.c:57:2 fs/inode.c:57:10 fs/inode.c:57",
    "trunc 3s 0% optional fs/inode.c:101 fs/inode.c:102",
  ])

  patch = lines([
    "diff --git a/fs/inode.c b/fs/inode.c",
    "index 9d904a0..029a0ab 100644",
    "--- a/fs/inode.c",
    "+++ b/fs/inode.c",
    "@@ -56,5 +56,4 @@ int write(void)",
    " a",
    "-b",
    "+B",
    " c",
    "-d",
    " e",
    "@@ -100,2 +99,3 @@",
    " f",
    "+check",
    " g",
  ])

  scenarios.run(main, autostart: false, files: [("s.txt", tests), ("p.diff", patch)], () => {
    result = run_command("select s.txt p.diff --diff")
    expect result.stdout == lines([
      "run smoke 2s required",
      "run write 4s",
      "run trunc 3s",
      "covered fs/inode.c:57 by write",
      "covered fs/inode.c:57:10 by write",
      "covered fs/inode.c:57:2 by write",
      "untested fs/inode.c:59-59",
      "covered fs/inode.c:101 by trunc",
    ])

    expect result.exit_code == 1
    expect result.stderr.ends_with(": 4 covered, 0 skipped for time, 1 untested\n")
  })
}

test "a mail's new, renamed and binary files are reported" with scenarios {
  tests = lines([
    "a 1s 0% optional fs/old.c:9 fs/old.c:10",
    "b 1s 0% optional fs/moved.c:9 fs/new.c:1 fs/trap.c:1",
  ])

  input = lines([
    "From c5f030cc Mon Sep 17 00:00:00 2001",
    "Subject: [PATCH] fs: tidy",
    "",
    "@@",
    "expression E;",
    "@@",
    "- f(E)",
    "+ g(E)",
    "---",
    " fs/new.c | 1 +",
    "",
    "diff --git a/fs/new.c b/fs/new.c",
    "new file mode 100644",
    "--- /dev/null",
    "+++ b/fs/new.c",
    "@@ -0,0 +1 @@",
    "+new",
    "\\ No newline at end of file",
    "diff --git a/fs/old.c b/fs/moved.c",
    "similarity index 97%",
    "rename from fs/old.c",
    "rename to fs/moved.c",
    "--- a/fs/old.c",
    "+++ b/fs/moved.c",
    "@@ -8,3 +8,3 @@",
    "",
    "--- a/fs/trap.c",
    "+++ b/fs/trap.c",
    " x",
    "diff --git a/fw.bin b/fw.bin",
    "Binary files a/fw.bin and b/fw.bin differ",
    "diff --git a/fs/x.c b/fs/y.c",
    "similarity index 100%",
    "rename from fs/x.c",
    "rename to fs/y.c",
    "-- ",
    "2.39.5",
    "",
  ])

  scenarios.run(main, autostart: false, files: [("s.txt", tests)], () => {
    result = run_command("select s.txt - --diff", input: input)
    expect result.stdout == lines([
      "run a 1s",
      "untested fs/new.c",
      "covered fs/old.c:9 by a",
      "untested fw.bin",
      "untested fs/y.c",
    ])

    expect result.exit_code == 1
    expect result.stderr.ends_with(": 1 covered, 0 skipped for time, 3 untested\n")
  })
}

test "a diff takes a prefix, a distance and a budget" with scenarios {
  tests = lines([
    "far 1s 0% optional /src/f.c:7 /src/f.c:17 f.c:10",
    "mid 2s 0% optional /src/f.c:12",
    "flaky 3s 20% optional /src/f.c:8",
    "soak 25m 0% optional /src/f.c:43",
  ])

  patch = lines([
    "--- a/f.c",
    "+++ b/f.c",
    "@@ -0,0 +1 @@",
    "+top",
    "@@ -10 +11 @@",
    "-a",
    "+A",
    "@@ -14 +14,0 @@",
    "-b",
    "@@ -30,2 +29,0 @@",
    "-c",
    "-d",
    "@@ -40,0 +39 @@",
    "+e",
  ])

  scenarios.run(main, autostart: false, files: [("s.txt", tests), ("p.diff", patch)], () => {
    result = run_command("select s.txt p.diff --diff --around 2 --prefix /src/ --budget 10s")
    expect result.stdout == lines([
      "run mid 2s",
      "run flaky 3s unreliable",
      "untested /src/f.c:1-1",
      "covered /src/f.c:8 by flaky unreliable",
      "covered /src/f.c:12 by mid",
      "untested /src/f.c:30-31",
      "skipped /src/f.c:43 needs soak 25m0s",
    ])

    expect result.exit_code == 1
    expect result.stderr.ends_with(": 2 covered, 1 skipped for time, 2 untested\n")
  })
}

test "a plain diff may have times, CRLF and a deleted file" with scenarios {
  patch = lines([
    "--- z.c\t2027-01-08 10:00:00 +0000\r",
    "+++ z.c.new\t2027-01-08 10:05:00 +0000\r",
    "@@ -9,2 +9 @@\r",
    "-a\r",
    "-b\r",
    "\\ No newline at end of file\r",
    "+c\r",
    "--- linux.orig/fs/gone.c\r",
    "+++ /dev/null\r",
    "@@ -1,2 +0,0 @@\r",
    "-x\r",
    "-y\r",
  ])

  input = lines([
    "flaky 1s 9% optional fs/gone.c:2 z.c:10 z.c:9",
    "all 5s 0% optional fs/gone.c:2 z.c:10 z.c:9",
  ])

  scenarios.run(main, autostart: false, files: [("p.diff", patch)], () => {
    result = run_command("select - p.diff --diff", input: input)
    expect result.stdout == lines([
      "run all 5s",
      "covered z.c:9 by all",
      "covered z.c:10 by all",
      "covered fs/gone.c:2 by all",
    ])

    expect result.exit_code == 0
    expect result.stderr.ends_with(": 3 covered, 0 skipped for time, 0 untested\n")
  })
}

test "a file of places says where branches are, and spelling no longer counts" with scenarios {
  tests = lines([
    "a 1s 0% optional 0xff10 0xff30",
    "b 2s 0% optional 0xff40",
    "spelled 1s 0% optional fs/f.c:5 fs/f.c:20",
  ])

  at = lines([
    "0xff10 fs/f.c:6",
    "0xff20 fs/f.c:5",
    "",
    "0xff30 fs/f.c:7",
    "0xff40 fs/g.c:90",
    "0xff40 include/h.h:3",
    "0xff10 include/h.h:3",
  ])

  patch = lines([
    "--- a/fs/f.c",
    "+++ b/fs/f.c",
    "@@ -5,2 +5 @@",
    "-a",
    "-b",
    "+c",
    "@@ -20 +19 @@",
    "-d",
    "+D",
    "--- a/include/h.h",
    "+++ b/include/h.h",
    "@@ -3 +3 @@",
    "-e",
    "+E",
  ])

  scenarios.run(
    main,
    autostart: false,
    files: [("s.txt", tests), ("at.txt", at), ("p.diff", patch)],
    () => {
      result = run_command("select s.txt p.diff --diff --places at.txt")
      expect result.stdout == lines([
        "run a 1s",
        "run b 2s",
        "untested 0xff20",
        "covered 0xff10 by a",
        "untested fs/f.c:20-20",
        "covered 0xff40 by b",
      ])

      expect result.exit_code == 1
      expect result.stderr.ends_with(": 2 covered, 0 skipped for time, 2 untested\n")
    },
  )
}

const one_edit = "--- a/f.c\n+++ b/f.c\n@@ -1 +1 @@\n-a\n+A\n"

test "a refused diff gets no answer, and a message with its line" with scenarios {
  (patch, line_number): (Text, Int) = each(
    ("{one_edit}@@ -10,3 +10,3 @@\n b\n-c\n", 6),
    ("Subject: [PATCH 1/2]\n{one_edit}Subject: [PATCH 2/2]\n{one_edit}", 8),
    ("f.c:1\n", 1),
    ("{one_edit}-- ", 6),
  )

  with_demo(() => {
    overwrite("p.diff", patch)
    file: Str = each("p.diff", "-")
    result = run_command("select suite {file} --diff", input: patch)
    expect result.exit_code == 2 and result.stdout == ""
    expect result.stderr.starts_with("covers: {file}:{line_number}: ")
  })
}

test "an empty diff changes nothing" with scenarios {
  with_demo(() => {
    result = run_command("select suite - --diff", input: "")
    expect result.exit_code == 0 and result == run_command("select suite -", input: "")
  })
}

test "a diff's options are checked, and need --diff" with scenarios {
  options: Str = each(
    "--around 0",
    "--prefix=",
    "--diff --around -1",
    "--diff --prefix 'a b'",
    "--diff --prefix a\u{1}",
  )

  with_demo(() => {
    result = run_command("select suite - {options}", input: "")
    expect result.exit_code == 2 and result.stdout == ""
    expect result.stderr.contains(if options.contains("around") { "--around" } else { "--prefix" })
  })
}

test "a branch that can't be printed is refused only if the diff changes it" with scenarios {
  with_demo(() => {
    overwrite("p.diff", one_edit)
    input =
      concat(["a 1s 0% optional f.c:1\nb 1s 0% optional f.c:2:", [each<u8>(0x1b, 0xff)], "\n"])
    expect run_command("select - p.diff --diff", input: input).exit_code == 0
    expect run_command("select - p.diff --diff --around 1", input: input) == CommandResult {
      exit_code: 2,
      stderr: "covers: -:2: a name has to be UTF-8, with no control characters\n",
    }
  })
}

test "places take a distance, but no prefix, and may come from standard input" with scenarios {
  with_demo(() => {
    overwrite("p.diff", one_edit)
    input = lines(["inode.c:12 /src/f.c:3", "inode.c:57 /src/f.c:4", "namei.c:21 f.c:1"])
    result =
      run_command("select suite p.diff --diff --places - --around 2 --prefix /src/", input: input)
    expect result.stdout == lines(["run smoke 2s required", "covered inode.c:12 by smoke"])
    expect result.exit_code == 0
  })
}

test "bad places, or two inputs from standard input, get no answer" with scenarios {
  (arguments, message): (Str, Str) = each(
    ("suite p.diff --diff --places at", "covers: at:2: "),
    ("suite p.diff --diff --places missing", "no such file"),
    ("suite p.diff --places at", "need --diff"),
    ("- p.diff --diff --places -", "SUITE and --places can't both"),
    ("suite - --diff --places -", "CHANGES and --places can't both"),
    ("- - --diff", "SUITE and CHANGES can't both"),
  )

  with_demo(() => {
    overwrite("p.diff", one_edit)
    overwrite("at", "x f.c:1\ny f.c\n")
    result = run_command("select {arguments}", input: "")
    expect result.exit_code == 2 and result.stdout == "" and result.stderr.contains(message)
  })
}

// What a patch does at one old line. The line is removed or kept, and a new one may follow it.
data Step { removes: Bool, adds: Bool }
type Steps = List<Step> where it.size <= 8
type Around = Int where 0 <= it <= 2

// These are in the order that they're reported. No sample has the last.
const lined_names = ["f.c:1", "f.c:3", "f.c:3:10", "f.c:3:2", "f.c:6", "f.c:9", "f.c:10"]
const their_lines = [1, 3, 3, 3, 6, 9, 10]

// Returns one hunk that begins at line 2, and its edits' lines, as the ticket words them.
fn patch_of(steps: [Step]) -> (Text, List<(Int, Int)>) {
  var body = "", spans = List<(Int, Int)>(), removed = List<Int>()
  for i, step in steps {
    line = i + 2
    body.add(if step.removes { "--- old\n" } else { "\n" })
    if step.removes { removed.push(line) }
    if step.adds { body.add("+++ new\n") }
    if steps.get(i + 1)?.removes == true { continue }
    if not removed.is_empty() {
      spans.push((removed[0], line))
    } else if step.adds {
      spans.push((line, line + 1))
    }

    removed.clear()
  }

  new_count = steps.count(step => not step.removes) + steps.count(step => step.adds)
  ("--- a/f.c\n+++ b/f.c\n@@ -2,{steps.size} +2,{new_count} @@\n{body}", spans)
}

test "a diff gets the answer that a list of its changed branches does, and loses no edit" (
  all: Samples,
  steps: Steps,
  around: Around,
  budget: Budget,
  has_places: Bool,
  named: Named,
) with scenarios {
  (patch, spans) = patch_of(steps)
  known = positions(7).filter(i => has_places or all.any(one => one.branches.any(b => b == i)))
  var changes = List<Text>()
  for (first, last) in spans {
    changed = known.filter(i => first - around <= their_lines[i] <= last + around)
    if changed.is_empty() { changes.push("f.c:{first}-{last}") }
    for i in changed { changes.push_unique(lined_names[i]) }
  }

  with_demo(() => {
    overwrite("suite", lines(suite_lines(all, lined_names)))
    overwrite(
      "at",
      lines(positions(7).map(i => "{lined_names[i]} f.c:{their_lines[i]}").reversed()),
    )
    options = "--diff --around {around}{if has_places { " --places at" } else { "" }}"
    if spans.is_empty() {
      refused = run_command("select suite - {options}", input: patch)
      expect refused.exit_code == 2 and refused.stdout == ""
      expect refused.stderr.starts_with("covers: -:3: this hunk has no removed or added line")
      return
    }

    // No test has an edit's name, so in a list that's untested too.
    for also in ["", also_options(named_in(all, named))] {
      expect run_command("select suite - --budget {budget}s {options}{also}", input: patch)
        == run_command("select suite - --budget {budget}s{also}", input: lines(changes))
    }
  })
}

test "a suite's comment may hold a lone CR, which doesn't end it" with scenarios {
  with_demo(() => {
    input = "# note\rsmoke 2s 0% required z\na 1s 0% optional z\n"
    expect run_command("redundant -", input: input)
      == CommandResult { stderr: "redundant: 0 of 1 test, 0s of 1s\n" }
  })
}

const repro_suite = [
  "smoke 2s 0% required s.c:1",
  "quick 1s 0% optional a.c:1",
  "repro 30s 0% optional a.c:1 a.c:2",
  "other 3s 0% optional b.c:1",
]

fn select_from(tests: [Str], changes: Str, options: Str) -> CommandResult {
  overwrite("suite", lines(tests))
  run_command("select suite - {options}", input: changes)
}

test "a named test joins the run, and its branches need no other test" with scenarios {
  with_demo(() => {
    expect select_from(repro_suite, "a.c:1 b.c:1\n", "--also repro") == CommandResult {
      stdout: lines([
        "run smoke 2s required",
        "run repro 30s asked",
        "run other 3s",
        "covered a.c:1 by repro",
        "covered b.c:1 by other",
      ]),
      stderr: lines([
        "run: 3 tests, 35s of 10m0s",
        "changed branches: 2 covered, 0 skipped for time, 0 untested",
      ]),
    }
  })
}

test "a named test runs once, even if it reaches no change" with scenarios {
  tests = [
    "blank 4s 0% optional",
    "quick 1s 0% optional a.c:1",
    "race 20s 15% optional z.c:9",
    "race2 5s 0% optional z.c:9",
  ]

  with_demo(() => {
    result = select_from(tests, "a.c:1 x.c:7\n", "--also race --also blank --also race")
    expect result.exit_code == 1 and result.stderr.starts_with("run: 3 tests, 25s of ")
    expect result.stdout == lines([
      "run blank 4s asked",
      "run quick 1s",
      "run race 20s asked unreliable",
      "covered a.c:1 by quick",
      "untested x.c:7",
    ])

    unchanged = select_from(repro_suite, "", "--also other")
    expect unchanged.exit_code == 0 and unchanged.stderr.starts_with("run: 2 tests, 5s of ")
    expect unchanged.stdout == lines(["run smoke 2s required", "run other 3s asked"])
  })
}

test "naming a required test changes nothing" with scenarios {
  with_demo(() => {
    result = select_from(repro_suite, "a.c:1\n", "--also smoke")
    expect result.exit_code == 0 and result.stderr.starts_with("run: 2 tests, 3s of ")
    expect result.stdout
      == lines(["run smoke 2s required", "run quick 1s", "covered a.c:1 by quick"])
    expect select_from(repro_suite, "a.c:1\n", "--also smoke --budget 1s")
      == select_from(repro_suite, "a.c:1\n", "--budget 1s")
  })
}

test "a covered branch names the quickest test in the run, and not the named one" with scenarios {
  tests = [
    "generic/475 40s 0% optional a.c:1 a.c:2",
    "generic/47 1s 0% optional a.c:2",
    "both 5s 0% optional a.c:1 b.c:1",
  ]

  with_demo(() => {
    result = select_from(tests, "a.c:1 a.c:2 b.c:1\n", "--also generic/475")
    expect result.exit_code == 0 and result.stderr.starts_with("run: 2 tests, 45s of ")
    expect result.stdout == lines([
      "run generic/475 40s asked",
      "run both 5s",
      "covered a.c:1 by both",
      "covered a.c:2 by generic/475",
      "covered b.c:1 by both",
    ])
  })
}

test "a named test joins a diff's run" with scenarios {
  with_demo(() => {
    overwrite(
      "p.diff",
      "--- a/a.c\n+++ b/a.c\n@@ -1 +1 @@\n-a\n+A\n--- /dev/null\n+++ b/new.c\n@@ -0,0 +1 @@\n+n\n",
    )
    result = run_command("select - p.diff --diff --also repro", input: lines(repro_suite))
    expect result.exit_code == 1 and result.stderr.starts_with("run: 2 tests, 32s of ")
    expect result.stdout == lines([
      "run smoke 2s required",
      "run repro 30s asked",
      "covered a.c:1 by repro",
      "untested new.c",
    ])
  })
}

test "a name that no test has gets no answer" with scenarios {
  (options, names): (Str, Str) = each(
    ("--also quick --also Repro", `"Repro"`),
    ("--also rep --diff", `"rep"`),
    ("--also quick,repro", `"quick,repro"`),
    ("--also 'repro '", `"repro "`),
    ("--also ''", `""`),
    ("--also z --also smoke --also a.c:1 --also z", `"z" or "a.c:1"`),
  )

  with_demo(() => {
    changes = if options.contains("--diff") { one_edit } else { "a.c:1\n" }
    expect select_from(repro_suite, changes, options) == CommandResult {
      exit_code: 2,
      stderr: "covers: --also: no test in the suite is named {names}\n",
    }
  })
}

test "any test can be named" with scenarios {
  name: Str = each("-n", "--diff", "a,b", "size=4k", "caf\u{e9}")
  with_demo(() => {
    expect select_from(["{name} 1s 0% optional"], "", "--also {name}").stdout
      == "run {name} 1s asked\n"
  })
}

test "only select takes --also, and it needs a name" with scenarios {
  with_demo(() => {
    result = run_command(
      each("map suite --also smoke", "redundant suite --also smoke", "select suite - --also")
    )
    expect result.exit_code == 2 and result.stdout == "" and result.stderr.contains("--also")
  })
}

test "a named test that doesn't fit is left out, and select says so" with scenarios {
  with_demo(() => {
    expect select_from(repro_suite, "a.c:1", "--also repro --budget 32s").exit_code == 0
    expect select_from(repro_suite, "a.c:1", "--also repro --budget 31s") == CommandResult {
      exit_code: 1,
      stdout: lines(["run smoke 2s required", "run quick 1s", "covered a.c:1 by quick"]),
      stderr: lines([
        "asked for, but left out for time: repro 30s",
        "run: 2 tests, 3s of 31s",
        "changed branches: 1 covered, 0 skipped for time, 0 untested",
      ]),
    }
  })
}

test "a named unreliable test keeps no reliable one out" with scenarios {
  tests = ["race 3s 5% optional x", "sound 9s 0% optional x"]
  with_demo(() => {
    expect select_from(tests, "x", "--also race --budget 12s").stdout
      == lines(["run race 3s asked unreliable", "run sound 9s", "covered x by sound"])
    expect select_from(tests, "x", "--also race --flake-limit 5%").stdout
      == lines(["run race 3s asked", "covered x by race"])

    tight = select_from(tests, "x", "--also race --budget 11s")
    expect tight.exit_code == 1 and tight.stdout == lines(["run sound 9s", "covered x by sound"])
    expect tight.stderr.starts_with("asked for, but left out for time: race 3s unreliable\n")
  })
}

type Named = List<u8> where it.size <= 5

// Returns positions in the suite, which may repeat.
fn named_in(all: [Sample], named: Named) -> List<Int> {
  if all.is_empty() { [] } else { named.map(drawn => Int(drawn) % all.size) }
}

fn also_options(asked: [Int]) -> Text { asked.map(i => " --also t{i}").join("") }

test "each named test is listed once, as running or left out, however it's named" (
  all: Samples,
  changes: List<Change>,
  named: Named,
  budget: Budget,
  limit: Flakes,
) with scenarios {
  asked = named_in(all, named)
  with_suite(all, () => {
    input = changes.map(branch => branch_names[branch]).join("\n")
    command = "select suite - --budget {budget}s --flake-limit {limit.percent}%"
    result = run_command(command + also_options(asked), input: input)
    expect result == run_command(command + also_options(asked.reversed() + asked), input: input)

    running = positions(all.size).filter(i => result.stdout.contains("run t{i} "))
    runs = running.map(i => {
      reason = if all[i].is_required() { " required" } else if asked.has(i) { " asked" } else { "" }
      "run t{i} {all[i].seconds}s{reason}{mark(all[i], limit)}\n"
    })

    outcomes = Set.of(changes).keys().map(branch => plain_outcome(all, running, branch, limit))
    expect result.stdout == (runs + outcomes).join("")

    seconds = running.sum(i => all[i].seconds)
    left_out = positions(all.size).filter(i => asked.has(i) and not running.has(i))
    expect seconds <= budget or running.all(i => all[i].is_required())
    expect left_out.all(i => seconds + all[i].seconds > budget)

    notices = left_out.map(
      i => "asked for, but left out for time: t{i} {all[i].seconds}s{mark(all[i], limit)}\n"
    )
    expect result.stderr.starts_with(
      notices.join("") + "run: {running.size.with_noun("test", "tests")}, {seconds}s of "
    )

    is_covered = outcomes.all(line => line.starts_with("covered"))
    expect result.exit_code
      == if seconds <= budget and left_out.is_empty() and is_covered { 0 } else { 1 }
  })
}

fn edit_of_line_2(before: Str, after: Str) -> Text {
  "--- {before}\n+++ {after}\n@@ -1,3 +1,3 @@\n 1\n-2\n+x\n 3"
}

test "a git diff with no prefixes changes its own file" with scenarios {
  tests = ["top 1s 0% optional a.c:2", "sub 2s 0% optional sub/a.c:2"]
  plain = lines([edit_of_line_2("sub/a.c", "sub/a.c")])
  header = lines(["diff --git sub/a.c sub/a.c", "index bb4edd7..b79b847 100644"])
  with_demo(() => {
    result = select_from(tests, header + plain, "--diff")
    expect result.stdout == lines(["run sub 2s", "covered sub/a.c:2 by sub"])
    expect result.exit_code == 0

    // Without git's header, nothing shows that the first folder isn't a prefix.
    unmarked = select_from(tests, plain, "--diff")
    expect unmarked.stdout == lines(["run top 1s", "covered a.c:2 by top"])
    expect unmarked.exit_code == 0
  })
}

fn edited_copy(path: Str) -> Text {
  header = ["diff --git a/a.c b/{path}", "similarity index 75%", "copy from a.c", "copy to {path}"]
  "{header.join("\n")}\n{edit_of_line_2("a/a.c", "b/{path}")}"
}

test "an edited copy is untested" with scenarios {
  with_demo(() => {
    result = select_from(["ta 1s 0% optional a.c:2"], lines([edited_copy("n.c")]), "--diff")
    expect result.stdout == "untested n.c\n" and result.exit_code == 1
  })
}

test "a file may be edited and copied twice in one patch" with scenarios {
  patch = lines([
    "From c5f030cc Mon Sep 17 00:00:00 2001",
    "Subject: [PATCH] Add two drivers",
    "",
    "Each began as a",
    "copy from a.c",
    "---",
    "diff --git a/a.c b/a.c",
    "--- a/a.c\n+++ b/a.c\n@@ -30 +30 @@\n-30\n+y",
    edited_copy("m.c"),
    "@@ -20 +20 @@\n-20\n+z",
    edited_copy("n.c"),
  ])

  with_demo(() => {
    result = select_from(["ta 1s 0% optional a.c:2", "tb 2s 0% optional a.c:30"], patch, "--diff")
    expect result.stdout
      == lines(["run tb 2s", "covered a.c:30 by tb", "untested m.c", "untested n.c"])
    expect result.exit_code == 1
  })
}

test "entries with and without prefixes may be mixed, and all get --prefix" with scenarios {
  tests = [
    "wrong 1s 0% optional /src/old.c:2 /src/fs/k.c:2 /src/a/mm/m.c:2",
    "old 2s 0% optional /src/fs/old.c:2",
    "mm 3s 0% optional /src/mm/m.c:2",
  ]

  patch = lines([
    "diff --git fs/old.c lib/moved.c",
    "similarity index 90%\nrename from fs/old.c\nrename to lib/moved.c",
    edit_of_line_2("fs/old.c", "lib/moved.c"),
    "diff --git fs/new.c fs/new.c",
    "new file mode 100644\n--- /dev/null\n+++ fs/new.c\n@@ -0,0 +1 @@\n+n",
    "diff --git fs/run.sh fs/run.sh",
    "old mode 100644\nnew mode 100755",
    "diff --git fs/k.c fs/k2.c",
    "similarity index 90%\ncopy from fs/k.c\ncopy to fs/k2.c",
    edit_of_line_2("fs/k.c", "fs/k2.c"),
    "diff --git a/mm/m.c b/mm/m.c",
    edit_of_line_2("a/mm/m.c", "b/mm/m.c"),
  ])

  with_demo(() => {
    result = select_from(tests, patch, "--diff --prefix /src/")
    expect result.stdout == lines([
      "run old 2s",
      "run mm 3s",
      "covered /src/fs/old.c:2 by old",
      "untested /src/fs/new.c",
      "untested /src/fs/run.sh",
      "untested /src/fs/k2.c",
      "covered /src/mm/m.c:2 by mm",
    ])

    expect result.exit_code == 1
  })
}

test "a word diff is refused" with scenarios {
  patch = lines([
    "diff --git a/a.c b/a.c",
    "index 34214d0..fea843e 100644",
    "--- a/a.c",
    "+++ b/a.c",
    "@@ -1,3 +1,3 @@",
    "    line 1",
    "    line [-2-]\{+x+}",
    "    line 3",
  ])

  with_demo(() => {
    overwrite("p.diff", patch)
    result = run_command("select - p.diff --diff", input: "ta 1s 0% optional a.c:2\n")
    expect result.exit_code == 2 and result.stdout == ""
    expect result.stderr.starts_with("covers: p.diff:5: ")
  })
}
