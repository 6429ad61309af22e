// The `covers` command. Only this module and reading.stet read or write anything.
import cli
import io
import system
import ./asking
import ./catalog { FlakeRate, RunningTime, Test }
import ./containment
import ./coverage
import ./diff { Edit }
import ./impact { Distance, Impact }
import ./places
import ./reading
import ./redundancy
import ./report
import ./rows { Row }
import ./selection { Plan }
import ./spelled
import ./suite { Suite }
import ./variations { Variation }

// Compares the coverage of tests. SUITE has a line for each test:
// NAME TIME FLAKE_RATE required|optional BRANCH...
// CHANGES lists the branches that a patch changes, or with --diff is the patch itself.
// One file may be - for standard input.
type Command =
  | map(suite: cli.FileOrDash)  // list which tests contain which
  | redundant(suite: cli.FileOrDash, RedundantOptions)  // list the tests that can all be dropped
  | select(suite: cli.FileOrDash, changes: cli.FileOrDash, SelectOptions)  // plan a patch's run

const default_budget = 10m
const default_flake_limit = FlakeRate { percent: 1.0 }

data RedundantOptions {
  budget: RunningTime = default_budget,          // how long a run may take
  flake_limit: FlakeRate = default_flake_limit,  // a test that flakes more than this is unreliable
}

data SelectOptions {
  budget: RunningTime = default_budget,  // how long the run may take
  flake_limit: FlakeRate = default_flake_limit,  // a test that flakes more than this is unreliable
  also: List<cli.AnyText>,  // run this test too, if it fits
  diff: Bool,  // CHANGES is a unified diff
  prefix: Prefix?,  // put this before each path in the diff
  around: Distance?,  // also change the branches within N lines of an edit, 0 by default
  places: cli.FileOrDash?,  // says where branches are, in lines of BRANCH PATH:LINE
}
  where diff or (prefix is none and around is none and places is none),
    "--prefix, --around and --places need --diff"

type Prefix = Text
  where it.chars.all(c => c != ' ' and not c.is_unsafe_to_print()),
    "has to be UTF-8, with no spaces or control characters"

Command is cli.Cli

SelectOptions is cli.Cli {
  budget as "--budget TIME",
  flake_limit as "--flake-limit RATE",
  also as "--also NAME",
  prefix as "--prefix TEXT",
  around as "--around N",
  places as "--places FILE"
}

RedundantOptions is cli.Cli {
  budget as "--budget TIME", flake_limit as "--flake-limit RATE"
}

// Each case holds the message for the user.
type Failure = bad_input(Text) | lost_output(Text)

// Runs `read`, and words its failure for the user.
fn blaming<T>(file: cli.FileOrDash, read: fn() -> T fails suite.BadLine | io.Error) -> T {
  read() catch e {
    fail Failure.bad_input(match e {
      suite.BadLine(line) => "{file.text()}:{line.number}: {line.problem.message}"
      io.Error(error) => "{error}"
    })
  }
}

fn read_suite(file: cli.FileOrDash) -> Suite<Variation> {
  blaming(file, () => coverage.read_all(file.path()))
}

fn read_changes(file: cli.FileOrDash) -> List<Text> {
  blaming(file, () => suite.read_changes(reading.read_whole(file.path())))
}

fn print(write: fn(fn([u8]) fails io.Error) fails io.Error) {
  io.with_stdout(add => write(add)) catch e { fail Failure.lost_output("{e}") }
}

fn run_map(file: cli.FileOrDash) -> u8 {
  loaded = read_suite(file)
  subsets = containment.subsets_of_each(loaded.coverage)
  print(add => report.write_map(loaded, subsets, add))
  0
}

fn run_redundant(file: cli.FileOrDash, options: RedundantOptions) -> u8 {
  loaded = read_suite(file)
  subsets = containment.subsets_of_each(loaded.coverage)
  stand_ins = redundancy.find_stand_ins(loaded, subsets, options.budget, options.flake_limit)
  print(add => report.write_redundant(loaded.tests, stand_ins, add))
  io.print_error(report.redundant_summary(loaded.tests, stand_ins))
  0
}

fn run_select(
  suite_file: cli.FileOrDash,
  changes_file: cli.FileOrDash,
  options: SelectOptions,
) -> u8 {
  check_apart(suite_file, changes_file, "SUITE and CHANGES")
  if options.places is some(places_file) {
    check_apart(suite_file, places_file, "SUITE and --places")
    check_apart(changes_file, places_file, "CHANGES and --places")
  }

  if options.diff {
    select_for_diff(suite_file, changes_file, options)
  } else {
    select_for_list(suite_file, changes_file, options)
  }
}

fn check_apart(one: cli.FileOrDash, other: cli.FileOrDash, names: Str) {
  if one.file() is none and other.file() is none {
    fail Failure.bad_input("{names} can't both be standard input")
  }

  if blaming(one, () => reading.are_one_pipe(one.path(), other.path())) {
    fail Failure.bad_input("{names} can't both be the same pipe")
  }
}

fn select_for_list(
  suite_file: cli.FileOrDash,
  changes_file: cli.FileOrDash,
  options: SelectOptions,
) -> u8 {
  changed = read_changes(changes_file)
  loaded = blaming(suite_file, () => coverage.read_only(changed, suite_file.path()))
  plan = plan_run(loaded, changed.size, options)
  print_plan(loaded.tests, changed, plan, options.flake_limit)
}

fn select_for_diff(
  suite_file: cli.FileOrDash,
  diff_file: cli.FileOrDash,
  options: SelectOptions,
) -> u8 {
  // A refused diff gets no answer.
  claim before io.with_stdout(_) { diff.read_edits returned _ }

  edits = blaming(diff_file, () => {
    diff.read_edits(reading.read_whole(diff_file.path()), options.prefix else "")
  })

  (changed, loaded) = read_changed(edits, suite_file, options)
  plan = plan_run(loaded, changed.branches.size, options)
  names = report.change_names(changed, edits)
  print_plan(loaded.tests, names, changed.full_plan(plan), options.flake_limit)
}

// Returns what the edits change, and the suite with only those branches.
fn read_changed(
  edits: [Edit],
  suite_file: cli.FileOrDash,
  options: SelectOptions,
) -> (Impact, Suite<Row>) {
  around = options.around else 0
  places_file = options.places
    else return blaming(suite_file, () => spelled.read_changed(edits, around, suite_file.path()))
  changed = blaming(places_file, () => {
    Impact.of(edits, places.read_places(reading.read_whole(places_file.path())), around)
  })

  loaded = blaming(suite_file, () => coverage.read_only(changed.branches, suite_file.path()))
  (changed, loaded)
}

fn plan_run(loaded: Suite<Row>, change_count: Size, options: SelectOptions) -> Plan {
  asked = asking.find_asked(loaded.tests, options.also.map(name => name.text())) catch unknown {
    fail Failure.bad_input(report.unknown_names(unknown.names))
  }

  selection.plan(loaded, asked, change_count, options.budget, options.flake_limit)
}

// Returns the exit code.
fn print_plan(tests: [Test], changes: [Text], plan: Plan, limit: FlakeRate) -> u8 {
  print(add => report.write_plan(tests, changes, plan, limit, add))
  io.print_error(report.plan_summary(tests, plan, limit))
  if plan.is_complete() { 0 } else { 1 }
}

fn run(command: Command) -> u8 {
  match command {
    :map(file) => run_map(file)
    :redundant(file, options) => run_redundant(file, options)
    :select(file, changes, options) => run_select(file, changes, options)
  }
}

fn main() -> u8 {
  command = cli.read<Command>("covers") catch e { return cli.report(e) }
  run(command) catch failure {
    match failure {
      :bad_input(message) => io.report(2, "covers: {system.unquoted_line(message)}")
      :lost_output(message) => {
        io.report(3, "covers: the output is incomplete: {system.unquoted_line(message)}")
      }
    }
  }
}
