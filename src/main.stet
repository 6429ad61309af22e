// The `covers` command. Only this module and reading.stet read or write anything.
import cli
import io
import system
import ./catalog { FlakeRate, RunningTime }
import ./containment
import ./coverage
import ./reading
import ./redundancy
import ./report
import ./selection
import ./suite { Suite }
import ./variations { Variation }

// Compares the coverage of tests. SUITE has a line for each test:
// NAME TIME FLAKE_RATE required|optional BRANCH...
// CHANGES lists the branches that a patch changes. Either file may be - for standard input.
type Command =
  | map(suite: cli.FileOrDash)  // list which tests contain which
  | redundant(suite: cli.FileOrDash, RedundantOptions)  // list the tests that can all be dropped
  | select(suite: cli.FileOrDash, changes: cli.FileOrDash, SelectOptions)  // plan a patch's run

const default_budget = 10m
const default_flake_limit = FlakeRate { percent: 1.0 }

data RedundantOptions {
  budget: RunningTime = default_budget,          // how long a run may take
  flake_limit: FlakeRate = default_flake_limit,  // a test that flakes more than this is unreliable
}

data SelectOptions {
  budget: RunningTime = default_budget,          // how long the run may take
  flake_limit: FlakeRate = default_flake_limit,  // a test that flakes more than this is unreliable
}

Command is cli.Cli

SelectOptions is cli.Cli {
  budget as "--budget TIME", flake_limit as "--flake-limit RATE"
}

RedundantOptions is cli.Cli {
  budget as "--budget TIME", flake_limit as "--flake-limit RATE"
}

// Each case holds the message for the user.
type Failure = bad_input(Text) | lost_output(Text)

// Runs `read`, and words its failure for the user.
fn blaming<T>(file: cli.FileOrDash, read: fn() -> T fails suite.BadLine | io.Error) -> T {
  read() catch e {
    fail Failure.bad_input(match e {
      suite.BadLine(line) => "{file.text()}:{line.number}: {line.problem.message}"
      io.Error(error) => "{error}"
    })
  }
}

fn read_suite(file: cli.FileOrDash) -> Suite<Variation> {
  blaming(file, () => coverage.read_all(file.path()))
}

fn read_changes(file: cli.FileOrDash) -> List<Text> {
  blaming(file, () => suite.read_changes(reading.read_whole(file.path())))
}

fn print(write: fn(fn([u8]) fails io.Error) fails io.Error) {
  io.with_stdout(add => write(add)) catch e { fail Failure.lost_output("{e}") }
}

fn run_map(file: cli.FileOrDash) -> u8 {
  loaded = read_suite(file)
  subsets = containment.subsets_of_each(loaded.coverage)
  print(add => report.write_map(loaded, subsets, add))
  0
}

fn run_redundant(file: cli.FileOrDash, options: RedundantOptions) -> u8 {
  loaded = read_suite(file)
  subsets = containment.subsets_of_each(loaded.coverage)
  stand_ins = redundancy.find_stand_ins(loaded, subsets, options.budget, options.flake_limit)
  print(add => report.write_redundant(loaded.tests, stand_ins, add))
  io.print_error(report.redundant_summary(loaded.tests, stand_ins))
  0
}

fn run_select(
  suite_file: cli.FileOrDash,
  changes_file: cli.FileOrDash,
  options: SelectOptions,
) -> u8 {
  if suite_file.file() is none and changes_file.file() is none {
    fail Failure.bad_input("SUITE and CHANGES can't both be standard input")
  }

  if blaming(suite_file, () => reading.are_one_pipe(suite_file.path(), changes_file.path())) {
    fail Failure.bad_input("SUITE and CHANGES can't both be the same pipe")
  }

  changed = read_changes(changes_file)
  loaded = blaming(suite_file, () => coverage.read_only(changed, suite_file.path()))
  plan = selection.plan(loaded, changed.size, options.budget, options.flake_limit)
  print(add => report.write_plan(loaded.tests, changed, plan, options.flake_limit, add))
  io.print_error(report.plan_summary(plan))
  if plan.is_complete() { 0 } else { 1 }
}

fn run(command: Command) -> u8 {
  match command {
    :map(file) => run_map(file)
    :redundant(file, options) => run_redundant(file, options)
    :select(file, changes, options) => run_select(file, changes, options)
  }
}

fn main() -> u8 {
  command = cli.read<Command>("covers") catch e { return cli.report(e) }
  run(command) catch failure {
    match failure {
      :bad_input(message) => io.report(2, "covers: {system.unquoted_line(message)}")
      :lost_output(message) => {
        io.report(3, "covers: the output is incomplete: {system.unquoted_line(message)}")
      }
    }
  }
}
