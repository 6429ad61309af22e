// Words each command's answer. A line has one fact, so that grep and awk can pick it out.
import time
import ./catalog { FlakeRate, Test }
import ./rows { Row }
import ./selection { Plan }

// Tests with the same coverage are listed as equal to the first of them, which then stands for them
// all. Otherwise a few thousand copies of one test would take millions of lines.
pub fn write_map<E>(tests: [Test], subsets: [Row], add: fn([u8]) fails E) {
  firsts = List.filled_by(tests.size, i => first_equal(subsets, i))
  for outer, outer_test in tests {
    if firsts[outer] != outer {
      add("{outer_test.name} equals {tests[firsts[outer]].name}\n")
      continue
    }

    var lines = ""
    for inner in subsets[outer].numbers() {
      if inner != outer and firsts[inner] == inner {
        lines.add("{outer_test.name} contains {tests[inner].name}\n")
      }
    }

    add(lines)
  }
}

// A test's subset is equal to it if the two contain as many tests.
fn first_equal(subsets: [Row], position: Int) -> Int {
  subsets[position].first_where(inner => subsets[inner].size == subsets[position].size)
    else panic("every test contains itself")
}

pub fn write_redundant<E>(tests: [Test], stand_ins: [Int?], add: fn([u8]) fails E) {
  for position, stand_in in stand_ins {
    if stand_in is some(kept) {
      add("{tests[position].name} is covered by {tests[kept].name}\n")
    }
  }
}

pub fn redundant_summary(tests: [Test], stand_ins: [Int?]) -> Text {
  var count = 0, saved = 0s, total = 0s
  for position, listed in tests {
    total += listed.time
    if stand_ins[position] is none { continue }
    count += 1
    saved += listed.time
  }

  "redundant: {count} of {tests.size.with_noun("test", "tests")}, "
    + "{time.format_duration(saved)} of {time.format_duration(total)}"
}

pub fn write_plan<E>(
  tests: [Test],
  changes: [Text],
  plan: Plan,
  limit: FlakeRate,
  add: fn([u8]) fails E,
) {
  for position, listed in tests {
    if not plan.runs[position] { continue }
    required = if listed.is_required { " required" } else { "" }
    add("run {with_time(listed)}{required}{warning(listed, limit)}\n")
  }

  for branch, name in changes {
    add(match plan.outcomes[branch] {
      :covered(by) => "covered {name} by {tests[by].name}{warning(tests[by], limit)}\n"
      :skipped(by) => "skipped {name} needs {with_time(tests[by])}{warning(tests[by], limit)}\n"
      :untested => "untested {name}\n"
    })
  }
}

fn with_time(listed: Test) -> Text { "{listed.name} {time.format_duration(listed.time)}" }

fn warning(listed: Test, limit: FlakeRate) -> Str {
  if listed.is_reliable(limit) { "" } else { " unreliable" }
}

pub fn plan_summary(plan: Plan) -> Text {
  run_count = plan.runs.count(runs => runs)
  covered = plan.outcomes.count(outcome => outcome is :covered(_))
  skipped = plan.outcomes.count(outcome => outcome is :skipped(_))
  untested = plan.outcomes.count(outcome => outcome is :untested)
  over = if plan.is_over_budget() { " (the required tests alone are over the budget)" } else { "" }
  "run: {run_count.with_noun("test", "tests")}, "
    + "{time.format_duration(plan.time)} of {time.format_duration(plan.budget)}{over}\n"
    + "changed branches: {covered} covered, {skipped} skipped for time, {untested} untested"
}
