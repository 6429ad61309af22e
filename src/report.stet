// Words each command's answer. A line has one fact, so that grep and awk can pick it out.
import time
import ./catalog { FlakeRate, Test }
import ./containment
import ./diff { Edit }
import ./impact { Impact }
import ./rows { Row }
import ./selection { Plan }
import ./suite { Suite }
import ./variations { Variation }

// Tests with the same coverage are listed as equal to the first of them, which then stands for them
// all. Otherwise a few thousand copies of one test would take millions of lines.
pub fn write_map<E>(loaded: Suite<Variation>, subsets: [Row], add: fn([u8]) fails E) {
  proved require containment.is_map_of(loaded.coverage, subsets)

  tests = loaded.tests
  firsts = List.filled_by(tests.size, i => first_equal(loaded.coverage, subsets, i))
  for outer, outer_test in tests {
    if firsts[outer] != outer {
      add("{outer_test.name} equals {tests[firsts[outer]].name}\n")
      continue
    }

    var lines = ""
    for inner in subsets[outer].numbers() {
      if inner != outer and firsts[inner] == inner {
        lines.add("{outer_test.name} contains {tests[inner].name}\n")
      }
    }

    add(lines)
  }
}

// Returns the first test that has the same branches as this one.
fn first_equal(all: [Variation], subsets: [Row], position: Size) -> Int {
  require position < all.size
  proved require containment.is_map_of(all, subsets)
  claim 0 <= result < all.size and all[result].set() == all[position].set()
  claim every i in 0..result { all[i].set() != all[position].set() }

  first = subsets[position].first_where(inner => all[inner].size == all[position].size)
    else panic("every test contains itself")
  proof rows.subset_size(all[position].set(), all[first].set())
  first
}

pub fn write_redundant<E>(tests: [Test], stand_ins: [Int?], add: fn([u8]) fails E) {
  for position, stand_in in stand_ins {
    if stand_in is some(kept) {
      add("{tests[position].name} is covered by {tests[kept].name}\n")
    }
  }
}

pub fn redundant_summary(tests: [Test], stand_ins: [Int?]) -> Text {
  var count = 0, saved = 0s, total = 0s
  for position, listed in tests {
    total += listed.time
    if stand_ins[position] is none { continue }
    count += 1
    saved += listed.time
  }

  "redundant: {count} of {tests.size.with_noun("test", "tests")}, "
    + "{time.format_duration(saved)} of {time.format_duration(total)}"
}

// Names each of a diff's changes.
pub fn change_names(changed: Impact, edits: [Edit]) -> List<Text> {
  changed.changes.map(change => match change {
    :branch(position) => changed.branches[position]
    :edit_alone(position) => edit_name(edits[position])
  })
}

fn edit_name(named: Edit) -> Text {
  if named.lines is some(span) { "{named.path}:{span.first}-{span.last}" } else { named.path }
}

pub fn write_plan<E>(
  tests: [Test],
  changes: [Text],
  plan: Plan,
  limit: FlakeRate,
  add: fn([u8]) fails E,
) {
  for position, listed in tests {
    if not plan.runs[position] { continue }
    reason = if listed.is_required {
      " required"
    } else if plan.asked[position] {
      " asked"
    } else {
      ""
    }

    add("run {with_time(listed)}{reason}{warning(listed, limit)}\n")
  }

  for branch, name in changes {
    add(match plan.outcomes[branch] {
      :covered(by) => "covered {name} by {tests[by].name}{warning(tests[by], limit)}\n"
      :skipped(by) => "skipped {name} needs {with_time(tests[by])}{warning(tests[by], limit)}\n"
      :untested => "untested {name}\n"
    })
  }
}

fn with_time(listed: Test) -> Text { "{listed.name} {time.format_duration(listed.time)}" }

fn warning(listed: Test, limit: FlakeRate) -> Str {
  if listed.is_reliable(limit) { "" } else { " unreliable" }
}

pub fn unknown_names(names: [Text]) -> Text {
  quoted = names.map(name => "\"{name}\"")
  "--also: no test in the suite is named {quoted.join(" or ")}"
}

pub fn plan_summary(tests: [Test], plan: Plan, limit: FlakeRate) -> Text {
  left_out = plan.left_out().map(position => {
    listed = tests[position]
    "asked for, but left out for time: {with_time(listed)}{warning(listed, limit)}\n"
  })

  run_count = plan.runs.count(runs => runs)
  covered = plan.outcomes.count(outcome => outcome is :covered(_))
  skipped = plan.outcomes.count(outcome => outcome is :skipped(_))
  untested = plan.outcomes.count(outcome => outcome is :untested)
  over = if plan.is_over_budget() { " (the required tests alone are over the budget)" } else { "" }
  left_out.join("")
    + "run: {run_count.with_noun("test", "tests")}, "
    + "{time.format_duration(plan.time)} of {time.format_duration(plan.budget)}{over}\n"
    + "changed branches: {covered} covered, {skipped} skipped for time, {untested} untested"
}
