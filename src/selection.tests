import ./samples { Budget, Sample, limit, spacing }

fn run_of(lines: [Str], budget: Duration = 10m, also: [Str] = []) -> Text {
  loaded = samples.suite_from(lines)
  runs = choose_run(loaded, loaded.tests.map(listed => also.has(listed.name)), budget, limit)
  positions(runs.size).filter(i => runs[i]).map(i => loaded.tests[i].name).join(" ")
}

fn positions(count: Size) -> List<Int> { List.filled_by(count, i => i) }

// These are positions, and may be past the end of the suite.
type Asked = List<Position>
type Position = Int where 0 <= it < 8

fn runs_for(all: [Sample], asked: [Position], budget: Int) -> List<Bool> {
  choose_run(
    samples.suite_of(all),
    positions(all.size).map(i => is_asked(asked, i)),
    budget * 1s,
    limit,
  )
}

fn is_asked(asked: [Position], position: Int) -> Bool { asked.any(other => other == position) }

test "a required test runs, even if it's useless or over the budget" {
  expect run_of(["must 1h 0% required", "a 1s 0% optional x"]) == "must"
  expect run_of(["must 1s 0% required x", "a 1s 0% optional x"]) == "must"
}

test "a slow reliable test is picked over a quick unreliable one" {
  expect run_of(["flaky 1s 5% optional x y", "sound 9s 0% optional x y"]) == "sound"
  expect run_of(["flaky 1s 5% optional x y", "sound 9s 0% optional x"]) == "flaky sound"
  expect run_of(["flaky 1s 5% required x", "sound 9s 0% optional x"]) == "flaky sound"
}

test "an unreliable test gets only the time that no reliable one can use" {
  expect run_of(["flaky 1s 5% optional x y", "sound 9s 0% optional x"], 9s) == "sound"
  expect run_of(["flaky 1s 5% optional x y", "sound 9s 0% optional x"], 8s) == "flaky"
}

test "a run keeps to the budget, and leaves out nothing that fits" (
  all: List<Sample>,
  asked: Asked,
  budget: Budget,
) {
  runs = runs_for(all, each([], asked), budget)
  running = positions(all.size).filter(i => runs[i]).map(i => all[i])
  left = budget - running.sum(sample => sample.seconds)
  if left < 0 { expect running.all(sample => sample.is_required()) }

  // This is the time that was left before any optional unreliable test took some.
  firm = running.filter(sample => sample.is_required() or sample.is_reliable())
  left_for_reliable = budget - firm.sum(sample => sample.seconds)
  for sample in all {
    for branch in sample.branches {
      reaching = running.filter(other => other.branches.has(branch))
      if reaching.is_empty() { expect sample.seconds > left }
      if sample.is_reliable() and not reaching.any(other => other.is_reliable()) {
        expect sample.seconds > left_for_reliable
      }
    }
  }
}

// The claims would also allow a run that's padded up to the budget.
test "each optional test in a run is needed for some branch, or was asked for" (
  all: List<Sample>,
  drawn: Asked,
  budget: Budget,
) {
  asked: Asked = each([], drawn)
  runs = runs_for(all, asked, budget)
  running = positions(all.size).filter(i => runs[i])
  for i in running.filter(
    position => not all[position].is_required() and not is_asked(asked, position)
  ) {
    others = running.filter(j => j != i and (all[j].is_reliable() or not all[i].is_reliable()))
    expect all[i].branches.any(branch => others.all(j => not all[j].branches.has(branch)))
  }
}

test "what unreliable tests cover never changes which reliable ones run" (
  all: List<Sample>,
  budget: Budget,
) {
  blanked = all.map(sample => {
    if sample.is_reliable() { sample } else { Sample { ..sample, branches: [] } }
  })

  runs = runs_for(all, [], budget)
  blanked_runs = runs_for(blanked, [], budget)
  for i, sample in all {
    if sample.is_reliable() { expect runs[i] == blanked_runs[i] }
  }
}

test "a test that's asked for joins before any is picked, and covers what it reaches" {
  all = ["quick 1s 0% optional x", "repro 9s 0% optional x", "blank 4s 0% optional"]
  expect run_of(all, also: ["repro"]) == "repro"
  expect run_of(all, also: ["blank"]) == "quick blank"
  expect run_of(all, 4s, also: ["blank"]) == "blank"
}

test "the tests that are asked for join in the suite's order, while they fit" {
  all = ["must 1s 0% required", "a 5s 0% optional", "b 4s 0% optional", "c 0s 0% optional"]
  also = ["c", "b", "a", "must"]
  expect run_of(all, 10s, also) == "must a b c"
  expect run_of(all, 9s, also) == "must a c"
  expect run_of(all, 5s, also) == "must b c"
  expect run_of(all, 0s, also) == "must"
}

test "an unreliable test that's asked for comes after reliable ones, and before other unreliable ones" {
  all = ["race 3s 5% optional x y", "flaky 1s 5% optional y", "sound 9s 0% optional x"]
  expect run_of(all, 13s, also: ["race"]) == "race sound"
  expect run_of(all, 11s, also: ["race"]) == "flaky sound"
  expect run_of(all, 11s, also: ["race", "sound"]) == "flaky sound"
  expect run_of(all, 3s, also: ["race"]) == "race"
}

test "asking for unreliable or required tests never changes which reliable ones run" (
  all: List<Sample>,
  asked: Asked,
  budget: Budget,
) {
  fewer = asked.filter(i => i < all.size and all[i].is_reliable() and not all[i].is_required())
  (runs, fewer_runs) = (runs_for(all, asked, budget), runs_for(all, fewer, budget))
  for i, sample in all {
    if sample.is_reliable() { expect runs[i] == fewer_runs[i] }
  }
}

test "reliable tests that are asked for, and fit, give the run that requiring them would" (
  all: List<Sample>,
  drawn: Asked,
  spare: Budget,
) {
  asked = drawn.filter(i => i < all.size and all[i].is_reliable())
  required = positions(all.size).map(i => {
    if is_asked(asked, i) { Sample { ..all[i], kind: :required } } else { all[i] }
  })

  budget = samples.required_seconds(required) + spare
  expect runs_for(all, asked, budget) == runs_for(required, [], budget)
}

test "each outcome names the right test, for any run" (entries: List<(Sample, Bool)>) {
  all = entries.map(entry => entry.0)
  runs = entries.map(entry => entry.1)
  found = find_outcomes(samples.suite_of(all), runs, 6 * spacing, limit)
  for branch in 0..6 {
    reaching = positions(all.size).filter(i => all[i].branches.has(branch))
    running = reaching.filter(i => runs[i])
    match found[branch * spacing] {
      :covered(named) => {
        expect running.has(named)
        expect all[named].is_reliable() == running.any(i => all[i].is_reliable())
      }
      :skipped(named) => {
        expect running.is_empty() and reaching.has(named)
        expect reaching.all(i => all[named].seconds <= all[i].seconds)
      }
      :untested => expect reaching.is_empty()
    }
  }
}
