import ./samples { Budget, Sample, limit, spacing }

fn run_of(lines: [Str], budget: Duration = 10m) -> Text {
  loaded = samples.suite_from(lines)
  runs = choose_run(loaded, budget, limit)
  positions(runs.size).filter(i => runs[i]).map(i => loaded.tests[i].name).join(" ")
}

fn positions(count: Size) -> List<Int> { List.filled_by(count, i => i) }

test "a required test runs, even if it's useless or over the budget" {
  expect run_of(["must 1h 0% required", "a 1s 0% optional x"]) == "must"
  expect run_of(["must 1s 0% required x", "a 1s 0% optional x"]) == "must"
}

test "a slow reliable test is picked over a quick unreliable one" {
  expect run_of(["flaky 1s 5% optional x y", "sound 9s 0% optional x y"]) == "sound"
  expect run_of(["flaky 1s 5% optional x y", "sound 9s 0% optional x"]) == "flaky sound"
  expect run_of(["flaky 1s 5% required x", "sound 9s 0% optional x"]) == "flaky sound"
}

test "an unreliable test gets only the time that no reliable one can use" {
  expect run_of(["flaky 1s 5% optional x y", "sound 9s 0% optional x"], 9s) == "sound"
  expect run_of(["flaky 1s 5% optional x y", "sound 9s 0% optional x"], 8s) == "flaky"
}

test "a run keeps to the budget, and leaves out nothing that fits" (
  all: List<Sample>,
  budget: Budget,
) {
  runs = choose_run(samples.suite_of(all), budget * 1s, limit)
  running = positions(all.size).filter(i => runs[i]).map(i => all[i])
  left = budget - running.sum(sample => sample.seconds)
  if left < 0 { expect running.all(sample => sample.is_required()) }

  // This is the time that was left before any optional unreliable test took some.
  firm = running.filter(sample => sample.is_required() or sample.is_reliable())
  left_for_reliable = budget - firm.sum(sample => sample.seconds)
  for sample in all {
    for branch in sample.branches {
      reaching = running.filter(other => other.branches.has(branch))
      if reaching.is_empty() { expect sample.seconds > left }
      if sample.is_reliable() and not reaching.any(other => other.is_reliable()) {
        expect sample.seconds > left_for_reliable
      }
    }
  }
}

// The claims would also allow a run that's padded up to the budget.
test "each optional test in a run is needed for some branch" (all: List<Sample>, budget: Budget) {
  runs = choose_run(samples.suite_of(all), budget * 1s, limit)
  running = positions(all.size).filter(i => runs[i])
  for i in running.filter(position => not all[position].is_required()) {
    others = running.filter(j => j != i and (all[j].is_reliable() or not all[i].is_reliable()))
    expect all[i].branches.any(branch => others.all(j => not all[j].branches.has(branch)))
  }
}

test "what unreliable tests cover never changes which reliable ones run" (
  all: List<Sample>,
  budget: Budget,
) {
  blanked = all.map(sample => {
    if sample.is_reliable() { sample } else { Sample { ..sample, branches: [] } }
  })

  runs = choose_run(samples.suite_of(all), budget * 1s, limit)
  blanked_runs = choose_run(samples.suite_of(blanked), budget * 1s, limit)
  for i, sample in all {
    if sample.is_reliable() { expect runs[i] == blanked_runs[i] }
  }
}

test "each outcome names the right test, for any run" (entries: List<(Sample, Bool)>) {
  all = entries.map(entry => entry.0)
  runs = entries.map(entry => entry.1)
  found = find_outcomes(samples.suite_of(all), runs, 6 * spacing, limit)
  for branch in 0..6 {
    reaching = positions(all.size).filter(i => all[i].branches.has(branch))
    running = reaching.filter(i => runs[i])
    match found[branch * spacing] {
      :covered(named) => {
        expect running.has(named)
        expect all[named].is_reliable() == running.any(i => all[i].is_reliable())
      }
      :skipped(named) => {
        expect running.is_empty() and reaching.has(named)
        expect reaching.all(i => all[named].seconds <= all[i].seconds)
      }
      :untested => expect reaching.is_empty()
    }
  }
}
