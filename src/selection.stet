// Plans the run for a patch. The suite's rows hold only the changed branches, numbered from 0.
part proofs/selection

import parallel
import ./catalog { FlakeRate, Test }
import ./cover { micros, reaches }
import ./rows { DenseRow, Row }
import ./suite { Suite }

// What becomes of a changed branch. The numbers are positions in the suite.
pub type Outcome =
  | covered(Int)  // by this test in the run, which is reliable if any such test is
  | skipped(Int)  // for time, and this is the quickest test that reaches it
  | untested

pub data Plan {
  runs: List<Bool>,         // for each test
  asked: List<Bool>,        // for each test, whether the user named it
  outcomes: List<Outcome>,  // for each changed branch
  time: Duration,
  budget: Duration,
}

pub fn plan(
  loaded: Suite<Row>,
  asked: [Bool],
  change_count: Size,
  budget: Duration,
  limit: FlakeRate,
) -> Plan {
  require asked.size == loaded.tests.size
  claim result.runs.size == loaded.tests.size
  claim every i, listed in loaded.tests {
    if listed.is_required { result.runs[i] }
  }

  claim result.outcomes.size == change_count and are_true(result.outcomes, loaded, result.runs)
  claim name_reliable_tests(result.outcomes, loaded, result.runs, limit)
  claim name_quickest_tests(result.outcomes, loaded, result.runs, limit)

  // The time that's reported is the run's, and it fits unless only required tests run.
  claim result.time.micros() == run_micros(loaded.tests, result.runs) and result.budget == budget
  claim keeps_to(budget, loaded.tests, result.runs)

  // No branch is skipped while a test that reaches it would still fit.
  claim every branch, outcome in result.outcomes {
    every i, listed in loaded.tests {
      if outcome is :skipped(_) and reaches(loaded, i, branch) {
        result.time.micros() + listed.time.micros() > budget.micros()
      }
    }
  }

  claim puts_reliable_first(result.runs, loaded, budget, limit)
  claim result.asked == asked and puts_asked_first(result.runs, asked, loaded, budget, limit)

  runs = choose_run(loaded, asked, budget, limit)
  outcomes = find_outcomes(loaded, runs, change_count, limit)
  Plan { time: time_of(loaded.tests, runs), runs, asked, outcomes, budget }
}

pub fn Plan.is_over_budget(self) -> Bool { @time > @budget }

// Returns the positions of the tests that were asked for, but don't fit.
pub fn Plan.left_out(self) -> List<Int> {
  claim every i: Int {
    result.has(i) == (@asked.get(i) == true and @runs.get(i) == false)
  }

  List.filled_by(@asked.size, i => i).filter(i => @asked[i] and not @runs[i])
}

pub fn Plan.is_complete(self) -> Bool {
  // A run never passes for complete without a test that the user named.
  claim if result {
    every i, is_asked in @asked {
      if is_asked { @runs.get(i) == true }
    }
  }

  not @is_over_budget()
    and @left_out().is_empty()
    and @outcomes.all(outcome => outcome is :covered(_))
}

// Returns whether each test runs.
fn choose_run(loaded: Suite<Row>, asked: [Bool], budget: Duration, limit: FlakeRate) -> List<Bool> {
  require asked.size == loaded.tests.size
  claim result.size == loaded.tests.size
  claim every i, listed in loaded.tests {
    if listed.is_required { result[i] }
  }

  claim keeps_to(budget, loaded.tests, result)
  claim is_full(result, loaded, budget, _ => true)
  claim puts_reliable_first(result, loaded, budget, limit)
  claim puts_asked_first(result, asked, loaded, budget, limit)

  // Reliable tests go first, and see nothing that an unreliable one covers, even a required one.
  // The unreliable ones then get the branches and the time that are left. That goes for those
  // that were asked for too, since they'd otherwise take time that a reliable test needs.
  var runs = loaded.tests.map(listed => listed.is_required)
  add_asked(edit runs, loaded, asked, budget, listed => listed.is_reliable(limit))
  spec before_picks = runs
  add_tests(edit runs, loaded, budget, listed => listed.is_reliable(limit))
  spec early = runs
  add_asked(edit runs, loaded, asked, budget, listed => not listed.is_reliable(limit))
  spec before_last_picks = runs
  add_tests(edit runs, loaded, budget, _ => true)
  proof more_take_longer(
    loaded.tests,
    before_picks,
    ahead_of_asked(runs, asked, loaded, limit, true),
  )
  proof more_take_longer(
    loaded.tests,
    before_last_picks,
    ahead_of_asked(runs, asked, loaded, limit, false),
  )
  proof more_take_longer(loaded.tests, early, without_optional_unreliable(runs, loaded, limit))
  runs
}

// Adds each test that was asked for and is due, in the suite's order, if it still fits.
fn add_asked(
  edit runs: [Bool],
  loaded: Suite<Row>,
  asked: [Bool],
  budget: Duration,
  is_due: pure fn(Test) -> Bool,
) {
  require runs.size == loaded.tests.size and asked.size == runs.size
  claim every i in 0..runs.size {
    if (old runs)[i] { runs[i] } else { not runs[i] or (asked[i] and is_due(loaded.tests[i])) }
  }

  claim runs == old runs or run_micros(loaded.tests, runs) <= budget.micros()
  claim every i, listed in loaded.tests {
    if asked[i] and is_due(listed) and not runs[i] {
      run_micros(loaded.tests, runs) + listed.time.micros() > budget.micros()
    }
  }

  var total = time_of(loaded.tests, runs)
  for i, listed in loaded.tests {
    invariant total.micros() == run_micros(loaded.tests, runs)

    if not asked[i] or runs[i] or not is_due(listed) { continue }
    proof one_more_runs(loaded.tests, runs, i)
    if total + listed.time <= budget {
      runs[i] = true
      total += listed.time
    }
  }
}

// Adds trusted tests to the run, for the branches that no trusted test in it covers yet.
fn add_tests(
  edit runs: [Bool],
  loaded: Suite<Row>,
  budget: Duration,
  is_trusted: pure fn(Test) -> Bool,
) {
  require runs.size == loaded.tests.size
  claim every i in 0..runs.size {
    if (old runs)[i] { runs[i] } else { not runs[i] or is_trusted(loaded.tests[i]) }
  }

  claim runs == old runs or run_micros(loaded.tests, runs) <= budget.micros()
  claim is_full(runs, loaded, budget, is_trusted)

  var done = DenseRow.new(rows.width_of(loaded.coverage)), candidates = List<Int>()
  for i, listed in loaded.tests {
    invariant every j: Int {
      candidates.has(j) == (0 <= j < i and is_trusted(loaded.tests[j]) and not runs[j])
    }

    invariant every branch: Int {
      done.set().has(branch) == any j in 0..i {
        runs[j] and is_trusted(loaded.tests[j]) and reaches(loaded, j, branch)
      }
    }

    if not is_trusted(listed) { continue }
    if runs[i] { done.add_all(loaded.coverage[i]) } else { candidates.push(i) }
  }

  time_left = budget - time_of(loaded.tests, runs)
  picks = cover.choose(loaded, candidates, done, time_left)
  add_picks(edit runs, loaded, picks)
  prove every branch: Int {
    if done.set().has(branch) or cover.reach(loaded, picks, branch) {
      is_checked(branch, runs, loaded, is_trusted)
    }
  }
}

fn add_picks(edit runs: [Bool], loaded: Suite<Row>, picks: [Int]) {
  require runs.size == loaded.tests.size
  proved require picks.all_distinct(pick => pick)
    and every pick in picks { runs.get(pick) == false }
  claim every i in 0..runs.size { runs[i] == ((old runs)[i] or picks.has(i)) }
  claim run_micros(loaded.tests, runs)
    == run_micros(loaded.tests, old runs) + cover.total_micros(loaded, picks)

  for k, picked in picks {
    invariant every i in 0..runs.size { runs[i] == ((old runs)[i] or picks[..k].has(i)) }
    invariant run_micros(loaded.tests, runs)
      == run_micros(loaded.tests, old runs) + cover.total_micros(loaded, picks[..k])

    proof if runs.get(picked) == false { one_more_runs(loaded.tests, runs, picked) }
    runs[picked] = true
  }
}

fn time_of(tests: [Test], runs: [Bool]) -> Duration {
  proved require suite.can_be_timed(tests)
  claim result.micros() == run_micros(tests, runs)

  var total = 0s
  for i, listed in tests {
    if runs[i] { total += listed.time }
  }

  total
}

// The exact time of a run.
spec fn run_micros(tests: [Test], runs: [Bool]) -> Int {
  opaque

  claim 0 <= result <= tests.sum(listed => listed.time.micros())

  last = tests.last() else return 0
  run_micros(tests[..tests.size - 1], runs)
    + if runs.get(tests.size - 1) == true { last.time.micros() } else { 0 }
}

// If a reliable test reaches a branch and no reliable one in the run does, then it wouldn't fit
// even with every optional unreliable test taken out of the run.
spec fn puts_reliable_first(
  runs: [Bool],
  loaded: Suite<Row>,
  budget: Duration,
  limit: FlakeRate,
) -> Bool {
  firm = without_optional_unreliable(runs, loaded, limit)
  every i, listed in loaded.tests {
    every branch: Int {
      if is_within(loaded, i, limit) and reaches(loaded, i, branch) {
        run_micros(loaded.tests, firm) + listed.time.micros() > budget.micros()
          or any j in 0..runs.size {
            runs[j] and is_within(loaded, j, limit) and reaches(loaded, j, branch)
          }
      }
    }
  }
}

spec fn without_optional_unreliable(runs: [Bool], loaded: Suite<Row>, limit: FlakeRate) -> [Bool] {
  range_list(0, runs.size).map(
    i => runs.get(i) == true
      and (loaded.tests.get(i)?.is_required == true or is_within(loaded, i, limit))
  )
}

// A test that was asked for is left out only if it doesn't fit beside those that go ahead of it.
spec fn puts_asked_first(
  runs: [Bool],
  asked: [Bool],
  loaded: Suite<Row>,
  budget: Duration,
  limit: FlakeRate,
) -> Bool {
  every i, listed in loaded.tests {
    if asked.get(i) == true and runs.get(i) != true {
      ahead = ahead_of_asked(runs, asked, loaded, limit, is_within(loaded, i, limit))
      run_micros(loaded.tests, ahead) + listed.time.micros() > budget.micros()
    }
  }
}

// A reliable test gives way to the required tests, and to reliable ones that were asked for. An
// unreliable one gives way to the required tests, to reliable ones, and to any that were asked for.
spec fn ahead_of_asked(
  runs: [Bool],
  asked: [Bool],
  loaded: Suite<Row>,
  limit: FlakeRate,
  is_reliable: Bool,
) -> [Bool] {
  range_list(0, runs.size).map(
    i => runs.get(i) == true
      and (loaded.tests.get(i)?.is_required == true
        or if is_reliable {
          asked.get(i) == true and is_within(loaded, i, limit)
        } else {
          asked.get(i) == true or is_within(loaded, i, limit)
        })
  )
}

spec fn keeps_to(budget: Duration, tests: [Test], runs: [Bool]) -> Bool {
  run_micros(tests, runs) <= budget.micros() or runs == tests.map(listed => listed.is_required)
}

spec fn are_true(outcomes: [Outcome], loaded: Suite<Row>, runs: [Bool]) -> Bool {
  runs.size == loaded.coverage.size and every branch, outcome in outcomes {
    match outcome {
      :covered(named) => reaches(loaded, named, branch) and runs[named]
      :skipped(named) => reaches(loaded, named, branch) and every i in 0..runs.size {
        if runs[i] { not reaches(loaded, i, branch) }
      }
      :untested => every i in 0..runs.size { not reaches(loaded, i, branch) }
    }
  }
}

// The test that's named for a covered branch is over the limit only if all those in the run that
// reach it are.
spec fn name_reliable_tests(
  outcomes: [Outcome],
  loaded: Suite<Row>,
  runs: [Bool],
  limit: FlakeRate,
) -> Bool {
  every branch, outcome in outcomes {
    if outcome is :covered(named) {
      every i in 0..runs.size {
        if runs[i] and reaches(loaded, i, branch) and is_within(loaded, i, limit) {
          is_within(loaded, named, limit)
        }
      }
    }
  }
}

// No test that reaches a skipped branch is quicker than the one that's named. For a covered branch,
// that's among the tests in the run that are on the same side of the limit.
spec fn name_quickest_tests(
  outcomes: [Outcome],
  loaded: Suite<Row>,
  runs: [Bool],
  limit: FlakeRate,
) -> Bool {
  every branch, outcome in outcomes {
    every i in 0..runs.size {
      if reaches(loaded, i, branch) {
        match outcome {
          :covered(named) => if runs[i]
              and is_within(loaded, i, limit) == is_within(loaded, named, limit) {
            micros(loaded, named) <= micros(loaded, i)
          }
          :skipped(named) => micros(loaded, named) <= micros(loaded, i)
          :untested => true
        }
      }
    }
  }
}

spec fn is_within(loaded: Suite<Row>, position: Int, limit: FlakeRate) -> Bool {
  0 <= position < loaded.tests.size and loaded.tests[position].flake.percent <= limit.percent
}

// Returns the outcome of each changed branch. It's worked out from the run alone, so it's true
// however the run was chosen.
fn find_outcomes(
  loaded: Suite<Row>,
  runs: [Bool],
  change_count: Size,
  limit: FlakeRate,
) -> List<Outcome> {
  require runs.size == loaded.tests.size
  claim result.size == change_count
  claim are_true(result, loaded, runs)
  claim name_reliable_tests(result, loaded, runs, limit)
  claim name_quickest_tests(result, loaded, runs, limit)

  runners = best_reaching(
    loaded,
    runs,
    change_count,
    listed => (not listed.is_reliable(limit), listed.time),
  )

  // Only the tests that reach a branch with no runner can be named for one.
  could_add =
    parallel.map(loaded.coverage, row => row.numbers().any(branch => runners[branch] is none))
  quickest = best_reaching(loaded, could_add, change_count, listed => (false, listed.time))
  List.filled_by(change_count, branch => {
    if runners[branch] is some(named) { return Outcome.covered(named) }
    if quickest[branch] is some(named) { return Outcome.skipped(named) }
    Outcome.untested
  })
}

// Whether a test is only a last resort, and then its time.
type Cost = (Bool, Duration)

// Returns, for each branch, the cheapest of the eligible tests that reach it.
fn best_reaching(
  loaded: Suite<Row>,
  eligible: [Bool],
  change_count: Size,
  cost: pure fn(Test) -> Cost,
) -> List<Int?> {
  require eligible.size == loaded.tests.size
  claim result.size == change_count and are_found(result, loaded, eligible, eligible.size)
  claim are_cheapest(result, loaded, eligible, eligible.size, cost)

  var best: List<Int?> = List.filled(change_count, none)
  for i, row in loaded.coverage {
    if not eligible[i] { continue }
    branches = row.numbers()
    for k, branch in branches {
      invariant best.size == change_count and are_found(best, loaded, eligible, i)
      invariant are_cheapest(best, loaded, eligible, i, cost)
      invariant every seen in branches[..k] {
        0 <= seen < best.size
          and best[seen] is some(named)
          and 0 <= named < eligible.size
          and cost(loaded.tests[named]) <= cost(loaded.tests[i])
      }

      if best[branch] is some(rival) and cost(loaded.tests[rival]) <= cost(loaded.tests[i]) {
        continue
      }

      best[branch] = i
    }
  }

  best
}
