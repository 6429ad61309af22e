// Plans the run for a patch. The suite's rows hold only the changed branches, numbered from 0.
import parallel
import ./catalog { FlakeRate, Test }
import ./cover
import ./rows { DenseRow, Row }
import ./suite { Suite }

// What becomes of a changed branch. The numbers are positions in the suite.
pub type Outcome =
  | covered(Int)  // by this test in the run, which is reliable if any such test is
  | skipped(Int)  // for time, and this is the quickest test that reaches it
  | untested

pub data Plan {
  runs: List<Bool>,         // for each test
  outcomes: List<Outcome>,  // for each changed branch
  time: Duration,
  budget: Duration,
}

pub fn plan(loaded: Suite<Row>, change_count: Size, budget: Duration, limit: FlakeRate) -> Plan {
  claim result.runs.size == loaded.tests.size
  claim every i, listed in loaded.tests {
    if listed.is_required { result.runs[i] }
  }

  claim result.outcomes.size == change_count and are_true(result.outcomes, loaded, result.runs)

  runs = choose_run(loaded, budget, limit)
  outcomes = find_outcomes(loaded, runs, change_count, limit)
  Plan { time: time_of(loaded.tests, runs), runs, outcomes, budget }
}

pub fn Plan.is_over_budget(self) -> Bool { @time > @budget }

pub fn Plan.is_complete(self) -> Bool {
  not @is_over_budget() and @outcomes.all(outcome => outcome is :covered(_))
}

// Returns whether each test runs.
fn choose_run(loaded: Suite<Row>, budget: Duration, limit: FlakeRate) -> List<Bool> {
  claim result.size == loaded.tests.size
  claim every i, listed in loaded.tests {
    if listed.is_required { result[i] }
  }

  // Reliable tests go first, and see nothing that an unreliable one covers, even a required one.
  // The unreliable ones then get the branches and the time that are left.
  var runs = loaded.tests.map(listed => listed.is_required)
  add_tests(edit runs, loaded, budget, listed => listed.is_reliable(limit))
  add_tests(edit runs, loaded, budget, _ => true)
  runs
}

// Adds trusted tests to the run, for the branches that no trusted test in it covers yet.
fn add_tests(
  edit runs: [Bool],
  loaded: Suite<Row>,
  budget: Duration,
  is_trusted: fn(Test) -> Bool,
) {
  require runs.size == loaded.tests.size
  claim every i in 0..runs.size {
    if (old runs)[i] { runs[i] }
  }

  var done = DenseRow.new(rows.width_of(loaded.coverage)), candidates = List<Int>()
  for i, listed in loaded.tests {
    if not is_trusted(listed) { continue }
    if runs[i] { done.add_all(loaded.coverage[i]) } else { candidates.push(i) }
  }

  time_left = budget - time_of(loaded.tests, runs)
  for picked in cover.choose(loaded, candidates, done, time_left) { runs[picked] = true }
}

fn time_of(tests: [Test], runs: [Bool]) -> Duration {
  var total = 0s
  for i, listed in tests {
    if runs[i] { total += listed.time }
  }

  total
}

spec fn reaches(loaded: Suite<Row>, position: Int, branch: Int) -> Bool {
  0 <= position < loaded.coverage.size and loaded.coverage[position].numbers().has(branch)
}

spec fn are_true(outcomes: [Outcome], loaded: Suite<Row>, runs: [Bool]) -> Bool {
  runs.size == loaded.coverage.size and every branch, outcome in outcomes {
    match outcome {
      :covered(named) => reaches(loaded, named, branch) and runs[named]
      :skipped(named) => reaches(loaded, named, branch) and every i in 0..runs.size {
        if runs[i] { not reaches(loaded, i, branch) }
      }
      :untested => every i in 0..runs.size { not reaches(loaded, i, branch) }
    }
  }
}

// Returns the outcome of each changed branch. It's worked out from the run alone, so it's true
// however the run was chosen.
fn find_outcomes(
  loaded: Suite<Row>,
  runs: [Bool],
  change_count: Size,
  limit: FlakeRate,
) -> List<Outcome> {
  require runs.size == loaded.tests.size
  claim result.size == change_count
  claim are_true(result, loaded, runs)

  runners = best_reaching(loaded, runs, change_count, (a, b) => {
    (not a.is_reliable(limit), a.time) < (not b.is_reliable(limit), b.time)
  })

  // Only the tests that reach a branch with no runner can be named for one.
  could_add =
    parallel.map(loaded.coverage, row => row.numbers().any(branch => runners[branch] is none))
  quickest = best_reaching(loaded, could_add, change_count, (a, b) => a.time < b.time)
  List.filled_by(change_count, branch => {
    if runners[branch] is some(named) { return Outcome.covered(named) }
    if quickest[branch] is some(named) { return Outcome.skipped(named) }
    Outcome.untested
  })
}

// Each branch has an eligible test that reaches it, unless none before position `end` does.
spec fn are_found(best: [Int?], loaded: Suite<Row>, eligible: [Bool], end: Int) -> Bool {
  eligible.size == loaded.coverage.size and end <= eligible.size and every branch, found in best {
    match found {
      some(named) => reaches(loaded, named, branch) and eligible[named]
      none => every i in 0..end {
        if eligible[i] { not reaches(loaded, i, branch) }
      }
    }
  }
}

// Returns, for each branch, the best of the eligible tests that reach it.
fn best_reaching(
  loaded: Suite<Row>,
  eligible: [Bool],
  change_count: Size,
  is_better: pure fn(Test, Test) -> Bool,
) -> List<Int?> {
  require eligible.size == loaded.tests.size
  claim result.size == change_count and are_found(result, loaded, eligible, eligible.size)

  var best: List<Int?> = List.filled(change_count, none)
  for i, row in loaded.coverage {
    if not eligible[i] { continue }
    branches = row.numbers()
    for k, branch in branches {
      invariant best.size == change_count and are_found(best, loaded, eligible, i)
      invariant every seen in branches[..k] { 0 <= seen < best.size and best[seen] is not none }

      if best[branch] is some(rival) and not is_better(loaded.tests[i], loaded.tests[rival]) {
        continue
      }

      best[branch] = i
    }
  }

  best
}
