// What each stage of planning a run has achieved.
part of selection

proof fn one_more_runs(tests: [Test], runs: [Bool], added: Int) {
  require 0 <= added < runs.size, not runs[added]
  claim run_micros(tests, runs.with_item_at(added, true))
    == run_micros(tests, runs) + if added < tests.size { tests[added].time.micros() } else { 0 }

  if tests.size > 0 { one_more_runs(tests[..tests.size - 1], runs, added) }
}

proof fn more_take_longer(tests: [Test], fewer: [Bool], more: [Bool]) {
  require fewer.size == more.size,
    every i in 0..fewer.size {
      if fewer[i] { more[i] }
    }

  claim run_micros(tests, fewer) <= run_micros(tests, more)

  if tests.size > 0 { more_take_longer(tests[..tests.size - 1], fewer, more) }
}

spec fn is_checked(
  branch: Int,
  runs: [Bool],
  loaded: Suite<Row>,
  is_trusted: fn(Test) -> Bool,
) -> Bool {
  opaque

  any i, listed in loaded.tests {
    runs.get(i) == true and is_trusted(listed) and reaches(loaded, i, branch)
  }
}

// A trusted test doesn't fit if it reaches a branch that no trusted test in the run does.
spec fn is_full(
  runs: [Bool],
  loaded: Suite<Row>,
  budget: Duration,
  is_trusted: fn(Test) -> Bool,
) -> Bool {
  runs.size == loaded.tests.size and every i, listed in loaded.tests {
    every branch: Int {
      if is_trusted(listed) and reaches(loaded, i, branch) {
        run_micros(loaded.tests, runs) + listed.time.micros() > budget.micros()
          or is_checked(branch, runs, loaded, is_trusted)
      }
    }
  }
}

// Each branch has an eligible test that reaches it, unless none before position `end` does.
spec fn are_found(best: [Int?], loaded: Suite<Row>, eligible: [Bool], end: Int) -> Bool {
  eligible.size == loaded.coverage.size and end <= eligible.size and every branch, found in best {
    match found {
      some(named) => reaches(loaded, named, branch) and eligible[named]
      none => every i in 0..end {
        if eligible[i] { not reaches(loaded, i, branch) }
      }
    }
  }
}

// No eligible test before position `end` reaches a branch at less cost than the one found for it.
spec fn are_cheapest(
  best: [Int?],
  loaded: Suite<Row>,
  eligible: [Bool],
  end: Int,
  cost: fn(Test) -> Cost,
) -> Bool {
  eligible.size == loaded.tests.size and end <= eligible.size and every branch, found in best {
    if found is some(named) {
      0 <= named < eligible.size and every i in 0..end {
        if eligible[i] and reaches(loaded, i, branch) {
          cost(loaded.tests[named]) <= cost(loaded.tests[i])
        }
      }
    }
  }
}
