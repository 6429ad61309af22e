// Finds tests that can all be dropped together, and the test that stays in place of each.
import ./catalog { FlakeRate, RunningTime, Test }
import ./containment
import ./rows { Row }
import ./suite { Suite }
import ./variations { Variation }

// All reliable tests count as equally trustworthy. Beyond the limit, flakier is worse.
fn distrust(judged: Test, limit: FlakeRate) -> F64 {
  if judged.is_reliable(limit) { limit.percent } else { judged.flake.percent }
}

// What the required tests leave of the budget. It's negative if they're over it.
fn spare_time(tests: [Test], budget: RunningTime) -> Duration {
  proved require suite.can_be_timed(tests)
  claim result.micros() == budget.micros() - required_micros(tests)

  var spare: Duration = budget
  for listed in tests {
    if listed.is_required { spare -= listed.time }
  }

  spare
}

fn is_affordable(judged: Test, spare: Duration) -> Bool {
  judged.is_required or judged.time <= spare
}

// Says whether `kept` may replace `dropped`, given that it has all of its branches.
fn may_replace(kept: Test, dropped: Test, spare: Duration, limit: FlakeRate) -> Bool {
  not dropped.is_required
    and distrust(kept, limit) <= distrust(dropped, limit)
    and (is_affordable(kept, spare) or not is_affordable(dropped, spare))
}

// Puts each test after all those that should be kept in its place. Among tests with the same
// coverage and trust, a required one has to stay anyway, and otherwise the quickest does. That
// also puts the affordable ones first, whatever the budget is.
fn keeping_order(loaded: Suite<Variation>, limit: FlakeRate) -> List<Int> {
  List.filled_by(loaded.tests.size, i => i).sorted_by(i => {
    ranked = loaded.tests[i]
    size = loaded.coverage[i].size
    (-size, distrust(ranked, limit), not ranked.is_required, ranked.time, ranked.flake.percent)
  })
}

// Every stand-in that has been chosen so far is certain to stay, and may do its job.
spec fn are_sound(
  stand_ins: [Int?],
  stays: [Bool],
  tests: [Test],
  subsets: [Row],
  spare: Duration,
  limit: FlakeRate,
) -> Bool {
  stand_ins.size == tests.size
    and stays.size == tests.size
    and subsets.size == tests.size
    and every dropped, stand_in in stand_ins {
      if stand_in is some(kept) {
        0 <= kept < tests.size
          and stays[kept]
          and not stays[dropped]
          and subsets[kept].set().has(dropped)
          and may_replace(tests[kept], tests[dropped], spare, limit)
      }
    }
}

// What it means to be affordable. Required tests all stay, so dropping others doesn't change it.
spec fn can_run(judged: Test, tests: [Test], budget: Duration) -> Bool {
  judged.is_required or judged.time.micros() + required_micros(tests) <= budget.micros()
}

spec fn required_micros(tests: [Test]) -> Int {
  tests.sum(listed => if listed.is_required { listed.time.micros() } else { 0 })
}

// Returns none for a test that stays, and for any other, the quickest test that stays and may
// replace it. `subsets[i]` holds the tests that test i contains.
pub fn find_stand_ins(
  loaded: Suite<Variation>,
  subsets: [Row],
  budget: RunningTime,
  limit: FlakeRate,
) -> List<Int?> {
  require subsets.size == loaded.tests.size
  proved require containment.is_map_of(loaded.coverage, subsets)
  claim result.size == loaded.tests.size

  // Dropping them all loses no branch, and no branch loses its last reliable test.
  claim every i, row in loaded.coverage {
    every branch: Int {
      if row.set().has(branch) {
        any kept, other in loaded.tests {
          result[kept] is none
            and loaded.coverage[kept].set().has(branch)
            and (other.flake.percent <= limit.percent
              or loaded.tests[i].flake.percent > limit.percent)
        }
      }
    }
  }

  // No branch loses its last affordable test, or its last that's both affordable and reliable.
  claim every i, row in loaded.coverage {
    every branch: Int {
      if row.set().has(branch) and can_run(loaded.tests[i], loaded.tests, budget) {
        any kept, other in loaded.tests {
          result[kept] is none
            and loaded.coverage[kept].set().has(branch)
            and can_run(other, loaded.tests, budget)
            and (other.flake.percent <= limit.percent
              or loaded.tests[i].flake.percent > limit.percent)
        }
      }
    }
  }

  // A dropped test is contained in one that stays.
  claim every dropped, stand_in in result {
    if stand_in is some(kept) {
      0 <= kept < result.size and result[kept] is none and subsets[kept].set().has(dropped)
    }
  }

  // A required test stays, and so does one with no branches.
  claim every i, listed in loaded.tests {
    if listed.is_required or loaded.coverage[i].set().is_empty() { result[i] is none }
  }

  // An affordable test is dropped only for another.
  claim every dropped, stand_in in result {
    if stand_in is some(kept) and can_run(loaded.tests[dropped], loaded.tests, budget) {
      can_run(loaded.tests[kept], loaded.tests, budget)
    }
  }

  // A test is never dropped for one that's both over the limit and flakier than it.
  claim every dropped, stand_in in result {
    if stand_in is some(kept) {
      loaded.tests[kept].flake.percent <= limit.percent
        or loaded.tests[kept].flake.percent <= loaded.tests[dropped].flake.percent
    }
  }

  tests = loaded.tests
  spare = spare_time(tests, budget)
  var stand_ins: List<Int?> = List.filled(tests.size, none), stays = List.filled(tests.size, false)
  for outer in keeping_order(loaded, limit) {
    invariant are_sound(stand_ins, stays, tests, subsets, spare, limit)

    if stand_ins[outer] is not none { continue }
    stays[outer] = true
    for inner in subsets[outer].numbers() {
      // A test with no branches may only have failed to record them.
      if stays[inner] or loaded.coverage[inner].size == 0 { continue }
      if not may_replace(tests[outer], tests[inner], spare, limit) { continue }
      if stand_ins[inner] is some(best) and tests[best].time <= tests[outer].time { continue }
      stand_ins[inner] = outer
    }
  }

  stand_ins
}
