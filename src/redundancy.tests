import sim
import ./containment
import ./samples { Branch, Sample, limit }
import ./selection

fn stand_ins_of(loaded: Suite<Row>, budget: Duration) -> List<Int?> {
  coverage = samples.variations_of(loaded.coverage.map(row => row.numbers().map(n => u32(n))))
  find_stand_ins(
    Suite { tests: loaded.tests, coverage },
    containment.subsets_of_each(coverage),
    budget,
    limit,
  )
}

// Returns, for example, "a>b" if a is dropped for b.
fn drops(lines: [Str], budget: Duration = 10m) -> Text {
  loaded = samples.suite_from(lines)
  var found = List<Text>()
  for i, stand_in in stand_ins_of(loaded, budget) {
    if stand_in is some(kept) {
      found.push("{loaded.tests[i].name}>{loaded.tests[kept].name}")
    }
  }

  found.join(" ")
}

test "one of several equal tests stays" {
  expect drops(["a 1s 0% optional x", "b 1s 0% optional x", "c 1s 0% optional x"]) == "b>a c>a"
  expect drops(["slow 2s 0% optional x", "quick 1s 1% optional x"]) == "slow>quick"
  expect drops(["quick 1s 0% optional x", "must 9s 0% required x"]) == "quick>must"
  expect drops(["flaky 1s 2% optional x", "sound 9s 0% optional x"]) == "flaky>sound"
}

test "an unreliable test replaces only one that's at least as flaky" {
  expect drops(["a 1s 1% optional x", "b 1s 1.01% required x y"]) == ""
  expect drops(["a 1s 0% optional x", "b 1s 1% optional x y"]) == "a>b"
  expect drops(["a 1s 5% optional x", "b 1s 50% optional x y"]) == ""
  expect drops(["a 1s 5% optional x", "b 1s 5% optional x y"]) == "a>b"
}

test "a required test stays, and so does one with no branches" {
  expect drops(["a 1s 90% required x", "b 1s 0% required x", "c 1s 0% optional"]) == ""
}

test "two tests with the same coverage both stay if only the flakier is affordable" {
  lines = ["slow 25m 0% optional x", "flaky 2s 5% optional x", "flakier 1s 9% optional x"]
  expect drops(lines) == "flakier>flaky"
  expect drops(lines, 25m) == "flaky>slow flakier>slow"
}

test "if the required tests are over the budget, only they are affordable" {
  lines = [
    "must 9s 0% required w",
    "a 0s 0% optional x",
    "b 5s 0% optional x y",
    "c 0s 0% optional w",
  ]
  expect drops(lines, 9s) == "c>must"
  expect drops(lines, 8s) == "a>b c>must"
}

// This is the rule as README.md words it.
fn can_stand_in(kept: Sample, dropped: Sample, required_seconds: Int, budget: Int) -> Bool {
  not dropped.is_required()
    and not dropped.branches.is_empty()
    and dropped.branches.all(branch => kept.branches.has(branch))
    and (kept.is_reliable() or kept.flakes.percent <= dropped.flakes.percent)
    and (kept.fits(required_seconds, budget) or not dropped.fits(required_seconds, budget))
}

test "each stand-in is the quickest, and nothing more could be dropped" (all: List<Sample>) {
  (required, budget) = (samples.required_seconds(all), sim.one_of(samples.budgets_for(all)))
  stand_ins = stand_ins_of(samples.suite_of(all), budget * 1s)
  staying = List.filled_by(all.size, i => i).filter(i => stand_ins[i] is none)
  for i, sample in all {
    choices =
      staying.filter(other => other != i and can_stand_in(all[other], sample, required, budget))
    if stand_ins[i] is some(kept) {
      expect choices.has(kept) and choices.all(other => all[kept].seconds <= all[other].seconds)
    } else {
      expect choices.is_empty()
    }
  }
}

test "dropping them all loses no branch, and no reliable check of one" (all: List<Sample>) {
  stand_ins = stand_ins_of(samples.suite_of(all), sim.one_of(samples.budgets_for(all)) * 1s)
  left = List.filled_by(all.size, i => i).filter(i => stand_ins[i] is none).map(i => all[i])
  for sample in all {
    for branch in sample.branches {
      reaching = left.filter(other => other.branches.has(branch))
      expect not reaching.is_empty()
      if sample.is_reliable() { expect reaching.any(other => other.is_reliable()) }
    }
  }
}

type Assurance = reliable | unreliable | unchecked

// Says how well the run for a patch to just this branch covers it.
fn assurance(all: [Sample], branch: Branch, budget: Int) -> Assurance {
  coverage =
    all.map(sample => samples.row_of(sample.branches.filter(its => its == branch).map(_ => u32(0))))
  loaded = Suite { tests: samples.tests_of(all), coverage }
  asked = List.filled(loaded.tests.size, false)
  :covered(named) =
    selection.plan(loaded, asked, 1, budget * 1s, limit).outcomes[0] else return :unchecked
  if all[named].is_reliable() { :reliable } else { :unreliable }
}

test "after dropping them all, a run covers any one branch as well as it did" (
  all: List<Sample>,
  branch: Branch,
) {
  for budget in samples.budgets_for(all) {
    stand_ins = stand_ins_of(samples.suite_of(all), budget * 1s)
    left = List.filled_by(all.size, i => i).filter(i => stand_ins[i] is none).map(i => all[i])
    expect assurance(left, branch, budget) == assurance(all, branch, budget)
  }
}
