import random
import ./samples { Sample }

fn choose_among_all(loaded: Suite<Row>, budget: Duration) -> List<Int> {
  everyone = List.filled_by(loaded.tests.size, i => i)
  choose(loaded, everyone, DenseRow.new(rows.width_of(loaded.coverage)), budget)
}

fn chosen(lines: [Str], budget: Duration = 10m) -> Text {
  loaded = samples.suite_from(lines)
  choose_among_all(loaded, budget).sorted().map(i => loaded.tests[i].name).join(" ")
}

test "two quick tests beat a slow one that contains them, and the reverse" {
  expect chosen(["all 9s 0% optional x y", "a 1s 0% optional x", "b 1s 0% optional y"]) == "a b"
  expect chosen(["all 9s 0% optional x y", "a 4s 0% optional x", "b 6s 0% optional y"]) == "all"
}

test "a cheap test doesn't crowd out one that covers everything" {
  expect chosen(["cheap 1s 0% optional x", "all 10s 0% optional x y z"], 10s) == "all"
}

test "a test may use the budget exactly, or take no time" {
  expect chosen(["a 5s 0% optional x", "b 0s 0% optional y"], 5s) == "a b"
  expect chosen(["a 5s 0% optional x", "b 0s 0% optional y"], 4999ms) == "b"
  expect chosen(["a 5s 0% optional x", "b 0s 0% optional y"], 0s) == "b"
}

test "a tie goes to the test that flakes less, and then to the first" {
  expect chosen(["a 1s 1% optional x", "b 1s 0% optional x", "c 1s 0% optional x"]) == "b"
}

test "the picks fit, none is spare, and nothing useful was left out" (
  all: List<Sample>,
  budget: samples.Budget,
) {
  picks = choose_among_all(samples.suite_of(all), budget * 1s)
  left = budget - picks.sum(i => all[i].seconds)
  expect left >= 0

  for i, sample in all {
    others = picks.filter(other => other != i).flat_map(other => all[other].branches)
    adds_a_branch = sample.branches.any(branch => not others.has(branch))
    if picks.has(i) {
      expect adds_a_branch and picks.count(pick => pick == i) == 1
    } else if adds_a_branch {
      expect sample.seconds > left
    }

    // No single test would have done better.
    if sample.seconds <= budget {
      expect Set.of(sample.branches).size <= Set.of(picks.flat_map(k => all[k].branches)).size
    }
  }
}

// This is the search with no tiers and no shortcuts: every test is counted afresh for each pick.
fn plain_fill(edit attempt: Attempt, loaded: Suite<Row>, offers: [Offer], budget: Duration) {
  loop {
    var best: Offer? = none
    for offer in offers {
      fresh = Offer {
        ..offer,
        gain: attempt.covered.count_missing(loaded.coverage[offer.position]),
      }

      if fresh.gain == 0 or fresh.time > budget - attempt.time { continue }
      if best is some(rival) and not is_better(fresh, rival) { continue }
      best = fresh
    }

    attempt.pick(loaded, best else return)
  }
}

fn plain_choose(loaded: Suite<Row>, budget: Duration) -> List<Int> {
  done = DenseRow.new(rows.width_of(loaded.coverage))
  offers = List
    .filled_by(loaded.tests.size, position => Offer {
      position,
      gain: loaded.coverage[position].size,
      time: loaded.tests[position].time,
      flake_percent: loaded.tests[position].flake.percent,
    })
    .filter(offer => offer.gain > 0 and offer.time <= budget)
  firsts = offers.sorted_by(offer => (-offer.gain, offer.time)).first_items(extra_starts)
  starts: List<Offer?> = [none] + firsts.map(offer => some(offer))
  blank = Attempt {
    done,
    budget,
    candidates: proof_only(range_list(0, loaded.tests.size)),
    covered: done,
  }

  attempts = starts.map(start => {
    var attempt = blank
    if start is some(offer) { attempt.pick(loaded, offer) }
    plain_fill(edit attempt, loaded, offers, budget)
    while attempt.prune(loaded) { plain_fill(edit attempt, loaded, offers, budget) }
    attempt
  })

  attempts.min_by(attempt => (-attempt.gain, attempt.time, attempt.picks.size))?.picks else []
}

test "picks what the plain search does" (all: List<Sample>, budget: samples.Budget) {
  loaded = samples.suite_of(all)
  expect choose_among_all(loaded, budget * 1s) == plain_choose(loaded, budget * 1s)
}

test "picks what the plain search does among many tests, with close times and copies" {
  var rng = random.new(each(1, 2))
  unit = each(1us, 1ms, 1000h)
  lines = List.filled_by(60, i => {
    var own = random.new(rng.below(40))
    branches = List.filled_by(1 + own.below(12), _ => "b{own.below(90)}").join(" ")
    "t{i} {(unit * rng.below(60)).micros()}us {rng.below(2)}% optional {branches}"
  })

  loaded = samples.suite_from(lines.map(line => line[..]))
  budget = unit * each(100, 400, 5000)
  expect choose_among_all(loaded, budget) == plain_choose(loaded, budget)
}

test "an offer in an earlier tier is better" (times: (u32, u32), gains: (u8, u8), scale: u8) {
  unit = 1us * (1 << Int(scale % 27))
  a = Offer { position: 1, gain: Int(gains.0) + 1, time: unit * Int(times.0), flake_percent: 0.0 }
  b = Offer { position: 0, gain: Int(gains.1) + 1, time: unit * Int(times.1), flake_percent: 0.0 }
  expect tier_of(a.time, a.gain) < tier_count
  if tier_of(a.time, a.gain) < tier_of(b.time, b.gain) { expect is_better(a, b) }
}
