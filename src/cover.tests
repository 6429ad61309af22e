import ./samples { Sample }

fn choose_among_all(loaded: Suite<Row>, budget: Duration) -> List<Int> {
  everyone = List.filled_by(loaded.tests.size, i => i)
  choose(loaded, everyone, DenseRow.new(rows.width_of(loaded.coverage)), budget)
}

fn chosen(lines: [Str], budget: Duration = 10m) -> Text {
  loaded = samples.suite_from(lines)
  choose_among_all(loaded, budget).sorted().map(i => loaded.tests[i].name).join(" ")
}

test "two quick tests beat a slow one that contains them, and the reverse" {
  expect chosen(["all 9s 0% optional x y", "a 1s 0% optional x", "b 1s 0% optional y"]) == "a b"
  expect chosen(["all 9s 0% optional x y", "a 4s 0% optional x", "b 6s 0% optional y"]) == "all"
}

test "a cheap test doesn't crowd out one that covers everything" {
  expect chosen(["cheap 1s 0% optional x", "all 10s 0% optional x y z"], 10s) == "all"
}

test "a test may use the budget exactly, or take no time" {
  expect chosen(["a 5s 0% optional x", "b 0s 0% optional y"], 5s) == "a b"
  expect chosen(["a 5s 0% optional x", "b 0s 0% optional y"], 4999ms) == "b"
  expect chosen(["a 5s 0% optional x", "b 0s 0% optional y"], 0s) == "b"
}

test "a tie goes to the test that flakes less, and then to the first" {
  expect chosen(["a 1s 1% optional x", "b 1s 0% optional x", "c 1s 0% optional x"]) == "b"
}

test "the picks fit, none is spare, and nothing useful was left out" (
  all: List<Sample>,
  budget: samples.Budget,
) {
  picks = choose_among_all(samples.suite_of(all), budget * 1s)
  left = budget - picks.sum(i => all[i].seconds)
  expect left >= 0

  for i, sample in all {
    others = picks.filter(other => other != i).flat_map(other => all[other].branches)
    adds_a_branch = sample.branches.any(branch => not others.has(branch))
    if picks.has(i) {
      expect adds_a_branch and picks.count(pick => pick == i) == 1
    } else if adds_a_branch {
      expect sample.seconds > left
    }

    // No single test would have done better.
    if sample.seconds <= budget {
      expect Set.of(sample.branches).size <= Set.of(picks.flat_map(k => all[k].branches)).size
    }
  }
}
