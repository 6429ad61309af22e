// What stays true of an attempt as the search goes on.
part of cover

// The picks are different tests, and the attempt's time and branches are theirs.
spec fn Attempt.is_true(self, loaded: Suite<Row>) -> Bool {
  @time.micros() == total_micros(loaded, @picks)
    and fit(loaded, @picks, @budget)
    and is_union(@covered, @done, loaded, @picks)
}

spec fn is_union(covered: DenseRow, done: DenseRow, loaded: Suite<Row>, picks: [Int]) -> Bool {
  every n: Int {
    covered.set().has(n) == (done.set().has(n) or reach(loaded, picks, n))
  }
}

spec fn Offer.is_true(self, loaded: Suite<Row>) -> Bool {
  0 <= @position < loaded.tests.size and @time == loaded.tests[@position].time
}

proof fn one_more(loaded: Suite<Row>, picks: [Int], pick: Int) {
  claim total_micros(loaded, picks + [pick]) == total_micros(loaded, picks) + micros(loaded, pick)
  claim every n: Int {
    reach(loaded, picks + [pick], n) == (reach(loaded, picks, n) or reaches(loaded, pick, n))
  }
}

spec fn Offer.is_among(self, offers: [Offer]) -> Bool {
  any other in offers { identical(self, other) }
}

spec fn Attempt.follows(self, earlier: Attempt) -> Bool {
  identical(@done, earlier.done) and @budget == earlier.budget
}

// Each pick's row in `own` has all of its branches that neither `done` nor an earlier pick does.
spec fn are_own_branches(own: [Row], loaded: Suite<Row>, done: DenseRow, picks: [Int]) -> Bool {
  own.size <= picks.size and every k, row in own {
    every n: Int {
      if reaches(loaded, picks[k], n) {
        row.set().has(n) or done.set().has(n) or reach(loaded, picks[..k], n)
      }
    }
  }
}

proof fn one_further(loaded: Suite<Row>, picks: [Int], k: Int) {
  require 0 <= k < picks.size
  claim total_micros(loaded, picks[..k + 1])
    == total_micros(loaded, picks[..k]) + micros(loaded, picks[k])
  claim every n: Int {
    reach(loaded, picks[..k + 1], n)
      == (reach(loaded, picks[..k], n) or reaches(loaded, picks[k], n))
  }

  prove picks[..k + 1] == picks[..k] + [picks[k]]

  one_more(loaded, picks[..k], picks[k])
}

proof fn reordering(loaded: Suite<Row>, before: [Int], after: [Int]) {
  require is_permutation(before, after), before.all_distinct(pick => pick)
  claim after.all_distinct(pick => pick)
    and total_micros(loaded, after) == total_micros(loaded, before)
  claim every n: Int { reach(loaded, after, n) == reach(loaded, before, n) }
}
