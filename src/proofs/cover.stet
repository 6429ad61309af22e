// What stays true of an attempt as the search goes on.
part of cover

// The picks are different tests, and the attempt's time and branches are theirs.
spec fn Attempt.is_true(self, loaded: Suite<Row>) -> Bool {
  @time.micros() == total_micros(loaded, @picks)
    and (every pick in @picks { @candidates.has(pick) })
    and fit(loaded, @picks, @budget)
    and is_union(@covered, @done, loaded, @picks)
}

spec fn is_union(covered: DenseRow, done: DenseRow, loaded: Suite<Row>, picks: [Int]) -> Bool {
  every n: Int {
    covered.set().has(n) == (done.set().has(n) or reach(loaded, picks, n))
  }
}

spec fn Offer.is_true(self, loaded: Suite<Row>, candidates: [Int]) -> Bool {
  candidates.has(@position)
    and 0 <= @position < loaded.tests.size
    and @time == loaded.tests[@position].time
}

proof fn one_more(loaded: Suite<Row>, picks: [Int], pick: Int) {
  claim total_micros(loaded, picks + [pick]) == total_micros(loaded, picks) + micros(loaded, pick)
  claim every n: Int {
    reach(loaded, picks + [pick], n) == (reach(loaded, picks, n) or reaches(loaded, pick, n))
  }
}

spec fn Offer.is_among(self, offers: [Offer]) -> Bool {
  any other in offers { identical(self, other) }
}

spec fn Attempt.follows(self, earlier: Attempt) -> Bool {
  identical(@done, earlier.done) and @budget == earlier.budget and @candidates == earlier.candidates
}

// Each pick's row in `own` has all of its branches that neither `done` nor an earlier pick does.
spec fn are_own_branches(own: [Row], loaded: Suite<Row>, done: DenseRow, picks: [Int]) -> Bool {
  own.size <= picks.size and every k, row in own {
    every n: Int {
      if reaches(loaded, picks[k], n) {
        row.set().has(n) or done.set().has(n) or reach(loaded, picks[..k], n)
      }
    }
  }
}

proof fn one_further(loaded: Suite<Row>, picks: [Int], k: Int) {
  require 0 <= k < picks.size
  claim total_micros(loaded, picks[..k + 1])
    == total_micros(loaded, picks[..k]) + micros(loaded, picks[k])
  claim every n: Int {
    reach(loaded, picks[..k + 1], n)
      == (reach(loaded, picks[..k], n) or reaches(loaded, picks[k], n))
  }
}

proof fn reordering(loaded: Suite<Row>, before: [Int], after: [Int]) {
  require is_permutation(before, after), before.all_distinct(pick => pick)
  claim after.all_distinct(pick => pick)
    and total_micros(loaded, after) == total_micros(loaded, before)
  claim every n: Int { reach(loaded, after, n) == reach(loaded, before, n) }
}

// The test would add no branch, or else it doesn't fit, and the attempt has noted that.
spec fn Attempt.is_past(self, loaded: Suite<Row>, position: Int) -> Bool {
  opaque

  (every n: Int {
    if reaches(loaded, position, n) { @covered.set().has(n) }
  }) or (@has_passed_over and @time.micros() + micros(loaded, position) > @budget.micros())
}

spec fn Attempt.is_full(self, loaded: Suite<Row>, offers: [Offer]) -> Bool {
  opaque

  every offer in offers { @is_past(loaded, offer.position) }
}

spec fn is_in_tiers(tiers: [List<u32>], from: Int, i: Int) -> Bool {
  opaque

  any tier, members in tiers {
    tier >= from and any member in members { member == i }
  }
}

spec fn is_queued(queue: [(Offer, u32)], i: Int) -> Bool {
  opaque

  any entry in queue { entry.1 == i }
}

// Each entry is a recount of the offer that it points to.
spec fn are_recounts(queue: [(Offer, u32)], offers: [Offer]) -> Bool {
  every entry in queue {
    offers.get(entry.1) is some(offer)
      and entry.0.position == offer.position
      and entry.0.time == offer.time
  }
}

// This offer has the other one's branches, and fits if that does.
spec fn Offer.stands_for(self, other: Offer, loaded: Suite<Row>) -> Bool {
  @time <= other.time
    and identical(loaded.coverage.get(@position), loaded.coverage.get(other.position))
}

spec fn Offer.is_counted(self, loaded: Suite<Row>, done: DenseRow) -> Bool {
  loaded.coverage.get(@position) is some(row)
    and @gain > 0
    and @gain == row.set().difference(done.set()).size()
}

spec fn are_ready(
  offers: [Offer],
  tiers: [List<u32>],
  loaded: Suite<Row>,
  candidates: [Int],
) -> Bool {
  tiers.size == tier_count and every i, offer in offers {
    offer.is_true(loaded, candidates) and is_in_tiers(tiers, 0, i)
  }
}

// Each candidate has an offer, unless it adds no branch or is too slow by itself.
spec fn are_offered(
  candidates: [Int],
  offers: [Offer],
  loaded: Suite<Row>,
  done: DenseRow,
  budget: Duration,
) -> Bool {
  every position in candidates {
    loaded.coverage.get(position) is some(row)
      and (done.set().has_all(row.set())
        or micros(loaded, position) > budget.micros()
        or any offer in offers { offer.position == position })
  }
}

proof fn copies_are_past(attempt: Attempt, loaded: Suite<Row>, useful: [Offer], offers: [Offer]) {
  require attempt.is_full(loaded, useful)
  require every offer in offers {
    offer.is_true(loaded, attempt.candidates) and any other in useful {
      other.is_true(loaded, attempt.candidates) and other.stands_for(offer, loaded)
    }
  }

  claim attempt.is_full(loaded, offers)
}

proof fn nothing_more_fits(attempt: Attempt, loaded: Suite<Row>, offers: [Offer]) {
  require attempt.is_true(loaded), attempt.is_full(loaded, offers)
  require are_offered(attempt.candidates, offers, loaded, attempt.done, attempt.budget)
  claim leave_no_room(attempt.picks, loaded, attempt.candidates, attempt.done, attempt.budget)
}
