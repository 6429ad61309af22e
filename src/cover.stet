// Picks tests that cover as many branches as they can within a time, and then as quickly as they
// can.
//
// The best answer is NP-hard to find, so this is greedy: it keeps taking the test that adds the
// most branches per second. That alone can spend time on small tests and leave no room for one that
// does it all, so it also tries starting from each of the widest tests, and keeps the best attempt.
part proofs/cover

import parallel
import ./rows { DenseRow, Row }
import ./suite { Suite }

const extra_starts = 31

const tier_count = 256

// A test, and how many branches it added when they were last counted. That count can only fall.
data Offer { position: Int, gain: Int, time: Duration, flake_percent: F64 }

type Attempt {
  done: DenseRow,  // what was covered before any pick
  budget: Duration,
  candidates: ProofOnly<List<Int>>,
  picks: List<Int> = [],
  covered: DenseRow,
  gain: Int = 0,
  time: Duration = 0s,
  has_passed_over: Bool = false,  // whether an offer has been left out for time
}

pub spec fn reaches(loaded: Suite<Row>, position: Int, branch: Int) -> Bool {
  0 <= position < loaded.coverage.size and loaded.coverage[position].set().has(branch)
}

pub spec fn reach(loaded: Suite<Row>, picks: [Int], branch: Int) -> Bool {
  opaque

  any pick in picks { reaches(loaded, pick, branch) }
}

// Claims add up microseconds, since a sum of Durations is clamped.
pub spec fn micros(loaded: Suite<Row>, position: Int) -> Int {
  claim result >= 0

  if 0 <= position < loaded.tests.size { loaded.tests[position].time.micros() } else { 0 }
}

pub spec fn total_micros(loaded: Suite<Row>, picks: [Int]) -> Int {
  claim result >= 0

  picks.sum(pick => micros(loaded, pick))
}

pub spec fn fit(loaded: Suite<Row>, picks: [Int], budget: Duration) -> Bool {
  picks.all_distinct(pick => pick)
    and (picks.is_empty() or total_micros(loaded, picks) <= budget.micros())
}

// No candidate that would add a branch fits beside the picks.
pub spec fn leave_no_room(
  picks: [Int],
  loaded: Suite<Row>,
  candidates: [Int],
  done: DenseRow,
  budget: Duration,
) -> Bool {
  every other: Int {
    every branch: Int {
      if candidates.has(other) and reaches(loaded, other, branch) {
        done.set().has(branch)
          or reach(loaded, picks, branch)
          or total_micros(loaded, picks) + micros(loaded, other) > budget.micros()
      }
    }
  }
}

// Returns some of `candidates`, which are positions in the suite, to cover what `done` lacks. They
// fit in `budget`, each has a branch that the others don't, and no other that would add one fits.
pub fn choose(
  loaded: Suite<Row>,
  candidates: [Int],
  done: DenseRow,
  budget: Duration,
) -> List<Int> {
  claim fit(loaded, result, budget) and every pick in result { candidates.has(pick) }
  claim leave_no_room(result, loaded, candidates, done, budget)

  offers = offers_of(loaded, candidates, done, budget)
  starts: List<Offer?> = [none] + widest(offers).map(offer => some(offer))
  useful = without_copies(loaded, offers)
  tiers = tiers_of(useful)

  blank = Attempt { done, budget, candidates: proof_only(candidates), covered: done }
  attempts = parallel.map(starts, start => attempt_from(blank, start, loaded, useful, tiers))
  prove every attempt in attempts { attempt.is_full(loaded, useful) }
  best = attempts.min_by(attempt => (-attempt.gain, attempt.time, attempt.picks.size))
    else panic("there's always the attempt with no first test")
  prove best.is_true(loaded) and best.follows(blank) and best.is_full(loaded, useful)
  proof copies_are_past(best, loaded, useful, offers)
  proof nothing_more_fits(best, loaded, offers)
  best.picks
}

fn offers_of(
  loaded: Suite<Row>,
  candidates: [Int],
  done: DenseRow,
  budget: Duration,
) -> List<Offer> {
  claim every offer in result { offer.is_true(loaded, candidates) and offer.time <= budget }
  claim every offer in result { offer.is_counted(loaded, done) }
  claim are_offered(candidates, result, loaded, done, budget)

  parallel
    .map(candidates, position => Offer {
      position,
      gain: done.count_missing(loaded.coverage[position]),
      time: loaded.tests[position].time,
      flake_percent: loaded.tests[position].flake.percent,
    })
    .into_filtered(offer => offer.gain > 0 and offer.time <= budget)
}

fn attempt_from(
  blank: Attempt,
  start: Offer?,
  loaded: Suite<Row>,
  offers: [Offer],
  tiers: [List<u32>],
) -> Attempt {
  proved require blank.is_true(loaded) and blank.picks.is_empty()
  proved require if start is some(offer) {
    offer.is_true(loaded, blank.candidates) and offer.time <= blank.budget
  }

  proved require are_ready(offers, tiers, loaded, blank.candidates)
  claim result.is_true(loaded) and result.follows(blank) and result.is_full(loaded, offers)

  var attempt = blank
  if start is some(offer) { attempt.pick(loaded, offer) }
  attempt.fill(loaded, offers, tiers)

  // The time that pruning frees may make room for more.
  while attempt.prune(loaded) {
    invariant attempt.is_true(loaded) and attempt.follows(blank) and attempt.is_full(loaded, offers)

    if attempt.has_passed_over { attempt.fill(loaded, offers, tiers) }
  }

  attempt
}

fn tiers_of(offers: [Offer]) -> List<List<u32>> {
  claim result.size == tier_count and every i in 0..offers.size { is_in_tiers(result, 0, i) }

  var tiers = List.filled(tier_count, List<u32>())
  for i, offer in offers {
    add_to_tier(edit tiers, tier_of(offer.time, offer.gain), u32(i))
  }

  tiers
}

inline fn add_to_tier(edit tiers: [List<u32>], tier: Size, added: u32) {
  claim every from: Int {
    every i: Int {
      if is_in_tiers(old tiers, from, i) or (i == added and from <= tier) {
        is_in_tiers(tiers, from, i)
      }
    }
  }

  tiers[tier].push(added)
}

// Returns the offers with the most branches, and of those the quickest and then the first.
fn widest(offers: [Offer]) -> List<Offer> {
  claim every offer in result { offer.is_among(offers) }

  var best = List<Offer>()
  for offer in offers {
    var place = best.size
    while place > 0 and (-offer.gain, offer.time) < (-best[place - 1].gain, best[place - 1].time) {
      place -= 1
    }

    if place < extra_starts {
      best.insert(place, offer)
      best.truncate(extra_starts)
    }
  }

  best
}

// Of tests with the same branches, only the best can ever be picked, since it fits if any does.
fn without_copies(loaded: Suite<Row>, offers: [Offer]) -> List<Offer> {
  proved require every a in offers {
    every b in offers {
      a.gain > 0
        and if identical(loaded.coverage.get(a.position), loaded.coverage.get(b.position)) {
          a.gain == b.gain
        }
    }
  }

  claim every offer in result { offer.is_among(offers) }
  claim every offer in offers {
    any other in result { other.stands_for(offer, loaded) }
  }

  hashes = parallel.map(offers, offer => loaded.coverage[offer.position].hash())
  var kept = List<Offer>(), places = Map<u64, Size>()
  for i, offer in offers {
    invariant every other in kept { other.is_among(offers) }
    invariant every earlier in offers[..i] {
      any other in kept { other.stands_for(earlier, loaded) }
    }

    place = places.get_or_insert(hashes[i], kept.size)
    if place == kept.size
        or loaded.coverage[kept[place].position] != loaded.coverage[offer.position] {
      kept.push(offer)
    } else if is_better(offer, kept[place]) {
      kept[place] = offer
    }
  }

  kept
}

// Tiers sort offers roughly, by time per branch, with four tiers to each doubling. An offer is
// better than all those in later tiers.
inline fn tier_of(time: Duration, gain: Int) -> Size {
  cost = time.micros() / gain
  shift = max(cost.bit_width() - 3, 0)
  4 * shift + (cost >> shift)
}

// Compares branches per second without dividing, since a test may take no time.
fn is_better(a: Offer, b: Offer) -> Bool {
  claim if a.gain > 0 and a.gain == b.gain and a.time != b.time { result == (a.time < b.time) }

  a_worth = i128(a.gain) * i128(b.time.micros())
  b_worth = i128(b.gain) * i128(a.time.micros())
  if a_worth != b_worth { return a_worth > b_worth }
  (-a.gain, a.flake_percent, a.position) < (-b.gain, b.flake_percent, b.position)
}

// The offer's gain has to be up to date.
fn Attempt.pick(edit self, loaded: Suite<Row>, offer: Offer) {
  proved require @is_true(loaded)
    and offer.is_true(loaded, @candidates)
    and offer.time <= @budget - @time
  proved require not @picks.has(offer.position)
  claim @is_true(loaded) and @follows(old self)
  claim every position: Int {
    if position == offer.position or (old self).is_past(loaded, position) {
      @is_past(loaded, position)
    }
  }

  @picks.push(offer.position)
  @covered.add_all(loaded.coverage[offer.position])
  @gain += offer.gain
  @time += offer.time
}

// Adds tests until none that would add a branch fits. Since gains only fall, an offer has to be
// counted again only when its tier comes up, and only those that stay in it are sorted exactly.
// `first_tiers` holds each offer's position, in the tier for its first gain.
fn Attempt.fill(edit self, loaded: Suite<Row>, offers: [Offer], first_tiers: [List<u32>]) {
  proved require @is_true(loaded) and are_ready(offers, first_tiers, loaded, @candidates)
  claim @is_true(loaded) and @follows(old self) and @is_full(loaded, offers)

  var tiers = copy first_tiers, queue = Heap.of(List<(Offer, u32)>(), is_ahead)
  for tier in 0..tier_count {
    // Between tiers nothing is queued, so an offer is either settled or waiting in a tier.
    invariant tiers.size == tier_count and queue.items().is_empty()
    invariant every j, other in offers {
      @is_past(loaded, other.position) or is_in_tiers(tiers, tier, j)
    }

    waiting = take_tier(edit tiers, tier)
    for k, i in waiting {
      invariant every j, other in offers {
        @is_past(loaded, other.position)
          or is_in_tiers(tiers, tier + 1, j)
          or is_queued(queue.items(), j)
          or any m in k..waiting.size { waiting[m] == j }
      }

      if waiting.get(k + 4) is some(ahead) { loaded.coverage[offers[ahead].position].prefetch() }
      offer = @recount(loaded, offers[i]) else continue
      later = tier_of(offer.time, offer.gain)
      if later > tier { add_to_tier(edit tiers, later, i) } else { enqueue(edit queue, offer, i) }
    }

    while dequeue(edit queue) is some((counted, i)) {
      invariant tiers.size == tier_count and are_recounts(queue.items(), offers)
      invariant every j, other in offers {
        @is_past(loaded, other.position)
          or is_in_tiers(tiers, tier + 1, j)
          or is_queued(queue.items(), j)
      }

      offer = @recount(loaded, counted) else continue
      later = tier_of(offer.time, offer.gain)
      if offer.gain == counted.gain {
        @pick(loaded, offer)
      } else if later > tier {
        add_to_tier(edit tiers, later, i)
      } else {
        enqueue(edit queue, offer, i)
      }
    }
  }
}

inline fn take_tier(edit tiers: [List<u32>], tier: Size) -> List<u32> {
  claim every i: Int {
    if is_in_tiers(old tiers, tier, i) {
      is_in_tiers(tiers, tier + 1, i) or any member in result { member == i }
    }
  }

  tiers[tier].take()
}

inline fn enqueue(edit queue: Heap<(Offer, u32)>, offer: Offer, added: u32) {
  claim every entry in queue.items() {
    identical(entry, (offer, added)) or any other in (old queue).items() { identical(entry, other) }
  }

  claim every i: Int {
    if i == added or is_queued((old queue).items(), i) { is_queued(queue.items(), i) }
  }

  queue.push((offer, added), is_ahead)
}

inline fn dequeue(edit queue: Heap<(Offer, u32)>) -> (Offer, u32)? {
  claim every entry in queue.items() {
    any other in (old queue).items() { identical(entry, other) }
  }

  claim if result is some(entry) {
    any other in (old queue).items() { identical(entry, other) }
  } else {
    queue.items().is_empty()
  }

  claim every i: Int {
    if is_queued((old queue).items(), i) {
      is_queued(queue.items(), i) or (result is some(entry) and entry.1 == i)
    }
  }

  queue.pop(is_ahead)
}

fn is_ahead(a: (Offer, u32), b: (Offer, u32)) -> Bool { is_better(a.0, b.0) }

// Returns the offer with its gain up to date, unless it no longer fits or adds a branch.
inline fn Attempt.recount(edit self, loaded: Suite<Row>, offer: Offer) -> Offer? {
  proved require @is_true(loaded) and offer.is_true(loaded, @candidates)
  claim @is_true(loaded) and @follows(old self)
  claim every position: Int {
    if (old self).is_past(loaded, position) { @is_past(loaded, position) }
  }

  claim if result is none { @is_past(loaded, offer.position) }
  claim if result is some(fresh) {
    fresh.position == offer.position
      and fresh.time == offer.time
      and offer.time <= @budget - @time
      and not @picks.has(offer.position)
  }

  if offer.time > @budget - @time {
    @has_passed_over = true
    return none
  }

  gain = @covered.count_missing(loaded.coverage[offer.position])
  if gain > 0 { Offer { ..offer, gain } } else { none }
}

// Removes picks that the others cover, from the slowest down, and returns true if there were any.
fn Attempt.prune(edit self, loaded: Suite<Row>) -> Bool {
  proved require @is_true(loaded)
  claim @is_true(loaded) and @follows(old self)
  claim identical(@covered, old @covered) and (result or @time == old @time)
  claim @has_passed_over == old @has_passed_over

  by_time = @picks.sorted_by(position => loaded.tests[position].time)
  proof reordering(loaded, @picks, by_time)
  own_branches = new_branches(loaded, @done, by_time)
  var slower = copy @done
  @picks.clear()
  for k, position in reverse by_time {
    invariant is_union(slower, @done, loaded, @picks)
    invariant is_union(@covered, slower, loaded, by_time[..k])
    invariant @time.micros() == total_micros(loaded, by_time[..k]) + total_micros(loaded, @picks)
    invariant @picks.all_distinct(pick => pick)
      and every pick in @picks { not by_time[..k].has(pick) }
    invariant @time <= old @time and @picks.size + k <= by_time.size
    invariant @time == old @time or @picks.size + k < by_time.size

    proof one_further(loaded, by_time, k)
    if slower.has_all(own_branches[k]) {
      @time -= loaded.tests[position].time
    } else {
      proof one_more(loaded, @picks, position)
      slower.add_all(loaded.coverage[position])
      @picks.push(position)
    }
  }

  @picks.size < by_time.size
}

// Returns, for each pick, the branches that neither `done` nor an earlier one has.
fn new_branches(loaded: Suite<Row>, done: DenseRow, picks: [Int]) -> List<Row> {
  claim result.size == picks.size and are_own_branches(result, loaded, done, picks)

  var earlier = copy done, own = List<Row>()
  for k, position in picks {
    invariant own.size == k and are_own_branches(own, loaded, done, picks)
    invariant is_union(earlier, done, loaded, picks[..k])

    proof one_further(loaded, picks, k)
    own.push(earlier.missing(loaded.coverage[position]))
    earlier.add_all(loaded.coverage[position])
  }

  own
}
