// Picks tests that cover as many branches as they can within a time, and then as quickly as they
// can.
//
// The best answer is NP-hard to find, so this is greedy: it keeps taking the test that adds the
// most branches per second. That alone can spend time on small tests and leave no room for one that
// does it all, so it also tries starting from each of the widest tests, and keeps the best attempt.
import parallel
import ./rows { DenseRow, Row }
import ./suite { Suite }

const extra_starts = 31

const tier_count = 256

// A test, and how many branches it added when they were last counted. That count can only fall.
data Offer { position: Int, gain: Int, time: Duration, flake_percent: F64 }

type Attempt {
  picks: List<Int> = [],
  covered: DenseRow,
  gain: Int = 0,
  time: Duration = 0s,
  has_passed_over: Bool = false,  // whether an offer has been left out for time
}

// Returns some of `candidates`, which are positions in the suite, to cover what `done` lacks. They
// fit in `budget`, each has a branch that the others don't, and no other that would add one fits.
pub fn choose(
  loaded: Suite<Row>,
  candidates: [Int],
  done: DenseRow,
  budget: Duration,
) -> List<Int> {
  offers = parallel
    .map(candidates, position => Offer {
      position,
      gain: done.count_missing(loaded.coverage[position]),
      time: loaded.tests[position].time,
      flake_percent: loaded.tests[position].flake.percent,
    })
    .into_filtered(offer => offer.gain > 0 and offer.time <= budget)
  starts: List<Offer?> = [none] + widest(offers).map(offer => some(offer))
  useful = without_copies(loaded, offers)
  var tiers = List.filled(tier_count, List<u32>())
  for i, offer in useful { tiers[tier_of(offer.time, offer.gain)].push(u32(i)) }

  attempts = parallel.map(starts, start => {
    var attempt = Attempt { covered: done }
    if start is some(offer) { attempt.pick(loaded, offer) }
    attempt.fill(loaded, useful, tiers, budget)

    // The time that pruning frees may make room for more.
    while attempt.prune(loaded, done) {
      if attempt.has_passed_over { attempt.fill(loaded, useful, tiers, budget) }
    }

    attempt
  })

  best = attempts.min_by(attempt => (-attempt.gain, attempt.time, attempt.picks.size))
    else panic("there's always the attempt with no first test")
  best.picks
}

// Returns the offers with the most branches, and of those the quickest and then the first.
fn widest(offers: [Offer]) -> List<Offer> {
  var best = List<Offer>()
  for offer in offers {
    var place = best.size
    while place > 0 and (-offer.gain, offer.time) < (-best[place - 1].gain, best[place - 1].time) {
      place -= 1
    }

    if place < extra_starts {
      best.insert(place, offer)
      best.truncate(extra_starts)
    }
  }

  best
}

// Of tests with the same branches, only the best can ever be picked, since it fits if any does.
fn without_copies(loaded: Suite<Row>, offers: [Offer]) -> List<Offer> {
  hashes = parallel.map(offers, offer => loaded.coverage[offer.position].hash())
  var kept = List<Offer>(), places = Map<u64, Size>()
  for i, offer in offers {
    place = places.get_or_insert(hashes[i], kept.size)
    if place == kept.size
        or loaded.coverage[kept[place].position] != loaded.coverage[offer.position] {
      kept.push(offer)
    } else if is_better(offer, kept[place]) {
      kept[place] = offer
    }
  }

  kept
}

// Tiers sort offers roughly, by time per branch, with four tiers to each doubling. An offer is
// better than all those in later tiers.
inline fn tier_of(time: Duration, gain: Int) -> Size {
  cost = time.micros() / gain
  shift = max(cost.bit_width() - 3, 0)
  4 * shift + (cost >> shift)
}

// Compares branches per second without dividing, since a test may take no time.
fn is_better(a: Offer, b: Offer) -> Bool {
  a_worth = i128(a.gain) * i128(b.time.micros())
  b_worth = i128(b.gain) * i128(a.time.micros())
  if a_worth != b_worth { return a_worth > b_worth }
  (-a.gain, a.flake_percent, a.position) < (-b.gain, b.flake_percent, b.position)
}

// The offer's gain has to be up to date.
fn Attempt.pick(edit self, loaded: Suite<Row>, offer: Offer) {
  @picks.push(offer.position)
  @covered.add_all(loaded.coverage[offer.position])
  @gain += offer.gain
  @time += offer.time
}

// Adds tests until none that would add a branch fits. Since gains only fall, an offer has to be
// counted again only when its tier comes up, and only those that stay in it are sorted exactly.
// `first_tiers` holds each offer's position, in the tier for its first gain.
fn Attempt.fill(
  edit self,
  loaded: Suite<Row>,
  offers: [Offer],
  first_tiers: [List<u32>],
  budget: Duration,
) {
  var tiers = copy first_tiers, queue = Heap.of(List<(Offer, u32)>(), is_ahead)
  for tier in 0..tier_count {
    waiting = tiers[tier].take()
    for k, i in waiting {
      if waiting.get(k + 4) is some(ahead) { loaded.coverage[offers[ahead].position].prefetch() }
      offer = @recount(loaded, offers[i], budget) else continue
      later = tier_of(offer.time, offer.gain)
      if later > tier { tiers[later].push(i) } else { queue.push((offer, i), is_ahead) }
    }

    while queue.pop(is_ahead) is some((counted, i)) {
      offer = @recount(loaded, counted, budget) else continue
      later = tier_of(offer.time, offer.gain)
      if offer.gain == counted.gain {
        @pick(loaded, offer)
      } else if later > tier {
        tiers[later].push(i)
      } else {
        queue.push((offer, i), is_ahead)
      }
    }
  }
}

fn is_ahead(a: (Offer, u32), b: (Offer, u32)) -> Bool { is_better(a.0, b.0) }

// Returns the offer with its gain up to date, unless it no longer fits or adds a branch.
inline fn Attempt.recount(edit self, loaded: Suite<Row>, offer: Offer, budget: Duration) -> Offer? {
  if offer.time > budget - @time {
    @has_passed_over = true
    return none
  }

  gain = @covered.count_missing(loaded.coverage[offer.position])
  if gain > 0 { Offer { ..offer, gain } } else { none }
}

// Removes picks that the others cover, from the slowest down, and returns true if there were any.
fn Attempt.prune(edit self, loaded: Suite<Row>, done: DenseRow) -> Bool {
  by_time = @picks.sorted_by(position => loaded.tests[position].time)

  // For each pick, these are the branches that no quicker one has.
  var quicker = done
  own_branches = by_time.map(position => {
    own = quicker.missing(loaded.coverage[position])
    quicker.add_all(loaded.coverage[position])
    own
  })

  var slower = done
  @picks.clear()
  for k, position in reverse by_time {
    if slower.has_all(own_branches[k]) {
      @time -= loaded.tests[position].time
    } else {
      slower.add_all(loaded.coverage[position])
      @picks.push(position)
    }
  }

  @picks.size < by_time.size
}
