// Picks tests that cover as many branches as they can within a time, and then as quickly as they
// can.
//
// The best answer is NP-hard to find, so this is greedy: it keeps taking the test that adds the
// most branches per second. That alone can spend time on small tests and leave no room for one that
// does it all, so it also tries starting from each of the widest tests, and keeps the best attempt.
import parallel
import ./rows { DenseRow, Row }
import ./suite { Suite }

const extra_starts = 31

// A test, and how many branches it added when they were last counted. That count can only fall.
data Offer { position: Int, gain: Int, time: Duration, flake_percent: F64 }

type Attempt { picks: List<Int> = [], covered: DenseRow, gain: Int = 0, time: Duration = 0s }

// Returns some of `candidates`, which are positions in the suite, to cover what `done` lacks. They
// fit in `budget`, each has a branch that the others don't, and no other that would add one fits.
pub fn choose(
  loaded: Suite<Row>,
  candidates: [Int],
  done: DenseRow,
  budget: Duration,
) -> List<Int> {
  offers = candidates
    .map(position => Offer {
      position,
      gain: done.count_missing(loaded.coverage[position]),
      time: loaded.tests[position].time,
      flake_percent: loaded.tests[position].flake.percent,
    })
    .filter(offer => offer.gain > 0 and offer.time <= budget)
  widest = offers.sorted_by(offer => (-offer.gain, offer.time)).first_items(extra_starts)
  starts: List<Offer?> = [none] + widest.map(offer => some(offer))

  attempts = parallel.map(starts, start => {
    var attempt = Attempt { covered: done }
    if start is some(offer) { attempt.pick(loaded, offer) }
    attempt.fill(loaded, offers, budget)

    // The time that pruning frees may make room for more.
    while attempt.prune(loaded, done) { attempt.fill(loaded, offers, budget) }
    attempt
  })

  best = attempts.min_by(attempt => (-attempt.gain, attempt.time, attempt.picks.size))
    else panic("there's always the attempt with no first test")
  best.picks
}

// Compares branches per second without dividing, since a test may take no time.
fn is_better(a: Offer, b: Offer) -> Bool {
  a_worth = i128(a.gain) * i128(b.time.micros())
  b_worth = i128(b.gain) * i128(a.time.micros())
  if a_worth != b_worth { return a_worth > b_worth }
  (-a.gain, a.flake_percent, a.position) < (-b.gain, b.flake_percent, b.position)
}

// The offer's gain has to be up to date.
fn Attempt.pick(edit self, loaded: Suite<Row>, offer: Offer) {
  @picks.push(offer.position)
  @covered.add_all(loaded.coverage[offer.position])
  @gain += offer.gain
  @time += offer.time
}

// Adds tests until none that would add a branch fits. Since gains only fall, an offer has to be
// counted again only when it comes to the top.
fn Attempt.fill(edit self, loaded: Suite<Row>, offers: [Offer], budget: Duration) {
  var queue = Heap.of(copy offers, is_better)
  while queue.pop(is_better) is some(offer) {
    if offer.time > budget - @time { continue }
    gain = @covered.count_missing(loaded.coverage[offer.position])
    if gain == offer.gain {
      @pick(loaded, offer)
    } else if gain > 0 {
      queue.push(Offer { ..offer, gain }, is_better)
    }
  }
}

// Removes picks that the others cover, from the slowest down, and returns true if there were any.
fn Attempt.prune(edit self, loaded: Suite<Row>, done: DenseRow) -> Bool {
  by_time = @picks.sorted_by(position => loaded.tests[position].time)

  // For each pick, these are the branches that no quicker one has.
  var quicker = done
  own_branches = by_time.map(position => {
    own = quicker.missing(loaded.coverage[position])
    quicker.add_all(loaded.coverage[position])
    own
  })

  var slower = done
  @picks.clear()
  for k, position in reverse by_time {
    if slower.has_all(own_branches[k]) {
      @time -= loaded.tests[position].time
    } else {
      slower.add_all(loaded.coverage[position])
      @picks.push(position)
    }
  }

  @picks.size < by_time.size
}
