// Compares every row with every other, to find which contain which.
//
// Four things keep that quick, and none of them changes an answer:
// - A row can't contain a larger one, so the rows are ranked by size.
// - Every pair is first compared in vectors, on summaries of the two rows that take 64 bits each.
// - A pair that passes is compared on the smaller row's rarest word, and only then on the rest.
// - A row contains all that its subsets do, so their finished answers are merged in, not
//   recomputed.
import masks
import parallel
import ./rows { DenseRow, Row, Word }

// The rows are shared out in this many batches, and each can use its own finished answers.
const default_batch_count = 64

// This many rows are enough to tell a rare word from a common one.
const sample_size = 256

// The rows, from the smallest to the largest. All but `places` are in that order.
type Ranking {
  order: List<Size>,     // the position of each in the caller's list
  places: List<Size>,    // for each in the caller's list, its place here
  summaries: List<u64>,  // padded to a multiple of 64
  probes: List<Word>,    // the rarest word of each
  width: Size,
}

// Returns, for each row, the positions of the rows that it contains. That includes its own.
pub fn subsets_of_each(all: [Row], batch_count: Int = default_batch_count) -> List<Row> {
  require batch_count > 0

  ranking = rank(all)
  batch_size = max(all.size.ceil_div(batch_count), 1)
  batches = parallel.map(ranking.order.chunks(batch_size).list(), batch => {
    find_subsets(all, ranking, batch)
  })

  var subsets = List.filled(all.size, Row.empty())
  for number, batch in take batches {
    for k, found in take batch { subsets[ranking.order[number * batch_size + k]] = found }
  }

  subsets
}

fn rank(all: [Row]) -> Ranking {
  var order: List<Size> = List.filled_by(all.size, i => i), places = order
  order.sort_by_int(i => all[i].size)
  for place, i in order { places[i] = place }
  width = max(rows.width_of(all), 64)
  holders = count_holders(all, width)
  var summaries = parallel.map(order, i => summary_of(all[i]))
  summaries.grow_to(all.size.round_up(64), 0)
  Ranking {
    probes: parallel.map(order, i => rarest_word(all[i], holders)),
    order,
    places,
    summaries,
    width,
  }
}

// One word in 16 stands for a bit, which is set if the row has anything in that word. So a row's
// summary has all the bits of its subsets' summaries.
fn summary_of(row: Row) -> u64 {
  var summary: u64 = 0
  for word in row.words() {
    hash = Int((word.at *% 0x9e37_79b1) >> 22)
    summary |= u64(Int(hash < 64)) << (hash % 64)
  }

  summary
}

// Returns how many of a sample of the rows have something in each word.
fn count_holders(all: [Row], width: Size) -> List<u32> {
  var holders = List.filled(width / 64, u32(0))
  for i in 0..all.size by all.size / sample_size + 1 {
    for word in all[i].words() { holders[word.at] += 1 }
  }

  holders
}

// An empty row gets an empty word.
fn rarest_word(row: Row, holders: [u32]) -> Word {
  var rarest = Word { at: 0, bits: 0 }, fewest = Int.max_value()
  for word in row.words() {
    if holders[word.at] < fewest { (rarest, fewest) = (word, holders[word.at]) }
  }

  rarest
}

// Finds the subsets of each row in `batch`, which is a stretch of the ranking's order.
fn find_subsets(all: [Row], ranking: Ranking, batch: [Size]) -> List<Row> {
  var outer = DenseRow.new(ranking.width), found = DenseRow.new(all.size), finished = List<Row>()
  for position in batch {
    row = all[position]
    outer.add_all(row)

    // The row before is the likeliest to have an answer that settles a lot.
    if finished.last() is some(answer) and outer.has_all(all[batch[finished.size - 1]]) {
      found.add_all(answer)
    }

    end = ranking.order.partition_point(i => all[i].size <= row.size)
    for place in candidates(ranking, end, ranking.summaries[ranking.places[position]], outer) {
      inner = ranking.order[place]
      if found.has(inner) or not outer.has_all(all[inner]) { continue }
      found.add(inner)
      if finished.get(place - ranking.places[batch[0]]) is some(answer) { found.add_all(answer) }
    }

    outer.remove_all(row)
    finished.push(found.take_row())
  }

  finished
}

// Returns the places before `end` whose summaries and probes fit in the outer row's. The largest
// come first, since their answers settle the most.
simd fn candidates(ranking: Ranking, end: Size, summary: u64, outer: DenseRow) -> List<Size> {
  var passed = List<Size>()
  for block in reverse 0..end.ceil_div(64) {
    summaries = ranking.summaries.chunk(block, 64)
    var fitting = masks.bitmask_x64(k => summaries[k] & ~summary == 0)
    while fitting != 0 {
      k = fitting.bit_width() - 1
      fitting ^= u64(1) << k
      place = block * 64 + k
      if place < end and outer.has_word(ranking.probes[place]) { passed.push(place) }
    }
  }

  passed
}
