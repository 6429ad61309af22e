// Compares every row with every other, to find which contain which.
//
// Three things keep that quick, and none of them changes an answer:
// - A row can't contain a larger one, so the rows are taken in order of size.
// - Each pair is first compared on the smaller row's rarest block, which nearly always settles it.
//   Those blocks lie side by side, and stay in the cache.
// - A row contains all that its subsets do, so their finished answers are merged in, not
//   recomputed.
import bitset { BitSet }
import parallel
import ./rows { Block, DenseRow, Row }

// The rows of one wave are compared in parallel, and can use the answers of the earlier waves.
const default_wave_size = 128

// The rows, from the smallest to the largest.
type Ranking {
  order: List<Size>,    // the position of each in the caller's list
  probes: List<Block>,  // the rarest block of each
  width: Size,
}

// Returns, for each row, the positions of the rows that it contains. That includes its own.
pub fn subsets_of_each(all: [Row], wave_size: Int = default_wave_size) -> List<BitSet> {
  require wave_size > 0

  ranking = rank(all)
  var subsets = List.filled(all.size, BitSet.new())
  for start in 0..all.size by wave_size {
    count = min(wave_size, all.size - start)
    wave = parallel.filled_by(count, k => find_subsets(all, ranking, start + k, subsets))
    for k, found in take wave { subsets[ranking.order[start + k]] = found }
  }

  subsets
}

fn rank(all: [Row]) -> Ranking {
  var order: List<Size> = List.filled_by(all.size, i => i)
  order.sort_by_int(i => all[i].size)
  rarest = rows.rarest_blocks(all)
  Ranking { probes: order.map(i => rarest[i]), order, width: rows.width_of(all) }
}

// Finds the subsets of the row at `place` in the ranking. In `known`, a row that isn't finished yet
// has an empty set.
simd fn find_subsets(all: [Row], ranking: Ranking, place: Size, known: [BitSet]) -> BitSet {
  row = all[ranking.order[place]]
  var outer = DenseRow.new(ranking.width), found = BitSet.new()
  outer.add_all(row)

  // The largest go first, since their answers settle the most.
  for k in reverse 0..place {
    if not outer.has_block(ranking.probes[k]) { continue }
    inner = ranking.order[k]
    if not found.has(inner) and outer.has_all(all[inner]) {
      found.add(inner)
      found.add_all(known[inner])
    }
  }

  // Further on in the ranking, only a row of the same size can be a subset.
  for k in place..all.size {
    inner = ranking.order[k]
    if all[inner].size > row.size { break }
    if outer.has_block(ranking.probes[k]) and not found.has(inner) and outer.has_all(all[inner]) {
      found.add(inner)
    }
  }

  found
}
