import random
import sim
import ./rows { RowBuilder }
import ./samples
import ./variations { Base, Bases }

// Compares every pair as plain sets, with no bits, ranking or reuse.
fn plain_subsets(sets: [List<u32>]) -> List<List<Int>> {
  sets.map(numbers => {
    outer = Set.of(numbers)
    List.filled_by(sets.size, i => i).filter(i => sets[i].all(number => outer.has(number)))
  })
}

fn fast_subsets(sets: [List<u32>], batch_count: Int = default_batch_count) -> List<List<Int>> {
  all = samples.variations_of(sets)
  subsets_of_each(all, batch_count).map(found => found.numbers())
}

test "equal, nested, overlapping and empty rows" {
  expect fast_subsets([[1, 600], [600, 1], [600], [600, 2], []])
    == [[0, 1, 2, 4], [0, 1, 2, 4], [2, 4], [2, 3, 4], [4]]
  expect fast_subsets([]).is_empty()
}

type Spot = u8 where it < 6
type BatchCount = Int where 1 <= it <= 5

// Six numbers, two to a word, so that rows often contain or equal each other.
test "matches a plain set comparison" (spots: List<List<Spot>>, batch_count: BatchCount) {
  sets = spots.map(row => row.map(spot => u32(spot) * 40))
  expect fast_subsets(sets, batch_count) == plain_subsets(sets)
}

// Most rows are an earlier one with a number added or removed, so most near misses pass the probe.
test "matches a plain set comparison on families of rows, over several batches" {
  var rng = random.new(each(1, 2)), sets = List<List<u32>>()
  for i in 0..300 {
    var numbers = if i < 3 {
      List.filled_by(30, _ => u32(rng.below(4000)))
    } else {
      copy sets[rng.below(i)]
    }

    if rng.chance(0.5) { numbers.push(u32(rng.below(4000))) }
    if rng.chance(0.5) { _ = numbers.swap_remove(rng.below(numbers.size)) }
    sets.push(numbers)
  }

  expect fast_subsets(sets, each(1, 7, 64)) == plain_subsets(sets)
}

test "matches a plain set comparison on rows that are large enough to share bases" {
  sets = samples.families(1, 70, each(1, 25))
  expect fast_subsets(sets, each(1, 5)) == plain_subsets(sets)
}

// Every row has the same 12 numbers as well, so that it's near enough to any base to keep it.
test "matches a plain set comparison, whichever bases the rows get" (
  spots: List<List<Spot>>,
  batch_count: BatchCount,
) {
  common = List.filled_by(12, k => u32(1000 + k))
  sets = spots.map(row => row.map(spot => u32(spot) * 40) + common)
  var bases = Bases.new(), added = List<Base>(), found = RowBuilder.new()
  all = sets.map(numbers => {
    found.add_all(samples.row_of(numbers))
    offered = added.get(Sim.below(added.size + 1)).map(base => copy base)
    (summary, sketch) = variations.sample(found)
    Variation.take_from(edit found, summary, offered, (take row) => {
      added.push(Base { id: bases.add(sketch, row), row })
      added[added.size - 1].id
    })
  })

  expect subsets_of_each(all, batch_count).map(row => row.numbers()) == plain_subsets(sets)
}

// Each row holds its number's bits, as numbers that are far enough apart to vary the summaries.
test "rows are found in every tile" {
  codes = List.filled_by(2 * tile_size + 70, i => i * 7919 % 2048)
  sets = codes.map(code => {
    List.filled_by(11 * 16, k => k).filter(k => (code >> (k / 16)) & 1 == 1).map(k => u32(k * 64))
  })

  positions = List.filled_by(codes.size, i => i)
  expect fast_subsets(sets) == codes.map(outer => positions.filter(i => codes[i] & ~outer == 0))
}

test "two bases with the same id are noticed, since they'd give a wrong map" {
  all = samples.variations_of([[1]]) + samples.variations_of([[2]])
  expect not ids_are_distinct(all)
}
