import random

// Compares every pair as plain sets, with no bits, ranking or reuse.
fn plain_subsets(sets: [List<u32>]) -> List<List<Int>> {
  sets.map(numbers => {
    outer = Set.of(numbers)
    List.filled_by(sets.size, i => i).filter(i => sets[i].all(number => outer.has(number)))
  })
}

fn fast_subsets(sets: [List<u32>], wave_size: Int = default_wave_size) -> List<List<Int>> {
  all = sets.map(numbers => Row.of(numbers))
  subsets_of_each(all, wave_size).map(found => found.list().map(i => Int(i)))
}

test "equal, nested, overlapping and empty rows" {
  expect fast_subsets([[1, 600], [600, 1], [600], [600, 2], []])
    == [[0, 1, 2, 4], [0, 1, 2, 4], [2, 4], [2, 3, 4], [4]]
  expect fast_subsets([]).is_empty()
}

type Spot = u8 where it < 6
type WaveSize = Int where 1 <= it <= 5

// Six numbers, two to a block, so that rows often contain or equal each other.
test "matches a plain set comparison" (spots: List<List<Spot>>, wave_size: WaveSize) {
  sets = spots.map(row => row.map(spot => u32(spot) * 300))
  expect fast_subsets(sets, wave_size) == plain_subsets(sets)
}

// Most rows are an earlier one with a number added or removed, so most near misses pass the probe.
test "matches a plain set comparison on families of rows, over several waves" {
  var rng = random.new(each(1, 2)), sets = List<List<u32>>()
  for i in 0..300 {
    var numbers = if i < 3 {
      List.filled_by(30, _ => u32(rng.below(4000)))
    } else {
      copy sets[rng.below(i)]
    }

    if rng.chance(0.5) { numbers.push(u32(rng.below(4000))) }
    if rng.chance(0.5) { _ = numbers.swap_remove(rng.below(numbers.size)) }
    sets.push(numbers)
  }

  expect fast_subsets(sets) == plain_subsets(sets)
}
