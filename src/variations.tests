import random
import ./samples

fn numbers_of(row: Variation) -> List<Int> {
  gone = Set.of(row.removed.numbers())
  (row.base.row.numbers().filter(number => not gone.has(number)) + row.added.numbers()).sorted()
}

test "a variation holds just its row's numbers, whichever base it gets" {
  sets = samples.families(each(1, 2), 100, each(1, 40))
  all = samples.variations_of(sets)
  for i, row in all {
    expected = Set.of(sets[i].map(number => Int(number))).keys().sorted()
    expect numbers_of(row) == expected and row.size == expected.size
  }
}

test "the rows of a close family share a base" {
  expect Set.of(samples.variations_of(samples.families(1, 100, 1)).map(row => row.base.id)).size
    == 3
}

test "a row that's too unlike the base that it was offered becomes a base" {
  var bases = Bases.new(), found = RowBuilder.new()
  unlike = Frozen.of(samples.row_of([1, 2, 5000]))
  offered = Base { id: bases.add([0; 8], unlike), row: unlike }
  found.make_room(1)
  for number in [2, 3] { found.add(number) }
  (summary, _) = sample(found)
  row = Variation.take_from(edit found, summary, offered, (take bits) => bases.add([0; 8], bits))
  expect row.base.id == 1 and numbers_of(row) == [2, 3]
  expect found.take_row().size == 0
}

test "a row's summary has all of its subset's bits" (seed: u16) {
  var rng = random.new(seed)
  numbers = List.filled_by(200, _ => u32(rng.below(100_000)))
  all = samples.variations_of([numbers, numbers.filter(_ => rng.chance(0.5))])
  expect all[1].summary & ~all[0].summary == 0
}
