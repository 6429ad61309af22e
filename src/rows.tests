import ./samples

// Numbers at the edges of bytes, words and packed sizes. There are few, so that two rows often
// overlap.
table Edge   | number: u32 {
  first      | 0
  byte_end   | 7
  byte_start | 8
  word_end   | 63
  word_start | 64
  half_end   | 255
  half_start | 256
  block_end  | 511
  next_block | 512
  near_end   | 16_383
  far_start  | 16_384
  far        | 70_000
}

fn row_of(edges: [Edge]) -> Row { samples.row_of(edges.map(edge => edge.number)) }

fn dense_of(edges: [Edge]) -> DenseRow {
  var dense = DenseRow.new(70_001)
  dense.add_all(row_of(edges))
  dense
}

test "a row holds each of its numbers once" (numbers: List<u16>) {
  row = samples.row_of(numbers.map(number => u32(number)))
  expected = Set.of(numbers.map(number => Int(number))).keys().sorted()
  expect row.numbers() == expected
  expect row.size == expected.size
  expect expected.all(number => number < width_of([row]))
}

test "has_all matches a plain comparison" (outer: List<Edge>, inner: List<Edge>) {
  expect dense_of(outer).has_all(row_of(inner)) == inner.all(edge => outer.has(edge))
  expect row_of(outer).has_all(row_of(inner)) == inner.all(edge => outer.has(edge))
}

test "one missing bit is noticed, wherever it is" {
  all = List.filled_by(1025, number => u32(number))
  whole = samples.row_of(all)
  for gap in all {
    rest = samples.row_of(all.filter(number => number != gap))
    expect whole.has_all(rest) and not rest.has_all(whole)

    var dense = DenseRow.new(all.size), bookmark: Size = 8
    dense.add_all(rest)
    expect not dense.has_all(whole)
    expect dense.count_missing_past(whole, 0, edit bookmark) == 1 and bookmark == gap / 64
    dense.add_all(samples.row_of([gap]))
    expect dense.has_all(whole)
    expect dense.count_missing_past(whole, 0, edit bookmark) == 0
  }
}

type Few = Int where 0 <= it <= 12

test "a count is exact up to its limit, wherever its bookmark is" (
  outer: List<Edge>,
  inner: List<Edge>,
  limit: Few,
  start: Few,
) {
  expected = Set.of(inner.filter(edge => not outer.has(edge))).size
  var bookmark: Size = start
  count = dense_of(outer).count_missing_past(row_of(inner), limit, edit bookmark)
  expect min(limit + 1, expected) <= count <= expected
}

test "missing matches a plain difference" (outer: List<Edge>, inner: List<Edge>) {
  absent = inner.filter(edge => not outer.has(edge))
  expected = Set.of(absent.map(edge => Int(edge.number))).keys().sorted()
  expect dense_of(outer).missing(row_of(inner)).numbers().sorted() == expected
  expect dense_of(outer).count_missing(row_of(inner)) == expected.size
}

test "a word is packed and read back, whatever its size" (at: u32, bits: u64, shift: u8) {
  words = [
    Word { at: 0, bits: 1 },
    Word { at: max(at >> Int(shift % 32), 1), bits: max(bits >> Int(shift % 64), 1) },
  ]

  row = Row.of_words(words)
  expect row.words().list() == words
  expect row.width() == (Int(words[1].at) + 1) * 64
}

test "remove_all matches a plain difference" (outer: List<Edge>, inner: List<Edge>) {
  var dense = dense_of(outer)
  dense.remove_all(row_of(inner))
  expect dense.take_row().numbers() == row_of(outer.filter(edge => not inner.has(edge))).numbers()
  expect dense.take_row().size == 0
}
