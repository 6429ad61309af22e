// Numbers at the edges of words and blocks. There are few, so that two rows often overlap.
table Edge   | number: u32 {
  first      | 0
  word_end   | 63
  word_start | 64
  half_end   | 255
  half_start | 256
  block_end  | 511
  next_block | 512
  far        | 70_000
}

fn row_of(edges: [Edge]) -> Row { Row.of(edges.map(edge => edge.number)) }

fn dense_of(edges: [Edge]) -> DenseRow {
  var dense = DenseRow.new(70_001)
  dense.add_all(row_of(edges))
  dense
}

test "a row holds each of its numbers once" (numbers: List<u16>) {
  row = Row.of(numbers.map(number => u32(number)))
  expected = Set.of(numbers.map(number => Int(number))).keys().sorted()
  expect row.numbers().sorted() == expected
  expect row.size == expected.size
  expect expected.all(number => number < width_of([row]))
}

test "has_all matches a plain comparison" (outer: List<Edge>, inner: List<Edge>) {
  expect dense_of(outer).has_all(row_of(inner)) == inner.all(edge => outer.has(edge))
}

test "one missing bit is noticed, wherever it is" {
  all = List.filled_by(1025, number => u32(number))
  whole = Row.of(all)
  for gap in all {
    var dense = DenseRow.new(all.size)
    dense.add_all(Row.of(all.filter(number => number != gap)))
    expect not dense.has_all(whole)
    dense.add_all(Row.of([gap]))
    expect dense.has_all(whole)
  }
}

test "missing matches a plain difference" (outer: List<Edge>, inner: List<Edge>) {
  absent = inner.filter(edge => not outer.has(edge))
  expected = Set.of(absent.map(edge => Int(edge.number))).keys().sorted()
  expect dense_of(outer).missing(row_of(inner)).numbers().sorted() == expected
  expect dense_of(outer).count_missing(row_of(inner)) == expected.size
}
