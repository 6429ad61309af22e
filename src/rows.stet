// Sets of branch numbers, as rows of bits that are compared 512 at a time.
//
// A test reaches a small part of a subsystem, so its Row keeps only the blocks that have a bit set.
// One side of each comparison is a DenseRow, which has every block, so that no search is needed.

import parallel

const block_bits = 512

type Words = [u64; 8]

// Holds the numbers from `at * block_bits` up to the start of the next block.
pub type Block { at: Size, words: Words }

pub type Row {
  blocks: List<Block>,  // These are in no particular order, and none of them is empty.
  pub readonly size: Size,
}

pub type DenseRow { blocks: List<Words> }

// The numbers may repeat, and come in any order.
pub fn Row.of(numbers: [u32]) -> Row {
  highest = numbers.max() else return Row { blocks: [], size: 0 }
  var places = List.filled(Int(highest) / block_bits + 1, -1), blocks = List<Block>()
  for number in numbers {
    at = Int(number) / block_bits
    if places[at] < 0 {
      places[at] = blocks.size
      blocks.push(Block { at, words: [0; 8] })
    }

    blocks[places[at]].words[Int(number) / 64 % 8] |= u64(1) << (Int(number) % 64)
  }

  blocks.shrink_to_fit()
  Row { size: count_bits(blocks), blocks }
}

simd fn count_bits(blocks: [Block]) -> Size {
  var count = 0
  for block in blocks {
    for word in block.words { count += word.count_ones() }
  }

  count
}

inline fn Block.each_number(self, visit: fn(Int)) {
  for k, word in @words {
    var left = word
    while left != 0 {
      visit(@at * block_bits + k * 64 + left.trailing_zeros())
      left &= left - 1
    }
  }
}

// Returns each number once, in no particular order.
pub fn Row.numbers(self) -> List<Int> {
  var numbers = List<Int>()
  numbers.reserve(@size)
  for block in @blocks { block.each_number(number => numbers.push(number)) }
  numbers
}

// Returns a width that has room for every number in the rows.
pub fn width_of(rows: [Row]) -> Size {
  var last = 0
  for row in rows {
    for block in row.blocks { last = max(last, block.at) }
  }

  (last + 1) * block_bits
}

// Returns the block of each row that has the number that the fewest rows share. An empty row gets
// an empty block.
pub fn rarest_blocks(rows: [Row]) -> List<Block> {
  holders = count_holders(rows)
  parallel.map(rows, row => {
    var rarest = Block { at: 0, words: [0; 8] }, fewest = Int.max_value()
    for block in row.blocks {
      var least = fewest
      block.each_number(number => least = min(least, Int(holders[number])))
      if least < fewest { (rarest, fewest) = (block, least) }
    }

    rarest
  })
}

// Returns how many rows have each number.
fn count_holders(rows: [Row]) -> List<u32> {
  parallel.fold(
    rows.size,
    8,
    List.filled(width_of(rows), u32(0)),
    (edit counts, i) => {
      for block in rows[i].blocks { block.each_number(number => counts[number] += 1) }
    },
    (edit counts, take part) => {
      for number, count in part { counts[number] += count }
    },
  )
}

// Returns an empty set. The rows that it's used with must have no number that's `width` or more.
pub fn DenseRow.new(width: Size) -> DenseRow {
  DenseRow { blocks: List.filled(width.ceil_div(block_bits), [0; 8]) }
}

pub simd fn DenseRow.add_all(edit self, row: Row) {
  for block in row.blocks {
    edit words = @blocks[block.at]
    for k in 0..8 { words[k] |= block.words[k] }
  }
}

pub inline fn DenseRow.has_block(self, block: Block) -> Bool {
  words = @blocks[block.at]
  var missing: u64 = 0
  for k in 0..8 { missing |= block.words[k] & ~words[k] }
  missing == 0
}

pub simd fn DenseRow.has_all(self, row: Row) -> Bool {
  for block in row.blocks {
    if not @has_block(block) { return false }
  }

  true
}

// Returns how many of the row's numbers aren't in this set.
pub simd fn DenseRow.count_missing(self, row: Row) -> Size {
  var count = 0
  for block in row.blocks {
    words = @blocks[block.at]
    for k in 0..8 { count += (block.words[k] & ~words[k]).count_ones() }
  }

  count
}

// Returns the row's numbers that aren't in this set.
pub simd fn DenseRow.missing(self, row: Row) -> Row {
  var blocks = List<Block>()
  for block in row.blocks {
    if @has_block(block) { continue }
    var words = block.words
    for k in 0..8 { words[k] &= ~@blocks[block.at][k] }
    blocks.push(Block { at: block.at, words })
  }

  Row { size: count_bits(blocks), blocks }
}
