// Compares every row with every other, to find which contain which.
//
// These things keep that quick, and none of them changes an answer:
// - A row can't contain a larger one, so the rows are ranked by size.
// - Every pair is first compared on the two rows' summaries, 512 pairs at a time in a vector.
// - A pair that passes is compared on a rare word of the smaller row, and only then on the rest.
// - That goes on from where the smaller row's last comparison stopped, so branches that most rows
//   share are seldom read.
// - Rows with the same base are taken together, and only their differences are compared.
// - A row contains all that its subsets do, so their finished answers are merged in, not
//   recomputed.
part proofs/containment

import masks
import parallel
import ./rows { DenseRow, Row, Word, no_numbers }
import ./variations { Variation }

// The rows are searched in waves, from the smallest, and each wave is shared out in batches. A row
// can use the answers of the earlier waves, and those of its own batch.
const wave_count = 4
const default_batch_count = 16

// This many rows are enough to tell a rare word from a common one.
const sample_size = 128

// The summaries of 512 rows, turned on their side: there's a vector for each of their 64 bits.
type Tile = [[u64; 8]; 64]

const tile_size = 512

// A row has a *position* in the caller's list, a *place* by size, and a *turn* to be searched.
type Ranking {
  by_place: List<u32>,    // positions, from the smallest row to the largest
  sizes: List<Size>,      // by place
  summaries: List<Tile>,  // by place
  probes: List<Word>,     // by place, a rare word of each row
  by_turn: List<u32>,     // positions, by wave, then by base and then by size
  turns: List<u32>,       // by position
  base_count: Size,
  width: Size,
}

// The plain set comparison: `found` has the position of each row that `outer` has all the numbers
// of, and nothing else.
pub spec fn are_subsets_of(outer: Variation, all: [Variation], found: Row) -> Bool {
  opaque

  every i: Int {
    found.set().has(i) == (0 <= i < all.size and outer.set().has_all(all[i].set()))
  }
}

pub spec fn is_map_of(all: [Variation], subsets: [Row]) -> Bool {
  subsets.size == all.size and every i, row in all { are_subsets_of(row, all, subsets[i]) }
}

// Returns, for each row, the positions of the rows that it contains. That includes its own.
pub fn subsets_of_each(all: [Variation], batch_count: Int = default_batch_count) -> List<Row> {
  require batch_count > 0
  claim is_map_of(all, result)

  if not ids_are_distinct(all) { panic("two bases have the same id") }
  ranking = rank(all)
  var subsets = List.filled(all.size, Row.empty()), done: Size = 0
  while done < all.size {
    invariant are_known(all, ranking, subsets, done)

    end = min(done + wave_size(all.size), all.size)
    search_wave(all, ranking, divide(done, end, batch_count), edit subsets)
    done = end
  }

  subsets
}

// Returns where each batch of these turns begins, and then where the last one ends.
fn divide(start: Size, end: Size, batch_count: Int) -> List<Size> {
  require start <= end, batch_count > 0
  claim result.first() == start and result.last() == end

  List.filled_by(batch_count + 1, number => start + (end - start) * number / batch_count)
}

fn search_wave(all: [Variation], ranking: Ranking, cuts: [Size], edit subsets: [Row]) {
  proved require all_agree(all) and ranking.ranks(all)
  proved require cuts.size > 0 and are_known(all, ranking, subsets, cuts[0])
  claim are_known(all, ranking, subsets, cuts[cuts.size - 1])

  answers = parallel.filled_by(
    cuts.size - 1,
    number => find_subsets(all, ranking, cuts[number], cuts[number + 1], subsets),
  )
  spec batches = answers
  prove every number, batch in batches {
    batch.size == cuts[number + 1] - cuts[number] and are_answers(all, ranking, cuts[number], batch)
  }

  for number, batch in take answers {
    invariant are_known(all, ranking, subsets, cuts[number])

    for k, found in take batch {
      invariant are_known(all, ranking, subsets, cuts[number] + k)

      subsets[ranking.by_turn[cuts[number] + k]] = found
    }
  }
}

// The search tells bases apart by their ids alone. Those were handed out to several cores, where a
// proof can't follow them.
fn ids_are_distinct(all: [Variation]) -> Bool {
  claim if result { all_agree(all) }

  var holders = List.filled(count_bases(all), 0)
  for i, row in all { holders[row.base.id] = i }
  not parallel.map(all, row => row.base.row == all[holders[row.base.id]].base.row).has(false)
}

fn count_bases(all: [Variation]) -> Size { all.map(row => row.base.id + 1).max() else 0 }

fn wave_size(row_count: Size) -> Size { row_count / wave_count + 1 }

fn order_by_size(all: [Variation]) -> List<u32> {
  claim is_order(result, all.size) and every i in result { i < all.size }
  claim every b in 0..result.size {
    every a in 0..b { all[result[a]].size <= all[result[b]].size }
  }

  var by_place = List.filled_by(all.size, i => u32(i))

  by_place.sort_by_int(i => all[i].size)
  by_place
}

fn order_by_turn(all: [Variation], by_place: [u32]) -> List<u32> {
  proved require is_order(by_place, all.size)
  claim is_order(result, all.size)

  var by_turn = copy by_place
  by_turn.parallel_chunks(wave_size(all.size), (_, edit wave) => {
    invariant is_permutation(by_turn, by_place)

    wave.sort_by_int(i => all[i].base.id)
  })

  by_turn
}

fn inverse_of(order: [u32]) -> List<u32> {
  proved require is_order(order, order.size)
  claim result.size == order.size and are_inverse(order, result)

  var inverse = copy order
  for turn, i in order { inverse[i] = u32(turn) }

  inverse
}

fn rank(all: [Variation]) -> Ranking {
  proved require all_agree(all)
  claim result.ranks(all)

  by_place = order_by_size(all)
  by_turn = order_by_turn(all, by_place)
  turns = inverse_of(by_turn)

  var width = 64
  for row in all {
    width = max(width, max(row.base.row.width(), row.added.width()))
  }

  probes = find_probes(all, by_turn, width)
  summaries = tiles_of(all, by_place)
  Ranking {
    sizes: by_place.map(i => all[i].size),
    probes: by_place.map(i => probes[i]),
    by_place,
    summaries,
    by_turn,
    turns,
    base_count: count_bases(all),
    width,
  }
}

fn tiles_of(all: [Variation], by_place: [u32]) -> List<Tile> {
  claim every place, i in by_place {
    i < all.size
      and result.get(place / tile_size) is some(tile)
      and is_lane_of(tile, place % tile_size, all[i].summary)
  }

  parts = by_place.chunks(tile_size).list()
  prove every place, i in by_place {
    parts.get(place / tile_size) is some(part) and part.get(place % tile_size) == i
  }

  parallel.map(parts, part => tile_of(all, part))
}

fn tile_of(all: [Variation], positions: [u32]) -> Tile {
  claim every k, i in positions { i < all.size and is_lane_of(result, k, all[i].summary) }

  var tile = [[u64(0); 8]; 64]
  for k, i in positions {
    invariant k <= tile_size and every lane in 0..tile_size {
      if lane < k {
        positions[lane] < all.size and is_lane_of(tile, lane, all[positions[lane]].summary)
      } else {
        is_lane_of(tile, lane, 0)
      }
    }

    set_lane(edit tile, k, all[i].summary)
  }

  tile
}

inline fn set_lane(edit tile: Tile, lane: Size, summary: u64) {
  require lane < tile_size
  claim only_gains(old tile, tile, lane, summary)

  for bit in 0..64 {
    tile[bit][lane / 64] |= ((summary >> bit) & 1) << (lane % 64)
  }
}

// About how many of a sample of the rows have something in a word, and the bits that they all have.
data Holders { count: u32 = 0, common: u64 = u64.max_value() }

inline fn Holders.add(edit self, bits: u64) {
  @count += 1
  @common &= bits
}

fn count_holders(all: [Variation], width: Size) -> List<Holders> {
  var holders = List.filled(width / 64, Holders {})
  for i in 0..all.size by all.size / sample_size + 1 {
    for word in all[i].base.row.words() { holders[word.at].add(word.bits) }
    for word in all[i].added.words() { holders[word.at].add(word.bits) }
  }

  holders
}

// Returns a rare word of each row, or part of one, by position.
fn find_probes(all: [Variation], by_turn: [u32], width: Size) -> List<Word> {
  proved require all_agree(all) and every i in by_turn { i < all.size }
  claim are_probes(all, result)

  holders = count_holders(all, width)
  families = by_turn.chunks_by(i => all[i].base.id)
  found = parallel.map(families, family => probes_of(all, family, holders))
  var probes = List.filled(all.size, Word { at: 0, bits: 0 })
  for number, family in families {
    for k, i in family {
      invariant are_probes(all, probes)

      probes[i] = found[number][k]
    }
  }

  probes
}

// These rows have the same base, so it's only searched once.
fn probes_of(all: [Variation], family: [u32], holders: [Holders]) -> List<Word> {
  claim result.size == family.size and every k, i in family {
    i < all.size
      and family[0] < all.size
      and if identical(all[i].base.row, all[family[0]].base.row) {
        all[i].set().has_all(result[k].set())
      }
  }

  shared_word = rarest_word(all[family[0]].base.row, holders)
  family.map(i => probe_of(all[i], shared_word, holders))
}

// What a row adds is best, since that also tells it from its family.
fn probe_of(row: Variation, shared_word: Word, holders: [Holders]) -> Word {
  claim if row.base.row.set().has_all(shared_word.set()) { row.set().has_all(result.set()) }

  if row.added.size > 0 { return rarest_word(row.added, holders) }
  for gone in row.removed.words() {
    invariant every n: Int {
      if row.removed.set().has(n) and n / 64 == shared_word.at { _rest.set().has(n) }
    }

    if gone.at == shared_word.at { return Word { ..gone, bits: shared_word.bits & ~gone.bits } }
  }

  shared_word
}

// A word counts as rarer for each bit that some of its holders lack. An empty row gets an empty
// word.
simd fn rarest_word(row: Row, holders: [Holders]) -> Word {
  claim row.set().has_all(result.set())

  var rarest = Word { at: 0, bits: 0 }, its_holders = 1, its_bits = 0
  for word in row.words() {
    invariant row.set().has_all(rarest.set()) and row.set().has_all(_rest.set())

    held = holders[word.at]
    (count, bits) = (Int(held.count), 1 + (word.bits & ~held.common).count_ones())
    if count == 0 { return word }
    if count * its_bits < its_holders * bits {
      (rarest, its_holders, its_bits) = (word, count, bits)
    }
  }

  rarest
}

// Finds the subsets of each row whose turn is from `start` up to `end`. In `known`, a row that
// isn't finished yet has no subsets.
simd fn find_subsets(
  all: [Variation],
  ranking: Ranking,
  start: Size,
  end: Size,
  known: [Row],
) -> List<Row> {
  proved require all_agree(all) and ranking.ranks(all) and are_sound(all, known)
  claim result.size == end - start and are_answers(all, ranking, start, result)

  var outer = Outer.new(ranking), found = DenseRow.new(all.size), finished = List<Row>()
  var passed = List<u32>()
  batch = ranking.by_turn[start..end]
  for k, position in batch {
    invariant if k == 0 {
      outer.bits.set() == no_numbers()
    } else {
      batch[k - 1] < all.size and outer.bits.set() == all[batch[k - 1]].set()
    }

    invariant finished.size == k and are_answers(all, ranking, start, finished)
    invariant found.set() == no_numbers()

    row = all[position]
    if k > 0 { outer.change(all[batch[k - 1]], row) } else { outer.begin(row) }

    // The row before is the likeliest to have an answer that settles a lot.
    if k > 0 and outer.contains(all[batch[k - 1]], batch[k - 1]) {
      proof subsets_pass_up(row, all[batch[k - 1]], all, finished[k - 1].set())
      found.add_all(finished[k - 1])
    }

    find_candidates(ranking, row, outer.bits, edit passed)
    proof subsets_pass(all, ranking, row, outer.bits, passed)
    for tried, inner in passed {
      invariant outer.bits.set() == row.set() and every other in all { outer.knows(other) }
      invariant are_inside(row, all, found.set())
      invariant every i in passed[..tried] {
        if i < all.size and row.set().has_all(all[i].set()) { found.set().has(i) }
      }

      if found.has(inner) or not outer.contains(all[inner], inner) { continue }
      found.add(inner)
      theirs = finished.get(Int(ranking.turns[inner]) - start) else known[inner]
      proof answer_is_sound(all, ranking, start, finished, inner)
      proof subsets_pass_up(row, all[inner], all, theirs.set())
      found.add_all(theirs)
    }

    answer = found.take_row()
    prove are_subsets_of(row, all, answer)
    finished.push(answer)
  }

  finished
}

// Sets `passed` to the positions of the rows whose sizes, summaries and probes fit in the outer
// row's. The largest come first, since their answers settle the most.
simd fn find_candidates(
  ranking: Ranking,
  outer: Variation,
  bits: DenseRow,
  edit passed: List<u32>,
) {
  proved require ranking.sizes.sorted((a, b) => a < b)
  claim have_passed(ranking, outer, bits, passed, 0)

  passed.clear()
  end = ranking.sizes.partition_point(size => size <= outer.size)
  prove every place, size in ranking.sizes {
    if size <= outer.size { place < end }
  }

  for tile in reverse 0..end.ceil_div(tile_size) {
    invariant have_passed(ranking, outer, bits, passed, tile * tile_size)

    ruled_out = rule_out(ranking.summaries[tile], outer.summary)
    var all_out = u64.max_value()
    for k in 0..8 {
      invariant if all_out == u64.max_value() {
        every j in 0..k { ruled_out[j] == all_out }
      }

      all_out &= ruled_out[k]
    }

    prove every place in tile * tile_size..(tile + 1) * tile_size {
      if ranking.fits(place, outer, bits) {
        place < end and not has_bit(ruled_out[place % tile_size / 64], place % 64)
      }
    }

    if all_out == u64.max_value() { continue }
    for k in reverse 0..8 {
      first = tile * tile_size + k * 64
      var fitting = ~ruled_out[k]
      while fitting != 0 {
        invariant every place in first..ranking.by_place.size {
          if ranking.fits(place, outer, bits) {
            has_bit(fitting, place - first) or passed.has(ranking.by_place[place])
          }
        }

        lane = fitting.bit_width() - 1
        fitting ^= u64(1) << lane
        place = first + lane
        if place < end and bits.has_word(ranking.probes[place]) {
          passed.push(ranking.by_place[place])
        }
      }
    }
  }
}

// A row is ruled out by any bit that its summary has and the outer one's lacks.
inline fn rule_out(tile: Tile, summary: u64) -> [u64; 8] {
  claim spares_subsets(result, tile, summary)

  var ruled_out = [u64(0); 8], absent = ~summary
  while absent != 0 {
    invariant absent & summary == 0 and spares_subsets(ruled_out, tile, summary)

    vector = tile[masks.first_set_bit(absent)]
    for k in 0..8 { ruled_out[k] |= vector[k] }

    absent = masks.clear_first_set_bit(absent)
  }

  ruled_out
}

// The row whose subsets are being sought.
type Outer {
  bits: DenseRow,
  lacks: List<Lack>,  // by base
  version: Int = 0,   // changes with the row

  // Where the last comparison with each base stopped, and with what each row adds, by position.
  base_bookmarks: List<Size>,
  added_bookmarks: List<Size>,
}
  claim every lack in @lacks { lack.version <= @version }

// What the outer row lacks of a base's numbers, if it's still that version.
data Lack {
  version: Int = -1,
  at_least: Size = 0,
  exactly: Row? = none,  // the numbers that it lacks, once they've all been found
  folded: u64 = 0,       // those in brief, if this is its own base
}

fn Outer.new(ranking: Ranking) -> Outer {
  claim result.bits.set() == no_numbers()

  Outer {
    bits: DenseRow.new(ranking.width),
    lacks: List.filled(ranking.base_count, Lack {}),
    base_bookmarks: List.filled(ranking.base_count, 0),
    added_bookmarks: List.filled(ranking.turns.size, 0),
  }
}

fn Outer.begin(edit self, row: Variation) {
  proved require @bits.set() == no_numbers()
  claim @is_set_to(row)

  @bits.add_all(row.base.row)
  @vary(row)
}

fn Outer.change(edit self, from: Variation, to: Variation) {
  proved require @bits.set() == from.set() and agree(from, to)
  claim @is_set_to(to)

  @bits.remove_all(from.added)
  if from.base.id == to.base.id {
    @bits.add_all(from.removed)
    @vary(to)
  } else {
    @bits.remove_all(from.base.row)
    @begin(to)
  }
}

// Turns the row's base into the row.
fn Outer.vary(edit self, row: Variation) {
  proved require @bits.set() == row.base.row.set()
  claim @is_set_to(row)

  @bits.remove_all(row.removed)
  @bits.add_all(row.added)
  @version += 1
  @lacks[row.base.id] = Lack {
    version: @version,
    at_least: row.removed.size,
    exactly: row.removed,
    folded: row.removed_folded,
  }

  prove @bits.set() == row.set()
  prove every inner: Variation {
    if inner.base.row.set() == row.base.row.set() { @lacks[row.base.id].is_true(@bits, inner) }
  } by {
    prove inner.base.row.set().difference(@bits.set()) == row.removed.set()
    rows.subset_folds_inside(
      inner.removed.set(),
      inner.removed_folded,
      row.removed.set(),
      row.removed_folded,
    )
  }
}

// The outer row has to have all that the inner one adds, and lack nothing of its base but what it
// removes.
inline fn Outer.contains(edit self, inner: Variation, position: Size) -> Bool {
  proved require @knows(inner)
  claim result == @bits.set().has_all(inner.set()) and identical(@bits, old @bits)
  claim every other: Variation {
    if (old self).knows(other) and agree(inner, other) { @knows(other) }
  }

  proof containment_by_lack(@bits.set(), inner)
  edit lack = @lacks[inner.base.id]
  if lack.version != @version { lack = Lack { version: @version } }
  most = inner.removed.size
  if lack.at_least > most or lack.folded & ~inner.removed_folded != 0 { return false }
  if @bits.count_missing_past(inner.added, 0, edit @added_bookmarks[position]) > 0 { return false }
  if lack.exactly is none {
    lack.at_least =
      @bits.count_missing_past(inner.base.row, most, edit @base_bookmarks[inner.base.id])
    if lack.at_least > most { return false }
    lack.exactly = if lack.at_least == 0 { Row.empty() } else { @bits.missing(inner.base.row) }
  }

  lack.exactly is some(lacked) and inner.removed.has_all(lacked)
}
