// Keeps each test's row of bits as its differences from a similar row, its *base*.
//
// Most tests are small variations on another, so that saves most of the memory, and most of the
// work of comparing two of them. Any base gives the same answers, so it's only guessed at.
import ./rows { Numbers, Row, RowBuilder, block_bits, no_numbers }

// A base's id is its position in the one Bases.
pub data Base { id: Size, row: Frozen<Row> }

pub type Variation {
  pub readonly base: Base,
  pub readonly added: Row,    // what it has that its base doesn't
  pub readonly removed: Row,  // what its base has that it doesn't
  pub readonly size: Size,

  // The row in brief. It has all the bits of any subset's summary.
  pub readonly summary: u64,

  // `removed` in brief, which tells most variations on one base apart.
  pub readonly removed_folded: u64 = 0,
}
  claim @base.row.set().has_all(@removed.set())
  claim every n: Int { not (@base.row.set().has(n) and @added.set().has(n)) }
  claim @size == varied(@base.row, @added, @removed).size()
  claim is_summary(varied(@base.row, @added, @removed), @summary)
  claim rows.is_folded(@removed.set(), @removed_folded)

pub spec fn Variation.set(self) -> Numbers { varied(@base.row, @added, @removed) }

spec fn varied(base: Row, added: Row, removed: Row) -> Numbers {
  opaque

  claim every n: Int {
    result.has(n) == (added.set().has(n) or (base.set().has(n) and not removed.set().has(n)))
  }

  base.set().difference(removed.set()).union(added.set())
}

// The least hash in each of 8 classes, among a sample of a row's words. Rows that share most of
// their words share most of these.
pub type Sketch = [u32; 8]

const no_hash = u32.max_value()

// A base whose sketch has fewer hashes in common with a row's isn't worth trying.
const least_likeness = 3

// A row whose differences are more than this part of its size becomes a base instead.
const most_difference = 3

const slot_count = 1 << 16

pub type Bases {
  rows: List<Frozen<Row>> = [],
  sketches: List<Sketch> = [],
  slots: List<u32> = [],  // by a hash, the latest base whose sketch has it
}

pub fn Bases.new() -> Bases { Bases { slots: List.filled(slot_count, 0) } }

// Returns the base that seems most like a row, unless none is much like it.
pub fn Bases.find(self, sketch: Sketch) -> Base? {
  var best: Size? = none, most = least_likeness - 1
  for hash in sketch {
    id = Int(@slots[slot_of(hash)])
    other = @sketches.get(id) else continue
    var likeness = 0
    for k in 0..8 {
      likeness += Int((other[k] == sketch[k]) & (sketch[k] != no_hash))
    }

    if likeness > most { (best, most) = (id, likeness) }
  }

  best.map(id => Base { id, row: @rows[id] })
}

// Returns the new base's id.
pub fn Bases.add(edit self, sketch: Sketch, take row: Frozen<Row>) -> Size {
  id = @rows.size
  for hash in sketch { @slots[slot_of(hash)] = u32(id) }
  @sketches.push(sketch)
  @rows.push(row)
  id
}

fn slot_of(hash: u32) -> Size { hash / 8 % slot_count }

// Returns the numbers in `found`, whose summary is given, and leaves it empty. They're kept as a
// variation on the offered base if they're near enough, and otherwise passed to `add_base`, which
// returns an id for them.
pub fn Variation.take_from(
  edit found: RowBuilder,
  summary: u64,
  offered: Base?,
  add_base: fn(take Frozen<Row>) -> Size,
) -> Variation {
  proved require is_summary(found.set(), summary)
  claim result.set() == (old found).set() and found.set() == no_numbers()

  spec wanted = found.set()
  if offered is some(base) {
    removed = found.subtract(base.row)
    added = found.take_row()
    size = base.row.size - removed.size + added.size
    if (added.size + removed.size) * most_difference <= size {
      proof {
        kept = base.row.set().intersection(wanted)
        rows.sizes_add(base.row.set(), kept, removed.set())
        rows.sizes_add(varied(base.row, added, removed), kept, added.set())
        same_summary(wanted, varied(base.row, added, removed), summary)
      }

      return Variation { removed_folded: removed.folded(), base, added, removed, size, summary }
    }

    found.add_all(base.row)
    _ = found.subtract(removed)
    found.add_all(added)
  }

  row = Frozen.of(found.take_row())
  base = Base { id: add_base(row), row }
  empty = Row.empty()
  prove varied(base.row, empty, empty) == base.row.set() and rows.is_folded(empty.set(), 0)
  proof same_summary(wanted, varied(base.row, empty, empty), summary)
  Variation { size: base.row.size, base, added: empty, removed: empty, summary }
}

// Picks the word of a block that's sampled, times 64, plus the bit of a summary that it stands for.
inline fn choice_for(position: u32) -> Int { Int((position *% 0x9e37_79b1) >> 22) }

// Having this number sets this bit of a row's summary.
spec fn marks(n: Int, bit: Int) -> Bool {
  if n < 0 or n / block_bits > u32.max_value() { return false }
  choice = choice_for(u32(n / block_bits))
  n / 64 % 16 == choice / 64 and bit == choice % 64
}

pub spec fn is_summary(set: Numbers, summary: u64) -> Bool {
  opaque

  every bit in 0..64 {
    has_bit(summary, bit) == any n: Int { set.has(n) and marks(n, bit) }
  }
}

proof fn same_summary(set: Numbers, same: Numbers, summary: u64) {
  require is_summary(set, summary), set == same
  claim is_summary(same, summary)
}

// Comparing summaries never rules out a true subset.
pub proof fn subset_is_in_summary(outer: Variation, inner: Variation) {
  require outer.set().has_all(inner.set())
  claim every bit in 0..64 {
    if has_bit(inner.summary, bit) { has_bit(outer.summary, bit) }
  }
}

// Returns a row's summary and its sketch. Both come from one word of each block, which is the same
// for every row. That word stands for one bit of the summary, which is set unless it's empty.
pub simd fn sample(found: RowBuilder) -> (u64, Sketch) {
  claim is_summary(found.set(), result.0)

  var summary: u64 = 0, sketch = [no_hash; 8]
  for position in found.positions() {
    invariant every bit in 0..64 {
      if has_bit(summary, bit) {
        any n: Int { found.set().has(n) and marks(n, bit) }
      }
    }

    invariant every bit in 0..64 {
      every n: Int {
        if found.set().has(n) and marks(n, bit) {
          has_bit(summary, bit) or _rest.has(n / block_bits)
        }
      }
    }

    choice = choice_for(u32(position))
    bits = found.bits_at(position, choice / 64)
    spec first = position * block_bits + choice / 64 * 64 + bits.trailing_zeros()
    prove if bits != 0 { found.set().has(first) and marks(first, choice % 64) }
    summary |= u64(Int(bits != 0)) << (choice % 64)
    mixed = (bits +% u64(position) *% 0xc2b2_ae3d_27d4_eb4f).mul_high(0x9e37_79b9_7f4a_7c15)
    hash = u32.wrap(mixed +% (mixed >> 32))
    sketch[hash % 8] = min(sketch[hash % 8], hash | (u32(Int(bits != 0)) -% 1))
  }

  (summary, sketch)
}
