// Hashes the last bytes of a word, for a filter that has a bit for each hash.

// A word's hash depends on at most this many of its last bytes.
pub const reach = 16

// The filter has about this many bits for each changed branch, until it would outgrow the cache.
const bits_per_change = 256
pub const max_bits = 1 << 19
pub const filter_size = max_bits / 32

// Hashes the same number of bytes from the end of every word, by two loads that may overlap.
pub type Hasher { near: Back, pub readonly far: Back, multiplier: u64, shift: Shift }
  claim @near == min(@far, 8) and @multiplier == golden_ratio <<% (64 - 8 * @near)

pub const golden_ratio: u64 = 0x9e37_79b9_7f4a_7c15

type Back = Int where 1 <= it <= reach
type Shift = Int where 45 <= it < 64
pub type Hash = Int where 0 <= it < max_bits

// A load goes past a word that's shorter than 8 bytes. The multiplier shifts those bytes out.
pub fn Hasher.new(shortest_word: Int, word_count: Size) -> Hasher {
  claim result.far <= shortest_word

  near = min(shortest_word, 8)
  Hasher {
    near,
    far: min(shortest_word, reach),
    multiplier: golden_ratio <<% (64 - 8 * near),
    shift: 64 - min((word_count + 1) * bits_per_change, max_bits - 1).bit_width(),
  }
}

pub inline fn Hasher.hash(self, text: [u8], end: Size) -> Hash {
  require reach <= end, end + 8 <= text.size
  claim result == @hash_at(text, end)

  far = text.load_le64(end - @far)
  Int(((text.load_le64(end - @near) +% far +% (far <<% 3)) *% @multiplier) >> @shift)
}

pub fn let_through(edit filter: [u32], hash: Hash) {
  claim every other: Int {
    if other == hash or lets_through(old filter, other) { lets_through(filter, other) }
  }

  filter[hash / 32] |= u32(1) << (hash % 32)
}

// The hash's own bit is the lowest, and the rest mean nothing.
pub inline fn bits_from(filter: [u32], hash: Hash) -> u32 {
  claim (result & 1 == 1) == lets_through(filter, hash)

  filter[hash / 32] >> (hash % 32)
}

spec fn Hasher.mix(self, near: u64, far: u64) -> Int {
  opaque

  Int(((near +% far +% (far <<% 3)) *% @multiplier) >> @shift)
}

pub spec fn Hasher.hash_at(self, text: [u8], end: Int) -> Int {
  opaque

  if end < reach or end + 8 > text.size { return 0 }
  @mix(text.load_le64(end - @near), text.load_le64(end - @far))
}

pub spec fn padded(name: [u8]) -> [u8] { repeated_byte(0, reach) + name + repeated_byte(0, 8) }

pub spec fn lets_through(filter: [u32], hash: Int) -> Bool {
  hash >= 0 and filter.get(hash / 32) is some(bits) and has_bit32(bits, hash % 32)
}

pub spec fn is_filtered(name: [u8], hasher: Hasher, filter: [u32]) -> Bool {
  name.size >= hasher.far and lets_through(filter, hasher.hash_at(padded(name), reach + name.size))
}

// A hash depends only on the `far` bytes before the end, whatever else is loaded with them.
pub proof fn same_ending(hasher: Hasher, a: [u8], a_end: Int, b: [u8], b_end: Int) {
  require reach <= a_end <= a.size - 8, reach <= b_end <= b.size - 8
  require a[a_end - hasher.far..a_end] == b[b_end - hasher.far..b_end]
  claim hasher.hash_at(a, a_end) == hasher.hash_at(b, b_end)

  same_low_bytes(a, a_end - hasher.near, b, b_end - hasher.near, hasher.near)
  mixes_low_bytes(hasher, a.load_le64(a_end - hasher.near), a.load_le64(a_end - hasher.far))
}

spec fn low_bytes(word: u64, count: Int) -> u64 {
  require 1 <= count <= 8

  word & (u64.max_value() >> (64 - 8 * count))
}

proof fn same_low_bytes(a: [u8], i: Int, b: [u8], j: Int, count: Int) {
  require 1 <= count <= 8, 0 <= i <= a.size - 8, 0 <= j <= b.size - 8
  require every k in i..i + count { a[k] == b[k - i + j] }
  claim low_bytes(a.load_le64(i), count) == low_bytes(b.load_le64(j), count)
}

proof fn mixes_low_bytes(hasher: Hasher, near: u64, far: u64) {
  claim hasher.mix(near, far)
      == hasher.mix(low_bytes(near, hasher.near), low_bytes(far, hasher.near)) by {
    cases hasher.near
  }
}
