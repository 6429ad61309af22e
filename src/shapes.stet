// Splits a branch name into its stem and its digits, and loses nothing by it.

pub table Shape | digits: Size {
  whole         | 0
  short_line    | 2  // decimal digits
  line          | 3  // decimal digits
  address       | 3  // hex digits, in a name that begins with 0x
}

// Stands for a byte that isn't a digit. It's too large for any shape's digits.
const not_digits = 4096

type Tables { hex_digits: [u16; 256], decimal_pairs: [u16; 65_536], hex_pairs: [u16; 65_536] }
  claim every byte in 0..256 { @hex_digits[byte] == digit(u8(byte), 16) }
  claim every i in 0..65_536 { @decimal_pairs[i] == pair(u8(i % 256), u8(i / 256), 10) }
  claim every i in 0..65_536 { @hex_pairs[i] == pair(u8(i % 256), u8(i / 256), 16) }

const tables = Tables {
  hex_digits: digit_values(16),
  decimal_pairs: pair_values(10),
  hex_pairs: pair_values(16),
}

pub inline fn hex_digit(byte: u8) -> Int {
  claim result == digit(byte, 16)

  tables.hex_digits[byte]
}

pub inline fn decimal_pair(text: [u8], at: Int) -> Int {
  require 0 <= at, at + 2 <= text.size
  claim result == pair(text[at], text[at + 1], 10)

  tables.decimal_pairs[text.load_le16(at)]
}

pub inline fn hex_pair(text: [u8], at: Int) -> Int {
  require 0 <= at, at + 2 <= text.size
  claim result == pair(text[at], text[at + 1], 16)

  tables.hex_pairs[text.load_le16(at)]
}

pub spec fn digit(byte: u8, radix: Int) -> Int {
  if byte is '0'..='9' { return Int(byte) - '0' }
  if radix == 16 and byte is 'a'..='f' { Int(byte) - 'a' + 10 } else { not_digits }
}

pub spec fn pair(first: u8, second: u8, radix: Int) -> Int {
  min(digit(first, radix) * radix + digit(second, radix), not_digits)
}

fn digit_value(byte: u8, radix: Int) -> Int {
  require radix is 10 | 16
  claim result == digit(byte, radix)

  if byte is 'A'..='F' {
    not_digits
  } else {
    byte.to_digit(radix).map(value => Int(value)) else not_digits
  }
}

fn digit_values(radix: Int) -> [u16; 256] {
  claim every byte in 0..256 { result[byte] == digit(u8(byte), radix) }

  var values = [u16(0); 256]
  for byte in 0..256 { values[byte] = u16(digit_value(u8(byte), radix)) }
  values
}

// The index is two bytes, read as a little-endian number.
fn pair_values(radix: Int) -> [u16; 65_536] {
  claim every i in 0..65_536 { result[i] == pair(u8(i % 256), u8(i / 256), radix) }

  var values = [u16(0); 65_536]
  digits = digit_values(radix)
  for i in 0..65_536 {
    values[i] = u16(min(Int(digits[i % 256]) * radix + digits[i / 256], not_digits))
  }

  values
}

// Returns a name's shape, and the value of its digits.
pub fn shape_of(name: [u8]) -> (Shape, Int) {
  claim result == split(name)

  if name.size < 3 { return (:whole, 0) }
  first = hex_digit(name[name.size - 3])
  ending = hex_pair(name, name.size - 2)
  if name.starts_with("0x") and first < 16 and ending < 256 {
    return (:address, first * 256 + ending)
  }

  last_two = decimal_pair(name, name.size - 2)
  if last_two >= 100 { return (:whole, 0) }
  if first < 10 { (:line, first * 100 + last_two) } else { (:short_line, last_two) }
}

// What `shape_of` returns, without the tables.
pub spec fn split(name: [u8]) -> (Shape, Int) {
  opaque

  claim result.0.digits <= name.size
    and 0 <= result.1 < if result.0 is :address { 4096 } else { 1000 }

  if name.size < 3 { return (:whole, 0) }
  (a, b, c) = (name[name.size - 3], name[name.size - 2], name[name.size - 1])
  address = 256 * digit(a, 16) + 16 * digit(b, 16) + digit(c, 16)
  if name[0] == '0' and name[1] == 'x' and address < 4096 { return (:address, address) }
  last_two = 10 * digit(b, 10) + digit(c, 10)
  if last_two >= 100 { return (:whole, 0) }
  if digit(a, 10) < 10 { (:line, 100 * digit(a, 10) + last_two) } else { (:short_line, last_two) }
}

pub spec fn stem_of(name: [u8]) -> [u8] { name[..name.size - split(name).0.digits] }

pub proof fn splitting_loses_nothing(a: [u8], b: [u8]) {
  require split(a) == split(b), stem_of(a) == stem_of(b)
  claim a == b
}

// Says whether these bytes are the stem of every name that adds this shape's digits to them.
pub fn is_stem(shape: Shape, bytes: [u8]) -> Bool {
  is_hex = bytes.size >= 2 and bytes[0] == '0' and bytes[1] == 'x'
  match shape {
    :whole => false
    :short_line =>
      bytes.last() is some(last) and last is not '0'..='9' and not (is_hex and last is 'a'..='f')
    :line => not is_hex
    :address => is_hex
  }
}

// The value of a shape's digits that end at `end`, if those bytes are digits.
pub spec fn value_at(shape: Shape, text: [u8], end: Int) -> Int? {
  if end < 3 or end > text.size { return none }
  (a, b, c) = (text[end - 3], text[end - 2], text[end - 1])
  if shape is :address {
    address = 256 * digit(a, 16) + pair(b, c, 16)
    return if address < 4096 { address } else { none }
  }

  line = pair(b, c, 10) + if shape is :line { 100 * digit(a, 10) } else { 0 }
  if line < 1000 { line } else { none }
}

pub proof fn stem_takes_any_digits(shape: Shape, name: [u8]) {
  require name.size >= 3, is_stem(shape, name[..name.size - shape.digits])
  claim if value_at(shape, name, name.size) is some(value) { split(name) == (shape, value) }
}
