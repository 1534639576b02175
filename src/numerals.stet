// Reads numbers from a Padded text, 8 digits at a time, once their syntax has been checked.
//
// A listing may mix hex and decimal in any order, so the same instructions handle both. A branch
// on the radix would often be mispredicted.

const each_byte: u64 = 0x0101_0101_0101_0101

// Where a number's digits are.
pub data Numeral { is_hex: Bool, digits: Size, end: Size }

// `at` is the start of a number, after any &.
pub inline fn find(bytes: [u8], at: Size) -> Numeral {
  is_hex = bytes[at + 1] == 'x'
  digits = at + 2 * Int(is_hex)

  // A digit has one of these bits set, while a blank or a newline has neither.
  word = bytes.load_le64(digits)
  var end = digits + (~(word | (word >> 2)) & (0x10 * each_byte)).trailing_zeros() / 8
  while bytes[end] >= '0' { end += 1 }
  Numeral { is_hex, digits, end }
}

// The number has to fit in 32 bits, so only its last 10 digits can be anything but zeros.
pub inline fn value(bytes: [u8], at: Size) -> u32 {
  Numeral { is_hex, digits, end } = find(bytes, at)
  radix = 10 + 6 * u64(Int(is_hex))
  if end - digits <= 8 {
    return u32(value_of_digits(bytes, digits, end - digits, radix))
  }

  start = max(digits, end - 10)
  high = value_of_digits(bytes, start, end - 8 - start, radix)
  u32(high * 100_000_000 + value_of_digits(bytes, end - 8, 8, radix))
}

inline fn value_of_digits(bytes: [u8], at: Size, count: Int, radix: u64) -> u64 {
  require 1 <= count <= 8, radix <= 16

  // The shift drops what follows the digits, and leaves zeros before them.
  word = bytes.load_le64(at) <<% (64 - 8 * count)
  ones = (word & (0x0f * each_byte)) + 9 * ((word >> 6) & each_byte)
  twos = (ones & 0x00ff_00ff_00ff_00ff) * radix + ((ones >> 8) & 0x00ff_00ff_00ff_00ff)
  fours = (twos & 0x0000_ffff_0000_ffff) * (radix * radix) + ((twos >> 16) & 0x0000_ffff_0000_ffff)
  (fours & 0xffff_ffff) * (radix * radix * radix * radix) + (fours >> 32)
}

// Whether the number that ends at `end` fits in 32 bits.
pub fn fits(bytes: [u8], end: Size) -> Bool {
  var start = end
  while bytes[start - 1].to_digit(16) is not none { start -= 1 }
  radix = if bytes[start - 1] == 'x' { 16 } else { 10 }
  bytes[start..end].parse_digits_max(radix, 0xffff_ffff) is not none
}
