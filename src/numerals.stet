// Reads and writes numbers 8 digits at a time, in a Padded text whose syntax has been checked.
//
// A listing may mix hex and decimal in any order, so the same instructions handle both. A branch
// on the radix would often be mispredicted.

const each_byte: u64 = 0x0101_0101_0101_0101

// Where a number's digits are.
pub data Numeral { is_hex: Bool, digits: Size, end: Size }

// `at` is the start of a number, after any &.
pub inline fn find(bytes: [u8], at: Size) -> Numeral {
  is_hex = bytes[at + 1] == 'x'
  digits = at + 2 * Int(is_hex)

  // A digit has one of these bits set, while a blank or a newline has neither.
  word = bytes.load_le64(digits)
  var end = digits + (~(word | (word >> 2)) & (0x10 * each_byte)).trailing_zeros() / 8
  while bytes[end] >= '0' { end += 1 }
  Numeral { is_hex, digits, end }
}

// The number has to fit in 32 bits, so only its last 10 digits can be anything but zeros.
pub inline fn value(bytes: [u8], at: Size) -> u32 {
  Numeral { is_hex, digits, end } = find(bytes, at)
  radix = 10 + 6 * u64(Int(is_hex))
  if end - digits <= 8 {
    return u32(value_of_digits(bytes, digits, end - digits, radix))
  }

  start = max(digits, end - 10)
  high = value_of_digits(bytes, start, end - 8 - start, radix)
  u32(high * 100_000_000 + value_of_digits(bytes, end - 8, 8, radix))
}

inline fn value_of_digits(bytes: [u8], at: Size, count: Int, radix: u64) -> u64 {
  require 1 <= count <= 8, radix <= 16

  // The shift drops what follows the digits, and leaves zeros before them.
  word = bytes.load_le64(at) <<% (64 - 8 * count)
  ones = (word & (0x0f * each_byte)) + 9 * ((word >> 6) & each_byte)
  twos = (ones & 0x00ff_00ff_00ff_00ff) * radix + ((ones >> 8) & 0x00ff_00ff_00ff_00ff)
  fours = (twos & 0x0000_ffff_0000_ffff) * (radix * radix) + ((twos >> 16) & 0x0000_ffff_0000_ffff)
  (fours & 0xffff_ffff) * (radix * radix * radix * radix) + (fours >> 32)
}

// Whether the number that ends at `end` fits in 32 bits.
pub fn fits(bytes: [u8], end: Size) -> Bool {
  var start = end
  while bytes[start - 1].to_digit(16) is not none { start -= 1 }
  radix = if bytes[start - 1] == 'x' { 16 } else { 10 }
  bytes[start..end].parse_digits_max(radix, 0xffff_ffff) is not none
}

// What it takes to divide by a radix's powers, in each part of a word at once.
data Radix {
  base: u64,
  square: u64,
  fourth: u64,
  inverse: u64,
  square_inverse: u64,
  fourth_inverse: u64,
}

fn radix_of(base: u64) -> Radix {
  Radix {
    base,
    square: base.pow(2),
    fourth: base.pow(4),
    inverse: u64(1 << 10).ceil_div(base),
    square_inverse: u64(1 << 20).ceil_div(base.pow(2)),
    fourth_inverse: u64(1 << 40).ceil_div(base.pow(4)),
  }
}

const decimal_and_hex = [radix_of(10), radix_of(16)]

// Writes a number's digits at `at`, in place of `original`'s, and returns where they end. A number
// in hex keeps its width. Up to 8 bytes after them are spoiled.
pub inline fn write(edit output: [u8], at: Size, number: u32, original: Numeral) -> Size {
  width = max(1, (original.end - original.digits) * Int(original.is_hex))
  radix = decimal_and_hex[Int(original.is_hex)]
  if width > 8 {
    output[at..at + width - 8].fill('0')
    return write_digits(edit output, at + width - 8, number, 8, radix)
  }

  if (not original.is_hex) & (number >= 100_000_000) {
    middle = write_digits(edit output, at, number / 100_000_000, 1, radix)
    return write_digits(edit output, middle, number % 100_000_000, 8, radix)
  }

  write_digits(edit output, at, number, width, radix)
}

// The number has up to 8 digits. It's split in halves, then quarters and then eighths, none of
// which can overflow its part of the word.
inline fn write_digits(edit output: [u8], at: Size, number: u32, width: Int, radix: Radix) -> Size {
  require 1 <= width <= 8

  high_four = (u64(number) * radix.fourth_inverse) >> 40
  fours = high_four | ((u64(number) - high_four * radix.fourth) << 32)
  high_twos = ((fours * radix.square_inverse) >> 20) & 0x0000_00ff_0000_00ff
  twos = high_twos | ((fours - high_twos * radix.square) << 16)
  high_ones = ((twos * radix.inverse) >> 10) & 0x000f_000f_000f_000f
  ones = high_ones | ((twos - high_ones * radix.base) << 8)

  letters = ((ones + 6 * each_byte) >> 4) & each_byte
  word = ones + 0x30 * each_byte + letters * 39  // 39 takes what would follow '9' to 'a'.
  dropped = min(ones.trailing_zeros() / 8, 8 - width)
  output.store_le64(at, word >> (8 * dropped))
  at + 8 - dropped
}
