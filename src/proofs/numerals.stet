// Why the arithmetic in one lane reads a number.
part of numerals

spec fn is_blank(byte: u8) -> Bool { byte & 0x50 == 0 }

spec fn radix_of(hex: Bool) -> Int {
  if hex { 16 } else { 10 }
}

// Byte `k` of two words.
pub spec fn byte_in(first: u64, second: u64, k: Int) -> u8 {
  if k < 0 or k >= 16 { 0 } else if k < 8 { byte_of(first, k) } else { byte_of(second, k - 8) }
}

// Whether these are the sizes, in two words, of a number of 1 to 15 bytes.
spec fn is_short(first_bits: Int, second_bits: Int) -> Bool {
  8 <= first_bits <= 64
    and 0 <= second_bits < 64
    and first_bits % 8 == 0
    and second_bits % 8 == 0
    and (first_bits == 64 or second_bits == 0)
}

// The byte that's `back` before the last one of ten.
spec fn of_ten(top: u64, last: u64, back: Int) -> u8 {
  require 0 <= back < 10

  if back < 8 { byte_of(last, 7 - back) } else { byte_of(top, 9 - back) }
}

spec fn are_last_ten(first: u64, second: u64, size: Int, top: u64, last: u64) -> Bool {
  every back in 0..10 {
    of_ten(top, last, back)
      == if is_hex(first) and size - 1 - back < 2 {
        0
      } else {
        byte_in(first, second, size - 1 - back)
      }
  }
}

// A shift by whole bytes moves each byte, and brings in zeros.
proof fn bytes_shift(word: u64, bits: Int) {
  require 0 <= bits < 64, bits % 8 == 0
  claim every k in 0..8 { byte_of(word >> bits, k) == byte_in(word, 0, k + bits / 8) }
  claim every k in 0..8 { byte_of(word <<% bits, k) == byte_in(word, 0, k - bits / 8) }
}

// This is what the shifts above drop. It takes two shifts, since one of 64 bits isn't allowed.
proof fn bytes_spill(word: u64, bits: Int) {
  require 0 <= bits < 64, bits % 8 == 0
  claim every k in 0..8 {
    byte_of((word <<% 1) <<% (63 - bits), k) == byte_in(0, word, k + bits / 8)
  }

  claim every k in 0..8 {
    byte_of((word >> 1) >> (63 - bits), k) == byte_in(word, 0, k + 8 - bits / 8)
  }

  if bits > 0 {
    prove (word <<% 1) <<% (63 - bits) == word <<% (64 - bits) by bits
    bytes_shift(word, 64 - bits)
  }
}

proof fn bytes_combine(one: u64, other: u64) {
  claim every k in 0..8 {
    (if byte_of(one, k) == 0 { byte_of(one | other, k) == byte_of(other, k) })
      and if byte_of(other, k) == 0 { byte_of(one | other, k) == byte_of(one, k) }
  }
}

proof fn bytes_move_to_end(
  first: u64,
  second: u64,
  first_bits: Int,
  second_bits: Int,
  top: u64,
  last: u64,
) {
  spec spill = second_bits & 63
  spec from_first = (first >> spill) <<% ((64 - first_bits) & 63)
  spec from_second = (second <<% 1) <<% (63 - spill)
  spec rest = (first <<% 1) <<% (63 - spill)

  require 0 <= first_bits <= 64, 0 <= second_bits <= 64
  require last == from_first | from_second, top == rest >> 48

  claim if is_short(first_bits, second_bits) {
    every back in 0..10 {
      of_ten(top, last, back) == byte_in(first, second, (first_bits + second_bits) / 8 - 1 - back)
    }
  }

  if is_short(first_bits, second_bits) {
    prove spill == second_bits and (64 - first_bits) & 63 == 64 - first_bits
    bytes_shift(first, spill)
    bytes_shift(first >> spill, 64 - first_bits)
    bytes_spill(second, spill)
    bytes_spill(first, spill)
    bytes_shift(rest, 48)
    bytes_combine(from_first, from_second)
  }
}

// A zero byte stands for a missing digit.
spec fn digit_or_0(byte: u8) -> Int {
  if byte == 0 { 0 } else { digit_of(byte) }
}

// The value of ten digits, where `digit(0)` is the least significant.
spec fn ten_digits(hex: Bool, digit: fn(Int) -> Int) -> Int {
  if hex {
    digit(0)
      + 0x10 * digit(1)
      + 0x100 * digit(2)
      + 0x1000 * digit(3)
      + 0x1_0000 * digit(4)
      + 0x10_0000 * digit(5)
      + 0x100_0000 * digit(6)
      + 0x1000_0000 * digit(7)
      + 0x1_0000_0000 * digit(8)
      + 0x10_0000_0000 * digit(9)
  } else {
    digit(0)
      + 10 * digit(1)
      + 100 * digit(2)
      + 1000 * digit(3)
      + 10_000 * digit(4)
      + 100_000 * digit(5)
      + 1_000_000 * digit(6)
      + 10_000_000 * digit(7)
      + 100_000_000 * digit(8)
      + 1_000_000_000 * digit(9)
  }
}

spec fn are_digits(top: u64, last: u64, hex: Bool) -> Bool {
  every back in 0..10 { digit_or_0(of_ten(top, last, back)) < radix_of(hex) }
}

spec fn sum_of_ten(top: u64, last: u64, hex: Bool) -> Int {
  ten_digits(hex, back => if 0 <= back < 10 { digit_or_0(of_ten(top, last, back)) } else { 0 })
}

spec fn is_value_of_ten(top: u64, last: u64, hex: Bool, value: Int) -> Bool {
  if are_digits(top, last, hex) and sum_of_ten(top, last, hex) <= 0xffff_ffff {
    value == sum_of_ten(top, last, hex)
  }
}

// Part `k` of a word, whose parts have `bits` each.
spec fn part_of(word: u64, bits: Int, k: Int) -> Int {
  require bits is 8 | 16 | 32, 0 <= k, bits * k < 64

  Int((word >> (bits * k)) & ((u64(1) << bits) - 1))
}

proof fn joins_add_up(
  top: u64,
  last: u64,
  hex: Bool,
  ones: u64,
  twos: u64,
  fours: u64,
  eight: u64,
) {
  require ones == (last & (0x0f * each_byte)) + 9 * ((last >> 6) & each_byte)
  require twos
    == (ones & 0x00ff_00ff_00ff_00ff) * (if hex { 16 } else { 10 })
      + ((ones >> 8) & 0x00ff_00ff_00ff_00ff)
  require fours
    == (twos & 0x0000_ffff_0000_ffff) * (if hex { 256 } else { 100 })
      + ((twos >> 16) & 0x0000_ffff_0000_ffff)
  require eight
    == (fours & 0xffff_ffff) * (if hex { 65_536 } else { 10_000 }) + ((fours >> 32) & 0xffff_ffff)
  claim if are_digits(top, last, hex) and sum_of_ten(top, last, hex) <= 0xffff_ffff {
    eight + ((top & 0x0f) * 10 + ((top >> 8) & 0x0f)) * 100_000_000 == sum_of_ten(top, last, hex)
  }

  if are_digits(top, last, hex) {
    prove every k in 0..8 { part_of(ones, 8, k) == digit_or_0(byte_of(last, k)) } by bits
    prove every k in 0..2 {
      if digit_or_0(byte_of(top, k)) < 10 {
        part_of(top, 8, k) & 0x0f == digit_or_0(byte_of(top, k))
      }
    } by bits

    prove top & 0x0f == part_of(top, 8, 0) & 0x0f and (top >> 8) & 0x0f == part_of(top, 8, 1) & 0x0f
    if hex {
      prove eight
        == ten_digits(true, back => if 0 <= back < 8 { part_of(ones, 8, 7 - back) } else { 0 })
    } else {
      prove every k in 0..4 {
        part_of(twos, 16, k) == 10 * part_of(ones, 8, 2 * k) + part_of(ones, 8, 2 * k + 1)
      } by bits

      prove every k in 0..2 {
        part_of(fours, 32, k) == 100 * part_of(twos, 16, 2 * k) + part_of(twos, 16, 2 * k + 1)
      } by bits

      prove eight == 10_000 * part_of(fours, 32, 0) + part_of(fours, 32, 1)
    }
  }
}

// The digit that's `back` before the last one, or 0 if there aren't so many.
spec fn digit_from_end(digits: [u8], back: Int) -> Int {
  if 0 <= back < digits.size { digit_of(digits[digits.size - 1 - back]) } else { 0 }
}

// The value of all but the last `count` digits.
spec fn value_before(digits: [u8], hex: Bool, count: Int) -> Int {
  claim result >= 0

  value_of_digits(digits[..(digits.size - count).clamp(0, digits.size)], radix_of(hex))
}

proof fn last_ten_digits(digits: [u8], hex: Bool) {
  claim if hex and value_of_digits(digits, 16) <= 0xffff_ffff { value_before(digits, hex, 8) == 0 }
  claim if digits.size <= 10 or value_of_digits(digits, radix_of(hex)) <= 0xffff_ffff {
    value_of_digits(digits, radix_of(hex)) == ten_digits(hex, back => digit_from_end(digits, back))
  }

  prove every back in 0..10 {
    value_before(digits, hex, back) - digit_from_end(digits, back)
      == if hex {
        16 * value_before(digits, hex, back + 1)
      } else {
        10 * value_before(digits, hex, back + 1)
      }
  }
}

// The two words that are loaded from a number say how long it is, and whether it's in hex.
proof fn lane_is_measured(bytes: [u8], start: Int, first_bits: Int, second_bits: Int) {
  require is_numeral_at(bytes, start), start + 16 <= bytes.size

  spec first = bytes.load_le64(start)
  spec second = bytes.load_le64(start + 8)
  spec word = word_at(bytes, start)

  require first_bits == bits_before_blank(first)
  require second_bits == if first_bits == 64 { bits_before_blank(second) } else { 0 }

  claim every k in 0..16 { byte_in(first, second, k) == bytes[start + k] }
  claim is_hex(first) == has_0x(word)
  claim second_bits == 64
    or is_short(first_bits, second_bits) and first_bits + second_bits == 8 * word.size

  loaded_word_has_bytes(bytes, start)
  loaded_word_has_bytes(bytes, start + 8)
  prove every byte in word { digit_of(byte) < 36 }
  prove every byte in word { not is_blank(byte) }
  prove word.size >= 16 or is_blank(bytes[start + word.size])
}

proof fn lane_is_read(
  bytes: [u8],
  start: Int,
  first_bits: Int,
  second_bits: Int,
  top: u64,
  last: u64,
  value: Int,
) {
  require 0 <= start, start + 16 <= bytes.size

  spec first = bytes.load_le64(start)
  spec second = bytes.load_le64(start + 8)

  require first_bits == bits_before_blank(first)
  require second_bits == if first_bits == 64 { bits_before_blank(second) } else { 0 }
  require if is_short(first_bits, second_bits) {
    are_last_ten(first, second, (first_bits + second_bits) / 8, top, last)
  }

  require is_value_of_ten(top, last, is_hex(first), value)

  claim if is_numeral_at(bytes, start) and second_bits != 64 {
    value_of(word_at(bytes, start)) == value
  }

  if is_numeral_at(bytes, start) and second_bits != 64 {
    lane_is_measured(bytes, start, first_bits, second_bits)
    spec word = word_at(bytes, start)
    spec hex = has_0x(word)
    spec digits = if hex { word[2..] } else { word }
    prove every back in 0..10 {
      digit_or_0(of_ten(top, last, back)) == digit_from_end(digits, back)
    }

    last_ten_digits(digits, hex)
  }
}
