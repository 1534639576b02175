// Spells a batch's new numbers.
part of numerals

// How a number is written in place of `original`. One in hex stays in hex, and keeps its width.
pub spec fn respelled(original: [u8], value: u32) -> [u8] {
  if has_0x(original) {
    ['0', 'x'] + digits_of(value, true, original.size - 2)
  } else {
    digits_of(value, false, 1)
  }
}

// A number's digits, in lower case, with zeros in front if it has fewer than `width`.
spec fn digits_of(value: Int, hex: Bool, width: Int) -> [u8] {
  decreases max(value, 0) + max(width, 0)

  if value <= 0 and width <= 0 { return [] }
  (rest, last) = if hex { (value / 16, value % 16) } else { (value / 10, value % 10) }
  digits_of(rest, hex, width - 1) + [digit_char(last)]
}

spec fn digit_char(digit: Int) -> u8 {
  u8.wrap(if digit < 10 { '0' + digit } else { 'a' + digit - 10 })
}

// Whatever is written is read as the number that was meant.
pub proof fn respelled_reads_back(original: [u8], value: u32) {
  require value_of(original) is not none
  claim value_of(respelled(original, value)) == Int(value)

  digits_read_back(value, true, original.size - 2)
  digits_read_back(value, false, 1)
}

// For each number in a batch, the bytes from `starts` to `ends` give way to the first `sizes` bytes
// of two words.
pub data Replacements {
  starts: [Int; batch_size] = [0; batch_size],
  ends: [Int; batch_size] = [0; batch_size],
  sizes: [Int; batch_size] = [0; batch_size],
  firsts: [u64; batch_size] = [0; batch_size],
  seconds: [u64; batch_size] = [0; batch_size],
}

// Whether one of them turns the number at `start` into `value`. It's at most 9 bytes longer.
pub spec fn Replacements.respells(self, index: Int, bytes: [u8], start: Int, value: u32) -> Bool {
  require 0 <= index < batch_size, 0 <= start <= bytes.size

  start <= @starts[index] < @ends[index]
    and @ends[index] == word_end(bytes, start)
    and 1 <= @sizes[index] <= 10
    and bytes[start..@starts[index]] + @text(index) == respelled(word_at(bytes, start), value)
}

pub spec fn Replacements.text(self, index: Int) -> [u8] {
  require 0 <= index < batch_size

  first_bytes(@firsts[index], @seconds[index], @sizes[index])
}

spec fn first_bytes(first: u64, second: u64, size: Int) -> [u8] {
  range_list(0, size).map(k => byte_in(first, second, k))
}

// Spells `values` like the numbers that were loaded from `starts`. One in hex keeps its width.
pub simd fn Numerals.replace(
  self,
  bytes: [u8],
  starts: [Size],
  values: [u32],
  edit new: Replacements,
) {
  require values.size == starts.size, starts.size <= batch_size
  proved require every index, start in starts { @is_loaded(index, bytes, start) }
  claim every index, start in starts {
    if is_numeral_at(bytes, start) { new.respells(index, bytes, start, values[index]) }
  }

  simd512.enable()
  var too_long = 0, old_sizes: [Size; batch_size] = [0; batch_size]
  for index in 0..starts.size {
    invariant if too_long == 0 { are_measured(bytes, starts[..index], old_sizes) }

    first_bits = bits_before_blank(@firsts[index])
    second_bits = if first_bits == 64 { bits_before_blank(@seconds[index]) } else { 0 }
    too_long |= second_bits & 64
    old_sizes[index] = (first_bits + second_bits) >> 3
    proof if is_numeral_at(bytes, starts[index]) {
      lane_is_measured(bytes, starts[index], first_bits, second_bits)
    }
  }

  if too_long != 0 {
    for index, start in starts { old_sizes[index] = end_of(bytes, start) - start }
  }

  for index, start in starts {
    invariant every i in 0..index {
      if is_numeral_at(bytes, starts[i]) { new.respells(i, bytes, starts[i], values[i]) }
    }

    // In hex, the 0x stays where it is, and so do any zeros before the last 8 digits.
    hex = is_hex(@firsts[index])
    end = start + old_sizes[index]
    width = if hex { (old_sizes[index] - 2).clamp(1, 8) } else { 1 }
    (first, second, size) = spelled(values[index], hex, width)
    proof if is_numeral_at(bytes, start) {
      lane_is_respelled(bytes, start, values[index], hex, width)
    }

    new.starts[index] = if hex { end - width } else { start }
    new.ends[index] = end
    new.firsts[index] = first
    new.seconds[index] = second
    new.sizes[index] = size
  }
}

spec fn are_measured(bytes: [u8], starts: [Size], sizes: [Size]) -> Bool {
  every index, start in starts {
    if is_numeral_at(bytes, start) { sizes.get(index) == word_end(bytes, start) - start }
  }
}

// Returns two words that start with the number's digits, and how many of those there are.
inline fn spelled(value: u32, hex: Bool, width: Int) -> (u64, u64, Int) {
  proved require 1 <= width <= 8
  claim 1 <= result.2 <= 10
  claim first_bytes(result.0, result.1, result.2) == digits_of(value, hex, width)

  top = if hex { 0 } else { value / 100_000_000 }
  digits = eight_digits(if hex { value } else { value % 100_000_000 }, hex)
  dropped_bits = if top > 0 { 0 } else { min(leading_zero_bits(digits), 64 - 8 * width) }
  last = as_text(digits) >> (dropped_bits & 63)

  top_bits = if top >= 10 { 16 } else if top > 0 { 8 } else { 0 }
  top_text = (u64(top / 10) | (u64(top % 10) << 8) | 0x3030) >> (16 - top_bits)
  first = top_text | (last <<% top_bits)
  second = (last >> 1) >> (63 - top_bits)
  size = (top_bits + 64 - dropped_bits) >> 3

  prove dropped_bits & 63 == dropped_bits and 8 * size == top_bits + 64 - dropped_bits
  prove every k in 0..8 {
    byte_of(top_text, k)
      == if 8 * k >= top_bits {
        0
      } else if 8 * k + 16 == top_bits {
        digit_char(top / 10)
      } else {
        digit_char(top % 10)
      }
  }

  proof {
    bytes_shift(as_text(digits), dropped_bits)
    bytes_shift(last, top_bits)
    bytes_spill(last, top_bits)
    bytes_combine(top_text, last <<% top_bits)
    prove every k in 0..size {
      byte_in(first, second, k) == digit_char(nth_digit(top, digits, size - 1 - k))
    }

    ten_digits_spell(first_bytes(first, second, size), top, digits, hex, width)
  }

  (first, second, size)
}

// How many bits of a word come before its first byte that isn't 0.
inline fn leading_zero_bits(digits: u64) -> Int {
  claim 0 <= result <= 64 and result % 8 == 0
  claim every k in 0..8 {
    if 8 * k <= result { (byte_of(digits, k) == 0) == (8 * k < result) }
  }

  (~digits & (digits -% 1)).count_ones() & 0x78
}

// Returns a digit in each byte. The number is split in halves, then quarters and then eighths. To
// divide all the parts at once, it multiplies by a reciprocal that's exact enough for their range.
// The product's whole part is the quotient, and its fraction gives the remainder.
inline fn eight_digits(number: u32, hex: Bool) -> u64 {
  proved require hex or number < 100_000_000
  claim every k in 0..8 { byte_of(result, k) < radix_of(hex) }
  claim ten_digits(hex, back => nth_digit(0, result, back)) == number

  high_four = if hex { number >> 16 } else { number / 10_000 }
  low_four = if hex { number & 0xffff } else { number % 10_000 }
  fours = u64(high_four) | (u64(low_four) << 32)
  prove part_of(fours, 32, 0) == high_four and part_of(fours, 32, 1) == low_four
  split_twos(split_fours(fours, hex), hex)
}

inline fn split_fours(fours: u64, hex: Bool) -> u64 {
  proved require every k in 0..2 {
    part_of(fours, 32, k) < if hex { 65_536 } else { 10_000 }
  }

  claim every k in 0..2 {
    is_split(part_of(fours, 32, k), part_of(result, 16, 2 * k), part_of(result, 16, 2 * k + 1), hex)
  }

  by_square = fours * if hex { 1 << 12 } else { 10_486 }
  fractions = by_square & 0x000f_ffff_000f_ffff
  low_twos = fractions * if hex { 256 } else { 100 }
  twos = ((by_square >> 20) & 0x0000_00ff_0000_00ff) | ((low_twos >> 4) & 0x00ff_0000_00ff_0000)
  proof fours_are_split(fours, hex, by_square, fractions, low_twos, twos)
  twos
}

inline fn split_twos(twos: u64, hex: Bool) -> u64 {
  proved require every k in 0..4 {
    part_of(twos, 16, k) < if hex { 256 } else { 100 }
  }

  claim every k in 0..8 { byte_of(result, k) < radix_of(hex) }
  claim every k in 0..4 {
    part_of(twos, 16, k) - byte_of(result, 2 * k + 1)
      == if hex { 16 * byte_of(result, 2 * k) } else { 10 * byte_of(result, 2 * k) }
  }

  by_radix = twos * if hex { 1 << 6 } else { 103 }
  low_ones = (by_radix & 0x03ff_03ff_03ff_03ff) * if hex { 16 } else { 10 }
  ((by_radix >> 10) & 0x000f_000f_000f_000f) | ((low_ones >> 2) & 0x0f00_0f00_0f00_0f00)
}

inline fn as_text(digits: u64) -> u64 {
  proved require every k in 0..8 { byte_of(digits, k) < 16 }
  claim every k in 0..8 { byte_of(result, k) == digit_char(byte_of(digits, k)) }

  letters = ((digits + 6 * each_byte) >> 4) & each_byte
  digits + 0x30 * each_byte + letters * 39  // 39 takes what would follow '9' to 'a'.
}
