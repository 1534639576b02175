// Reads and writes a listing's numbers, a batch at a time, with one in each lane of a vector. The
// text's syntax has to have been checked, and it has to go on for 16 bytes after a number's start.
//
// A listing may mix hex and decimal in any order, so the same instructions handle both.
import cpu/simd512

part spelling, proofs/numerals, proofs/spelling

pub const batch_size = 128

const each_byte: u64 = 0x0101_0101_0101_0101

// Whether a number that fits in 32 bits starts here, and ends at a blank, a newline, the text's end
// or the zeros that pad a buffer. The claims below are about such numbers.
pub spec fn is_numeral_at(bytes: [u8], start: Int) -> Bool {
  0 <= start
    and start <= bytes.size
    and (bytes.get(word_end(bytes, start)) else 0) is ' ' | '\t' | '\r' | '\n' | 0
    and value_of(word_at(bytes, start)) is some(value)
    and value <= 0xffff_ffff
}

pub spec fn value_of(word: [u8]) -> Int? {
  if has_0x(word) { word[2..].parse_digits(16) } else { word.parse_digits(10) }
}

spec fn has_0x(word: [u8]) -> Bool { word.size >= 2 and word[0] == '0' and word[1] == 'x' }

pub spec fn word_at(bytes: [u8], start: Int) -> [u8] {
  require 0 <= start <= bytes.size

  bytes[start..word_end(bytes, start)]
}

pub spec fn word_end(bytes: [u8], start: Int) -> Int {
  require 0 <= start <= bytes.size
  claim start <= result <= bytes.size and (result == bytes.size or bytes[result] <= ' ')
  claim every at in start..result { bytes[at] > ' ' }
  decreases bytes.size - start

  if start == bytes.size or bytes[start] <= ' ' { start } else { word_end(bytes, start + 1) }
}

// Where the number that starts at `start` ends. It starts after any &.
pub fn end_of(bytes: [u8], start: Size) -> Size {
  claim start <= bytes.size and result == word_end(bytes, start)

  var end = start
  while bytes[end] > ' ' { end += 1 }
  end
}

// Returns none if the number doesn't fit in 32 bits.
pub fn value_at(bytes: [u8], start: Size) -> u32? {
  claim if is_numeral_at(bytes, start) {
    result is some(value) and value_of(word_at(bytes, start)) == Int(value)
  }

  word = bytes[start..end_of(bytes, start)]
  number = if word.strip_prefix("0x") is some(hex) {
    hex.parse_digits(16)
  } else {
    word.parse_digits(10)
  }

  u32.of(try number)
}

// The first 16 bytes of each number in a batch, as two words.
pub type Numerals { firsts: [u64; batch_size], seconds: [u64; batch_size] }

pub fn Numerals.new() -> Numerals {
  Numerals { firsts: [0; batch_size], seconds: [0; batch_size] }
}

pub inline fn Numerals.load(edit self, index: Int, numeral: [u8]) {
  claim @is_loaded(index, numeral, 0)
  claim every other in 0..batch_size {
    other == index
      or @firsts[other] == (old @firsts)[other] and @seconds[other] == (old @seconds)[other]
  }

  @firsts[index] = numeral.load_le64(0)
  @seconds[index] = numeral.load_le64(8)
}

pub spec fn Numerals.is_loaded(self, index: Int, bytes: [u8], start: Int) -> Bool {
  0 <= index < batch_size
    and 0 <= start
    and start + 16 <= bytes.size
    and @firsts[index] == bytes.load_le64(start)
    and @seconds[index] == bytes.load_le64(start + 8)
}

inline fn is_hex(first: u64) -> Bool { (first >> 8) & 0xff == u64('x') }

// How many bits of a word come before its first blank or newline, which is 64 if it has none.
inline fn bits_before_blank(word: u64) -> Int {
  claim 0 <= result <= 64 and result % 8 == 0
  claim every k in 0..8 {
    if 8 * k <= result { is_blank(byte_of(word, k)) == (8 * k == result) }
  }

  // A digit or an x has one of these bits set, while a blank or a newline has neither.
  blanks = ~(word | (word >> 2)) & (0x10 * each_byte)
  (~blanks & (blanks -% 1)).count_ones() & 0x78
}

// Reads the numbers that were loaded from `starts`, which have to fit in 32 bits.
pub simd fn Numerals.read(self, bytes: [u8], starts: [Int], edit values: [u32]) {
  require values.size == starts.size, starts.size <= batch_size
  proved require every index, start in starts { @is_loaded(index, bytes, start) }
  claim every index, start in starts {
    if is_numeral_at(bytes, start) { value_of(word_at(bytes, start)) == Int(values[index]) }
  }

  simd512.enable()
  var too_long = 0
  for index in 0..values.size {
    // The values so far are right, unless a number didn't fit in its two words.
    invariant every i in 0..index {
      if too_long == 0 and is_numeral_at(bytes, starts[i]) {
        value_of(word_at(bytes, starts[i])) == Int(values[i])
      }
    }

    (first, second) = (@firsts[index], @seconds[index])
    first_bits = bits_before_blank(first)
    second_bits = if first_bits == 64 { bits_before_blank(second) } else { 0 }
    too_long |= second_bits & 64

    (top, last) = last_ten_bytes(first, second, first_bits, second_bits)
    values[index] = value_of_ten(top, last, is_hex(first))
    proof lane_is_read(bytes, starts[index], first_bits, second_bits, top, last, values[index])
  }

  // Only leading zeros can make a number 16 bytes long.
  if too_long == 0 { return }
  for index, start in starts {
    invariant every i in 0..index {
      if is_numeral_at(bytes, starts[i]) { value_of(word_at(bytes, starts[i])) == Int(values[i]) }
    }

    values[index] = value_at(bytes, start) else panic("it should fit")
  }
}

// Returns the 2 digits before the last 8, and those 8, with zero bytes for any that are missing.
inline fn last_ten_bytes(first: u64, second: u64, first_bits: Int, second_bits: Int) -> (u64, u64) {
  proved require 0 <= first_bits <= 64, 0 <= second_bits <= 64
  claim if is_short(first_bits, second_bits) {
    are_last_ten(first, second, (first_bits + second_bits) / 8, result.0, result.1)
  }

  digits = if is_hex(first) { first & ~0xffff } else { first }
  spill = second_bits & 63
  last = ((digits >> spill) <<% ((64 - first_bits) & 63)) | ((second <<% 1) <<% (63 - spill))
  top = ((digits <<% 1) <<% (63 - spill)) >> 48

  prove every k in 0..8 {
    byte_of(digits, k) == if is_hex(first) and k < 2 { 0 } else { byte_of(first, k) }
  }

  proof bytes_move_to_end(digits, second, first_bits, second_bits, top, last)
  (top, last)
}

// This only wraps for a number that's too long, and is read again.
inline fn value_of_ten(top: u64, last: u64, hex: Bool) -> u32 {
  claim is_value_of_ten(top, last, hex, result)

  ones = (last & (0x0f * each_byte)) + 9 * ((last >> 6) & each_byte)
  twos = joined(ones, 8, 0x00ff_00ff_00ff_00ff, if hex { 16 } else { 10 })
  fours = joined(twos, 16, 0x0000_ffff_0000_ffff, if hex { 256 } else { 100 })
  eight = joined(fours, 32, 0xffff_ffff, if hex { 65_536 } else { 10_000 })
  proof joins_add_up(top, last, hex, ones, twos, fours, eight)
  u32.wrap(eight + joined(top & 0x0f0f, 8, 0xff, 10) * 100_000_000)
}

// Joins each pair of a word's parts, of which the earlier is the more significant.
inline fn joined(parts: u64, bits: Int, earlier: u64, scale: u64) -> u64 {
  (parts & earlier) * scale + ((parts >> bits) & earlier)
}
