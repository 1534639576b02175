// Why the arithmetic in one lane spells a number.
part of numerals

// The digit that's `back` before the last, in a number that has `top` and then a digit in each
// byte.
spec fn nth_digit(top: Int, digits: u64, back: Int) -> Int {
  match back {
    0..=7 => Int(byte_of(digits, 7 - back))
    8 => top % 10
    9 => top / 10
    else => 0
  }
}

// Whether a number of four digits is made up of these two pairs.
spec fn is_split(four: Int, high: Int, low: Int, hex: Bool) -> Bool {
  if hex {
    high < 256 and low < 256 and four == 256 * high + low
  } else {
    high < 100 and low < 100 and four == 100 * high + low
  }
}

proof fn fours_are_split(
  fours: u64,
  hex: Bool,
  by_square: u64,
  fractions: u64,
  low_twos: u64,
  twos: u64,
) {
  require every k in 0..2 {
    part_of(fours, 32, k) < if hex { 65_536 } else { 10_000 }
  }

  require by_square == if hex { fours * 4096 } else { fours * 10_486 }
  require fractions == by_square & 0x000f_ffff_000f_ffff
  require low_twos == if hex { fractions * 256 } else { fractions * 100 }
  require twos
    == ((by_square >> 20) & 0x0000_00ff_0000_00ff) | ((low_twos >> 4) & 0x00ff_0000_00ff_0000)
  claim every k in 0..2 {
    is_split(part_of(fours, 32, k), part_of(twos, 16, 2 * k), part_of(twos, 16, 2 * k + 1), hex)
  }

  halves_are_scaled(fours, if hex { 4096 } else { 10_486 }, by_square)
  prove every k in 0..2 {
    part_of(fractions, 32, k) == part_of(by_square, 32, k) % 0x10_0000
  }

  halves_are_scaled(fractions, if hex { 256 } else { 100 }, low_twos)
  wholes_are_kept(by_square, low_twos, twos)
  reciprocal_is_exact(part_of(fours, 32, 0), hex)
  reciprocal_is_exact(part_of(fours, 32, 1), hex)
}

proof fn halves_are_scaled(word: u64, scale: Int, product: u64) {
  require scale is 100 | 256 | 4096 | 10_486, product == word * scale
  require part_of(word, 32, 0) * scale < 1 << 32
  claim every k in 0..2 { part_of(product, 32, k) == part_of(word, 32, k) * scale }
}

proof fn wholes_are_kept(high: u64, low: u64, twos: u64) {
  require twos == ((high >> 20) & 0x0000_00ff_0000_00ff) | ((low >> 4) & 0x00ff_0000_00ff_0000)
  claim every k in 0..2 {
    part_of(twos, 16, 2 * k) == part_of(high, 32, k) / 0x10_0000 % 256
  }

  claim every k in 0..2 {
    part_of(twos, 16, 2 * k + 1) == part_of(low, 32, k) / 0x10_0000 % 256
  }
}

proof fn reciprocal_is_exact(four: Int, hex: Bool) {
  require 0 <= four < if hex { 65_536 } else { 10_000 }
  claim if hex {
    is_split(
      four,
      four * 4096 / 0x10_0000 % 256,
      four * 4096 % 0x10_0000 * 256 / 0x10_0000 % 256,
      hex,
    )
  } else {
    is_split(
      four,
      four * 10_486 / 0x10_0000 % 256,
      four * 10_486 % 0x10_0000 * 100 / 0x10_0000 % 256,
      hex,
    )
  }
}

spec fn are_lower_digits(text: [u8], hex: Bool) -> Bool {
  every byte in text { byte is '0'..='9' or hex and byte is 'a'..='f' }
}

proof fn digits_read_back(value: Int, hex: Bool, width: Int) {
  require value >= 0
  decreases value + max(width, 0)
  claim are_lower_digits(digits_of(value, hex, width), hex)
    and digits_of(value, hex, width).size >= width
  claim value_of_digits(digits_of(value, hex, width), radix_of(hex)) == value

  if value > 0 or width > 0 {
    digits_read_back(if hex { value / 16 } else { value / 10 }, hex, width - 1)
  }
}

// Only zeros add up to 0.
proof fn zeros_are_0(text: [u8], hex: Bool) {
  claim (value_of_digits(text, radix_of(hex)) == 0) == every byte in text { byte == '0' }

  if text.size > 0 { zeros_are_0(text[..text.size - 1], hex) }
}

// A number has only one spelling that has no more zeros in front than its width calls for.
proof fn one_spelling(text: [u8], hex: Bool, width: Int) {
  require are_lower_digits(text, hex), text.size >= width
  require text.size == max(width, 0) or text[0] != '0'
  claim text == digits_of(value_of_digits(text, radix_of(hex)), hex, width)

  if text.size > 0 { one_spelling(text[..text.size - 1], hex, width - 1) }
}

proof fn ten_digits_spell(text: [u8], top: Int, digits: u64, hex: Bool, width: Int) {
  require 0 <= top < 100, 1 <= width <= text.size <= 10
  require every back in 0..10 { nth_digit(top, digits, back) < radix_of(hex) }
  require every k, byte in text {
    byte == digit_char(nth_digit(top, digits, text.size - 1 - k))
  }

  require every back in text.size..10 { nth_digit(top, digits, back) == 0 }
  require text.size == width or nth_digit(top, digits, text.size - 1) != 0
  claim text == digits_of(ten_digits(hex, back => nth_digit(top, digits, back)), hex, width)

  prove every back in 0..10 { digit_from_end(text, back) == nth_digit(top, digits, back) }

  last_ten_digits(text, hex)
  one_spelling(text, hex, width)
}

// Once a number in hex has room, a greater width only puts zeros in front of it.
proof fn wider_adds_zeros(value: Int, width: Int, zeros: [u8]) {
  require 0 <= width <= 8, 0 <= value < 1 << (4 * width), every byte in zeros { byte == '0' }
  decreases width + zeros.size
  claim digits_of(value, true, width + zeros.size) == zeros + digits_of(value, true, width)

  if width > 0 {
    wider_adds_zeros(value / 16, width - 1, zeros)
  } else if zeros.size > 0 {
    wider_adds_zeros(0, 0, zeros[..zeros.size - 1])
  }
}

proof fn lane_is_respelled(bytes: [u8], start: Int, value: u32, hex: Bool, width: Int) {
  require is_numeral_at(bytes, start), start + 16 <= bytes.size

  spec word = word_at(bytes, start)

  require hex == is_hex(bytes.load_le64(start))
  require width == if hex { (word.size - 2).clamp(1, 8) } else { 1 }

  spec kept = if hex { word.size - width } else { 0 }
  claim 0 <= kept < word.size
    and bytes[start..start + kept] + digits_of(value, hex, width) == respelled(word, value)

  spec first_bits = bits_before_blank(bytes.load_le64(start))
  lane_is_measured(
    bytes,
    start,
    first_bits,
    if first_bits == 64 { bits_before_blank(bytes.load_le64(start + 8)) } else { 0 },
  )
  if hex and word.size > 10 {
    last_ten_digits(word[2..], true)
    zeros_are_0(word[2..kept], true)
    wider_adds_zeros(value, 8, word[2..kept])
  }
}
