import ./padded { Padded, margin }

fn loaded(text: Padded) -> Numerals {
  var found = Numerals()
  found.load(0, text.bytes[margin..])
  found
}

fn read_alone(numeral: Str) -> u32 {
  text = Padded.of("{numeral}\t1")
  var values = [u32(0)]
  loaded(text).read(text.bytes, [margin], edit values)
  values[0]
}

fn written(number: u32, original: Str) -> Text {
  text = Padded.of(original)
  var new = Replacements {}
  loaded(text).replace(text.bytes, [margin], [number], edit new)
  expect new.ends[0] == text.end

  words = concat([new.firsts[0].le_bytes(), new.seconds[0].le_bytes()])
  concat([text.bytes[margin..new.starts[0]], words[..new.sizes[0]]]).utf8_lossy()
}

fn expect_round_trip(number: u32, width: Int) {
  expect read_alone(number.zero_pad(width)) == number
  expect read_alone("0x{number.hex(width).upper_ascii()}") == number
  expect written(number, "0".repeat(width)) == "{number}"
  expect written(number, "0x{"0".repeat(width)}") == "0x{number.hex(width)}"
}

test "a number is read and written as the library does it" (number: u32, width: u8) {
  expect_round_trip(number, 1 + width % 24)
}

test "so is each number at which a digit is added" {
  radix = each(10, 16)
  var power = 1
  while power <= 1 << 32 {
    for width in 1..20 {
      expect_round_trip(u32(power - 1), width)
      if u32.of(power) is some(number) { expect_round_trip(number, width) }
    }

    power *= radix
  }
}
