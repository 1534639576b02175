import ./padded { Padded, margin }

fn written(number: u32, original: Str) -> Text {
  var output = [u8(0); 40]
  end = write(edit output, 0, number, find(Padded.of(original).bytes, margin))
  output[..end].utf8_lossy()
}

fn expect_round_trip(number: u32, width: Int) {
  expect value(Padded.of(number.zero_pad(width)).bytes, margin) == number
  expect value(Padded.of("0x{number.hex(width).upper_ascii()}\t1").bytes, margin) == number
  expect written(number, "0".repeat(width)) == "{number}"
  expect written(number, "0x{"0".repeat(width)}") == number.hex(width)
}

test "a number is read and written as the library does it" (number: u32, width: u8) {
  expect_round_trip(number, 1 + width % 24)
}

test "so is each number at which a digit is added" {
  radix = each(10, 16)
  var power = 1
  while power <= 1 << 32 {
    for width in 1..12 {
      expect_round_trip(u32(power - 1), width)
      if u32.of(power) is some(number) { expect_round_trip(number, width) }
    }

    power *= radix
  }
}
