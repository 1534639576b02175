import ./odd_listings

test "each value is found as it's written, and nothing in a name, a path or a comment is" {
  lines = "/a // b = 1\n  2=&3\t0x04 // 5\r\n  6\n  c =\r\"\\\" //\\\\\"\"\"7"
  expect written(lines).list() == ["&3", "0x04", `"\" //\\"`, `""`, "7"]
}

test fixups {
  "/a\n  x=&1 2 &0x0B\r\n  y = &007 // &3\n" => [1, 11, 7]
  "/a // &1\n  // x = &2\n  y// &3\n"        => []
  `x = "&1" "\"&2" "\\"&3 "//"&4`            => [3, 4]
  "phandle = 1\nlinux,phandle = 1\nx = 1\n"  => []
}

test "the search for fixups finds each number that the reader read after an &" (
  seed: u64,
  size: u8,
) {
  text = odd_listings.valid(seed, 1 + size % 16)
  found = listing.read(text)
  var expected = List<u32>()
  for at, span in found.spans {
    if text[span.start - 1] == '&' { expected.push(found.cells.numbers[at]) }
  }

  expect fixups(text) == expected
}

test plain {
  "/a@1\n  2=3 &4 0x0B\r\n  5\n  y =\r007 // 6\n" => [:number(3), :number(11), :number(7)]
  "/a // x = 1\n  // x = \"/b\"\n  y// = 2\n"     => []
  `x = "/a:1""\"2"3 "// =\\"&4 ""// "/b"`         => [:string("/a:1"), :string(`\"2`), :number(3), :string(`// =\\`), :string("")]
}

test "the search for plain values finds each number that the reader read without an &" (
  seed: u64,
  size: u8,
) {
  text = odd_listings.valid(seed, 1 + size % 16)
  found = listing.read(text)
  var expected = List<PlainValue>()
  for at, span in found.spans {
    if text[span.start - 1] != '&' { expected.push(:number(found.cells.numbers[at])) }
  }

  expect plain(text).filter(value => value is :number(_)) == expected
}
