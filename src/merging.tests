import ./odd_listings
import ./plain

// Returns none if an overlay is rejected.
fn merged(base: Str, overlays: [Text]) -> Text? {
  var board = Board(base)
  for overlay in overlays {
    verdict = board.apply(overlay, section.remap)
    if not verdict.routines_agree { panic("the routines should agree") }
    if not verdict.fits { return none }
  }

  board.text()
}

test "a new node goes at the very end, without the overlay's comments and empty lines" {
  expect merged("// 1\n/a\n\n// 2\n", ["// 3\n /b // 4\n\n  x // 5\n  // 6\n/a // 7\n  y\n"])
    == "// 1\n/a\n  y\n\n// 2\n /b // 4\n  x // 5\n"
}

test "every line keeps its ending, and one with none gets LF" {
  expect merged("/a\r\n\tx = 1", ["/b\r\n/a\n  y"]) == "/a\r\n\tx = 1\n  y\n/b\r\n"
  expect merged("/a\n ", ["/b\r"]) == "/a\n \n/b\r\n"
}

test "a number keeps its spelling unless its value changes" {
  overlay = "/a\nphandle = 007\nx = &007 &02 &0x0B 02\n/b\nphandle = 02\n/c\nphandle = 0x0B\n"
  expect merged("/", [overlay]) == "/\n{overlay}"
  expect merged("/a\nphandle = 7", [overlay])
    == "/a\nphandle = 7\nx = &007 &9 &0x12 02\n/b\nphandle = 9\n/c\nphandle = 0x12\n"
}

test "an overlay of new nodes is merged just as if it had been renumbered first" (
  seed: u64,
  size: u8,
  base_highest: Handle,
) {
  overlay = odd_listings.valid(seed, 1 + size % 8)
  base = "/base\nphandle = {base_highest}\n"
  expected = if plain.renumbered(overlay, base_highest) is some(moved) {
    merged("/base", [moved]).map(text => text.replace_first("/base\n", base))
  } else {
    none
  }

  expect merged(base, [overlay]) == expected
}
