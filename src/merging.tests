import ./merges { handles_in, merged, trimmed, value_of }
import ./odd_listings
import ./plain
import ./small_boards { Stack }

test "a new node goes at the very end, without the overlay's comments and empty lines" {
  expect merged("// 1\n/a\n\n// 2\n", ["// 3\n /b // 4\n\n  x // 5\n  // 6\n/a // 7\n  y\n"])
    == "// 1\n/a\n  y\n\n// 2\n /b // 4\n  x // 5\n"
}

test "every line keeps its ending, and one with none gets LF" {
  expect merged("/a\r\n\tx = 1", ["/b\r\n/a\n  y"]) == "/a\r\n\tx = 1\n  y\n/b\r\n"
  expect merged("/a\n ", ["/b\r"]) == "/a\n \n/b\r\n"
}

test "a number keeps its spelling unless its value changes" {
  overlay = "/a\nphandle = 007\nx = &007 &02 &0x0B 02\n/b\nphandle = 02\n/c\nphandle = 0x0B\n"
  expect merged("/", [overlay]) == "/\n{overlay}"
  expect merged("/a\nphandle = 7", [overlay])
    == "/a\nphandle = 7\nx = &007 &9 &0x12 02\n/b\nphandle = 9\n/c\nphandle = 0x12\n"
}

test "an overlay of new nodes is merged just as if it had been renumbered first" (
  seed: u64,
  size: u8,
  base_highest: Handle,
) {
  overlay = odd_listings.valid(seed, 1 + size % 8)
  base = "/base\nphandle = {base_highest}\n"
  expected = if plain.renumbered(overlay, base_highest) is some(moved) {
    merged("/base", [moved]).map(text => text.replace_first("/base\n", base))
  } else {
    none
  }

  expect merged(base, [overlay]) == expected
}

test "named nodes get handles after the overlay's own, in the order they're first named" {
  base = "/\n\n/vcc\n  volts = 3\n  // more to come\n/gpio\n  phandle = 5\n"
  overlay = """
    /fan
      links = &/tach "&/gpio" &/vcc &/ &/tach &/pwm
    /tach
      pulses = 2
    /pwm
      phandle = 3
    /vcc
      always-on

    """
  expect merged(base, [overlay]) == """
    /
      phandle = 11

    /vcc
      volts = 3
      always-on
      phandle = 10
      // more to come
    /gpio
      phandle = 5
    /fan
      links = &9 "&/gpio" &10 &11 &9 &8
    /tach
      pulses = 2
      phandle = 9
    /pwm
      phandle = 8

    """
}

test "a later overlay builds on an earlier one's nodes" {
  hat = "/i2c\n  phandle = 90\n/i2c/mux\n  bus = &90\n  phandle = 2\n  status = \"disabled\"\n"
  sensor = """
    /i2c/mux
      status = "okay"
      phandle = 2
    /i2c/mux/sensor
      phandle = 1
      via = &/i2c/mux &2 &1 &/i2c

    """
  expect merged("/i2c\n  phandle = 4\n", [hat, sensor]) == """
    /i2c
      phandle = 4
    /i2c/mux
      bus = &4
      phandle = 6
      status = "okay"
    /i2c/mux/sensor
      phandle = 7
      via = &6 &6 &7 &4

    """
}

test "repeated names are replaced in place, whatever their lines' endings" {
  base = "/a\r\n\tmode = 1\r\n\tkeep = 007\r\n\tmode = 2\r\n/b\r\n\tphandle = 0x0A"
  overlay = "/a\n    mode = 3\n  // why\n    extra = 1\n    mode=4 // the last one\n"
    + "/c\n  x = 1\n  y\n  x = &/b"
  expect merged(base, [overlay])
    == "/a\r\n    mode=4 // the last one\n\tkeep = 007\r\n    extra = 1\n"
      + "/b\r\n\tphandle = 0x0A\n/c\n  x = &10\n  y\n"
}

test "a named node may get the very last handle" {
  overlay = "/a\n  phandle = 500\n/b\n  phandle = 1\n  to = &500 &/c\n/c\n"
  expect merged("/a\n  phandle = 0xfffffffc\n", [overlay])
    == "/a\n  phandle = 0xfffffffc\n/b\n  phandle = 4294967293\n  to = &4294967292 &4294967294\n"
      + "/c\n  phandle = 4294967294\n"
  expect merged("/a\n  phandle = 0xfffffffd\n", [overlay]) is none
}

test "a node is named even by a line that's then replaced" {
  expect merged("/a\r\n", ["/b\nx = &/a\nx = 5\n"]) == "/a\r\n  phandle = 1\n/b\nx = 5\n"
}

test "merging matches a slow model, with or without each listing's last LF" (seed: u64) {
  Stack { listings, texts } = small_boards.stack(seed)
  var model = some(listings[0])
  for overlay in listings[1..] {
    if model is some(tree) { model = small_boards.merged(tree, overlay) }
  }

  expected = model.map(tree => small_boards.text_of(tree))
  expect merged(texts[0], texts[1..]) == expected

  // An empty last line would be gone without its LF.
  cut = texts.map(text => if text.ends_with("\n\n") { text } else { text[..text.size - 1].text() })
  expect merged(cut[0], cut[1..]) == expected
}

test "applying overlays at once is the same as applying them one at a time" (seed: u64) {
  texts = small_boards.stack(seed).texts
  var result = some(texts[0])
  for n in 1..texts.size {
    if result is some(text) { result = merged(text, texts[n..n + 1]) }
    expect merged(texts[0], texts[1..n + 1]) == result
  }
}

test "no handle changes or is shared, and each reference points at the node it meant" (seed: u64) {
  texts = small_boards.stack(seed).texts
  var earlier = handles_in(texts[0])
  for n in 1..texts.size {
    result = merged(texts[0], texts[1..n + 1]) else return
    handles = handles_in(result)
    expect earlier.all((path, handle) => handles.get(path) == handle)
    expect Set.of(handles.values()).size == handles.size
    expect handles.all((_, handle) => 1 <= handle <= 0xffff_fffe)

    for line in result.lines() {
      (code, some(comment)) = line.cut_text("// ->") else continue
      references =
        code.replace("=", " ").words().filter_map(word => word.strip_prefix("&").map(value_of))
      meant = comment.cut_text(" //").0.words().map(path => handles[path])
      expect references == meant
    }

    earlier = handles
  }
}

test "a damaged overlay is refused, or else gives a listing that can be a base" (
  seed: u64,
  size: u8,
) {
  base = odd_listings.valid(~seed, 1 + size % 4)
  overlay = odd_listings.damaged(seed, size % 5).utf8_lossy()
  result = (merged(base, [overlay]) catch _ { none }) else return
  expect merged(result, []) == result
  expect trimmed(base, [overlay]) == result  // None of these nodes has a status.
}
