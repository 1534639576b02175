import ./fixtures { off }
import ./merges { handles_in, merged, trimmed }
import ./small_boards { Stack }

test "a node is left out with all that's below it, wherever that's listed" {
  base = "/soc/uart/early\n  status = \"okay\"\n/soc/uart\n{off}/soc/uart2\n  reg = 2\n"
    + "/soc/uart@1\n/soc\n  ranges\n"
  modem = "/soc/uart/port/modem\n  speed = 9600\n/soc/uart2/modem\n  speed = 115200\n"
  expect trimmed(base, [modem])
    == "/soc/uart2\n  reg = 2\n/soc/uart@1\n/soc\n  ranges\n/soc/uart2/modem\n  speed = 115200\n"
}

test "only a last status that's just the string disabled leaves a node out" {
  a = "/a\r\n\tstatus=\"disabled\"// off\r\n"
  b_to_d = "/b\r\n  status = \"Disabled\"\r\n/c\r\n  status = \"disabled\" \"okay\"\r\n"
    + "/d\r\n  status = \"disabled\"\r\n  status = \"okay\"\r\n"
  e = "/e\r\n  status = \"okay\"\r\n  status = \"disabled\" \r\n"
  f = "/f\r\n  link-status = \"disabled\"\r\n  // status = \"disabled\"\r\n"
    + "  status = \"fail\"  // not \"disabled\"\r\n"
  expect trimmed("{a}{b_to_d}{e}{f}", ["/g\n  status\n/h\n  status = \"disabled\""])
    == "{b_to_d}{f}/g\n  status\n"
}

test "the last overlay turns nodes on and off, and gaps among the handles stay" {
  base = "/gpio\n  phandle = 2\n/i2c\n{off}  reg = 0x40\n/spi\n  status = \"okay\"\n  phandle = 9\n"
  first = "/clock\n  phandle = 0x01\n/i2c/sensor\n  clocks = &1\n"
  second = "/spi\n{off}/i2c\n  status = \"okay\"\n  reset-gpios = &/gpio 4 0\n"
  expect trimmed(base, [first, second]) == """
    /gpio
      phandle = 2
    /i2c
      status = "okay"
      reg = 0x40
      reset-gpios = &2 4 0
    /clock
      phandle = 0x0a
    /i2c/sensor
      clocks = &10

    """
}

test "a node that a printed one refers to is printed, with what it refers to in turn" {
  kept = "/uart\n  clocks = &0x01\n/pll\n{off}  phandle = 1\n  clocks = &002\n"
    + "/crystal\n{off}  phandle = 2\n  drives = &1\n"
  expect trimmed("{kept}/pll/divider\n/spare\n{off}  phandle = 3\n  clocks = &1\n") == kept
}

test "a node that's printed for a reference keeps the nodes above it, so it's still off" {
  bus = "/i2c\n{off}  clocks = &1\n/i2c/mux\n/clock\n{off}  phandle = 1\n/i2c/mux/0/gpio\n"
  expect trimmed("{bus}/i2c/mux/1\n", ["/led\n  gpios = &/i2c/mux/0/gpio 3\n"])
    == "{bus}  phandle = 2\n/led\n  gpios = &2 3\n"
}

test "nodes that are off don't keep each other, or themselves" {
  expect trimmed("/\n/a\n{off}phandle = 1\nto = &1 &2\n/b\n{off}phandle = 2\nto = &1\n") == "/\n"
  expect trimmed("/a\n{off}phandle = 1\nlinux,phandle = 1\nto = &1\n// The end.\n") is none
}

test "a plain number, a string, a comment or a line that's been replaced keeps no node" {
  user = "/b // &1\n  x = 1 \"&1\" // &1\n"
  expect trimmed("/a\n{off}  phandle = 1\n{user}  y = &1\n", ["/b\n  y = &/a\n  y\n"])
    == "{user}  y\n"
}

test "leaving out disabled nodes matches a slow model" (seed: u64) {
  Stack { listings, texts } = small_boards.stack_with_statuses(seed)
  var model = listings[0]
  for n in 1..listings.size {
    model = small_boards.merged(model, listings[n]) else return
    expect trimmed(texts[0], texts[1..n + 1])
      == small_boards.without_disabled(model).map(lines => small_boards.text_of(lines))
  }
}

test "leaving out nodes only takes out lines, breaks no reference and turns no node on" (
  seed: u64,
) {
  texts = small_boards.stack_with_statuses(seed).texts
  whole = merged(texts[0], texts[1..]) else return
  result = trimmed(texts[0], texts[1..]) else return

  var rest = outline.lines(whole)
  for line in outline.lines(result) {
    at = rest.find(line) else panic("this line isn't in the usual result, or is out of order")
    rest.remove_range(0, at + 1)
  }

  // A base is refused if one of its references points at nothing.
  expect merged(result, []) == result
  expect handles_in(result).all((path, handle) => handles_in(whole)[path] == handle)

  // Each node keeps all that were above it, so one that was off still is.
  left = outline.nodes(result).map(node => node.path)
  for node in outline.nodes(whole) {
    if left.any(path => path.starts_with("{node.path.trim_suffix("/")}/")) {
      expect left.has(node.path)
    }
  }

  expect trimmed(result) == result
}
