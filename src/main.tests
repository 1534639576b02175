// These tests run the real main on a simulated machine.
import server/scenarios { CommandResult, read_file, run_command, start_command, write_file }
import ./fixtures { off }
import ./odd_listings
import ./small_boards { Stack }
import ./commands/helpers {
  apply_texts, clock_overlay, failure, gpio_base, no_nodes, omit, refusal, rejection_of,
  renumber_texts, sample_base, sample_modem, sample_overlay,
}
import ./commands/simple_model

const sample_renumbered = """
  /soc/oscillator
    clock-frequency = 48000000
    phandle = 8

  /soc/uart@a000
    compatible = "ns16550a"
    clocks = &8          // the oscillator
    reset-gpios = 7 2 0  // 7 is a handle in the base
    phandle = 0x09

  """

const sample_rejection = "the overlay is rejected: its handle 0x2 plus the base's highest, "
  + "0xfffffffd, is above the largest valid handle, 0xfffffffe"

fn with_tool(scene: fn()) { with_program(main, scene) }

fn with_program(program: concurrent fn() -> u8, scene: fn()) {
  files = [("base", sample_base), ("overlay", sample_overlay)]
  scenarios.run(program, autostart: false, files: files, scene)
}

// The tool, with a fast routine that never moves anything.
fn main_with_idle_remap() -> u8 { run((take overlay, _) => overlay) }

test "renumber prints the new overlay, and changes neither file" with scenarios {
  with_tool(() => {
    expect run_command("renumber base overlay") == CommandResult { stdout: sample_renumbered }
    expect read_file("base") == sample_base.utf8()
    expect read_file("overlay") == sample_overlay.utf8()
  })
}

test "an overlay that doesn't fit is rejected, and none of it is printed" with scenarios {
  with_tool(() => {
    write_file("base", "/\nphandle = 0xfffffffd")
    expect run_command("renumber base overlay") == failure(1, sample_rejection)
  })
}

test "if the routines disagree, renumber goes by the walk, and says so" with scenarios {
  with_program(main_with_idle_remap, () => {
    warned = failure(4, "{refusal}, and the output is the plain walk's")
    expect run_command("renumber base overlay")
      == CommandResult { ..warned, stdout: sample_renumbered }

    write_file("base", "/\nphandle = 0xfffffffd")
    expect run_command("renumber base overlay") == failure(4, "{refusal}, and {sample_rejection}")
  })
}

test "a missing or malformed listing is named, whichever it is" with scenarios {
  with_tool(() => {
    write_file("bad", "/\n  phandle = 0")
    operands = each("FILE overlay", "base FILE")
    expect run_command("renumber {operands.replace("FILE", "bad")}")
      == failure(2, "bad:2:13: a handle must be from 1 to 0xfffffffe")
    expect run_command("renumber {operands.replace("FILE", "gone")}")
      == failure(2, `"gone": no such file or folder`)
  })
}

test "a listing that repeats a node, or isn't UTF-8, is refused" with scenarios {
  with_tool(() => {
    write_file("bad", "/a\n/b\n/a")
    expect run_command("renumber base bad") == failure(2, "bad:3:1: this node is already listed")

    write_file("bad", concat(["// ", [u8(0xff)]]))
    outcome = run_command("renumber base bad")
    expect outcome.exit_code == 2 and outcome.stderr.contains("UTF-8")
  })
}

test "a base with no nodes is refused, and is named even if the overlay has none" with scenarios {
  with_tool(() => {
    base = each("", "\n", "// The board.\n\n  \t\r\n// /soc/gpio@9000\n//   phandle = 7\n")
    expect renumber_texts(base, each(clock_overlay, "")) == no_nodes("base")
  })
}

test "an overlay with no nodes is refused" with scenarios {
  with_tool(() => { expect renumber_texts(gpio_base, "") == no_nodes("overlay") })
}

test "blanks and comments are refused, until a node is put anywhere among them" (
  seed: u64,
  lines_before: u8,
  lines_after: u8,
) with scenarios {
  before = odd_listings.filler(seed, lines_before % 8)
  after = odd_listings.filler(~seed, lines_after % 8).trim_suffix("\n").text()
  with_tool(() => {
    expect renumber_texts(before + after, clock_overlay) == no_nodes("base")
    expect renumber_texts(gpio_base, before + after) == no_nodes("overlay")

    for rooted in ["{before}/\n{after}", "{before}{after}\n\r\t /"] {
      expect renumber_texts(rooted, clock_overlay) == CommandResult { stdout: clock_overlay }
      expect renumber_texts(gpio_base, rooted) == CommandResult { stdout: rooted }
    }
  })
}

test "a listing with no nodes and another mistake is refused for that mistake" with scenarios {
  with_tool(() => {
    expect renumber_texts("// No path comes first.\n\nmodel = \"x\"\n", clock_overlay)
      == failure(2, "base:3:1: a property must follow a node's path")

    write_file("base", concat(["// ", [u8(0xff)]]))
    expect run_command("renumber base overlay") == failure(2, "base:1:4: expected UTF-8 text")
  })
}

fn hidden_text(place: Str) -> CommandResult {
  failure(2, "{place}: this comment has text after a CR, but lines must end in LF or CR LF")
}

test "a listing is refused if a comment hides text behind a CR" with scenarios {
  with_tool(() => {
    expect renumber_texts("/ // root\r/a\r  phandle = 7\r", clock_overlay)
      == hidden_text("base:1:10")
    expect renumber_texts(gpio_base, "/osc // a clock\r\n  rate =\r5 // Hz\r\r  phandle = 1\n")
      == hidden_text("overlay:2:17")
    expect apply_texts("/uart\n  status = \"disabled\"\n", ["/uart // on\r  status = \"okay\"\r"])
      == hidden_text("first:1:12")
  })
}

test "text that's hidden behind a CR is reported before the lack of nodes" with scenarios {
  with_tool(() => {
    expect renumber_texts(gpio_base, "// A clock.\n{clock_overlay}".replace("\n", "\r"))
      == hidden_text("overlay:1:12")
  })
}

test "a CR is allowed at a comment's end, in a string and as a blank" with scenarios {
  with_tool(() => {
    base = "/gpio // a bank\r\r\n  phandle =\r7 // its handle\r \t\n"
    top = "/osc\r// a clock\r\n  label = \"a // b\rc\"\n"
    expect renumber_texts(base, "{top}  phandle = 1 // the last line\r")
      == CommandResult { stdout: "{top}  phandle = 8 // the last line\r" }
  })
}

test "any listing is refused at the first CR that hides text, and for no other CR" (
  seed: u64,
  size: u8,
) with scenarios {
  text = odd_listings.with_more_crs(seed, 1 + size % 4)
  with_tool(() => {
    write_file("root", "/\n")
    write_file("odd", text)
    for command in ["renumber", "apply", omit] {
      for operands in ["odd root", "root odd"] {
        outcome = run_command("{command} {operands}")
        if odd_listings.place_of_hiding_cr(text) is some(place) {
          expect outcome == hidden_text("odd:{place}")
        } else {
          expect outcome.exit_code == 0 and outcome.stderr == ""
        }
      }
    }
  })
}

test "a base with a node but no handles leaves the overlay unchanged" with scenarios {
  with_tool(() => {
    expect renumber_texts("// A bare root.\n\n/", clock_overlay)
      == CommandResult { stdout: clock_overlay }
  })
}

test "a handle moves even if its node has one in the base" with scenarios {
  with_tool(() => {
    expect renumber_texts(gpio_base, "/soc/gpio@9000\n  phandle = 1\n/leds\n  gpios = &1 8 0\n")
      == CommandResult { stdout: "/soc/gpio@9000\n  phandle = 8\n/leds\n  gpios = &8 8 0\n" }
  })
}

test "a number that moves keeps its radix, and nothing that only looks like one moves"
    with scenarios {
  overlay = """
    /uart  // uses &7
      clocks = &007 007 &0x000A
      label = "&7"
      phandle = 0xA
    /osc
      phandle = 7
      linux,phandle = 0x07

    """
  renumbered = """
    /uart  // uses &7
      clocks = &257 007 &0x0104
      label = "&7"
      phandle = 0x104
    /osc
      phandle = 257
      linux,phandle = 0x101

    """
  with_tool(() => {
    expect renumber_texts("/gpio\n  phandle = 250\n/intc\n  phandle = 3\n", overlay)
      == CommandResult { stdout: renumbered }
  })
}

test "a handle may move up to the largest valid one, and no further" with scenarios {
  overlay = "/osc\n  phandle = 1\n/uart\n  phandle = 0x2\n  clocks = &1 0xffffffff\n"
  renumbered = "/osc\n  phandle = 4294967293\n/uart\n  phandle = 0xfffffffe\n"
    + "  clocks = &4294967293 0xffffffff\n"
  with_tool(() => {
    expect renumber_texts("/gpio\n  phandle = 0xfffffffc\n", overlay)
      == CommandResult { stdout: renumbered }
    expect renumber_texts("/gpio\n  phandle = 0xfffffffd\n", overlay)
      == failure(1, sample_rejection)
  })
}

test "an overlay's fixup can't point at one of the base's handles" with scenarios {
  with_tool(() => {
    expect renumber_texts(
      "/gpio\n  phandle = 7\n",
      "/osc\n  phandle = 1\n/uart\n  clocks = &1 &7\n",
    )
      == failure(
        2,
        "overlay:4:16: no node in this listing has the handle that this fixup points at",
      )
  })
}

test "a byte that isn't UTF-8 is reported where it is" with scenarios {
  with_tool(() => {
    // This is é in Latin-1, or else the start of a character that's cut off.
    write_file("bad", concat(["/a\n  // é caf", [u8(0xe9)], each("", "\n/b\n")]))
    expect run_command("renumber {each("bad overlay", "base bad")}")
      == failure(2, "bad:2:11: expected UTF-8 text")
  })
}

test "whatever is wrong with a listing, the message names a place in it" (
  seed: u64,
  size: u8,
  extra: List<u8>,
) with scenarios {
  text = odd_listings.damaged(seed, size % 4) + extra
  with_tool(() => {
    write_file("bad", text)
    outcome = run_command("renumber bad base")
    if outcome.exit_code == 0 { return }

    expect outcome.exit_code == 2 and outcome.stderr.starts_with("phandles: bad:")
    place = outcome.stderr.split(':').filter_map(part => part.to_int())
    line = text.split('\n').get(place[0] - 1) else panic("there's no such line")
    expect 1 <= place[1] <= line.utf8_lossy().char_count() + 1
  })
}

test "renumber matches a simple model" (
  nodes: List<simple_model.Node>,
  distance: u8,
  is_near_limit: Bool,
) with scenarios {
  base_highest = if is_near_limit { 0xffff_fffe - Int(distance) } else { Int(distance) }
  with_tool(() => {
    write_file("base", if base_highest == 0 { "/" } else { "/\nphandle = {base_highest}" })
    write_file("overlay", simple_model.listing(nodes, 0))
    outcome = run_command("renumber base overlay")
    if nodes.is_empty() {
      expect outcome == no_nodes("overlay")
    } else if simple_model.fits(nodes, base_highest) {
      expect outcome == CommandResult { stdout: simple_model.listing(nodes, base_highest) }
    } else {
      expect outcome.exit_code == 1 and outcome.stdout == ""
    }
  })
}

test "apply merges the samples as README.md shows" with scenarios {
  added = """
    /soc/oscillator
      clock-frequency = 48000000
      phandle = 8
    /soc/uart@a000
      compatible = "ns16550a"
      clocks = &8          // the oscillator
      reset-gpios = &7 2 0
      phandle = 0x09
    /soc/uart@a000/modem
      vcc-supply = &10
    /regulator
      microvolts = 3300000
      phandle = 10

    """
  with_tool(() => {
    write_file("modem", sample_modem)
    expect run_command("apply base overlay modem")
      == CommandResult { stdout: sample_base.utf8_lossy() + added }
  })
}

test "apply keeps a node's handle, and points the overlay's fixups at it" with scenarios {
  base = "/gpio\n  phandle = 3\n/led\n  gpios = &3 1\n/clk\n  rate = 5\n/pmic\n  phandle = 12\n"
  overlay = """
    /key
      gpios = &0x0020 3 32
      clocks = &2
    /gpio
      linux,phandle = 32
      lines = 16
      phandle = 0x20
    /clk
      phandle = 2
      linux,phandle = 2

    """
  merged = """
    /gpio
      phandle = 3
      lines = 16
    /led
      gpios = &3 1
    /clk
      rate = 5
      phandle = 14
      linux,phandle = 14
    /pmic
      phandle = 12
    /key
      gpios = &0x0003 3 32
      clocks = &14

    """
  with_tool(() => {
    expect apply_texts(base, [overlay]) == CommandResult { stdout: merged }
    expect read_file("base") == base and read_file("first") == overlay
  })
}

test "apply keeps the spelling of a number that doesn't change" with scenarios {
  base = "/gpio\n  phandle = 7\n"
  with_tool(() => {
    expect apply_texts(base, ["{base}/led\n  gpios = &007 &02\n/pwm\n  phandle = 02\n"])
      == CommandResult { stdout: "{base}/led\n  gpios = &007 &9\n/pwm\n  phandle = 9\n" }
  })
}

test "apply names the first listing that fails, and prints nothing" with scenarios {
  with_tool(() => {
    bad = "/\n  phandle = 0"
    mistake = "2:13: a handle must be from 1 to 0xfffffffe"
    expect apply_texts(bad, [bad]) == failure(2, "base:{mistake}")
    expect apply_texts(gpio_base, [clock_overlay, bad, ""]) == failure(2, "second:{mistake}")
    expect apply_texts("// /a", [bad]) == no_nodes("base")
    expect apply_texts(gpio_base, ["", bad]) == no_nodes("first")
    expect apply_texts("/\nphandle = 0xfffffffd", ["/a\nphandle = 1", "/b\nphandle = 1", bad])
      == failure(1, rejection_of("second"))

    write_file("base", gpio_base)
    write_file("bad", concat(["// ", [u8(0xff)]]))
    expect run_command("apply {each("bad gone", "base bad gone")}")
      == failure(2, "bad:1:4: expected UTF-8 text")
    expect run_command("apply {each("gone bad", "base gone bad")}")
      == failure(2, `"gone": no such file or folder`)
  })
}

test "apply merges a serial port that names a node of the base" with scenarios {
  uart = "\n/soc/uart@a000\n  status = \"disabled\"  // until a board needs it\n"
    + "  reg = 0xa000 0x100\n\n// The end.\n"
  serial = """
    // A serial port.
    /soc/oscillator  // on the add-on board
      clock-frequency = 48000000
      phandle = 0x01

    /soc/uart@a000  // the base has this one
      clocks = &1
      status = "okay"
      reset-gpios = &/soc/gpio@9000 2 0  // not &/soc

    """
  added = """

    /soc/uart@a000
      status = "okay"
      reg = 0xa000 0x100
      clocks = &8
      reset-gpios = &7 2 0  // not &/soc

    // The end.
    /soc/oscillator  // on the add-on board
      clock-frequency = 48000000
      phandle = 0x08

    """
  board = sample_base.utf8_lossy()
  with_tool(() => {
    expect apply_texts(board + uart, [serial]) == CommandResult { stdout: board + added }
  })
}

test "an overlay is rejected if no handle is left for a node that it names" with scenarios {
  with_tool(() => {
    base = "/a\n  phandle = 0xfffffffd\n/b\n"
    expect apply_texts(base, ["/c\n  phandle = 1\n", "/d\n  to = &/b\n"])
      == failure(1, rejection_of("second"))
  })
}

test "a path has to name a node that's listed by then" with scenarios {
  with_tool(() => {
    expect apply_texts("/a\n  phandle = 1\n", ["/b\n  to = &/a &/c\n", "/c\n  phandle = 1\n"])
      == failure(2, "first:2:12: no such node: /c")
    expect apply_texts(gpio_base, ["/b\nto = \"é\" &/soc &/c\nto = 1"])
      == failure(2, "first:2:10: no such node: /soc")
  })
}

test "a missing node comes after the overlay's other mistakes, but before its size" with scenarios {
  with_tool(() => {
    expect apply_texts(gpio_base, ["/b\nto = &/c &1"])
      == failure(2, "first:2:11: no node in this listing has the handle that this fixup points at")
    expect apply_texts(gpio_base, ["/b\nphandle = 0xfffffffe\nto = &/c"])
      == failure(2, "first:3:6: no such node: /c")
  })
}

test "a path as a value is malformed in a base, and for renumber" with scenarios {
  with_tool(() => {
    write_file("bad", "/\nto = &/")
    expect run_command(each("apply bad overlay", "renumber bad overlay", "renumber base bad"))
      == failure(2, "bad:2:7: expected a number from 0 to 0xffffffff")
  })
}

test "apply needs an overlay" with scenarios {
  with_tool(() => {
    outcome = run_command("apply base")
    expect outcome.exit_code == 2 and outcome.stdout == ""
  })
}

test "if the routines disagree on any overlay, apply goes by the walk, and says so" with scenarios {
  with_program(main_with_idle_remap, () => {
    warned = failure(4, "{refusal}, and the output is the plain walk's")
    expect apply_texts(gpio_base, ["/a\nphandle = 1", "/b"])
      == CommandResult { ..warned, stdout: "{gpio_base}/a\nphandle = 8\n/b\n" }
    expect apply_texts("/\nphandle = 0xfffffffe", ["/a\nphandle = 1"])
      == failure(4, "{refusal}, and {rejection_of("first")}")
  })
}

test "a later mistake is reported in place of a disagreement" with scenarios {
  with_program(main_with_idle_remap, () => {
    expect apply_texts(gpio_base, ["/a\nphandle = 1", ""]) == no_nodes("second")
  })
}

test "apply leaves a disabled node out only with --omit-disabled" with scenarios {
  top = "// A small chip.\n/\n  model = \"Example board\"\n\n/soc/gpio@9000\n  phandle = 1\n\n"
    + "// The first port.\n/soc/uart@a000\n"
  unused = "  status = \"disabled\"  // until a board needs it\n  reg = 0xa000 0x100\n"
  used = "  status = \"okay\"\n  reg = 0xa000 0x100\n  reset-gpios = &1 2 0\n"
  heading = "\n// The second port.\n"
  second =
    "/soc/uart@b000\n  status = \"disabled\"\n  // Its reset line.\n\n  reset-gpios = &1 3 0\n"
  end = "\n// The end.\n"
  chip = "{top}{unused}{heading}{second}{end}"
  serial = "/soc/uart@a000\n  status = \"okay\"\n  reset-gpios = &/soc/gpio@9000 2 0\n"
  with_tool(() => {
    expect apply_texts(chip, [serial])
      == CommandResult { stdout: "{top}{used}{heading}{second}{end}" }
    expect apply_texts(chip, [serial], omit)
      == CommandResult { stdout: "{top}{used}{heading}{end}" }
  })
}

test "--omit-disabled keeps a node that's referred to, and what that one needs" with scenarios {
  kept = "/crystal\n{off}  phandle = 1\n/i2c\n{off}  clocks = &1\n/i2c/gpio\n"
  with_tool(() => {
    expect apply_texts("{kept}/i2c/eeprom\n/spi\n{off}", ["/led\n  gpios = &/i2c/gpio 3\n"], omit)
      == CommandResult { stdout: "{kept}  phandle = 2\n/led\n  gpios = &2 3\n" }
  })
}

fn with_warnings(stdout: Str, warnings: [Text]) -> CommandResult {
  CommandResult { stdout, stderr: warnings.map(text => "phandles: {text}\n").join("") }
}

test "--omit-disabled warns of a plain number that's the handle of a node it left out"
    with scenarios {
  with_tool(() => {
    (intc, uart) = ("/intc\n  phandle = 1\n", "/uart\n  reset-gpios = 7 2 0\n")
    expect apply_texts("{intc}/gpio\n  phandle = 7\n", ["{uart}/gpio\n{off}"], omit)
      == with_warnings("{intc}{uart}", ["left out /gpio, but a printed node has the number 7"])

    led = "/led\n  gpios = 0x0C 1\n"
    expect apply_texts("{led}/i2c\n{off}  phandle = 10\n", ["/i2c/expander\n  phandle = 2\n"], omit)
      == with_warnings(led, ["left out /i2c/expander, but a printed node has the number 12"])
  })
}

test "a warning may be a false alarm, as for a pin's number" with scenarios {
  with_tool(() => {
    gpio = "/gpio\n  phandle = 7\n"
    uart = "/uart\n  reset-gpios = &/gpio 2 0\n"
    expect apply_texts("/spi\n{off}  phandle = 2\n{gpio}", [uart], omit)
      == with_warnings("{gpio}/uart\n  reset-gpios = &7 2 0\n", [
        "left out /spi, but a printed node has the number 2",
      ])
  })
}

test "--omit-disabled warns of a string that's the path of a node it left out" with scenarios {
  with_tool(() => {
    aliases = "/aliases\n  serial0 = \"/uart\"\n"
    expect apply_texts("{aliases}/uart\n  status = \"okay\"\n", ["/uart\n{off}"], omit)
      == with_warnings(aliases, ["left out /uart, but a printed node has its path"])

    chosen = "/chosen\n  stdout-path = \"/uart2:115200n8\"  // not \"/uart\"\n"
    expect apply_texts("/uart\n{off}/uart2\n{off}", [chosen], omit)
      == with_warnings(chosen, ["left out /uart2, but a printed node has its path"])
  })
}

test "each warning comes once, in the tree's order, with the number's first" with scenarios {
  with_tool(() => {
    user = "/user\n  x = \"/a\" 1 \"/b\" 2 0x1\n  y = \"/a:\" 02\n"
    expect apply_texts("/b\n{off}  phandle = 2\n/a\n{off}  phandle = 1\n", [user], omit)
      == with_warnings(user, [
        "left out /b, but a printed node has the number 2",
        "left out /b, but a printed node has its path",
        "left out /a, but a printed node has the number 1",
        "left out /a, but a printed node has its path",
      ])
  })
}

test "--omit-disabled gives just the warnings that a slow model does" (seed: u64) with scenarios {
  Stack { listings, texts } = small_boards.stack_with_statuses(seed)
  with_tool(() => {
    var tree = listings[0]
    for n in 1..listings.size {
      tree = small_boards.merged(tree, listings[n]) else return
      expect apply_texts(texts[0], texts[1..n + 1])
        == CommandResult { stdout: small_boards.text_of(tree) }

      printed = small_boards.without_disabled(tree) else continue
      expect apply_texts(texts[0], texts[1..n + 1], omit)
        == with_warnings(small_boards.text_of(printed), small_boards.warnings(tree, printed))
    }
  })
}

const all_off = "/\n  status = \"disabled\"\n"
const none_left = "no nodes are left without the disabled ones"

test "--omit-disabled prints nothing if no node would be left" with scenarios {
  with_tool(() => {
    expect apply_texts("// A board.\n/\n/soc\n  status = \"okay\"\n", [all_off], omit)
      == failure(2, none_left)
  })
}

test "what fails without --omit-disabled fails first with it, even in a node that's off"
    with scenarios {
  with_tool(() => {
    spare = "/spare\n  status = \"disabled\"\n  phandle = 1\n"
    expect apply_texts("/gpio\n  phandle = 0xfffffffe\n", [spare], omit)
      == failure(1, rejection_of("first"))
    expect apply_texts(all_off, ["/a\n  to = &/b\n"], omit)
      == failure(2, "first:2:8: no such node: /b")
    expect apply_texts(all_off, ["/a", ""], omit) == no_nodes("second")
  })
}

test "a disagreement is still reported with --omit-disabled" with scenarios {
  with_program(main_with_idle_remap, () => {
    warned = failure(4, "{refusal}, and the output is the plain walk's")
    expect apply_texts(gpio_base, ["/a\nphandle = 1\nstatus = \"disabled\""], omit)
      == CommandResult { ..warned, stdout: gpio_base }
    expect apply_texts(gpio_base, ["{all_off}phandle = 1"], omit)
      == failure(4, "{refusal}, and {none_left}")
  })
}

test "only apply takes --omit-disabled" with scenarios {
  with_tool(() => {
    write_file("base", "/a\n  phandle = 1\n")
    write_file("overlay", "/b\n  status = \"disabled\"\n")
    outcome = run_command(each("renumber --omit-disabled base overlay", "bench --omit-disabled"))
    expect outcome.exit_code == 2 and outcome.stdout == ""
  })
}

test "bench reports on each size that it's given" with scenarios {
  with_tool(() => {
    outcome = run_command("bench --nodes 1 --nodes 10 --seed 7")
    expect outcome.exit_code == 0 and outcome.stderr == ""
    expect outcome.stdout.starts_with("1 node:") and outcome.stdout.contains("\n\n10 nodes:")
    expect outcome.stdout.lines().filter(line => line.contains("agree"))
      == ["1 node: the routines agree on 8 overlays", "10 nodes: the routines agree on 8 overlays"]
  })
}

test "bench refuses a size whose handles might not fit" with scenarios {
  with_tool(() => {
    outcome = run_command("bench --nodes {each(0, 0x8000_0000)}")
    expect outcome.exit_code == 2 and outcome.stdout == "" and outcome.stderr.contains("--nodes")
  })
}

test "if the routines disagree, bench gives no times" with scenarios {
  with_program(main_with_idle_remap, () => {
    expect run_command("bench --nodes 10")
      == failure(4, "{refusal}, and isn't timed with --nodes 10 --seed 1")
  })
}

test "a reader that goes away ends the tool with 141" with scenarios {
  with_tool(() => {
    process = start_command("renumber base overlay")
    process.close_output()
    expect process.wait_for_exit(1m) == 141
  })
}
