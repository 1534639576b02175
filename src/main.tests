// These tests run the real main on a simulated machine.
import server/scenarios { CommandResult, read_file, run_command, start_command, write_file }
import ./fixtures { off }
import ./small_boards { Stack }
import ./commands/helpers {
  apply_texts, clock_overlay, failure, gpio_base, no_nodes, omit, refusal, rejection_of,
  sample_base, sample_modem, sample_overlay,
}

// The scene starts with two of the samples in the files base and overlay.
pub fn with_tool(scene: fn()) { with_program(main, scene) }

// The same, with a fast routine that never moves anything.
pub fn with_idle_remap(scene: fn()) { with_program(main_with_idle_remap, scene) }

fn main_with_idle_remap() -> u8 { run((take overlay, _) => overlay) }

fn with_program(program: concurrent fn() -> u8, scene: fn()) {
  files = [("base", sample_base), ("overlay", sample_overlay)]
  scenarios.run(program, autostart: false, files: files, scene)
}

test "apply merges the samples as README.md shows" with scenarios {
  added = """
    /soc/oscillator
      clock-frequency = 48000000
      phandle = 8
    /soc/uart@a000
      compatible = "ns16550a"
      clocks = &8          // the oscillator
      reset-gpios = &7 2 0
      phandle = 0x09
    /soc/uart@a000/modem
      vcc-supply = &10
    /regulator
      microvolts = 3300000
      phandle = 10

    """
  with_tool(() => {
    write_file("modem", sample_modem)
    expect run_command("apply base overlay modem")
      == CommandResult { stdout: sample_base.utf8_lossy() + added }
  })
}

test "apply keeps a node's handle, and points the overlay's fixups at it" with scenarios {
  base = "/gpio\n  phandle = 3\n/led\n  gpios = &3 1\n/clk\n  rate = 5\n/pmic\n  phandle = 12\n"
  overlay = """
    /key
      gpios = &0x0020 3 32
      clocks = &2
    /gpio
      linux,phandle = 32
      lines = 16
      phandle = 0x20
    /clk
      phandle = 2
      linux,phandle = 2

    """
  merged = """
    /gpio
      phandle = 3
      lines = 16
    /led
      gpios = &3 1
    /clk
      rate = 5
      phandle = 14
      linux,phandle = 14
    /pmic
      phandle = 12
    /key
      gpios = &0x0003 3 32
      clocks = &14

    """
  with_tool(() => {
    expect apply_texts(base, [overlay]) == CommandResult { stdout: merged }
    expect read_file("base") == base and read_file("first") == overlay
  })
}

test "apply keeps the spelling of a number that doesn't change" with scenarios {
  base = "/gpio\n  phandle = 7\n"
  with_tool(() => {
    expect apply_texts(base, ["{base}/led\n  gpios = &007 &02\n/pwm\n  phandle = 02\n"])
      == CommandResult { stdout: "{base}/led\n  gpios = &007 &9\n/pwm\n  phandle = 9\n" }
  })
}

test "apply names the first listing that fails, and prints nothing" with scenarios {
  with_tool(() => {
    bad = "/\n  phandle = 0"
    mistake = "2:13: a handle must be from 1 to 0xfffffffe"
    expect apply_texts(bad, [bad]) == failure(2, "base:{mistake}")
    expect apply_texts(gpio_base, [clock_overlay, bad, ""]) == failure(2, "second:{mistake}")
    expect apply_texts("// /a", [bad]) == no_nodes("base")
    expect apply_texts(gpio_base, ["", bad]) == no_nodes("first")
    expect apply_texts("/\nphandle = 0xfffffffd", ["/a\nphandle = 1", "/b\nphandle = 1", bad])
      == failure(1, rejection_of("second"))

    write_file("base", gpio_base)
    write_file("bad", concat(["// ", [u8(0xff)]]))
    expect run_command("apply {each("bad gone", "base bad gone")}")
      == failure(2, "bad:1:4: expected UTF-8 text")
    expect run_command("apply {each("gone bad", "base gone bad")}")
      == failure(2, `"gone": no such file or folder`)
  })
}

test "apply merges a serial port that names a node of the base" with scenarios {
  uart = "\n/soc/uart@a000\n  status = \"disabled\"  // until a board needs it\n"
    + "  reg = 0xa000 0x100\n\n// The end.\n"
  serial = """
    // A serial port.
    /soc/oscillator  // on the add-on board
      clock-frequency = 48000000
      phandle = 0x01

    /soc/uart@a000  // the base has this one
      clocks = &1
      status = "okay"
      reset-gpios = &/soc/gpio@9000 2 0  // not &/soc

    """
  added = """

    /soc/uart@a000
      status = "okay"
      reg = 0xa000 0x100
      clocks = &8
      reset-gpios = &7 2 0  // not &/soc

    // The end.
    /soc/oscillator  // on the add-on board
      clock-frequency = 48000000
      phandle = 0x08

    """
  board = sample_base.utf8_lossy()
  with_tool(() => {
    expect apply_texts(board + uart, [serial]) == CommandResult { stdout: board + added }
  })
}

test "an overlay is rejected if no handle is left for a node that it names" with scenarios {
  with_tool(() => {
    base = "/a\n  phandle = 0xfffffffd\n/b\n"
    expect apply_texts(base, ["/c\n  phandle = 1\n", "/d\n  to = &/b\n"])
      == failure(1, rejection_of("second"))
  })
}

test "a path has to name a node that's listed by then" with scenarios {
  with_tool(() => {
    expect apply_texts("/a\n  phandle = 1\n", ["/b\n  to = &/a &/c\n", "/c\n  phandle = 1\n"])
      == failure(2, "first:2:12: no such node: /c")
    expect apply_texts(gpio_base, ["/b\nto = \"é\" &/soc &/c\nto = 1"])
      == failure(2, "first:2:10: no such node: /soc")
  })
}

test "a missing node comes after the overlay's other mistakes, but before its size" with scenarios {
  with_tool(() => {
    expect apply_texts(gpio_base, ["/b\nto = &/c &1"])
      == failure(2, "first:2:11: no node in this listing has the handle that this fixup points at")
    expect apply_texts(gpio_base, ["/b\nphandle = 0xfffffffe\nto = &/c"])
      == failure(2, "first:3:6: no such node: /c")
  })
}

test "apply needs an overlay" with scenarios {
  with_tool(() => {
    outcome = run_command("apply base")
    expect outcome.exit_code == 2 and outcome.stdout == ""
  })
}

test "if the routines disagree on any overlay, apply goes by the walk, and says so" with scenarios {
  with_idle_remap(() => {
    warned = failure(4, "{refusal}, and the output is the plain walk's")
    expect apply_texts(gpio_base, ["/a\nphandle = 1", "/b"])
      == CommandResult { ..warned, stdout: "{gpio_base}/a\nphandle = 8\n/b\n" }
    expect apply_texts("/\nphandle = 0xfffffffe", ["/a\nphandle = 1"])
      == failure(4, "{refusal}, and {rejection_of("first")}")
  })
}

test "a later mistake is reported in place of a disagreement" with scenarios {
  with_idle_remap(() => {
    expect apply_texts(gpio_base, ["/a\nphandle = 1", ""]) == no_nodes("second")
  })
}

test "apply leaves a disabled node out only with --omit-disabled" with scenarios {
  top = "// A small chip.\n/\n  model = \"Example board\"\n\n/soc/gpio@9000\n  phandle = 1\n\n"
    + "// The first port.\n/soc/uart@a000\n"
  unused = "  status = \"disabled\"  // until a board needs it\n  reg = 0xa000 0x100\n"
  used = "  status = \"okay\"\n  reg = 0xa000 0x100\n  reset-gpios = &1 2 0\n"
  heading = "\n// The second port.\n"
  second =
    "/soc/uart@b000\n  status = \"disabled\"\n  // Its reset line.\n\n  reset-gpios = &1 3 0\n"
  end = "\n// The end.\n"
  chip = "{top}{unused}{heading}{second}{end}"
  serial = "/soc/uart@a000\n  status = \"okay\"\n  reset-gpios = &/soc/gpio@9000 2 0\n"
  with_tool(() => {
    expect apply_texts(chip, [serial])
      == CommandResult { stdout: "{top}{used}{heading}{second}{end}" }
    expect apply_texts(chip, [serial], omit)
      == CommandResult { stdout: "{top}{used}{heading}{end}" }
  })
}

test "--omit-disabled keeps a node that's referred to, and what that one needs" with scenarios {
  kept = "/crystal\n{off}  phandle = 1\n/i2c\n{off}  clocks = &1\n/i2c/gpio\n"
  with_tool(() => {
    expect apply_texts("{kept}/i2c/eeprom\n/spi\n{off}", ["/led\n  gpios = &/i2c/gpio 3\n"], omit)
      == CommandResult { stdout: "{kept}  phandle = 2\n/led\n  gpios = &2 3\n" }
  })
}

fn with_warnings(stdout: Str, warnings: [Text]) -> CommandResult {
  CommandResult { stdout, stderr: warnings.map(text => "phandles: {text}\n").join("") }
}

test "--omit-disabled warns of a plain number that's the handle of a node it left out"
    with scenarios {
  with_tool(() => {
    (intc, uart) = ("/intc\n  phandle = 1\n", "/uart\n  reset-gpios = 7 2 0\n")
    expect apply_texts("{intc}/gpio\n  phandle = 7\n", ["{uart}/gpio\n{off}"], omit)
      == with_warnings("{intc}{uart}", ["left out /gpio, but a printed node has the number 7"])

    led = "/led\n  gpios = 0x0C 1\n"
    expect apply_texts("{led}/i2c\n{off}  phandle = 10\n", ["/i2c/expander\n  phandle = 2\n"], omit)
      == with_warnings(led, ["left out /i2c/expander, but a printed node has the number 12"])
  })
}

test "a warning may be a false alarm, as for a pin's number" with scenarios {
  with_tool(() => {
    gpio = "/gpio\n  phandle = 7\n"
    uart = "/uart\n  reset-gpios = &/gpio 2 0\n"
    expect apply_texts("/spi\n{off}  phandle = 2\n{gpio}", [uart], omit)
      == with_warnings("{gpio}/uart\n  reset-gpios = &7 2 0\n", [
        "left out /spi, but a printed node has the number 2",
      ])
  })
}

test "--omit-disabled warns of a string that's the path of a node it left out" with scenarios {
  with_tool(() => {
    aliases = "/aliases\n  serial0 = \"/uart\"\n"
    expect apply_texts("{aliases}/uart\n  status = \"okay\"\n", ["/uart\n{off}"], omit)
      == with_warnings(aliases, ["left out /uart, but a printed node has its path"])

    chosen = "/chosen\n  stdout-path = \"/uart2:115200n8\"  // not \"/uart\"\n"
    expect apply_texts("/uart\n{off}/uart2\n{off}", [chosen], omit)
      == with_warnings(chosen, ["left out /uart2, but a printed node has its path"])
  })
}

test "each warning comes once, in the tree's order, with the number's first" with scenarios {
  with_tool(() => {
    user = "/user\n  x = \"/a\" 1 \"/b\" 2 0x1\n  y = \"/a:\" 02\n"
    expect apply_texts("/b\n{off}  phandle = 2\n/a\n{off}  phandle = 1\n", [user], omit)
      == with_warnings(user, [
        "left out /b, but a printed node has the number 2",
        "left out /b, but a printed node has its path",
        "left out /a, but a printed node has the number 1",
        "left out /a, but a printed node has its path",
      ])
  })
}

test "--omit-disabled gives just the warnings that a slow model does" (seed: u64) with scenarios {
  Stack { listings, texts } = small_boards.stack_with_statuses(seed)
  with_tool(() => {
    var tree = listings[0]
    for n in 1..listings.size {
      tree = small_boards.merged(tree, listings[n]) else return
      expect apply_texts(texts[0], texts[1..n + 1])
        == CommandResult { stdout: small_boards.text_of(tree) }

      printed = small_boards.without_disabled(tree) else continue
      expect apply_texts(texts[0], texts[1..n + 1], omit)
        == with_warnings(small_boards.text_of(printed), small_boards.warnings(tree, printed))
    }
  })
}

const all_off = "/\n  status = \"disabled\"\n"
const none_left = "no nodes are left without the disabled ones"

test "--omit-disabled prints nothing if no node would be left" with scenarios {
  with_tool(() => {
    expect apply_texts("// A board.\n/\n/soc\n  status = \"okay\"\n", [all_off], omit)
      == failure(2, none_left)
  })
}

test "what fails without --omit-disabled fails first with it, even in a node that's off"
    with scenarios {
  with_tool(() => {
    spare = "/spare\n  status = \"disabled\"\n  phandle = 1\n"
    expect apply_texts("/gpio\n  phandle = 0xfffffffe\n", [spare], omit)
      == failure(1, rejection_of("first"))
    expect apply_texts(all_off, ["/a\n  to = &/b\n"], omit)
      == failure(2, "first:2:8: no such node: /b")
    expect apply_texts(all_off, ["/a", ""], omit) == no_nodes("second")
  })
}

test "a disagreement is still reported with --omit-disabled" with scenarios {
  with_idle_remap(() => {
    warned = failure(4, "{refusal}, and the output is the plain walk's")
    expect apply_texts(gpio_base, ["/a\nphandle = 1\nstatus = \"disabled\""], omit)
      == CommandResult { ..warned, stdout: gpio_base }
    expect apply_texts(gpio_base, ["{all_off}phandle = 1"], omit)
      == failure(4, "{refusal}, and {none_left}")
  })
}

test "only apply takes --omit-disabled" with scenarios {
  with_tool(() => {
    write_file("base", "/a\n  phandle = 1\n")
    write_file("overlay", "/b\n  status = \"disabled\"\n")
    outcome = run_command(each("renumber --omit-disabled base overlay", "bench --omit-disabled"))
    expect outcome.exit_code == 2 and outcome.stdout == ""
  })
}

test "bench reports on each size that it's given" with scenarios {
  with_tool(() => {
    outcome = run_command("bench --nodes 1 --nodes 10 --seed 7")
    expect outcome.exit_code == 0 and outcome.stderr == ""
    expect outcome.stdout.starts_with("1 node:") and outcome.stdout.contains("\n\n10 nodes:")
    expect outcome.stdout.lines().filter(line => line.contains("agree"))
      == ["1 node: the routines agree on 8 overlays", "10 nodes: the routines agree on 8 overlays"]
  })
}

test "bench refuses a size whose handles might not fit" with scenarios {
  with_tool(() => {
    outcome = run_command("bench --nodes {each(0, 0x8000_0000)}")
    expect outcome.exit_code == 2 and outcome.stdout == "" and outcome.stderr.contains("--nodes")
  })
}

test "if the routines disagree, bench gives no times" with scenarios {
  with_idle_remap(() => {
    expect run_command("bench --nodes 10")
      == failure(4, "{refusal}, and isn't timed with --nodes 10 --seed 1")
  })
}

test "a reader that goes away ends the tool with 141" with scenarios {
  with_tool(() => {
    process = start_command("renumber base overlay")
    process.close_output()
    expect process.wait_for_exit(1m) == 141
  })
}
