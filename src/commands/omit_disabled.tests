// What `apply --omit-disabled` prints, and what it warns of.
import server/scenarios { CommandResult }
import ../fixtures { off }
import ../main { with_idle_remap, with_tool }
import ../small_boards { Stack }
import ./helpers { apply_texts, failure, gpio_base, no_nodes, omit, refusal, rejection_of }

const all_off = "/\n  status = \"disabled\"\n"
const none_left = "no nodes are left without the disabled ones"

fn with_warnings(stdout: Str, warnings: [Text]) -> CommandResult {
  CommandResult { stdout, stderr: warnings.map(text => "phandles: {text}\n").join("") }
}

test "apply leaves a disabled node out only with --omit-disabled" with scenarios {
  top = "// A small chip.\n/\n  model = \"Example board\"\n\n/soc/gpio@9000\n  phandle = 1\n\n"
    + "// The first port.\n/soc/uart@a000\n"
  unused = "  status = \"disabled\"  // until a board needs it\n  reg = 0xa000 0x100\n"
  used = "  status = \"okay\"\n  reg = 0xa000 0x100\n  reset-gpios = &1 2 0\n"
  heading = "\n// The second port.\n"
  second =
    "/soc/uart@b000\n  status = \"disabled\"\n  // Its reset line.\n\n  reset-gpios = &1 3 0\n"
  end = "\n// The end.\n"
  chip = "{top}{unused}{heading}{second}{end}"
  serial = "/soc/uart@a000\n  status = \"okay\"\n  reset-gpios = &/soc/gpio@9000 2 0\n"
  with_tool(() => {
    expect apply_texts(chip, [serial])
      == CommandResult { stdout: "{top}{used}{heading}{second}{end}" }
    expect apply_texts(chip, [serial], omit)
      == CommandResult { stdout: "{top}{used}{heading}{end}" }
  })
}

test "--omit-disabled keeps a node that's referred to, and what that one needs" with scenarios {
  kept = "/crystal\n{off}  phandle = 1\n/i2c\n{off}  clocks = &1\n/i2c/gpio\n"
  with_tool(() => {
    expect apply_texts("{kept}/i2c/eeprom\n/spi\n{off}", ["/led\n  gpios = &/i2c/gpio 3\n"], omit)
      == CommandResult { stdout: "{kept}  phandle = 2\n/led\n  gpios = &2 3\n" }
  })
}

test "--omit-disabled warns of a plain number that's the handle of a node it left out"
    with scenarios {
  with_tool(() => {
    (intc, uart) = ("/intc\n  phandle = 1\n", "/uart\n  reset-gpios = 7 2 0\n")
    expect apply_texts("{intc}/gpio\n  phandle = 7\n", ["{uart}/gpio\n{off}"], omit)
      == with_warnings("{intc}{uart}", ["left out /gpio, but a printed node has the number 7"])

    led = "/led\n  gpios = 0x0C 1\n"
    expect apply_texts("{led}/i2c\n{off}  phandle = 10\n", ["/i2c/expander\n  phandle = 2\n"], omit)
      == with_warnings(led, ["left out /i2c/expander, but a printed node has the number 12"])
  })
}

test "a warning may be a false alarm, as for a pin's number" with scenarios {
  with_tool(() => {
    gpio = "/gpio\n  phandle = 7\n"
    uart = "/uart\n  reset-gpios = &/gpio 2 0\n"
    expect apply_texts("/spi\n{off}  phandle = 2\n{gpio}", [uart], omit)
      == with_warnings("{gpio}/uart\n  reset-gpios = &7 2 0\n", [
        "left out /spi, but a printed node has the number 2",
      ])
  })
}

test "--omit-disabled warns of a string that's the path of a node it left out" with scenarios {
  with_tool(() => {
    aliases = "/aliases\n  serial0 = \"/uart\"\n"
    expect apply_texts("{aliases}/uart\n  status = \"okay\"\n", ["/uart\n{off}"], omit)
      == with_warnings(aliases, ["left out /uart, but a printed node has its path"])

    chosen = "/chosen\n  stdout-path = \"/uart2:115200n8\"  // not \"/uart\"\n"
    expect apply_texts("/uart\n{off}/uart2\n{off}", [chosen], omit)
      == with_warnings(chosen, ["left out /uart2, but a printed node has its path"])
  })
}

test "each warning comes once, in the tree's order, with the number's first" with scenarios {
  with_tool(() => {
    user = "/user\n  x = \"/a\" 1 \"/b\" 2 0x1\n  y = \"/a:\" 02\n"
    expect apply_texts("/b\n{off}  phandle = 2\n/a\n{off}  phandle = 1\n", [user], omit)
      == with_warnings(user, [
        "left out /b, but a printed node has the number 2",
        "left out /b, but a printed node has its path",
        "left out /a, but a printed node has the number 1",
        "left out /a, but a printed node has its path",
      ])
  })
}

test "--omit-disabled gives just the warnings that a slow model does" (seed: u64) with scenarios {
  Stack { listings, texts } = small_boards.stack_with_statuses(seed)
  with_tool(() => {
    var tree = listings[0]
    for n in 1..listings.size {
      tree = small_boards.merged(tree, listings[n]) else return
      expect apply_texts(texts[0], texts[1..n + 1])
        == CommandResult { stdout: small_boards.text_of(tree) }

      printed = small_boards.without_disabled(tree) else continue
      expect apply_texts(texts[0], texts[1..n + 1], omit)
        == with_warnings(small_boards.text_of(printed), small_boards.warnings(tree, printed))
    }
  })
}

test "--omit-disabled prints nothing if no node would be left" with scenarios {
  with_tool(() => {
    expect apply_texts("// A board.\n/\n/soc\n  status = \"okay\"\n", [all_off], omit)
      == failure(2, none_left)
  })
}

test "what fails without --omit-disabled fails first with it, even in a node that's off"
    with scenarios {
  with_tool(() => {
    spare = "/spare\n  status = \"disabled\"\n  phandle = 1\n"
    expect apply_texts("/gpio\n  phandle = 0xfffffffe\n", [spare], omit)
      == failure(1, rejection_of("first"))
    expect apply_texts(all_off, ["/a\n  to = &/b\n"], omit)
      == failure(2, "first:2:8: no such node: /b")
    expect apply_texts(all_off, ["/a", ""], omit) == no_nodes("second")
  })
}

test "a disagreement is still reported with --omit-disabled" with scenarios {
  with_idle_remap(() => {
    warned = failure(4, "{refusal}, and the output is the plain walk's")
    expect apply_texts(gpio_base, ["/a\nphandle = 1\nstatus = \"disabled\""], omit)
      == CommandResult { ..warned, stdout: gpio_base }
    expect apply_texts(gpio_base, ["{all_off}phandle = 1"], omit)
      == failure(4, "{refusal}, and {none_left}")
  })
}
