// What `renumber` prints, and when it rejects an overlay.
import server/scenarios { CommandResult, read_file, run_command, write_file }
import ../main { with_idle_remap, with_tool }
import ./helpers {
  clock_overlay, failure, gpio_base, no_nodes, refusal, renumber_texts, sample_base, sample_overlay,
}
import ./simple_model

const sample_renumbered = """
  /soc/oscillator
    clock-frequency = 48000000
    phandle = 8

  /soc/uart@a000
    compatible = "ns16550a"
    clocks = &8          // the oscillator
    reset-gpios = 7 2 0  // 7 is a handle in the base
    phandle = 0x09

  """

const sample_rejection = "the overlay is rejected: its handle 0x2 plus the base's highest, "
  + "0xfffffffd, is above the largest valid handle, 0xfffffffe"

test "renumber prints the new overlay, and changes neither file" with scenarios {
  with_tool(() => {
    expect run_command("renumber base overlay") == CommandResult { stdout: sample_renumbered }
    expect read_file("base") == sample_base.utf8()
    expect read_file("overlay") == sample_overlay.utf8()
  })
}

test "a number that moves keeps its radix, and nothing that only looks like one moves"
    with scenarios {
  overlay = """
    /uart  // uses &7
      clocks = &007 007 &0x000A
      label = "&7"
      phandle = 0xA
    /osc
      phandle = 7
      linux,phandle = 0x07

    """
  renumbered = """
    /uart  // uses &7
      clocks = &257 007 &0x0104
      label = "&7"
      phandle = 0x104
    /osc
      phandle = 257
      linux,phandle = 0x101

    """
  with_tool(() => {
    expect renumber_texts("/gpio\n  phandle = 250\n/intc\n  phandle = 3\n", overlay)
      == CommandResult { stdout: renumbered }
  })
}

test "a base with a node but no handles leaves the overlay unchanged" with scenarios {
  with_tool(() => {
    expect renumber_texts("// A bare root.\n\n/", clock_overlay)
      == CommandResult { stdout: clock_overlay }
  })
}

test "a handle moves even if its node has one in the base" with scenarios {
  with_tool(() => {
    expect renumber_texts(gpio_base, "/soc/gpio@9000\n  phandle = 1\n/leds\n  gpios = &1 8 0\n")
      == CommandResult { stdout: "/soc/gpio@9000\n  phandle = 8\n/leds\n  gpios = &8 8 0\n" }
  })
}

test "an overlay that doesn't fit is rejected, and none of it is printed" with scenarios {
  with_tool(() => {
    write_file("base", "/\nphandle = 0xfffffffd")
    expect run_command("renumber base overlay") == failure(1, sample_rejection)
  })
}

test "a handle may move up to the largest valid one, and no further" with scenarios {
  overlay = "/osc\n  phandle = 1\n/uart\n  phandle = 0x2\n  clocks = &1 0xffffffff\n"
  renumbered = "/osc\n  phandle = 4294967293\n/uart\n  phandle = 0xfffffffe\n"
    + "  clocks = &4294967293 0xffffffff\n"
  with_tool(() => {
    expect renumber_texts("/gpio\n  phandle = 0xfffffffc\n", overlay)
      == CommandResult { stdout: renumbered }
    expect renumber_texts("/gpio\n  phandle = 0xfffffffd\n", overlay)
      == failure(1, sample_rejection)
  })
}

test "renumber matches a simple model" (
  nodes: List<simple_model.Node>,
  distance: u8,
  is_near_limit: Bool,
) with scenarios {
  base_highest = if is_near_limit { 0xffff_fffe - Int(distance) } else { Int(distance) }
  with_tool(() => {
    write_file("base", if base_highest == 0 { "/" } else { "/\nphandle = {base_highest}" })
    write_file("overlay", simple_model.listing(nodes, 0))
    outcome = run_command("renumber base overlay")
    if nodes.is_empty() {
      expect outcome == no_nodes("overlay")
    } else if simple_model.fits(nodes, base_highest) {
      expect outcome == CommandResult { stdout: simple_model.listing(nodes, base_highest) }
    } else {
      expect outcome.exit_code == 1 and outcome.stdout == ""
    }
  })
}

test "if the routines disagree, renumber goes by the walk, and says so" with scenarios {
  with_idle_remap(() => {
    warned = failure(4, "{refusal}, and the output is the plain walk's")
    expect run_command("renumber base overlay")
      == CommandResult { ..warned, stdout: sample_renumbered }

    write_file("base", "/\nphandle = 0xfffffffd")
    expect run_command("renumber base overlay") == failure(4, "{refusal}, and {sample_rejection}")
  })
}
