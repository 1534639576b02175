// What `apply` prints, and which failure it reports.
import server/scenarios { CommandResult, read_file, run_command, write_file }
import ../main { with_idle_remap, with_tool }
import ./helpers {
  apply_texts, clock_overlay, failure, gpio_base, no_nodes, refusal, rejection_of, sample_base,
  sample_modem,
}

test "apply merges the samples as README.md shows" with scenarios {
  added = """
    /soc/oscillator
      clock-frequency = 48000000
      phandle = 8
    /soc/uart@a000
      compatible = "ns16550a"
      clocks = &8          // the oscillator
      reset-gpios = &7 2 0
      phandle = 0x09
    /soc/uart@a000/modem
      vcc-supply = &10
    /regulator
      microvolts = 3300000
      phandle = 10

    """
  with_tool(() => {
    write_file("modem", sample_modem)
    expect run_command("apply base overlay modem")
      == CommandResult { stdout: sample_base.utf8_lossy() + added }
  })
}

test "apply keeps a node's handle, and points the overlay's fixups at it" with scenarios {
  base = "/gpio\n  phandle = 3\n/led\n  gpios = &3 1\n/clk\n  rate = 5\n/pmic\n  phandle = 12\n"
  overlay = """
    /key
      gpios = &0x0020 3 32
      clocks = &2
    /gpio
      linux,phandle = 32
      lines = 16
      phandle = 0x20
    /clk
      phandle = 2
      linux,phandle = 2

    """
  merged = """
    /gpio
      phandle = 3
      lines = 16
    /led
      gpios = &3 1
    /clk
      rate = 5
      phandle = 14
      linux,phandle = 14
    /pmic
      phandle = 12
    /key
      gpios = &0x0003 3 32
      clocks = &14

    """
  with_tool(() => {
    expect apply_texts(base, [overlay]) == CommandResult { stdout: merged }
    expect read_file("base") == base and read_file("first") == overlay
  })
}

test "apply keeps the spelling of a number that doesn't change" with scenarios {
  base = "/gpio\n  phandle = 7\n"
  with_tool(() => {
    expect apply_texts(base, ["{base}/led\n  gpios = &007 &02\n/pwm\n  phandle = 02\n"])
      == CommandResult { stdout: "{base}/led\n  gpios = &007 &9\n/pwm\n  phandle = 9\n" }
  })
}

test "apply merges a serial port that names a node of the base" with scenarios {
  uart = "\n/soc/uart@a000\n  status = \"disabled\"  // until a board needs it\n"
    + "  reg = 0xa000 0x100\n\n// The end.\n"
  serial = """
    // A serial port.
    /soc/oscillator  // on the add-on board
      clock-frequency = 48000000
      phandle = 0x01

    /soc/uart@a000  // the base has this one
      clocks = &1
      status = "okay"
      reset-gpios = &/soc/gpio@9000 2 0  // not &/soc

    """
  added = """

    /soc/uart@a000
      status = "okay"
      reg = 0xa000 0x100
      clocks = &8
      reset-gpios = &7 2 0  // not &/soc

    // The end.
    /soc/oscillator  // on the add-on board
      clock-frequency = 48000000
      phandle = 0x08

    """
  board = sample_base.utf8_lossy()
  with_tool(() => {
    expect apply_texts(board + uart, [serial]) == CommandResult { stdout: board + added }
  })
}

test "apply names the first listing that fails, and prints nothing" with scenarios {
  with_tool(() => {
    bad = "/\n  phandle = 0"
    mistake = "2:13: a handle must be from 1 to 0xfffffffe"
    expect apply_texts(bad, [bad]) == failure(2, "base:{mistake}")
    expect apply_texts(gpio_base, [clock_overlay, bad, ""]) == failure(2, "second:{mistake}")
    expect apply_texts("// /a", [bad]) == no_nodes("base")
    expect apply_texts(gpio_base, ["", bad]) == no_nodes("first")
    expect apply_texts("/\nphandle = 0xfffffffd", ["/a\nphandle = 1", "/b\nphandle = 1", bad])
      == failure(1, rejection_of("second"))
  })
}

test "an overlay is rejected if no handle is left for a node that it names" with scenarios {
  with_tool(() => {
    base = "/a\n  phandle = 0xfffffffd\n/b\n"
    expect apply_texts(base, ["/c\n  phandle = 1\n", "/d\n  to = &/b\n"])
      == failure(1, rejection_of("second"))
  })
}

test "a path has to name a node that's listed by then" with scenarios {
  with_tool(() => {
    expect apply_texts("/a\n  phandle = 1\n", ["/b\n  to = &/a &/c\n", "/c\n  phandle = 1\n"])
      == failure(2, "first:2:12: no such node: /c")
    expect apply_texts(gpio_base, ["/b\nto = \"é\" &/soc &/c\nto = 1"])
      == failure(2, "first:2:10: no such node: /soc")
  })
}

test "a missing node comes after the overlay's other mistakes, but before its size" with scenarios {
  with_tool(() => {
    expect apply_texts(gpio_base, ["/b\nto = &/c &1"])
      == failure(2, "first:2:11: no node in this listing has the handle that this fixup points at")
    expect apply_texts(gpio_base, ["/b\nphandle = 0xfffffffe\nto = &/c"])
      == failure(2, "first:3:6: no such node: /c")
  })
}

test "if the routines disagree on any overlay, apply goes by the walk, and says so" with scenarios {
  with_idle_remap(() => {
    warned = failure(4, "{refusal}, and the output is the plain walk's")
    expect apply_texts(gpio_base, ["/a\nphandle = 1", "/b"])
      == CommandResult { ..warned, stdout: "{gpio_base}/a\nphandle = 8\n/b\n" }
    expect apply_texts("/\nphandle = 0xfffffffe", ["/a\nphandle = 1"])
      == failure(4, "{refusal}, and {rejection_of("first")}")
  })
}

test "a later mistake is reported in place of a disagreement" with scenarios {
  with_idle_remap(() => {
    expect apply_texts(gpio_base, ["/a\nphandle = 1", ""]) == no_nodes("second")
  })
}
