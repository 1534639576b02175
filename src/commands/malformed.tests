// How a listing that's missing or malformed is refused.
import server/scenarios { CommandResult, run_command, write_file }
import ../main { with_tool }
import ../odd_listings
import ./helpers { apply_texts, clock_overlay, failure, gpio_base, no_nodes, omit, renumber_texts }

fn hidden_text(place: Str) -> CommandResult {
  failure(2, "{place}: this comment has text after a CR, but lines must end in LF or CR LF")
}

test "a missing or malformed listing is named, whichever it is" with scenarios {
  with_tool(() => {
    write_file("bad", "/\n  phandle = 0")
    operands = each("FILE overlay", "base FILE")
    expect run_command("renumber {operands.replace("FILE", "bad")}")
      == failure(2, "bad:2:13: a handle must be from 1 to 0xfffffffe")
    expect run_command("renumber {operands.replace("FILE", "gone")}")
      == failure(2, `"gone": no such file or folder`)
  })
}

test "a listing that repeats a node is refused" with scenarios {
  with_tool(() => {
    write_file("bad", "/a\n/b\n/a")
    expect run_command("renumber base bad") == failure(2, "bad:3:1: this node is already listed")
  })
}

test "a byte that isn't UTF-8 is reported where it is, in its listing's turn" with scenarios {
  // 0xe9 is é in Latin-1, or else the start of a character that's cut off.
  (text, place) = each(
    (concat(["/a\n  // é caf", [u8(0xe9)]]), "2:11"),
    (concat(["/a\n  // é caf", [u8(0xe9)], "\n/b\n"]), "2:11"),
    (concat(["// ", [u8(0xff)]]), "1:4"),  // This has no nodes either.
  )

  with_tool(() => {
    write_file("bad", text)
    for command in [
      "renumber bad overlay",
      "renumber base bad",
      "apply bad gone",
      "apply base bad gone",
    ] {
      expect run_command(command) == failure(2, "bad:{place}: expected UTF-8 text")
    }

    for command in ["apply gone bad", "apply base gone bad"] {
      expect run_command(command) == failure(2, `"gone": no such file or folder`)
    }
  })
}

test "an overlay's fixup can't point at one of the base's handles" with scenarios {
  overlay = "/osc\n  phandle = 1\n/uart\n  clocks = &1 &7\n"
  mistake = "no node in this listing has the handle that this fixup points at"
  with_tool(() => {
    expect renumber_texts("/gpio\n  phandle = 7\n", overlay)
      == failure(2, "overlay:4:16: {mistake}")
  })
}

test "a path as a value is malformed in a base, and for renumber" with scenarios {
  with_tool(() => {
    write_file("bad", "/\nto = &/")
    expect run_command(each("apply bad overlay", "renumber bad overlay", "renumber base bad"))
      == failure(2, "bad:2:7: expected a number from 0 to 0xffffffff")
  })
}

test "whatever is wrong with a listing, the message names a place in it" (
  seed: u64,
  size: u8,
  extra: List<u8>,
) with scenarios {
  text = odd_listings.damaged(seed, size % 4) + extra
  with_tool(() => {
    write_file("bad", text)
    outcome = run_command("renumber bad base")
    if outcome.exit_code == 0 { return }

    expect outcome.exit_code == 2 and outcome.stderr.starts_with("phandles: bad:")
    place = outcome.stderr.split(':').filter_map(part => part.to_int())
    line = text.split('\n').get(place[0] - 1) else panic("there's no such line")
    expect 1 <= place[1] <= line.utf8_lossy().char_count() + 1
  })
}

test "a base with no nodes is refused, and is named even if the overlay has none" with scenarios {
  with_tool(() => {
    base = each("", "\n", "// The board.\n\n  \t\r\n// /soc/gpio@9000\n//   phandle = 7\n")
    expect renumber_texts(base, each(clock_overlay, "")) == no_nodes("base")
  })
}

test "an overlay with no nodes is refused" with scenarios {
  with_tool(() => { expect renumber_texts(gpio_base, "") == no_nodes("overlay") })
}

test "blanks and comments are refused, until a node is put anywhere among them" (
  seed: u64,
  lines_before: u8,
  lines_after: u8,
) with scenarios {
  before = odd_listings.filler(seed, lines_before % 8)
  after = odd_listings.filler(~seed, lines_after % 8).trim_suffix("\n").text()
  with_tool(() => {
    expect renumber_texts(before + after, clock_overlay) == no_nodes("base")
    expect renumber_texts(gpio_base, before + after) == no_nodes("overlay")

    for rooted in ["{before}/\n{after}", "{before}{after}\n\r\t /"] {
      expect renumber_texts(rooted, clock_overlay) == CommandResult { stdout: clock_overlay }
      expect renumber_texts(gpio_base, rooted) == CommandResult { stdout: rooted }
    }
  })
}

test "a listing with no nodes and another mistake is refused for that mistake" with scenarios {
  with_tool(() => {
    expect renumber_texts("// No path comes first.\n\nmodel = \"x\"\n", clock_overlay)
      == failure(2, "base:3:1: a property must follow a node's path")
  })
}

test "a listing is refused if a comment hides text behind a CR" with scenarios {
  with_tool(() => {
    expect renumber_texts("/ // root\r/a\r  phandle = 7\r", clock_overlay)
      == hidden_text("base:1:10")
    expect renumber_texts(gpio_base, "/osc // a clock\r\n  rate =\r5 // Hz\r\r  phandle = 1\n")
      == hidden_text("overlay:2:17")
    expect apply_texts("/uart\n  status = \"disabled\"\n", ["/uart // on\r  status = \"okay\"\r"])
      == hidden_text("first:1:12")
  })
}

test "text that's hidden behind a CR is reported before the lack of nodes" with scenarios {
  with_tool(() => {
    expect renumber_texts(gpio_base, "// A clock.\n{clock_overlay}".replace("\n", "\r"))
      == hidden_text("overlay:1:12")
  })
}

test "a CR is allowed at a comment's end, in a string and as a blank" with scenarios {
  with_tool(() => {
    base = "/gpio // a bank\r\r\n  phandle =\r7 // its handle\r \t\n"
    top = "/osc\r// a clock\r\n  label = \"a // b\rc\"\n"
    expect renumber_texts(base, "{top}  phandle = 1 // the last line\r")
      == CommandResult { stdout: "{top}  phandle = 8 // the last line\r" }
  })
}

test "any listing is refused at the first CR that hides text, and for no other CR" (
  seed: u64,
  size: u8,
) with scenarios {
  text = odd_listings.with_more_crs(seed, 1 + size % 4)
  with_tool(() => {
    write_file("root", "/\n")
    write_file("odd", text)
    for command in ["renumber", "apply", omit] {
      for operands in ["odd root", "root odd"] {
        outcome = run_command("{command} {operands}")
        if odd_listings.place_of_hiding_cr(text) is some(place) {
          expect outcome == hidden_text("odd:{place}")
        } else {
          expect outcome.exit_code == 0 and outcome.stderr == ""
        }
      }
    }
  })
}
