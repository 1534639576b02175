// The listings, runs and messages that the commands' tests share.
import server/scenarios { CommandResult, run_command, write_file }

pub const sample_base: [u8] = embed "../../samples/base.tree"
pub const sample_overlay: [u8] = embed "../../samples/overlay.tree"
pub const sample_modem: [u8] = embed "../../samples/modem.tree"
pub const gpio_base = "/\n/soc/gpio@9000\n  phandle = 7\n"
pub const clock_overlay = "/soc/oscillator\n  phandle = 1\n/soc/uart@a000\n  clocks = &1\n"

// A command for `apply_texts`.
pub const omit = "apply --omit-disabled"

pub fn renumber_texts(base: Str, overlay: Str) -> CommandResult {
  write_file("base", base)
  write_file("overlay", overlay)
  run_command("renumber base overlay")
}

// The overlays are named first, second and third.
pub fn apply_texts(base: Str, overlays: [Text], command: Str = "apply") -> CommandResult {
  names = ["first", "second", "third"][..overlays.size]
  write_file("base", base)
  for n, name in names { write_file("./{name}", overlays[n]) }
  run_command("{command} base {names.join(" ")}")
}

pub fn failure(exit_code: u8, message: Str) -> CommandResult {
  CommandResult { exit_code, stderr: "phandles: {message}\n" }
}

pub fn no_nodes(name: Str) -> CommandResult { failure(2, "{name}:1:1: this listing has no nodes") }

pub fn rejection_of(name: Str) -> Text {
  "the overlay is rejected: {name} would put a handle in the tree that's above the largest valid "
    + "handle, 0xfffffffe"
}

// How the message starts if the routines disagree.
pub const refusal = "the routines disagree, so the table-driven one is refused"
