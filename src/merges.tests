// Merges listings by the real code, and reads the result, for merging.tests and omitting.tests.
import ./merging { Tree }
import ./omitting
import ./section

// Returns none if an overlay is rejected.
fn tree_after(base: Str, overlays: [Text]) -> Tree? {
  var tree = Tree(base)
  for overlay in overlays {
    verdict = tree.apply(overlay, section.remap)
    if not verdict.routines_agree { panic("the routines should agree") }
    if not verdict.fits { return none }
  }

  tree
}

pub fn merged(base: Str, overlays: [Text]) -> Text? { (try tree_after(base, overlays)).text() }

// Returns none if no node is left.
pub fn trimmed(base: Str, overlays: [Text] = []) -> Text? {
  tree = tree_after(base, overlays) else panic("the overlays should fit")
  omitting.without_disabled(tree)?.text
}

// Reads each node's handle from a listing that small_boards made up, or from a merge of those.
pub fn handles_in(text: Str) -> Map<Text, Int> {
  var handles = Map<Text, Int>(), path = ""
  for line in text.lines() {
    match line.words().list() {
      ["phandle" | "linux,phandle", "=", number, ..] => {
        value = value_of(number)
        if handles.put(path, value) is some(other) and other != value { panic("two handles") }
      }
      [first, ..] if first.starts_with("/") and first != "//" => path = first
      else => {}
    }
  }

  handles
}

pub fn value_of(word: Str) -> Int {
  radix = if word.starts_with("0x") { 16 } else { 10 }
  word.trim_prefix("0x").parse_digits(radix) else panic("it should be a number")
}
