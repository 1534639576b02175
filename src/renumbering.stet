// Runs both routines, and decides whose answer to use.
import ./tree { Tree }

pub data Outcome {
  overlay: Tree?,  // none if it's rejected
  routines_agree: Bool,
}

// `fast` is tree.remap. It's a parameter so that tests can pass a faulty one.
pub fn renumber(base: Tree, overlay: Tree, fast: fn(take Tree, u32) -> Tree?) -> Outcome {
  base_highest = base.highest_handle()
  walked = tree.walk(overlay, base_highest)
  remapped = fast(overlay, base_highest)
  if remapped != walked { return Outcome { overlay: walked, routines_agree: false } }
  Outcome { overlay: remapped, routines_agree: true }
}
