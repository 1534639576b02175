// Runs both routines, and decides whose answer to use.
import ./tree { Tree }

pub data Outcome {
  overlay: Tree?,  // none if it's rejected
  routines_agree: Bool,
}

// `fast` is tree.remap. It's a parameter so that tests can pass a faulty one.
pub fn renumber(base: Tree, overlay: Tree, fast: fn(take Tree, u32) -> Tree?) -> Outcome {
  // The overlay is shifted if it fits, and rejected if it doesn't.
  claim (result.overlay is not none) == tree.fits(overlay, base.highest_handle())
  claim if result.overlay is some(moved) { tree.is_shifted(overlay, moved, base.highest_handle()) }

  // These say what would break a board, without reference to how the numbers are chosen.
  claim if result.overlay is some(moved) { is_clear_of_base(moved, base) }
  claim if result.overlay is some(moved) { keeps_fixup_targets(overlay, moved) }

  base_highest = base.highest_handle()
  walked = tree.walk(overlay, base_highest)
  remapped = fast(overlay, base_highest)
  if remapped != walked { return Outcome { overlay: walked, routines_agree: false } }
  Outcome { overlay: remapped, routines_agree: true }
}

// Each handle is above all of the base's, and is neither of the reserved numbers.
spec fn is_clear_of_base(overlay: Tree, base: Tree) -> Bool {
  every at, role in overlay.roles {
    if role is :handle {
      0 < overlay.cells[at] < 0xffff_ffff and every in_base, base_role in base.roles {
        if base_role is :handle { overlay.cells[at] > base.cells[in_base] }
      }
    }
  }
}

// Each fixup points at the node that it did before, and at no other.
spec fn keeps_fixup_targets(before: Tree, after: Tree) -> Bool {
  after.roles == before.roles and every fixup in 0..before.roles.size {
    every handle in 0..before.roles.size {
      if before.roles[fixup] is :fixup and before.roles[handle] is :handle {
        (after.cells[fixup] == after.cells[handle]) == (before.cells[fixup] == before.cells[handle])
      }
    }
  }
}
