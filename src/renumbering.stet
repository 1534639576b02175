// Runs both routines, and decides whose answer to use.
import ./section { Section }

pub data Outcome {
  overlay: Section?,  // none if it's rejected
  routines_agree: Bool,
}

// `fast` is section.remap. It's a parameter so that tests can pass a faulty one.
pub fn renumber(
  base_highest: u32,
  overlay: Section,
  fast: fn(take Section, u32) -> Section?,
) -> Outcome {
  // The overlay is shifted if it fits, and rejected if it doesn't.
  claim (result.overlay is not none) == section.fits(overlay, base_highest)
  claim if result.overlay is some(moved) { section.is_shifted(overlay, moved, base_highest) }

  claim result.routines_agree
    == (fast(overlay, base_highest) == section.walk(overlay, base_highest))

  // These say what would break a board, without reference to how the numbers are chosen.
  claim if result.overlay is some(moved) { is_clear_of_base(overlay, moved, base_highest) }
  claim if result.overlay is some(moved) { keeps_fixup_targets(overlay, moved) }

  walked = section.walk(overlay, base_highest)
  remapped = fast(overlay, base_highest)
  if remapped != walked { return Outcome { overlay: walked, routines_agree: false } }
  Outcome { overlay: remapped, routines_agree: true }
}

// The claims above are only proved for the real remap, which never disagrees. This covers a faulty
// one: whatever it answers, any difference is reported, and the walk's answer is used.
pub proof fn any_wrong_answer_is_refused(base_highest: u32, overlay: Section, answer: Section?) {
  spec walked = section.walk(overlay, base_highest)
  claim renumber(base_highest, overlay, (_, _) => answer)
    == Outcome { overlay: walked, routines_agree: answer == walked }
}

// Each valid handle ends up above all of the base's, and is neither of the reserved numbers.
spec fn is_clear_of_base(before: Section, after: Section, base_highest: u32) -> Bool {
  after.table.size == before.table.size and every at, entry in before.table {
    if entry != 0 { base_highest < after.table[at] < 0xffff_ffff }
  }
}

// Each fixup points at the node that it did before, and at no other.
spec fn keeps_fixup_targets(before: Section, after: Section) -> Bool {
  after.table.size == before.table.size and every one in 0..before.table.size {
    every other in 0..before.table.size {
      (after.table[one] == after.table[other]) == (before.table[one] == before.table[other])
    }
  }
}

// A fixup and its handle may be in different sections, which are renumbered separately.
pub proof fn sections_stay_in_step(one: Section, other: Section, base_highest: u32) {
  claim if section.walk(one, base_highest) is some(one_moved)
      and section.walk(other, base_highest) is some(other_moved) {
    every here, entry in one.table {
      every there, other_entry in other.table {
        (one_moved.table[here] == other_moved.table[there]) == (entry == other_entry)
      }
    }
  }
}
