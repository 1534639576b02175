// Runs both routines, and decides whose answer to use.
import parallel
import ./piece { Piece }
import ./section { Routine, Section }

pub data Outcome<T> {
  overlay: T?,  // none if it's rejected
  routines_agree: Bool,
}

// `fast` is section.remap. It's a parameter so that tests can pass a faulty one.
pub fn renumber(base_highest: u32, overlay: Section, fast: Routine) -> Outcome<Section> {
  // The overlay is shifted if it fits, and rejected if it doesn't.
  claim (result.overlay is not none) == section.fits(overlay, base_highest)
  claim if result.overlay is some(moved) { section.is_shifted(overlay, moved, base_highest) }

  claim result.routines_agree
    == (fast(overlay, base_highest) == section.walk(overlay, base_highest))

  // These say what would break a board, without reference to how the numbers are chosen.
  claim if result.overlay is some(moved) { is_clear_of_base(overlay, moved, base_highest) }
  claim if result.overlay is some(moved) { keeps_fixup_targets(overlay, moved) }

  walked = section.walk(overlay, base_highest)
  remapped = fast(overlay, base_highest)
  if remapped != walked { return Outcome { overlay: walked, routines_agree: false } }
  Outcome { overlay: remapped, routines_agree: true }
}

// The claims above are only proved for the real remap, which never disagrees. This covers a faulty
// one: whatever it answers, any difference is reported, and the walk's answer is used.
pub proof fn any_wrong_answer_is_refused(base_highest: u32, overlay: Section, answer: Section?) {
  spec walked = section.walk(overlay, base_highest)
  claim renumber(base_highest, overlay, (_, _) => answer)
    == Outcome { overlay: walked, routines_agree: answer == walked }
}

// Each valid handle ends up above all of the base's, and is neither of the reserved numbers.
spec fn is_clear_of_base(before: Section, after: Section, base_highest: u32) -> Bool {
  after.table.size == before.table.size and every at, entry in before.table {
    if entry != 0 { base_highest < after.table[at] < 0xffff_ffff }
  }
}

// Each fixup points at the node that it did before, and at no other.
spec fn keeps_fixup_targets(before: Section, after: Section) -> Bool {
  after.table.size == before.table.size and every one in 0..before.table.size {
    every other in 0..before.table.size {
      (after.table[one] == after.table[other]) == (before.table[one] == before.table[other])
    }
  }
}

pub data Verdict { fits: Bool, routines_agree: Bool }

// Does the same for each of an overlay's pieces, on all cores. They're all rejected if one is.
pub fn renumber_all(
  base_highest: u32,
  take pieces: List<Piece>,
  fast: Routine,
) -> Outcome<List<Piece>> {
  claim (result.overlay is not none)
    == every one in old pieces { section.fits(one.section, base_highest) }
  claim if result.overlay is some(moved) { piece.are_shifted(old pieces, moved, base_highest) }
  claim result.routines_agree == every one in old pieces {
    fast(one.section, base_highest) == section.walk(one.section, base_highest)
  }

  spec before = pieces
  var parts = pieces
  var verdicts = List.filled(parts.size, Verdict { fits: false, routines_agree: false })
  parallel.each_index(parts.size, n => {
    invariant every i in n..parts.size { parts[i] == before[i] }
    invariant every i in 0..n {
      verdicts[i].fits == section.fits(before[i].section, base_highest)
        and verdicts[i].routines_agree
          == (fast(before[i].section, base_highest)
            == section.walk(before[i].section, base_highest))
        and if verdicts[i].fits { piece.is_shifted(before[i], parts[i], base_highest) }
    }

    edit part = parts[n]
    outcome = renumber(base_highest, part.section, fast)
    verdicts[n] = Verdict {
      fits: outcome.overlay is not none,
      routines_agree: outcome.routines_agree,
    }

    if outcome.overlay is some(moved) { part.section = moved }
  })

  Outcome {
    overlay: if verdicts.all(one => one.fits) { parts } else { none },
    routines_agree: verdicts.all(one => one.routines_agree),
  }
}

// A routine that's wrong on only one piece is refused too.
pub proof fn any_wrong_piece_is_refused(
  base_highest: u32,
  pieces: List<Piece>,
  target: Section,
  answer: Section?,
) {
  require any one in pieces { one.section == target }
  claim if renumber_all(
    base_highest,
    pieces,
    (part, shift) => walk_except(target, answer, part, shift),
  ) returns outcome {
    outcome.routines_agree == (answer == section.walk(target, base_highest))
      and if outcome.overlay is some(moved) { piece.are_shifted(pieces, moved, base_highest) }
  }
}

spec fn walk_except(target: Section, answer: Section?, part: Section, shift: u32) -> Section? {
  if part == target { answer } else { section.walk(part, shift) }
}
