// Checks a listing's handles and fixups against each other, when it's been read as many sections.
// Cells.new is the plain version.
import parallel
import ./cells { Role, max_handle }
import ./piece { Piece, are_shifted }
import ./section { Section }

part handle_bitmap, handle_set

// Returns the highest handle, or 0 if there are none. Returns none unless each handle is valid and
// belongs to one node, and each fixup points at one of them. The seed is for a hash set.
pub fn highest_if_sound(pieces: [Piece], seed: u64) -> u32? {
  claim (result is not none) == is_sound(pieces)
  claim if result is some(found) { is_highest(pieces, found) }

  highest = pieces.map(piece => piece.section.highest).max() else 0
  proof highest_entry(pieces, highest)
  if highest > max_handle { return none }

  // Handles are usually numbered from 1, with few gaps.
  entries = pieces.sum(piece => piece.section.table.size)
  passes = if highest / 8 <= entries {
    check_by_bitmap(pieces, highest)
  } else {
    check_by_set(pieces, seed)
  }

  if passes { highest } else { none }
}

// Each handle is valid and belongs to one node, and each fixup points at one of them.
pub spec fn is_sound(pieces: [Piece]) -> Bool {
  count(pieces, :handle, 0xffff_ffff) == 0 and is_consistent(pieces)
}

// This is all of that but the upper limit.
spec fn is_consistent(pieces: [Piece]) -> Bool {
  count(pieces, :handle, 0) == 0 and not has_repeat(pieces) and not has_dangling_fixup(pieces)
}

spec fn has_repeat(pieces: [Piece]) -> Bool {
  any number: u32 { count(pieces, :handle, number) > 1 }
}

spec fn has_dangling_fixup(pieces: [Piece]) -> Bool {
  any number: u32 {
    count(pieces, :fixup, number) > 0 and count(pieces, :handle, number) == 0
  }
}

// Whether this is the highest handle, or is 0 and there are none.
pub spec fn is_highest(pieces: [Piece], highest: Int) -> Bool {
  (highest == 0 or count(pieces, :handle, highest) > 0) and every number: u32 {
    if count(pieces, :handle, number) > 0 { number <= highest }
  }
}

// How many handles, or how many fixups, have this number.
pub spec fn count(pieces: [Piece], role: Role, number: Int) -> Int {
  claim result >= 0

  pieces.sum(piece => count_in(piece.section, role, number))
}

// A piece's section has no plain numbers, so its roles line up with its table.
spec fn count_in(section: Section, role: Role, number: Int) -> Int {
  count_before(section, section.table.size, role, number)
}

spec fn count_before(section: Section, end: Int, role: Role, number: Int) -> Int {
  claim result >= 0

  range_list(0, min(end, section.table.size))
    .count(at => section.roles[at] == role and section.table[at] == number)
}

// The highest of the sections' highest entries is a handle or a fixup, and none is above it.
proof fn highest_entry(pieces: [Piece], highest: u32) {
  require every piece in pieces { piece.section.highest <= highest }
  require highest == 0 or any piece in pieces { piece.section.highest == highest }
  claim highest == 0 or count(pieces, :handle, highest) + count(pieces, :fixup, highest) > 0
  claim every role: Role, number: u32 {
    if number > highest { count(pieces, role, number) == 0 }
  }
}

proof fn counts_add_up(earlier: [Piece], later: [Piece]) {
  claim every role: Role, number: u32 {
    count(earlier + later, role, number)
      == count(earlier, role, number) + count(later, role, number)
  }
}

proof fn one_more_piece(pieces: [Piece], n: Size) {
  require n < pieces.size
  claim every role: Role, number: u32 {
    count(pieces[..n + 1], role, number)
      == count(pieces[..n], role, number) + count_in(pieces[n].section, role, number)
  }
}

// Only the handles need room, since each fixup has the number of one of them.
pub proof fn all_fit(pieces: [Piece], highest: u32, shift: u32) {
  require is_sound(pieces), is_highest(pieces, highest)
  claim (every piece in pieces { section.fits(piece.section, shift) })
    == (highest == 0 or highest + shift < 0xffff_ffff)

  prove every piece in pieces {
    every at, entry in piece.section.table { 0 < entry <= highest }
  } by {
    prove count_in(piece.section, piece.section.roles[at], entry) > 0
    prove count(pieces, piece.section.roles[at], entry) > 0
  }
}

pub proof fn counts_shift(before: [Piece], after: [Piece], shift: u32) {
  require are_shifted(before, after, shift)
  claim every role: Role, number: u32 {
    count(after, role, number) == count(before, role, number - shift)
  }

  claim every role: Role, number: u32 {
    count(after, role, number + shift) == count(before, role, number)
  }

  claim every role: Role, number: u32 {
    if number < shift { count(after, role, number) == 0 }
  }
}

pub proof fn shifting_keeps_sound(before: [Piece], after: [Piece], highest: u32, shift: u32) {
  require is_sound(before), is_highest(before, highest), are_shifted(before, after, shift)
  require highest == 0 or highest + shift < 0xffff_ffff
  claim is_sound(after) and is_highest(after, if highest == 0 { 0 } else { highest + shift })

  counts_shift(before, after, shift)
}
