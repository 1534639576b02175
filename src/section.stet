// The two renumbering routines, and the form of an overlay that they work on.
import cpu/simd512
import ./cells { Cells, Role, max_handle }

// Some of an overlay's cells, in order. A section may be the whole overlay, or any part of it.
pub type Section {
  pub readonly roles: List<Role>,
  // The relocation table, which has the number in each handle and fixup, end to end. Renumbering
  // never needs a plain number's value, so that isn't kept.
  pub readonly table: List<u32>,
  pub readonly highest: u32,  // in the table, or 0 if that's empty
} where table.all(entry => entry <= highest)
  claim @table.size == @roles.count(role => role is not :number)
  claim if @table.is_empty() { @highest == 0 } else { @table.has(@highest) }

pub simd fn Section.new(take roles: List<Role>, take table: List<u32>) -> Section {
  require table.size == roles.count(role => role is not :number)
  claim result.roles == old roles and result.table == old table

  var highest = u32(0)
  for entry in table { highest = max(highest, entry) }

  Section { roles, table, highest }
}

pub fn Section.of_cells(whole: Cells) -> Section {
  claim result.roles == whole.roles
  claim result.table == handles_and_fixups(whole, whole.numbers.size)

  var table = List<u32>()
  for at, role in whole.roles {
    invariant table == handles_and_fixups(whole, at)

    if role is not :number { table.push(whole.numbers[at]) }
  }

  Section(whole.roles, table)  // allow(slow-guard): one more pass over the roles costs little.
}

// The number in every handle and fixup before `end`, in order, and no plain number.
spec fn handles_and_fixups(whole: Cells, end: Int) -> [u32] {
  require end <= whole.numbers.size

  range_list(0, end).filter(at => whole.roles[at] is :handle | :fixup).map(at => whole.numbers[at])
}

// Moves an overlay's handles up by the base's highest, or returns none if they don't fit. The two
// real ones are `walk` and `remap`.
pub type Routine = pure fn(take Section, u32) -> Section?

pub spec fn fits(overlay: Section, shift: Int) -> Bool {
  every entry in overlay.table { entry + shift < 0xffff_ffff }
}

pub spec fn is_shifted(before: Section, after: Section, shift: Int) -> Bool {
  after.roles == before.roles
    and after.table.size == before.table.size
    and every at, entry in before.table { after.table[at] == entry + shift }
}

// The plain routine, which visits every cell, and shifts each handle and fixup as it meets it.
// Returns none if one would pass the largest valid handle.
pub fn walk(take overlay: Section, base_highest: u32) -> Section? {
  claim (result is not none) == fits(old overlay, base_highest)
  claim if result is some(moved) { is_shifted(old overlay, moved, base_highest) }
  claim never panics
  claim terminates

  Section { roles, table: old_table, highest } = take overlay
  var table = old_table, met: Size = 0
  for at, role in roles {
    invariant met == roles[..at].count(each => each is not :number)
    invariant every i in 0..table.size {
      table[i] == (old overlay).table[i] + if i < met { base_highest } else { 0 }
    }

    invariant every i in 0..met { table[i] <= max_handle }

    if role is :number { continue }
    shifted = Int(table[met]) + base_highest
    if shifted > max_handle { return none }
    table[met] = u32(shifted)
    met += 1
  }

  Section { roles, table, highest: if table.is_empty() { 0 } else { highest + base_highest } }
}

// The table-driven routine, which never looks at a role. If the table's highest entry fits, they
// all do, so it shifts them in bulk.
pub fn remap(take overlay: Section, base_highest: u32) -> Section? {
  claim same as walk

  if overlay.table.is_empty() { return overlay }
  if Int(overlay.highest) + base_highest > max_handle { return none }

  Section { roles, table: old_table, highest } = take overlay
  var table = old_table
  add_to_all(edit table, highest, base_highest)
  Section { roles, table, highest: highest + base_highest }
}

// The bounds are spelled out so that no sum needs a test for overflow.
simd fn add_to_all(edit table: [u32], highest: u32, shift: u32) {
  require table.all(entry => entry <= highest), Int(highest) + shift <= max_handle
  claim table.all(entry => entry <= Int(highest) + shift)
  claim every at, entry in table { entry == (old table)[at] + shift }

  simd512.enable()
  for at in 0..table.size { table[at] += shift }
}
