part of tree

pub spec fn fits(overlay: Tree, shift: Int) -> Bool {
  every at, role in overlay.roles {
    if role is :handle { overlay.cells[at] + shift < 0xffff_ffff }
  }
}

pub spec fn is_shifted(before: Tree, after: Tree, shift: Int) -> Bool {
  after.roles == before.roles and every at, role in before.roles {
    after.cells[at] == before.cells[at] + if role is :number { 0 } else { shift }
  }
}

// The plain routine, which visits every cell, and shifts each handle and fixup as it meets it.
// Returns none if one would pass the largest valid handle.
pub fn walk(take overlay: Tree, base_highest: u32) -> Tree? {
  claim (result is not none) == fits(old overlay, base_highest)
  claim if result is some(moved) { is_shifted(old overlay, moved, base_highest) }
  claim never panics
  claim terminates

  Tree { cells: old_cells, roles, relocations } = take overlay
  var cells = old_cells
  for at, role in roles {
    if role is :number { continue }
    shifted = Int(cells[at]) + base_highest
    if shifted > max_handle { return none }
    cells[at] = u32(shifted)
  }

  Tree { cells, roles, relocations }
}

// The table-driven routine, which goes straight to the cells in the relocation table, and never
// looks at the others or at a role.
pub fn remap(take overlay: Tree, base_highest: u32) -> Tree? {
  claim same as walk

  Tree { cells: old_cells, roles, relocations } = take overlay
  var cells = old_cells
  highest_that_fits = max_handle - Int(base_highest)
  spec var passed = 0  // how many cells the walk has been through by now
  for entry, at in relocations {
    invariant passed == if entry == 0 { 0 } else { relocations[entry - 1] + 1 }
    invariant cells == walk.after(passed).cells

    // Between two entries, the walk meets only numbers, and changes nothing.
    prove every i in passed..at { roles[i] is :number }
    prove every i in passed..at + 1 { walk.after(i).cells == cells }

    if cells[at] > highest_that_fits { return none }
    cells[at] += base_highest
    spec passed = at + 1
  }

  // The same goes for what follows the last entry.
  prove every i in passed..cells.size { roles[i] is :number }
  prove every i in passed..cells.size + 1 { walk.after(i).cells == cells }

  Tree { cells, roles, relocations }
}
