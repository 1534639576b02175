part of tree

// The plain routine, which visits every cell, and shifts each handle and fixup as it meets it.
// Returns none if one would pass the largest valid handle.
pub fn walk(take overlay: Tree, base_highest: u32) -> Tree? {
  Tree { cells: old_cells, roles, relocations } = take overlay
  var cells = old_cells
  for at, role in roles {
    if role is :number { continue }
    moved = Int(cells[at]) + base_highest
    if moved > max_handle { return none }
    cells[at] = u32(moved)
  }

  Tree { cells, roles, relocations }
}

// The table-driven routine, which goes straight to the cells in the relocation table, and never
// looks at the others or at a role.
pub fn remap(take overlay: Tree, base_highest: u32) -> Tree? {
  tested claim same as walk

  Tree { cells: old_cells, roles, relocations } = take overlay
  var cells = old_cells
  highest_that_fits = max_handle - Int(base_highest)
  for at in relocations {
    if cells[at] > highest_that_fits { return none }
    cells[at] += base_highest
  }

  Tree { cells, roles, relocations }
}
