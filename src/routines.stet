part of tree

// The plain routine, which visits every cell, and shifts each handle and fixup as it meets it.
// Returns none if one would pass the largest valid handle.
pub fn walk(take overlay: Tree, base_highest: u32) -> Tree? {
  Tree { cells: old_cells, roles } = take overlay
  var cells = old_cells
  for at, role in roles {
    if role is :number { continue }
    moved = Int(cells[at]) + base_highest
    if moved > max_handle { return none }
    cells[at] = u32(moved)
  }

  Tree { cells, roles }
}
