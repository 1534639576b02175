fn section_of(cells: [u32], roles: [Role]) -> Section { Section.of_cells(Cells(cells, roles)) }

test "the walk shifts handles and fixups, and passes over numbers" {
  roles: List<Role> = [:fixup, :handle, :number, :handle, :fixup, :number]
  expect walk(section_of([2, 1, 2, 2, 1, 0xffff_ffff], roles), 10)
    == section_of([12, 11, 2, 12, 11, 0xffff_ffff], roles)
}

test "the walk goes up to the largest valid handle, and no further" {
  overlay = section_of([1, 5], [:handle, :handle])
  expect walk(overlay, 0xffff_fff9) == section_of([0xffff_fffa, 0xffff_fffe], [:handle, :handle])

  // In 32 bits, 5 would become 0xffffffff, 0 and 3.
  expect walk(overlay, each(0xffff_fffa, 0xffff_fffb, 0xffff_fffe)) is none
}

test "an overlay with no handles fits above any base" {
  overlay = section_of([9], [:number])
  expect walk(overlay, max_handle) == overlay
}

test "the relocation table has the handles and fixups" {
  overlay = section_of([4, 9, 3, 4, 9], [:fixup, :number, :handle, :handle, :number])
  expect overlay.table == [4, 3, 4] and overlay.highest == 4
}

// Generated cells are seldom valid together, so this turns each one that would spoil them into a
// number.
fn valid_cells(drafts: [(u32, Role)]) -> Cells {
  var cells = drafts.map(draft => draft.0), roles = List.filled(drafts.size, Role.number)
  var handles = List<u32>()
  for at, (cell, role) in drafts {
    if role is :handle and 1 <= cell <= max_handle and not handles.has(cell) {
      handles.push(cell)
      roles[at] = :handle
    }
  }

  for at, (cell, role) in drafts {
    if role is :fixup and handles.size > 0 {
      cells[at] = handles[cell % handles.size]
      roles[at] = :fixup
    }
  }

  Cells(cells, roles)
}

// The model shifts a whole listing's cells where they lie, and has no table.
fn shifted_cells(overlay: Cells, shift: u32) -> Cells? {
  var cells = overlay.numbers
  for at, role in overlay.roles {
    if role is :number { continue }
    if Int(cells[at]) + shift > max_handle { return none }
    cells[at] += shift
  }

  Cells(cells, overlay.roles)
}

test "the remap matches the walk and the model, on both sides of the limit" (
  drafts: List<(u32, Role)>,
  base_highest: u32,
) {
  whole = valid_cells(drafts)
  overlay = Section.of_cells(whole)
  room = max_handle - whole.highest_handle()
  for shift in [0, base_highest, room, room + 1] {
    expect remap(overlay, shift) == walk(overlay, shift)
    expect remap(overlay, shift)
      == shifted_cells(whole, shift).map(moved => Section.of_cells(moved))
  }

  expect remap(overlay, room) is not none
  expect (remap(overlay, room + 1) is none) == overlay.roles.has(:handle)
}
