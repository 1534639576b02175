test "only handles count toward the highest handle" {
  expect Tree([7, 900, 3, 7], [:handle, :number, :handle, :fixup]).highest_handle() == 7
  expect Tree([900], [:number]).highest_handle() == 0
  expect Tree([], []).highest_handle() == 0
}

test "a handle is from 1 to 0xfffffffe, and a number can be anything" {
  expect Tree([1, 0xffff_fffe], [:handle, :handle]).highest_handle() == 0xffff_fffe

  reserved = u32(each(0, 0xffff_ffff))
  expect Tree([reserved, reserved], [:number, :handle]) fails BadCell {
    at: 1,
    flaw: :invalid_handle,
  }
}

test "two nodes can't share a handle" {
  expect Tree([4, 5, 4], [:handle, :handle, :handle]) fails BadCell {
    at: 2,
    flaw: :repeated_handle,
  }
}

test "a fixup points at a handle, which may come later" {
  expect Tree([4, 4], [:fixup, :handle]).cells == [4, 4]
  expect Tree([4, 5, 5], [:handle, :number, :fixup]) fails BadCell { at: 2, flaw: :dangling_fixup }
}

test "the walk shifts handles and fixups, and leaves numbers alone" {
  roles: List<Role> = [:fixup, :handle, :number, :handle, :fixup, :number]
  expect walk(Tree([2, 1, 2, 2, 1, 0xffff_ffff], roles), 10)
    == Tree([12, 11, 2, 12, 11, 0xffff_ffff], roles)
}

test "the walk goes up to the largest valid handle, and no further" {
  overlay = Tree([1, 5], [:handle, :handle])
  expect walk(overlay, 0xffff_fff9) == Tree([0xffff_fffa, 0xffff_fffe], [:handle, :handle])

  // In 32 bits, 5 would become 0xffffffff, 0 and 3.
  expect walk(overlay, each(0xffff_fffa, 0xffff_fffb, 0xffff_fffe)) is none
}

test "an overlay with no handles fits above any base" {
  overlay = Tree([9], [:number])
  expect walk(overlay, max_handle) == overlay
}

test "the relocation table lists the handles and fixups" {
  expect Tree([4, 4, 4, 4], [:fixup, :number, :handle, :number]).relocations == [0, 2]
}

// Generated cells are seldom a valid tree, so this turns each one that would spoil it into a
// number.
fn valid_tree(drafts: [(u32, Role)]) -> Tree {
  var cells = drafts.map(draft => draft.0), roles = List.filled(drafts.size, Role.number)
  var handles = List<u32>()
  for at, (cell, role) in drafts {
    if role is :handle and 1 <= cell <= max_handle and not handles.has(cell) {
      handles.push(cell)
      roles[at] = :handle
    }
  }

  for at, (cell, role) in drafts {
    if role is :fixup and handles.size > 0 {
      cells[at] = handles[cell % handles.size]
      roles[at] = :fixup
    }
  }

  Tree(cells, roles)
}

test "the remap matches the walk, on both sides of the limit" (
  drafts: List<(u32, Role)>,
  base_highest: u32,
) {
  overlay = valid_tree(drafts)
  room = max_handle - overlay.highest_handle()
  for shift in [0, base_highest, room, room + 1] {
    expect remap(overlay, shift) == walk(overlay, shift)
  }

  expect remap(overlay, room) is not none
  expect (remap(overlay, room + 1) is none) == overlay.roles.has(:handle)
}
