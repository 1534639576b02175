// A hardware description tree, reduced to what renumbering needs. As in a devicetree blob, the
// numbers in all of its properties lie end to end, node after node. Each is called a cell.

// In a devicetree, 0 and 0xffffffff both mean "no handle".
pub const max_handle = 0xffff_fffe

pub type Role =
  | number  // anything else, including a reference to a handle in another tree
  | handle  // the handle of the node that it's in
  | fixup   // a reference to a handle in this tree

pub type Tree { pub readonly cells: List<u32>, pub readonly roles: List<Role> }
  claim @roles.size == @cells.size
  claim is_sound(@cells, @roles)

// Each handle is valid and belongs to one node, and each fixup points at one of them.
spec fn is_sound(cells: [u32], roles: [Role]) -> Bool {
  require roles.size == cells.size

  every at, role in roles {
    match role {
      :number => true
      :handle => 0 < cells[at] < 0xffff_ffff and not has_handle(cells, roles, at, cells[at])
      :fixup => has_handle(cells, roles, cells.size, cells[at])
    }
  }
}

// Whether one of the cells before `end` is this handle.
spec fn has_handle(cells: [u32], roles: [Role], end: Int, handle: Int) -> Bool {
  require roles.size == cells.size, end <= cells.size

  any at in 0..end { roles[at] is :handle and cells[at] == handle }
}

pub table Flaw    | message: Str {
  invalid_handle  | "a handle must be from 1 to 0xfffffffe"
  repeated_handle | "another node already has this handle"
  dangling_fixup  | "no node in this listing has the handle that this fixup points at"
}

pub data BadCell { at: Size, flaw: Flaw }

pub fn Tree.new(take cells: List<u32>, take roles: List<Role>) -> Tree {
  require roles.size == cells.size
  claim succeeds == is_sound(old cells, old roles)
  claim if succeeds { result.cells == old cells and result.roles == old roles }

  var handles = Set<u32>()
  for at, role in roles {
    invariant every handle: u32 { handles.has(handle) == has_handle(cells, roles, at, handle) }
    invariant every i in 0..at {
      if roles[i] is :handle {
        1 <= cells[i] <= max_handle and not has_handle(cells, roles, i, cells[i])
      }
    }

    if role is not :handle { continue }
    if not 1 <= cells[at] <= max_handle { fail BadCell { at, flaw: :invalid_handle } }
    if handles.has(cells[at]) { fail BadCell { at, flaw: :repeated_handle } }
    handles.add(cells[at])
  }

  // This needs a second pass, since a fixup may come before its handle.
  for at, role in roles {
    if role is :fixup and not handles.has(cells[at]) { fail BadCell { at, flaw: :dangling_fixup } }
  }

  Tree { cells, roles }
}

// Returns 0 if no node has a handle.
pub fn Tree.highest_handle(self) -> u32 {
  claim every at, role in @roles {
    if role is :handle { @cells[at] <= result }
  }

  claim result == 0 or has_handle(@cells, @roles, @cells.size, result)

  var highest = u32(0)
  for at, role in @roles {
    if role is :handle { highest = max(highest, @cells[at]) }
  }

  highest
}
