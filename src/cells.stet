// A listing's numbers, which are all that renumbering needs of it. As in a devicetree blob, those
// in all of its properties lie end to end, node after node. Each is called a cell.

// In a devicetree, 0 and 0xffffffff both mean "no handle".
pub const max_handle = 0xffff_fffe

pub type Role =
  | number  // anything else, including a reference to a handle in another listing
  | handle  // the handle of the node that it's in
  | fixup   // a reference to a handle in this listing

pub type Cells { pub readonly numbers: List<u32>, pub readonly roles: List<Role> }
  claim @roles.size == @numbers.size
  claim is_sound(@numbers, @roles)

// Each handle is valid and belongs to one node, and each fixup points at one of them.
spec fn is_sound(numbers: [u32], roles: [Role]) -> Bool {
  require roles.size == numbers.size

  every at, role in roles {
    match role {
      :number => true
      :handle => 0 < numbers[at] < 0xffff_ffff and not has_handle(numbers, roles, at, numbers[at])
      :fixup => has_handle(numbers, roles, numbers.size, numbers[at])
    }
  }
}

// Whether one of the cells before `end` is this handle.
spec fn has_handle(numbers: [u32], roles: [Role], end: Int, handle: Int) -> Bool {
  require roles.size == numbers.size, end <= numbers.size

  any at in 0..end { roles[at] is :handle and numbers[at] == handle }
}

pub table Flaw    | message: Str {
  invalid_handle  | "a handle must be from 1 to 0xfffffffe"
  repeated_handle | "another node already has this handle"
  dangling_fixup  | "no node in this listing has the handle that this fixup points at"
}

pub data BadCell { at: Size, flaw: Flaw }

pub fn Cells.new(take numbers: List<u32>, take roles: List<Role>) -> Cells {
  require roles.size == numbers.size
  claim succeeds == is_sound(old numbers, old roles)
  claim if succeeds { result.numbers == old numbers and result.roles == old roles }

  var handles = Set<u32>()
  for at, role in roles {
    invariant every handle: u32 {
      handles.has(handle) == has_handle(numbers, roles, at, handle)
    }

    invariant every i in 0..at {
      if roles[i] is :handle {
        1 <= numbers[i] <= max_handle and not has_handle(numbers, roles, i, numbers[i])
      }
    }

    if role is not :handle { continue }
    if not 1 <= numbers[at] <= max_handle { fail BadCell { at, flaw: :invalid_handle } }
    if handles.has(numbers[at]) { fail BadCell { at, flaw: :repeated_handle } }
    handles.add(numbers[at])
  }

  // This needs a second pass, since a fixup may come before its handle.
  for at, role in roles {
    if role is :fixup and not handles.has(numbers[at]) {
      fail BadCell { at, flaw: :dangling_fixup }
    }
  }

  Cells { numbers, roles }
}

// Returns 0 if no node has a handle.
pub fn Cells.highest_handle(self) -> u32 {
  claim every at, role in @roles {
    if role is :handle { @numbers[at] <= result }
  }

  claim result == 0 or has_handle(@numbers, @roles, @numbers.size, result)

  var highest = u32(0)
  for at, role in @roles {
    if role is :handle { highest = max(highest, @numbers[at]) }
  }

  highest
}
