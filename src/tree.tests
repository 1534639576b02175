test "only handles count toward the highest handle" {
  expect Tree([7, 900, 3, 7], [:handle, :number, :handle, :fixup]).highest_handle() == 7
  expect Tree([900], [:number]).highest_handle() == 0
  expect Tree([], []).highest_handle() == 0
}

test "a handle is from 1 to 0xfffffffe, and a number can be anything" {
  expect Tree([1, 0xffff_fffe], [:handle, :handle]).highest_handle() == 0xffff_fffe

  reserved = u32(each(0, 0xffff_ffff))
  expect Tree([reserved, reserved], [:number, :handle]) fails BadCell {
    at: 1,
    flaw: :invalid_handle,
  }
}

test "two nodes can't share a handle" {
  expect Tree([4, 5, 4], [:handle, :handle, :handle]) fails BadCell {
    at: 2,
    flaw: :repeated_handle,
  }
}

test "a fixup points at a handle, which may come later" {
  expect Tree([4, 4], [:fixup, :handle]).cells == [4, 4]
  expect Tree([4, 5, 5], [:handle, :number, :fixup]) fails BadCell { at: 2, flaw: :dangling_fixup }
}
