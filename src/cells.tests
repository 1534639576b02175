test "only handles count toward the highest handle" {
  expect Cells([7, 900, 3, 7], [:handle, :number, :handle, :fixup]).highest_handle() == 7
  expect Cells([900], [:number]).highest_handle() == 0
  expect Cells([], []).highest_handle() == 0
}

test "a handle is from 1 to 0xfffffffe, and a number can be anything" {
  expect Cells([1, 0xffff_fffe], [:handle, :handle]).highest_handle() == 0xffff_fffe

  reserved = u32(each(0, 0xffff_ffff))
  expect Cells([reserved, reserved], [:number, :handle]) fails BadCell {
    at: 1,
    flaw: :invalid_handle,
  }
}

test "two nodes can't share a handle" {
  expect Cells([4, 5, 4], [:handle, :handle, :handle]) fails BadCell {
    at: 2,
    flaw: :repeated_handle,
  }
}

test "a fixup points at a handle, which may come later" {
  expect Cells([4, 4], [:fixup, :handle]).numbers == [4, 4]
  expect Cells([4, 5, 5], [:handle, :number, :fixup]) fails BadCell { at: 2, flaw: :dangling_fixup }
}
