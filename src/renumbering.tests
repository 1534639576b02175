fn one_node(handle: u32) -> Tree { Tree([handle, handle], [:handle, :fixup]) }

test "the two routines agree on an answer and on a rejection" {
  expect renumber(one_node(5), one_node(1), tree.remap)
    == Outcome { overlay: one_node(6), routines_agree: true }
  expect renumber(one_node(0xffff_fffe), one_node(1), tree.remap)
    == Outcome { overlay: none, routines_agree: true }
}

test "a fast routine that gives a wrong answer, or wrongly rejects, isn't used" {
  wrong: Tree? = each(some(one_node(7)), none)
  expect renumber(one_node(5), one_node(1), (take _, _) => wrong)
    == Outcome { overlay: one_node(6), routines_agree: false }
}

test "a fast routine that accepts an overlay that doesn't fit isn't used" {
  expect renumber(one_node(0xffff_fffe), one_node(1), (take overlay, _) => overlay)
    == Outcome { overlay: none, routines_agree: false }
}
