fn one_node(handle: u32) -> Section { Section([:handle, :fixup], [handle, handle]) }

test "the two routines agree on an answer and on a rejection" {
  expect renumber(5, one_node(1), section.remap)
    == Outcome { overlay: one_node(6), routines_agree: true }
  expect renumber(0xffff_fffe, one_node(1), section.remap)
    == Outcome { overlay: none, routines_agree: true }
}

test "a fast routine that gives a wrong answer, or wrongly rejects, isn't used" {
  wrong: Section? = each(some(one_node(7)), none)
  expect renumber(5, one_node(1), (take _, _) => wrong)
    == Outcome { overlay: one_node(6), routines_agree: false }
}

test "a fast routine that accepts an overlay that doesn't fit isn't used" {
  expect renumber(0xffff_fffe, one_node(1), (take overlay, _) => overlay)
    == Outcome { overlay: none, routines_agree: false }
}
