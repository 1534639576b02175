const agreed = Verdict { fits: true, routines_agree: true }

fn with_gpio(handle: Handle) -> Registry { Registry(Map.of_pairs([(handle, "/gpio")])) }

// Adds an overlay in which /gpio has the handle 500 and /clock has 2, with a fixup to each.
fn Registry.add_sample(edit self, fast: Routine) -> Verdict {
  overlay = Cells([2, 500, 9, 500, 2], [:fixup, :handle, :number, :fixup, :handle]) catch _ {
    panic("the sample should be valid")
  }

  @add_overlay(overlay, Map.of_pairs([(500, "/gpio"), (2, "/clock")]), fast)
}

test "an overlay's handles move up by the highest so far" {
  var registry = Registry(Map.of_pairs([(9, "/a"), (4, "/b")]))
  expect registry.add_sample(section.remap) == agreed
  expect registry.handles == Map.of_pairs([("/a", 9), ("/b", 4), ("/gpio", 509), ("/clock", 11)])
  expect registry.highest == 509
}

test "a node keeps its handle, and the one that's left out doesn't have to fit" {
  var registry = with_gpio(0xffff_fffc)
  expect registry.add_sample(section.remap) == agreed
  expect registry.handles == Map.of_pairs([("/gpio", 0xffff_fffc), ("/clock", 0xffff_fffe)])
  expect registry.highest == 0xffff_fffe
}

test "an overlay that doesn't fit adds nothing" {
  var registry = with_gpio(0xffff_fffd)
  expect registry.add_sample(section.remap) == Verdict { fits: false, routines_agree: true }
  expect registry == with_gpio(0xffff_fffd)
}

test "a fast routine that's wrong isn't used, even if it's only wrong about a fixup" {
  var registry = with_gpio(7)
  roles: List<Role> = [:fixup, :handle]
  wrong: Section? = each(some(Section(roles, [9, 2])), some(Section(roles, [2, 9])), none)
  expect registry.add_sample((take _, _) => wrong) == Verdict { fits: true, routines_agree: false }
  expect registry.handles == Map.of_pairs([("/gpio", 7), ("/clock", 9)])
}

test "nodes with no handle get the next ones, in order, until they run out" {
  var registry = with_gpio(0xffff_fffc)
  expect registry.give_handles(["/b", "/gpio", "/a", "/b"]) == some(["/b", "/a"])
  expect registry.handles["/b"] == 0xffff_fffd and registry.handles["/a"] == 0xffff_fffe
  expect registry.give_handles(["/a"]) == some([])
  expect registry.give_handles(["/c"]) is none
}
