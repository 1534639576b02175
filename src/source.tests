test "a cut is only made before a node's line" {
  text = "/a\n  b = \"/c\"\n// d\n \t/e\n/f\n  g = 1\n".repeat(5)
  cuts = Source.memory(Frozen.of(text)).cuts(each(1..40))
  expect cuts.first() == 0 and cuts.last() == text.size and cuts.is_sorted()
  for cut in cuts[1..cuts.size - 1] {
    expect text[cut - 1] == '\n' and ["/a", " \t/e", "/f"].has(text[cut..].cut('\n').0)
  }
}

test "a long text is cut into pieces of about the size that's asked for" {
  expect Source.memory(Frozen.of("/a\n".repeat(10))).cuts(9) == [0, 12, 21, 30]
  expect Source.memory(Frozen.of("")).cuts(9) == [0, 0]
}
