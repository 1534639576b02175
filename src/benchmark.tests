test "both routines are timed" {
  report = run(each(1, 50), 1, section.remap)
  expect report.ends_with("\n")

  lines = report.lines()
  expect lines[0].ends_with(": the routines agree on 8 overlays")
  expect lines[2].starts_with("walk") and lines[3].starts_with("table")
}

test "a fast routine that's wrong only at the limit is refused" {
  // The first rejects an overlay that just fits, and the second accepts one that just doesn't.
  expect run(50, 1, (take overlay, shift) => {
    is_at_limit = Int(overlay.highest) + shift == max_handle
    if is_at_limit { none } else { section.walk(overlay, shift) }
  }) fails Disagreement {}

  expect run(
    50,
    1,
    (take overlay, shift) => section.walk(overlay, shift) else overlay,
  ) fails Disagreement {}
}
