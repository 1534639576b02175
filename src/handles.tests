import random
import ./cells { Cells, Role }

// Cuts the cells into pieces of `size`, and expects the answer that they'd get all together.
fn expect_same_as_whole(cells: [u32], roles: [Role], size: Size, seed: u64) {
  var pieces = List<Piece>()
  for start in 0..cells.size by size {
    end = min(start + size, cells.size)
    pieces.push(Piece { section: Section(roles[start..end], cells[start..end]), gaps: [] })
  }

  expected: u32? = some(Cells(cells, roles).highest_handle()) catch _ { none }
  expect highest_if_sound(pieces, seed) == expected
}

test "pieces are sound if their cells are, taken together" (seed: u64, size: u8) {
  var rng = random.new(seed)
  count = 1 + Int(size) % 60
  spacing = u32(if rng.below(2) == 0 { 2 } else { 70_000_000 })
  var handles = List.filled_by(count, n => 1 + u32(n) * spacing)
  rng.shuffle(edit handles)

  var cells = List<u32>(), roles = List<Role>()
  for handle in handles {
    cells.extend([handles[rng.below(count)], handle])
    roles.extend([:fixup, :handle])
  }

  expect_same_as_whole(cells, roles, 1 + rng.below(9), seed)

  // Then change one cell, which usually spoils it.
  for wrong in [0, 2, handles[0], handles[0] + 1, max_handle, 0xffff_ffff] {
    var changed = copy cells
    changed[rng.below(cells.size)] = wrong
    expect_same_as_whole(changed, roles, 1 + rng.below(9), seed)
  }
}

test "with no handles, the highest is 0, and any fixup dangles" {
  expect highest_if_sound([], 1) == 0
  expect_same_as_whole([each(0, 1, 1000)], [:fixup], 1, 1)
}

test "0 isn't a handle, even if nothing else is wrong" {
  expect_same_as_whole([0, each(1, 1000)], [:handle, :handle], 1, 1)
}
