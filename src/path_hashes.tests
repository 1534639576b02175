const unused_bits: u64 = 0xff << 48

test "a repeated hash is found, in one batch or across two" (drafts: List<List<u64>>, pick: u16) {
  batches = drafts.map(batch => batch.map(hash => hash & ~unused_bits))
  all = batches.flatten()
  grouped = batches.map(batch => PathHashes(batch))
  expect any_repeated(grouped) == (Set.of(all).size < all.size)
  expect any_repeated([PathHashes(all)]) == (Set.of(all).size < all.size)

  if all.is_empty() { return }
  expect any_repeated(grouped + [PathHashes([all[pick % all.size]])])
}

test "hashes that want the same slot are told apart" {
  hashes = List.filled_by(100, n => (u64(n) << 32) | 0xffff) + [0, 1 << 63]
  expect not any_repeated([PathHashes(hashes)])
  expect any_repeated([PathHashes(hashes + [each(hashes)])])
}
