// Looks for a node that's listed twice, by the hashes of a listing's paths.
//
// One table for millions of hashes wouldn't fit in a cache. So they're grouped by their top bits,
// and each group gets a small table of its own.
import parallel

const group_bits = 8
const group_count = 1 << group_bits

// Some of a listing's hashes. Group n is from starts[n] up to starts[n + 1].
pub type PathHashes { hashes: List<u64>, starts: [Size; group_count + 1] }

pub fn PathHashes.new(unsorted: [u64]) -> PathHashes {
  var starts: [Size; group_count + 1] = [0; group_count + 1]
  for hash in unsorted { starts[group_of(hash) + 1] += 1 }
  for group in 0..group_count { starts[group + 1] += starts[group] }

  var hashes = List.filled(unsorted.size, u64(0)), next = copy starts
  for hash in unsorted {
    hashes[next[group_of(hash)]] = hash
    next[group_of(hash)] += 1
  }

  PathHashes { hashes, starts }
}

fn group_of(hash: u64) -> Int { Int(hash >> (64 - group_bits)) }

fn PathHashes.group(self, group: Size) -> [u64] { @hashes[@starts[group]..@starts[group + 1]] }

// If this is false, no path is repeated. If it's true, one is, or two happen to share a hash.
pub fn any_repeated(all: [PathHashes]) -> Bool {
  jobs = if all.size > 1 { 16 } else { 1 }
  per_job = group_count / jobs
  parallel
    .filled_by(jobs, job => any_repeated_in(all, job * per_job, (job + 1) * per_job))
    .has(true)
}

fn any_repeated_in(all: [PathHashes], first_group: Size, end_group: Size) -> Bool {
  var slots = List<u64>()
  for group in first_group..end_group {
    // A table that's mostly empty seldom needs a second probe.
    count = all.sum(some_hashes => some_hashes.group(group).size)
    slots.clear()
    slots.grow_to(1 << (4 * count).bit_width(), 0)

    for some_hashes in all {
      if not add_new(edit slots, some_hashes.group(group)) { return true }
    }
  }

  false
}

// Returns false if one of the hashes is already in the table.
fn add_new(edit slots: [u64], hashes: [u64]) -> Bool {
  mask = slots.size - 1
  for hash in hashes {
    key = hash | (1 << 63)  // A group's hashes all share this bit, and 0 is an empty slot.
    var at = Int(hash & u64(mask))
    while slots[at] != 0 {
      if slots[at] == key { return false }
      at = (at + 1) & mask
    }

    slots[at] = key
  }

  true
}
