// Looks for a node that's listed twice, by the hashes of a listing's paths.
//
// One set of millions of hashes wouldn't fit in a cache. So they're grouped by their top bits,
// and each group gets a small set of its own.
import masks
import parallel
import cpu/simd512

// Hashes the paths at `starts` in a Padded text. Each multiplication takes in 16 bytes, and most
// paths take three, which overlap as needed.
pub simd fn hash_all(bytes: [u8], starts: [Int], seed: u64, edit hashes: [u64]) {
  require hashes.size == starts.size

  simd512.enable()
  key = seed *% 0x9e37_79b9_7f4a_7c15
  for index, start in starts {
    block = bytes[start..start + 64]
    size = masks.first_set_bit(masks.bitmask_x64(k => block[k] <= ' '))
    hashes[index] = if 16 <= size <= 48 {
      first = absorb(seed, block, 0, key)
      absorb(absorb(first, block, (size - 16) >> 1, key) ^ u64(size), block, size - 16, key)
    } else {
      hash_any_path(bytes[start..], seed, key)
    }
  }
}

const path_ends = ascii_set(" \t\r\n")

fn hash_any_path(rest: [u8], seed: u64, key: u64) -> u64 {
  size = rest.find_in_or_end(path_ends)
  var state = seed, at = 0
  while size - at > 16 {
    state = absorb(state, rest, at, key)
    at += 16
  }

  middle = min(at + 8, size)
  last =
    mix(rest[at..middle].load_le64_padded() ^ key, rest[middle..size].load_le64_padded() ^ state)
  mix(last ^ seed, key)
}

inline fn absorb(state: u64, bytes: [u8], at: Int, key: u64) -> u64 {
  mix(bytes.load_le64(at) ^ key, bytes.load_le64(at + 8) ^ state)
}

inline fn mix(a: u64, b: u64) -> u64 { a.mul_high(b) ^ (a *% b) }

const group_bits = 8
const group_count = 1 << group_bits

// The hashes take more memory than anything else, so only 48 bits of each are kept, besides the
// 8 that its group stands for.
type Kept = [u16; 3]

// Some of a listing's hashes. Group n is from starts[n] up to starts[n + 1].
pub type PathHashes { hashes: List<Kept>, starts: [Size; group_count + 1] }

pub fn PathHashes.new(unsorted: [u64]) -> PathHashes {
  var starts: [Size; group_count + 1] = [0; group_count + 1]
  for hash in unsorted { starts[group_of(hash) + 1] += 1 }
  for group in 0..group_count { starts[group + 1] += starts[group] }

  var hashes = List.filled(unsorted.size, [u16(0); 3]), next = copy starts
  for hash in unsorted {
    edit at = next[group_of(hash)]
    hashes[at] = [u16.wrap(hash), u16.wrap(hash >> 16), u16.wrap(hash >> 32)]
    at += 1
  }

  PathHashes { hashes, starts }
}

fn group_of(hash: u64) -> Int { Int(hash >> (64 - group_bits)) }

fn PathHashes.group(self, group: Size) -> [Kept] { @hashes[@starts[group]..@starts[group + 1]] }

fn PathHashes.prefetch(self, group: Size) {
  for at in @starts[group]..@starts[group + 1] by 10 { @hashes.prefetch(at) }
}

// If this is false, no path is repeated. If it's true, one is, or two happen to share a hash.
pub fn any_repeated(all: [PathHashes]) -> Bool {
  jobs = if all.size > 1 { 16 } else { 1 }
  per_job = group_count / jobs
  parallel
    .filled_by(jobs, job => any_repeated_in(all, job * per_job, (job + 1) * per_job))
    .has(true)
}

fn any_repeated_in(all: [PathHashes], first_group: Size, end_group: Size) -> Bool {
  var slots = List<u64>()
  for group in first_group..end_group {
    // A set that's mostly empty seldom needs a second probe.
    count = all.sum(some_hashes => some_hashes.group(group).size)
    slots.clear()
    slots.grow_to(1 << (4 * count).bit_width(), 0)

    for at, some_hashes in all {
      if all.get(at + 2) is some(later) { later.prefetch(group) }
      if not add_new(edit slots, some_hashes.group(group)) { return true }
    }
  }

  false
}

// Returns false if one of the hashes is already in the set.
fn add_new(edit slots: [u64], hashes: [Kept]) -> Bool {
  mask = slots.size - 1
  for hash in hashes {
    // The top bit keeps a key from being 0, which is an empty slot.
    key = u64(hash[0]) | (u64(hash[1]) << 16) | (u64(hash[2]) << 32) | (1 << 63)
    var at = Int(key & u64(mask))
    while slots[at] != 0 {
      if slots[at] == key { return false }
      at = (at + 1) & mask
    }

    slots[at] = key
  }

  true
}
