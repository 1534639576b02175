// Checks handles that are far apart, with a hash set.
part of handles

// A set of handles, in which 0 is an empty slot.
type HandleSet { slots: List<u32>, multiplier: u64 }
  // No empty slot lies between a handle's home and its slot, so a search doesn't stop short of it.
  claim every at, handle in @slots {
    if handle != 0 {
      is_filled_between(@slots, home(handle, @multiplier, @slots.size), at)
    }
  }

// A search goes round from the last slot to the first.
spec fn is_between(from: Int, at: Int, to: Int) -> Bool {
  if from <= to { from <= at < to } else { from <= at or at < to }
}

spec fn is_filled_between(slots: [u32], from: Int, to: Int) -> Bool {
  every at, handle in slots {
    if is_between(from, at, to) { handle != 0 }
  }
}

spec fn HandleSet.holds(self, handle: u32) -> Bool { handle != 0 and @slots.has(handle) }

// The set is too large for a fast cache, so a slot is fetched this many entries early.
const lookahead = 16

fn check_by_set(pieces: [Piece], seed: u64) -> Bool {
  claim result == is_consistent(pieces)

  total = pieces.sum(piece => piece.section.roles.count(role => role is :handle))
  var handles = HandleSet { slots: List.filled(3 * total + 1, 0), multiplier: seed | 1 }
  for n, piece in pieces {
    invariant every number: u32 {
      count(pieces[..n], :handle, number) == Int(handles.holds(number))
    }

    proof one_more_piece(pieces, n)
    prove every number: u32 {
      count(pieces[..n + 1], :handle, number) <= count(pieces, :handle, number)
    }

    if not handles.add_all(entries_with_role(piece.section, :handle)) { return false }
  }

  prove every number: u32 { count(pieces, :handle, number) == Int(handles.holds(number)) }
  are_matched =
    parallel.map(pieces, piece => handles.has_all(entries_with_role(piece.section, :fixup)))
  prove every n, piece in pieces {
    are_matched[n] == every number: u32 {
      if count_in(piece.section, :fixup, number) > 0 { handles.holds(number) }
    }
  }

  prove every number: u32 {
    (count(pieces, :fixup, number) > 0)
      == any piece in pieces { count_in(piece.section, :fixup, number) > 0 }
  }

  not are_matched.has(false)
}

fn entries_with_role(section: Section, role: Role) -> List<u32> {
  claim every number: u32 { result.count_of(number) == count_in(section, role, number) }

  var entries = List.filled(section.table.size, u32(0)), kept: Size = 0
  for at, entry in section.table {
    invariant every number: u32 {
      entries[..kept].count_of(number) == count_before(section, at, role, number)
    }

    spec before = entries[..kept]
    entries[kept] = entry
    prove entries[..kept] == before and entries[..kept + 1] == before + [entry]
    kept += Int(section.roles[at] == role)
  }

  entries.truncate(kept)
  entries
}

// Returns false if one is a repeat, or 0.
fn HandleSet.add_all(edit self, handles: [u32]) -> Bool {
  claim if result {
    every number: u32 { Int(@holds(number)) == copies(old self, handles, number) }
  } else {
    handles.count_of(0) > 0 or any number: u32 { copies(old self, handles, number) > 1 }
  }

  for at, handle in handles {
    invariant every number: u32 {
      Int(@holds(number)) == copies(old self, handles[..at], number)
    }

    if handles.get(at + lookahead) is some(later) { @prefetch(later) }
    if not @add(handle) { return false }
  }

  true
}

// How many times a number is in a set and a list together.
spec fn copies(set: HandleSet, more: [u32], number: u32) -> Int {
  Int(set.holds(number)) + more.count_of(number)
}

inline fn HandleSet.add(edit self, handle: u32) -> Bool {
  claim result == (handle != 0 and not (old self).holds(handle))
  claim every number: u32 {
    @holds(number) == ((old self).holds(number) or result and number == handle)
  }

  at = @find(handle)
  if @slots[at] == handle { return false }
  @slots[at] = handle
  true
}

fn HandleSet.has_all(self, fixups: [u32]) -> Bool {
  claim result == every fixup in fixups { @holds(fixup) }

  for at, fixup in fixups {
    if fixups.get(at + lookahead) is some(later) { @prefetch(later) }
    if @slots[@find(fixup)] == 0 { return false }
  }

  true
}

inline fn HandleSet.prefetch(self, handle: u32) {
  @slots.prefetch(home(handle, @multiplier, @slots.size))
}

inline fn home(handle: u32, multiplier: u64, slot_count: Size) -> Int {
  mixed = u64(handle) *% multiplier
  Int(((mixed ^ (mixed >> 32)) *% 0x9e37_79b9_7f4a_7c15).mul_high(u64(slot_count)))
}

// Returns the handle's slot, or else the empty one where it belongs.
inline fn HandleSet.find(self, handle: u32) -> Int {
  claim 0 <= result < @slots.size and @slots[result] == if @holds(handle) { handle } else { 0 }
  claim is_filled_between(@slots, home(handle, @multiplier, @slots.size), result)

  start = home(handle, @multiplier, @slots.size)
  var at = start
  while (@slots[at] != handle) & (@slots[at] != 0) {
    invariant every i, other in @slots {
      if is_between(start, i, at) { other != 0 and other != handle }
    }

    at = if at + 1 == @slots.size { 0 } else { at + 1 }
  }

  at
}
