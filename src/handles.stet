// Checks a listing's handles and fixups against each other, when it's been read as many sections.
// Tree.new is the plain version.
import parallel
import ./piece { Piece }
import ./section { Section }
import ./tree { max_handle }

// Returns the highest handle, or 0 if there are none. Returns none unless each handle is valid and
// belongs to one node, and each fixup points at one of them. The seed is for a hash table.
pub fn highest_if_sound(pieces: [Piece], seed: u64) -> u32? {
  highest = pieces.map(piece => piece.section.highest).max() else 0
  if highest > max_handle { return none }

  // Handles are usually numbered from 1, with few gaps.
  entries = pieces.sum(piece => piece.section.table.size)
  is_sound = if highest / 8 <= entries {
    is_sound_by_bitmap(pieces, highest)
  } else {
    is_sound_by_table(pieces, seed)
  }

  if is_sound { highest } else { none }
}

// Has two bits for each number. The even one says that it's a handle, and the odd one that a fixup
// points at it.
type Bitmap { words: List<u64>, handle_count: Size = 0 }

const even_bits: u64 = 0x5555_5555_5555_5555

fn is_sound_by_bitmap(pieces: [Piece], highest: u32) -> Bool {
  bitmap = parallel.fold(
    pieces.size,
    if pieces.size > 16 { 4 } else { 1 },
    Bitmap { words: List.filled(Int(highest) / 32 + 1, 0) },
    (edit part, at) => {
      part.handle_count += add_to(edit part.words, pieces[at].section)
    },
    (edit whole, take part) => {
      for at, word in part.words { whole.words[at] |= word }
      whole.handle_count += part.handle_count
    },
  )

  bitmap.words[0] & 1 == 0
    and bitmap.words.sum(word => (word & even_bits).count_ones()) == bitmap.handle_count
    and bitmap.words.all(word => (word >> 1) & ~word & even_bits == 0)
}

// Returns how many handles the section has.
simd fn add_to(edit words: [u64], section: Section) -> Size {
  for at, entry in section.table {
    bit = 2 * Int(entry) + Int(section.roles[at] is :fixup)
    words[bit / 64] |= u64(1) << (bit % 64)
  }

  section.roles.count(role => role is :handle)
}

// A set of handles, in which 0 is an empty slot.
type Table { slots: List<u32>, multiplier: u64 }

// The table is too large for a fast cache, so a slot is fetched this many entries early.
const lookahead = 16

fn is_sound_by_table(pieces: [Piece], seed: u64) -> Bool {
  count = pieces.sum(piece => piece.section.roles.count(role => role is :handle))
  var handles = Table { slots: List.filled(3 * count + 1, 0), multiplier: seed | 1 }
  for piece in pieces {
    found = entries_with_role(piece.section, :handle)
    for at, handle in found {
      if found.get(at + lookahead) is some(later) { handles.slots.prefetch(handles.home(later)) }
      edit slot = handles.slots[handles.find(handle)]
      if slot == handle { return false }  // It's a repeat, or 0.
      slot = handle
    }
  }

  not parallel
    .map(pieces, piece => handles.has_all(entries_with_role(piece.section, :fixup)))
    .has(false)
}

fn entries_with_role(section: Section, role: tree.Role) -> List<u32> {
  var entries = List.filled(section.table.size, u32(0)), count: Size = 0
  for at, entry in section.table {
    entries[count] = entry
    count += Int(section.roles[at] == role)
  }

  entries.truncate(count)
  entries
}

fn Table.has_all(self, fixups: [u32]) -> Bool {
  for at, fixup in fixups {
    if fixups.get(at + lookahead) is some(later) { @slots.prefetch(@home(later)) }
    if @slots[@find(fixup)] == 0 { return false }
  }

  true
}

inline fn Table.home(self, handle: u32) -> Size {
  mixed = u64(handle) *% @multiplier
  Int(((mixed ^ (mixed >> 32)) *% 0x9e37_79b9_7f4a_7c15).mul_high(u64(@slots.size)))
}

// Returns the handle's slot, or else the empty one where it belongs.
inline fn Table.find(self, handle: u32) -> Size {
  var at = @home(handle)
  while (@slots[at] != handle) & (@slots[at] != 0) {
    at = if at + 1 == @slots.size { 0 } else { at + 1 }
  }

  at
}
