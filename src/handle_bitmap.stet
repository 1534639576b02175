// Checks handles that are close together, with a bitmap of all the numbers up to the highest.
part of handles

// Has two bits for each number. The even one says that it's a handle, and the odd one that a fixup
// points at it.
type Bitmap { words: List<u64>, has_repeat: Bool }
  claim @words.size <= 1 << 27

const even_bits: u64 = 0x5555_5555_5555_5555

spec fn is_marked(words: [u64], role: Role, number: u32) -> Bool {
  role is not :number
    and number / 32 < words.size
    and has_bit(words[number / 32], 2 * (number % 32) + Int(role is :fixup))
}

spec fn has_marks_of(words: [u64], pieces: [Piece]) -> Bool {
  every role: Role, number: u32 {
    is_marked(words, role, number) == (count(pieces, role, number) > 0)
  }
}

spec fn is_map_of(bitmap: Bitmap, pieces: [Piece]) -> Bool {
  has_marks_of(bitmap.words, pieces) and bitmap.has_repeat == has_repeat(pieces)
}

fn check_by_bitmap(pieces: [Piece], highest: u32) -> Bool {
  claim result == is_consistent(pieces)

  // Many pieces are shared among four cores.
  size = pieces.size
  bounds: List<Size> = if size > 16 {
    [0, size / 4, size / 2, size - size / 4, size]
  } else {
    [0, size]
  }

  parts =
    parallel.filled_by(bounds.size - 1, n => Bitmap.of(pieces[bounds[n]..bounds[n + 1]], highest))

  var whole = Bitmap.of(pieces[..0], highest)
  for n, part in parts {
    // It stands for all the pieces before this part's.
    invariant is_map_of(whole, pieces[..bounds[n]])

    spec before = whole
    whole.merge(part)
    proof merged_maps(before, part, whole, pieces[..bounds[n]], pieces[bounds[n]..bounds[n + 1]])
  }

  prove is_map_of(whole, pieces)
  prove is_marked(whole.words, :handle, 0) == (whole.words[0] & 1 != 0)
  whole.words[0] & 1 == 0 and not whole.has_repeat and not whole.has_dangling_fixup()
}

fn Bitmap.of(pieces: [Piece], highest: u32) -> Bitmap {
  claim result.words.size == highest / 32 + 1
  claim is_map_of(result, pieces)

  var words = List.filled(Int(highest) / 32 + 1, u64(0)), is_repeated = false
  for n, piece in pieces {
    invariant has_marks_of(words, pieces[..n]) and is_repeated == has_repeat(pieces[..n])

    if add_to(edit words, piece.section) { is_repeated = true }
  }

  Bitmap { words, has_repeat: is_repeated }
}

// Returns whether it met a handle that was already marked.
simd fn add_to(edit words: [u64], section: Section) -> Bool {
  proved require section.roles.size == section.table.size
  claim is_added(old words, section, section.table.size, words)
  claim result == adds_repeat(old words, section, section.table.size)

  var repeats = u64(0)
  for at, entry in section.table {
    invariant is_added(old words, section, at, words)
    invariant (repeats & even_bits != 0) == adds_repeat(old words, section, at)

    prove section.roles[at] is not :number
    prove every role: Role, number: u32 {
      count_before(section, at + 1, role, number)
        == count_before(section, at, role, number)
          + Int(role == section.roles[at] and number == entry)
    }

    mark(edit words, section.roles[at], entry, edit repeats)
  }

  repeats & even_bits != 0
}

// These two describe adding a section's entries, up to `end`, to the marks in `before`.
spec fn is_added(before: [u64], section: Section, end: Int, after: [u64]) -> Bool {
  every role: Role, number: u32 {
    is_marked(after, role, number)
      == (is_marked(before, role, number) or count_before(section, end, role, number) > 0)
  }
}

spec fn adds_repeat(before: [u64], section: Section, end: Int) -> Bool {
  any number: u32 {
    Int(is_marked(before, :handle, number)) + count_before(section, end, :handle, number) > 1
  }
}

// `repeats` gathers the bits that were already set.
inline fn mark(edit words: [u64], entry_role: Role, entry: u32, edit repeats: u64) {
  proved require entry_role is not :number
  claim every role: Role, number: u32 {
    is_marked(words, role, number)
      == (is_marked(old words, role, number) or role == entry_role and number == entry)
  }

  claim (repeats & even_bits != 0)
    == (old repeats & even_bits != 0
      or entry_role is :handle and is_marked(old words, :handle, entry))

  edit word = words[entry / 32]
  bit = u64(1) << (2 * (entry % 32) + Int(entry_role is :fixup))
  repeats |= word & bit
  word |= bit
}

fn Bitmap.merge(edit self, other: Bitmap) {
  proved require other.words.size == @words.size
  claim @words.size == other.words.size and is_union(old self, other, self)

  spec before = @words
  for at, word in other.words {
    invariant @words.size == other.words.size
    invariant every i in 0..@words.size {
      @words[i] == if i < at { before[i] | other.words[i] } else { before[i] }
    }

    invariant @has_repeat
      == (old @has_repeat or any i in 0..at { before[i] & other.words[i] & even_bits != 0 })

    if @words[at] & word & even_bits != 0 { @has_repeat = true }
    @words[at] |= word
  }

  if other.has_repeat { @has_repeat = true }
  prove every i, word in before {
    if word & other.words[i] & even_bits != 0 { share_a_handle(before, other.words) }
  } by {
    spec number = first_number(i, word & other.words[i])
    prove is_marked(before, :handle, number) and is_marked(other.words, :handle, number)
  }
}

spec fn is_union(one: Bitmap, other: Bitmap, both: Bitmap) -> Bool {
  both.has_repeat == (one.has_repeat or other.has_repeat or share_a_handle(one.words, other.words))
    and every role: Role, number: u32 {
      is_marked(both.words, role, number)
        == (is_marked(one.words, role, number) or is_marked(other.words, role, number))
    }
}

spec fn share_a_handle(one: [u64], other: [u64]) -> Bool {
  any number: u32 {
    is_marked(one, :handle, number) and is_marked(other, :handle, number)
  }
}

proof fn merged_maps(one: Bitmap, other: Bitmap, both: Bitmap, earlier: [Piece], later: [Piece]) {
  require is_map_of(one, earlier), is_map_of(other, later), is_union(one, other, both)
  claim is_map_of(both, earlier + later)

  counts_add_up(earlier, later)
}

fn Bitmap.has_dangling_fixup(self) -> Bool {
  claim result == any number: u32 { is_dangling(@words, number) }

  prove every i, word in @words {
    if (word >> 1) & ~word & even_bits != 0 {
      any number: u32 { is_dangling(@words, number) }
    }
  } by {
    prove is_dangling(@words, first_number(i, (word >> 1) & ~word))
  }

  @words.any(word => (word >> 1) & ~word & even_bits != 0)
}

spec fn is_dangling(words: [u64], number: u32) -> Bool {
  is_marked(words, :fixup, number) and not is_marked(words, :handle, number)
}

// The first of the numbers in the word at `index` whose even bit is in `bits`.
spec fn first_number(index: Int, bits: u64) -> u32 {
  require 0 <= index < 1 << 27, bits & even_bits != 0
  claim result / 32 == index and has_bit(bits, 2 * (result % 32))

  u32(32 * index + (bits & even_bits).trailing_zeros() / 2)
}
