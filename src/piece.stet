// Reads a piece of a listing, which is some whole nodes, much faster than listing.stet can. It only
// says whether a piece is malformed, and leaves it to that module to say where and why.
import masks
import cpu/simd512
import ./cells { Role }
import ./listing
import ./numerals { Numerals, Replacements, batch_size }
import ./padded { Padded, margin }
import ./path_hashes
import ./section { Section }
import ./syntax { Marks }

part rewriting, proofs/rewriting

pub data Piece {
  section: Section,  // only the handles and fixups, since plain numbers are left in the text
  // How far each of those starts from the one before it. Wherever that's `long_gap`, the real
  // distance is the next of `long_gaps`.
  gaps: List<u16>,
  long_gaps: List<Int> = [],
} where section.roles.size == section.table.size

const long_gap = 0xffff

// Where one of the handles and fixups starts, in the piece's text.
pub spec fn Piece.start(self, index: Int) -> Int { sum_of_gaps(@gaps, @long_gaps, index + 1) }

spec fn sum_of_gaps(gaps: [u16], long_gaps: [Int], count: Int) -> Int {
  gap = gaps.get(count - 1) else return 0
  real_gap = if gap == long_gap {
    long_gaps.get(gaps[..count - 1].count_of(long_gap)) else 0
  } else {
    Int(gap)
  }

  sum_of_gaps(gaps, long_gaps, count - 1) + real_gap
}

// The numbers are in the same places, and each has gone up by `shift`.
pub spec fn is_shifted(before: Piece, after: Piece, shift: Int) -> Bool {
  section.is_shifted(before.section, after.section, shift)
    and after.gaps == before.gaps
    and after.long_gaps == before.long_gaps
}

pub spec fn are_shifted(before: [Piece], after: [Piece], shift: Int) -> Bool {
  after.size == before.size and every n, one in before { is_shifted(one, after[n], shift) }
}

// Has the buffers that can be reused from one piece to the next.
pub type Reader {
  seed: u64,
  marks: Marks = Marks(),
  positions: List<Int> = [],
  paths: List<Int> = [],
  names: List<Int> = [],
}

// The seed is for hashing paths, and has to be the same for all of a listing's pieces.
pub fn Reader.new(seed: u64) -> Reader { Reader { seed } }

// Returns none if the piece breaks a rule by itself. The rules that involve other pieces are left
// to the caller, for which this adds a hash of each node's path to `hashes`.
pub fn Reader.read(edit self, edit text: Padded, edit hashes: List<u64>) -> Piece? {
  // Each entry of the table is what's written at its place. Finding those places is only tested.
  claim if result is some(found) {
    found.gaps.size == found.section.table.size and every index, entry in found.section.table {
      is_written_at(text.bytes, margin + found.start(index), found.section.roles[index], entry)
    }
  }

  if opening(text.text()) is :property or not syntax.check(text, edit @marks) { return none }

  @marks.long_numbers(edit @positions)
  if not @positions.all(end => fits(text.bytes, end)) { return none }

  @marks.landmarks(edit @positions)
  @paths.grow_to(@positions.size, 0)
  @names.grow_to(@positions.size, 0)
  path_count = sort_landmarks(text.bytes, @positions, edit @paths, edit @names)

  hashed = hashes.size
  hashes.grow_by(path_count, 0)
  path_hashes.hash_all(text.bytes, @paths[..path_count], @seed, edit hashes[hashed..])

  names = @names[..@positions.size - path_count]
  if not mark_handles(edit text, @positions, names, edit @marks) { return none }

  @marks.handles_and_fixups(edit @positions)
  (gaps, long_gaps) = gaps_between(@positions)
  Piece { section: section_at(text.bytes, @positions), gaps, long_gaps }
}

spec fn is_written_at(bytes: [u8], start: Int, role: Role, number: Int) -> Bool {
  role == (if bytes.get(start - 1) == '&' { Role.fixup } else { Role.handle })
    and if numerals.is_numeral_at(bytes, start) {
      numerals.value_of(numerals.word_at(bytes, start)) == number
    }
}

const blanks = ascii_set(" \t\r")
const blanks_and_newline = ascii_set(" \t\r\n")

// What a text starts with, after any blanks and comments.
pub type Opening = node | property | nothing

pub fn opening(text: [u8]) -> Opening {
  claim if result is :node { listing.has_node_line(text) }

  var at: Size = 0
  loop {
    invariant at == text.size or text[at] == '\n' or listing.is_first_on_line(text, at)

    spec from = at
    at = text.skip(at, blanks_and_newline)
    proof stays_first_on_line(text, from, at)

    first = text.get(at) else return :nothing
    if first != '/' { return :property }
    if text.get(at + 1) != '/' { return :node }
    at += text[at..].find_or_end('\n')
  }
}

// Skipping blanks from a line's start or end leads to the first thing on a line.
proof fn stays_first_on_line(text: [u8], from: Size, to: Size) {
  require from <= to <= text.size, every i in from..to { text[i] is ' ' | '\t' | '\r' | '\n' }
  claim if listing.is_first_on_line(text, from) or (from < to and text[from] == '\n') {
    listing.is_first_on_line(text, to)
  }

  if from < to { stays_first_on_line(text, from, to - 1) }
}

// Whether the number that ends at `end` fits in 32 bits.
fn fits(bytes: [u8], end: Size) -> Bool {
  var start = end
  while bytes[start - 1].is_digit() or bytes[start - 1].is_letter() { start -= 1 }
  numerals.value_at(bytes, start) is not none
}

// Lists where the paths start, and which landmarks are names, and returns how many are paths. Each
// is stored in both lists and kept in one, since a branch would be mispredicted.
fn sort_landmarks(bytes: [u8], landmarks: [Int], edit paths: [Int], edit names: [Int]) -> Size {
  require paths.size >= landmarks.size, names.size >= landmarks.size

  var path_count = 0
  for index, at in landmarks {
    paths[path_count] = at
    names[index - path_count] = index
    path_count += Int(bytes[at - 1] <= ' ')
  }

  path_count
}

// Checks each `phandle` property, and marks its number as a handle. Returns false if one
// isn't a single plain number, or gives its node a second handle. `names` are indexes of landmarks.
simd fn mark_handles(edit text: Padded, landmarks: [Int], names: [Int], edit marks: Marks) -> Bool {
  var last_node = -1, last_handle: Size = 0
  for name_count, index in names {
    end: Size = landmarks[index]
    at = find_usual_handle(text.bytes, end) else {
      if not is_handle_name(text.bytes, end) { continue }
      find_handle(text.bytes, end) else return false
    }

    // As in listing.stet, a repeat counts as a fixup that points at the first, so it gets an &.
    node = index - name_count  // how many paths come before it
    if node == last_node {
      if numerals.value_at(text.bytes, at) != numerals.value_at(text.bytes, last_handle) {
        return false
      }

      text.overwrite(at - 1, '&')
    }

    (last_node, last_handle) = (node, at)
    marks.add_handle(at)
  }

  true
}

// A shortcut for a line that's just `phandle = ` and a number. Returns where the number starts.
inline fn find_usual_handle(bytes: [u8], name_end: Size) -> Size? {
  line = bytes[name_end - 8..name_end + 24]
  if line[0] > ' ' or line.load_le64(1) != "phandle ".bytes.load_le64(0) { return none }
  if line.load_le16(9) != "= ".bytes.load_le16(0) or not line[11].is_digit() { return none }

  number = line[11..]
  size = masks.first_set_bit(masks.bitmask_x16(k => number[k] <= ' '))
  if size < 16 and number[size] == '\n' { name_end + 3 } else { none }
}

fn is_handle_name(bytes: [u8], end: Size) -> Bool {
  before = bytes[..end].strip_suffix("phandle") else return false
  rest = before.strip_suffix("linux,") else before
  rest[rest.size - 1] <= ' '
}

// Returns where the number starts, or none unless it's a plain one, and the only value.
fn find_handle(bytes: [u8], name_end: Size) -> Size? {
  equals = bytes.skip(name_end, blanks)
  if bytes[equals] != '=' { return none }
  at = bytes.skip(equals + 1, blanks)
  if not bytes[at].is_digit() { return none }
  following = bytes[bytes.skip(numerals.end_of(bytes, at), blanks)]
  if following is '\n' | '/' { at } else { none }
}

fn section_at(bytes: [u8], positions: [Int]) -> Section {
  claim result.roles.size == positions.size and result.table.size == positions.size
  claim every index, start in positions {
    is_written_at(bytes, start, result.roles[index], result.table[index])
  }

  var roles = List.filled(positions.size, Role.number), table = List.filled(positions.size, u32(0))
  var found = Numerals()
  for first in 0..positions.size by batch_size {
    end = min(first + batch_size, positions.size)
    load_batch(bytes, positions[first..end], edit found, edit roles[first..end])
    found.read(bytes, positions[first..end], edit table[first..end])
  }

  Section(roles, table)  // allow(slow-guard): it counts 32 roles at a time.
}

fn load_batch(bytes: [u8], starts: [Int], edit found: Numerals, edit roles: [Role]) {
  require roles.size == starts.size, starts.size <= batch_size
  claim every index, start in starts {
    found.is_loaded(index, bytes, start)
      and roles[index] == if bytes.get(start - 1) == '&' { Role.fixup } else { Role.handle }
  }

  for index, start in starts {
    cell = bytes[start - 1..start + 16]
    roles[index] = if cell[0] == '&' { :fixup } else { :handle }
    found.load(index, cell[1..])
  }
}

fn gaps_between(positions: [Int]) -> (List<u16>, List<Int>) {
  claim result.0.size == positions.size
  claim every index, position in positions {
    margin + sum_of_gaps(result.0, result.1, index + 1) == position
  }

  var gaps = List.filled(positions.size, u16(0)), long_gaps = List<Int>()
  if positions.is_empty() { return (gaps, long_gaps) }

  gaps[0] = u16(min(positions[0] - margin, long_gap))
  for index in 1..positions.size {
    gaps[index] = u16(min(positions[index] - positions[index - 1], long_gap))
  }

  if gaps.has(long_gap) {
    for index, gap in gaps {
      invariant long_gaps.size == gaps[..index].count_of(long_gap)
      invariant every i in 0..index {
        if gaps[i] == long_gap {
          long_gaps.get(gaps[..i].count_of(long_gap)) == gap_before(positions, i)
        }
      }

      if gap == long_gap {
        long_gaps.push(positions[index] - (positions.get(index - 1) else margin))
      }
    }
  }

  (gaps, long_gaps)
}

spec fn gap_before(positions: [Int], index: Int) -> Int {
  require 0 <= index < positions.size

  positions[index] - if index == 0 { margin } else { positions[index - 1] }
}
