// Reads a piece of a listing, which is some whole nodes, much faster than listing.stet can. It only
// says whether a piece is malformed, and leaves it to that module to say where and why.
import masks
import cpu/simd512
import ./numerals
import ./padded { Padded, margin }
import ./section { Section }
import ./syntax { Marks }
import ./tree { Role }

pub data Piece {
  section: Section,  // only the handles and fixups, since plain numbers are left in the text
  // How far each of those starts from the one before it. A longer way takes several gaps, of which
  // all but the last are `long_gap`.
  gaps: List<u16>,
}

const long_gap = 0xffff

// Has the buffers that can be reused from one piece to the next.
pub type Reader {
  seed: u64,
  marks: Marks = Marks(),
  positions: List<Size> = [],
  paths: List<Size> = [],
  handle_names: List<Name> = [],
}

// Where a property's name ends, and how many nodes have started by then.
data Name { end: Size = 0, node: Size = 0 }

// The seed is for hashing paths, and has to be the same for all of a listing's pieces.
pub fn Reader.new(seed: u64) -> Reader { Reader { seed } }

// Returns none if the piece breaks a rule by itself. The rules that involve other pieces are left
// to the caller, for which this adds a hash of each node's path to `path_hashes`.
pub fn Reader.read(edit self, edit text: Padded, edit path_hashes: List<u64>) -> Piece? {
  if not starts_with_node(text.text()) or not syntax.check(text, edit @marks) { return none }

  @marks.long_numbers(edit @positions)
  if not @positions.all(end => numerals.fits(text.bytes, end)) { return none }

  @marks.landmarks(edit @positions)
  sort_landmarks(text.bytes, @positions, edit @paths, edit @handle_names)
  hash_paths(text.bytes, @paths, @seed, edit path_hashes)
  if not mark_handles(edit text, @handle_names, edit @marks) { return none }

  @marks.fixups(edit @positions)
  Piece { section: section_at(text.bytes, @positions), gaps: gaps_between(@positions) }
}

const blanks = ascii_set(" \t\r")

// Whether no property comes before the first node.
fn starts_with_node(text: [u8]) -> Bool {
  for line in text.split('\n') {
    rest = line[line.skip(0, blanks)..]
    if not rest.is_empty() and not rest.starts_with("//") { return rest[0] == '/' }
  }

  true
}

// Each landmark is stored in both lists and kept in one, since a branch would be mispredicted.
fn sort_landmarks(bytes: [u8], landmarks: [Size], edit paths: List<Size>, edit names: List<Name>) {
  paths.grow_to(landmarks.size, 0)
  names.grow_to(landmarks.size, Name {})

  var path_count: Size = 0
  for done, at in landmarks {
    paths[path_count] = at
    names[done - path_count] = Name { end: at, node: path_count }
    path_count += Int(bytes[at - 1] <= ' ')
  }

  paths.truncate(path_count)
  names.truncate(landmarks.size - path_count)
}

simd fn hash_paths(bytes: [u8], starts: [Size], seed: u64, edit hashes: List<u64>) {
  simd512.enable()
  for start in starts {
    var end = start
    loop {
      block = bytes[end..end + 64]
      run = masks.first_set_bit(masks.bitmask_x64(k => block[k] <= ' '))
      end += run
      if run < 64 { break }
    }

    hashes.push(hash(bytes, start, end, seed))
  }
}

// Hashes 16 bytes with each multiplication. Most paths take three, which overlap as needed.
inline fn hash(bytes: [u8], start: Size, end: Size, seed: u64) -> u64 {
  var state = seed ^ u64(end - start), at = start
  key = seed *% 0x9e37_79b9_7f4a_7c15
  if end - start < 16 {
    path = bytes[start..end]
    rest = path[min(8, path.size)..]
    return mix(mix(path.load_le64_padded() ^ key, rest.load_le64_padded() ^ seed) ^ key, state)
  }

  state = mix(state, key)
  while end - at > 48 {
    state = absorb(state, bytes, at, key)
    at += 16
  }

  state = absorb(state, bytes, at, key)
  state = absorb(state, bytes, (at + end - 16) >> 1, key)
  absorb(state, bytes, end - 16, key)
}

inline fn absorb(state: u64, bytes: [u8], at: Size, key: u64) -> u64 {
  mix(bytes.load_le64(at) ^ key, bytes.load_le64(at + 8) ^ state)
}

inline fn mix(a: u64, b: u64) -> u64 { a.mul_high(b) ^ (a *% b) }

// Checks each `phandle` property, and marks its number among the fixups. Returns false if one
// isn't a single plain number, or gives its node a second handle.
fn mark_handles(edit text: Padded, names: [Name], edit marks: Marks) -> Bool {
  var last_node = -1, last_handle: Size = 0
  for name in names {
    if not is_handle_name(text.bytes, name.end) { continue }
    equals = skip_blanks(text.bytes, name.end)
    if text.bytes[equals] != '=' { return false }
    at = skip_blanks(text.bytes, equals + 1)
    if not text.bytes[at].is_digit() { return false }
    following = text.bytes[skip_blanks(text.bytes, numerals.find(text.bytes, at).end)]
    if following != '\n' and following != '/' { return false }

    // As in listing.stet, a repeat counts as a fixup that points at the first.
    if name.node == last_node {
      if numerals.value(text.bytes, at) != numerals.value(text.bytes, last_handle) { return false }
      text.overwrite(at - 1, '&')
    }

    (last_node, last_handle) = (name.node, at)
    marks.add_fixup(at)
  }

  true
}

inline fn is_handle_name(bytes: [u8], end: Size) -> Bool {
  bytes[end - 7..end] == "phandle".bytes
    and (bytes[end - 8] <= ' '
      or (bytes[end - 13..end - 7] == "linux,".bytes and bytes[end - 14] <= ' '))
}

inline fn skip_blanks(bytes: [u8], from: Size) -> Size {
  var at = from
  while bytes[at] is ' ' | '\t' | '\r' { at += 1 }
  at
}

simd fn section_at(bytes: [u8], positions: [Size]) -> Section {
  table = positions.map(at => numerals.value(bytes, at))
  roles = positions.map(at => if bytes[at - 1] == '&' { Role.fixup } else { Role.handle })
  Section(roles, table)
}

fn gaps_between(positions: [Size]) -> List<u16> {
  var gaps = List<u16>(), last: Size = margin
  gaps.reserve_exact(positions.size)
  for at in positions {
    while at - last >= long_gap {
      gaps.push(long_gap)
      last += long_gap
    }

    gaps.push(u16(at - last))
    last = at
  }

  gaps
}

// So much is copied before each number whether it's needed or not, which is enough for most gaps,
// and cheaper than a branch on the gap's size.
const eager_copy = 3 * 64

// Writes the text that the piece was read from, with the numbers that its section has now. Returns
// how many bytes of `output` that took.
pub simd fn Piece.rewrite(self, text: Padded, edit output: List<u8>) -> Size {
  simd512.enable()

  // A number can grow from 1 digit to 10.
  output.grow_to(text.text().size + 9 * @section.table.size + eager_copy, 0)
  rewrite_into(edit output, text.bytes, text.end, @gaps, @section.table)
}

inline fn rewrite_into(
  edit output: [u8],
  bytes: [u8],
  end: Size,
  gaps: [u16],
  table: [u32],
) -> Size {
  var at: Size = margin, copied: Size = margin, written: Size = 0, entry: Size = 0
  for gap in gaps {
    at += gap
    if gap == long_gap { continue }

    original = numerals.find(bytes, at)
    size = original.digits - copied
    from = bytes[copied..copied + eager_copy]
    edit to = output[written..written + eager_copy]
    for block in 0..eager_copy by 64 {
      var row = [u8(0); 64]
      for k in 0..64 { row[k] = from[block + k] }
      for k in 0..64 { to[block + k] = row[k] }
    }

    if size > eager_copy {
      output[written..written + size].copy_from(bytes[copied..original.digits])
    }

    written = numerals.write(edit output, written + size, table[entry], original)
    copied = original.end
    entry += 1
  }

  output[written..written + end - copied].copy_from(bytes[copied..end])
  written + end - copied
}
