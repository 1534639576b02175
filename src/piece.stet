// Reads a piece of a listing, which is some whole nodes, much faster than listing.stet can. It only
// says whether a piece is malformed, and leaves it to that module to say where and why.
import hint
import masks
import cpu/simd512
import ./numerals { Numerals, Replacements, batch_size }
import ./padded { Padded, margin }
import ./section { Section }
import ./syntax { Marks }
import ./tree { Role }

pub data Piece {
  section: Section,  // only the handles and fixups, since plain numbers are left in the text
  // How far each of those starts from the one before it. Wherever that's `long_gap`, the real
  // distance is the next of `long_gaps`.
  gaps: List<u16>,
  long_gaps: List<Int> = [],
}

const long_gap = 0xffff

// Has the buffers that can be reused from one piece to the next.
pub type Reader {
  seed: u64,
  marks: Marks = Marks(),
  positions: List<Int> = [],
  paths: List<Int> = [],
  names: List<Int> = [],
}

// The seed is for hashing paths, and has to be the same for all of a listing's pieces.
pub fn Reader.new(seed: u64) -> Reader { Reader { seed } }

// Returns none if the piece breaks a rule by itself. The rules that involve other pieces are left
// to the caller, for which this adds a hash of each node's path to `path_hashes`.
pub fn Reader.read(edit self, edit text: Padded, edit path_hashes: List<u64>) -> Piece? {
  if not starts_with_node(text.text()) or not syntax.check(text, edit @marks) { return none }

  @marks.long_numbers(edit @positions)
  if not @positions.all(end => fits(text.bytes, end)) { return none }

  @marks.landmarks(edit @positions)
  @paths.grow_to(@positions.size, 0)
  @names.grow_to(@positions.size, 0)
  path_count = sort_landmarks(text.bytes, @positions, edit @paths, edit @names)

  hashed = path_hashes.size
  path_hashes.grow_by(path_count, 0)
  hash_paths(text.bytes, @paths[..path_count], @seed, edit path_hashes[hashed..])

  names = @names[..@positions.size - path_count]
  if not mark_handles(edit text, @positions, names, edit @marks) { return none }

  @marks.fixups(edit @positions)
  (gaps, long_gaps) = gaps_between(@positions)
  Piece { section: section_at(text.bytes, @positions), gaps, long_gaps }
}

const blanks = ascii_set(" \t\r")
const blanks_and_newline = ascii_set(" \t\r\n")

// Whether no property comes before the first node.
fn starts_with_node(text: [u8]) -> Bool {
  var rest = text
  loop {
    rest = rest[rest.skip(0, blanks_and_newline)..]
    if not rest.starts_with("//") { return rest.is_empty() or rest[0] == '/' }
    rest = rest[rest.find_or_end('\n')..]
  }
}

// Whether the number that ends at `end` fits in 32 bits.
fn fits(bytes: [u8], end: Size) -> Bool {
  var start = end
  while bytes[start - 1].is_digit() or bytes[start - 1].is_letter() { start -= 1 }
  numerals.value_at(bytes, start) is not none
}

// Lists where the paths start, and which landmarks are names, and returns how many are paths. Each
// is stored in both lists and kept in one, since a branch would be mispredicted.
fn sort_landmarks(bytes: [u8], landmarks: [Int], edit paths: [Int], edit names: [Int]) -> Size {
  require paths.size >= landmarks.size, names.size >= landmarks.size

  var path_count = 0
  for index, at in landmarks {
    invariant 0 <= path_count <= index

    paths[path_count] = at
    names[index - path_count] = index
    path_count += Int(bytes[at - 1] <= ' ')
  }

  path_count
}

// Hashes 16 bytes with each multiplication. Most paths take three, which overlap as needed.
simd fn hash_paths(bytes: [u8], starts: [Int], seed: u64, edit hashes: [u64]) {
  require hashes.size == starts.size

  simd512.enable()
  key = seed *% 0x9e37_79b9_7f4a_7c15
  for index, start in starts {
    block = bytes[start..start + 64]
    size = masks.first_set_bit(masks.bitmask_x64(k => block[k] <= ' '))
    hashes[index] = if 16 <= size <= 48 {
      first = absorb(seed, block, 0, key)
      absorb(absorb(first, block, (size - 16) >> 1, key) ^ u64(size), block, size - 16, key)
    } else {
      hash_any_path(bytes[start..], seed, key)
    }
  }
}

fn hash_any_path(rest: [u8], seed: u64, key: u64) -> u64 {
  hint.no_inline()
  size = rest.find_in_or_end(blanks_and_newline)
  var state = seed, at = 0
  while size - at > 16 {
    state = absorb(state, rest, at, key)
    at += 16
  }

  middle = min(at + 8, size)
  last =
    mix(rest[at..middle].load_le64_padded() ^ key, rest[middle..size].load_le64_padded() ^ state)
  mix(last ^ seed, key)
}

inline fn absorb(state: u64, bytes: [u8], at: Int, key: u64) -> u64 {
  mix(bytes.load_le64(at) ^ key, bytes.load_le64(at + 8) ^ state)
}

inline fn mix(a: u64, b: u64) -> u64 { a.mul_high(b) ^ (a *% b) }

// Checks each `phandle` property, and marks its number among the fixups. Returns false if one
// isn't a single plain number, or gives its node a second handle.
simd fn mark_handles(edit text: Padded, landmarks: [Int], names: [Int], edit marks: Marks) -> Bool {
  var last_node = -1, last_handle: Size = 0
  for name_count, index in names {
    end: Size = landmarks[index]
    at = find_usual_handle(text.bytes, end) else {
      if not is_handle_name(text.bytes, end) { continue }
      find_handle(text.bytes, end) else return false
    }

    // As in listing.stet, a repeat counts as a fixup that points at the first.
    node = index - name_count
    if node == last_node {
      if numerals.value_at(text.bytes, at) != numerals.value_at(text.bytes, last_handle) {
        return false
      }

      text.overwrite(at - 1, '&')
    }

    (last_node, last_handle) = (node, at)
    marks.add_fixup(at)
  }

  true
}

// A shortcut for a line that's just `phandle = ` and a number. Returns where the number starts.
inline fn find_usual_handle(bytes: [u8], name_end: Size) -> Size? {
  line = bytes[name_end - 8..name_end + 24]
  if line[0] > ' ' or line.load_le64(1) != "phandle ".bytes.load_le64(0) { return none }
  if line.load_le16(9) != "= ".bytes.load_le16(0) or not line[11].is_digit() { return none }

  number = line[11..]
  size = masks.first_set_bit(masks.bitmask_x16(k => number[k] <= ' '))
  if size < 16 and number[size] == '\n' { name_end + 3 } else { none }
}

fn is_handle_name(bytes: [u8], end: Size) -> Bool {
  before = bytes[..end].strip_suffix("phandle") else return false
  rest = before.strip_suffix("linux,") else before
  rest[rest.size - 1] <= ' '
}

// Returns where the number starts, or none unless it's a plain one, and the only value.
fn find_handle(bytes: [u8], name_end: Size) -> Size? {
  equals = bytes.skip(name_end, blanks)
  if bytes[equals] != '=' { return none }
  at = bytes.skip(equals + 1, blanks)
  if not bytes[at].is_digit() { return none }
  following = bytes[bytes.skip(numerals.end_of(bytes, at), blanks)]
  if following is '\n' | '/' { at } else { none }
}

fn section_at(bytes: [u8], positions: [Int]) -> Section {
  var roles = List.filled(positions.size, Role.number), table = List.filled(positions.size, u32(0))
  var found = Numerals()
  for first in 0..positions.size by batch_size {
    end = min(first + batch_size, positions.size)
    load_batch(bytes, positions[first..end], edit found, edit roles[first..end])
    found.read(bytes, positions[first..end], edit table[first..end])
  }

  Section(roles, table)  // allow(slow-guard): it counts 32 roles at a time.
}

fn load_batch(bytes: [u8], starts: [Int], edit found: Numerals, edit roles: [Role]) {
  require roles.size == starts.size, starts.size <= batch_size

  for index, start in starts {
    cell = bytes[start - 1..start + 16]
    roles[index] = if cell[0] == '&' { :fixup } else { :handle }
    found.load(index, cell[1..])
  }
}

fn gaps_between(positions: [Int]) -> (List<u16>, List<Int>) {
  var gaps = List.filled(positions.size, u16(0)), long_gaps = List<Int>()
  if positions.is_empty() { return (gaps, long_gaps) }

  gaps[0] = u16(min(positions[0] - margin, long_gap))
  for index in 1..positions.size {
    gaps[index] = u16(min(positions[index] - positions[index - 1], long_gap))
  }

  if gaps.has(long_gap) {
    for index, gap in gaps {
      if gap == long_gap {
        long_gaps.push(positions[index] - (positions.get(index - 1) else margin))
      }
    }
  }

  (gaps, long_gaps)
}

// So much is copied before each number whether it's needed or not, which is enough for most gaps,
// and cheaper than a branch on the gap's size.
const eager_copy = 3 * 64

// Returns the text that the piece was read from, with the numbers that its section has now.
// `fill` writes that text, which has `size` bytes.
pub fn Piece.rewritten<E>(self, size: Size, fill: fn(edit [u8]) fails E) -> List<u8> {
  // The new text is written over the old, but starts so far ahead that it never catches up. A
  // number can grow from 1 digit to 10.
  lead = 9 * @gaps.size + eager_copy + 16
  var buffer = List.filled(lead + size + eager_copy, u8(0))
  fill(edit buffer[lead..lead + size])

  var cursor = Cursor { read: lead, written: 0 }, at: Size = lead, long_gaps_used: Size = 0
  var found = Numerals()
  var replacements = Replacements {}
  var starts: [Size; batch_size] = [0; batch_size]
  for first in 0..@gaps.size by batch_size {
    gaps = @gaps[first..].first_items(batch_size)
    for index, gap in gaps {
      at += gap
      if gap == long_gap {
        at += @long_gaps[long_gaps_used] - long_gap
        long_gaps_used += 1
      }

      starts[index] = at
      found.load(index, buffer[at..at + 16])
    }

    values = @section.table[first..first + gaps.size]
    found.replace(buffer, starts[..gaps.size], values, edit replacements)
    cursor = apply(edit buffer, cursor, replacements, gaps.size)
  }

  rest = lead + size - cursor.read
  buffer.copy_items(cursor.read, cursor.written, rest)
  buffer.truncate(cursor.written + rest)
  buffer
}

// How far the rewriting has got, in the old text and in the new.
data Cursor { read: Int, written: Int }

simd fn apply(edit buffer: [u8], from: Cursor, new: Replacements, count: Size) -> Cursor {
  require count <= batch_size

  simd512.enable()
  var read = from.read, written = from.written
  for index in 0..count {
    var rows = [[u8(0); 64]; eager_copy / 64]
    source = buffer[read..read + eager_copy]
    for row in 0..eager_copy / 64 {
      for k in 0..64 { rows[row][k] = source[64 * row + k] }
    }

    edit target = buffer[written..written + eager_copy]
    for row in 0..eager_copy / 64 {
      for k in 0..64 { target[64 * row + k] = rows[row][k] }
    }

    size = new.starts[index] - read
    if size > eager_copy { buffer.copy_items(read, written, size) }
    written += size

    edit number = buffer[written..written + 16]
    number.store_le64(0, new.firsts[index])
    number.store_le64(8, new.seconds[index])
    written += new.sizes[index]
    read = new.ends[index]
  }

  Cursor { read, written }
}
