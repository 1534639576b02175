// Writes a piece's new numbers into its text.
part of piece

// So much is copied before each number whether it's needed or not, which is enough for most gaps,
// and cheaper than a branch on the gap's size.
const eager_copy = 3 * 64

// Returns the text that the piece was read from, with the numbers that its section has now.
// `fill` writes that text, which has `size` bytes.
pub fn Piece.rewritten<E>(self, size: Size, fill: fn(edit [u8]) fails E) -> List<u8> {
  // The new text is written over the old, but starts so far ahead that it never catches up. A
  // number can grow from 1 digit to 10.
  lead = 9 * @gaps.size + eager_copy + 16
  var buffer = List.filled(lead + size + eager_copy, u8(0))
  fill(edit buffer[lead..lead + size])

  var cursor = Cursor { read: lead, written: 0 }, at: Size = lead, long_gaps_used: Size = 0
  var found = Numerals()
  var replacements = Replacements {}
  var starts: [Size; batch_size] = [0; batch_size]
  for first in 0..@gaps.size by batch_size {
    gaps = @gaps[first..].first_items(batch_size)
    for index, gap in gaps {
      invariant every i in 0..index { found.is_loaded(i, buffer, starts[i]) }

      at += gap
      if gap == long_gap {
        at += @long_gaps[long_gaps_used] - long_gap
        long_gaps_used += 1
      }

      starts[index] = at
      found.load(index, buffer[at..at + 16])
    }

    values = @section.table[first..first + gaps.size]
    found.replace(buffer, starts[..gaps.size], values, edit replacements)
    cursor = apply(edit buffer, cursor, replacements, gaps.size)
  }

  rest = lead + size - cursor.read
  buffer.copy_items(cursor.read, cursor.written, rest)
  buffer.truncate(cursor.written + rest)
  buffer
}

// How far the rewriting has got, in the old text and in the new.
data Cursor { read: Int, written: Int }

simd fn apply(edit buffer: [u8], from: Cursor, new: Replacements, count: Size) -> Cursor {
  require count <= batch_size

  simd512.enable()
  var read = from.read, written = from.written
  for index in 0..count {
    var rows = [[u8(0); 64]; eager_copy / 64]
    source = buffer[read..read + eager_copy]
    for row in 0..eager_copy / 64 {
      for k in 0..64 { rows[row][k] = source[64 * row + k] }
    }

    edit target = buffer[written..written + eager_copy]
    for row in 0..eager_copy / 64 {
      for k in 0..64 { target[64 * row + k] = rows[row][k] }
    }

    size = new.starts[index] - read
    if size > eager_copy { buffer.copy_items(read, written, size) }
    written += size

    edit number = buffer[written..written + 16]
    number.store_le64(0, new.firsts[index])
    number.store_le64(8, new.seconds[index])
    written += new.sizes[index]
    read = new.ends[index]
  }

  Cursor { read, written }
}
