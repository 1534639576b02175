// Why a piece can be rewritten in place, a batch of numbers at a time.
part of piece

// The first `count` numbers are done, and what's left of the old text is still in the buffer.
spec fn Piece.has_rewritten(
  self,
  text: [u8],
  lead: Int,
  count: Int,
  buffer: [u8],
  cursor: Cursor,
) -> Bool {
  0 <= lead
    and lead + text.size < buffer.size
    and cursor.read == lead + @end_of_first(text, count)
    and 0 <= cursor.written <= cursor.read - 9 * (@gaps.size - count) - least_lead
    and between(buffer, 0, cursor.written) == @new_first(text, count)
    and is_left(text, lead, buffer, cursor.read)
}

// The old text is in the buffer from `read` on, and has a zero after it.
spec fn is_left(text: [u8], lead: Int, buffer: [u8], read: Int) -> Bool {
  0 <= lead <= read
    and lead + text.size < buffer.size
    and buffer[lead + text.size] == 0
    and every at in read..lead + text.size { buffer[at] == text[at - lead] }
}

// Where the old text goes on, after the first `count` of a batch.
spec fn read_after(from: Cursor, new: Replacements, count: Int) -> Int {
  new.ends.get(count - 1) else from.read
}

// The replacements are in order, and the new text has room to grow by all of them.
spec fn can_apply(buffer: [u8], from: Cursor, new: Replacements, count: Int) -> Bool {
  0 <= count <= batch_size
    and 0 <= from.written <= from.read - 9 * count - least_lead
    and from.read <= buffer.size
    and every i in 0..count {
      read_after(from, new, i) <= new.starts[i] < new.ends[i] <= buffer.size
        and 1 <= new.sizes[i] <= 10
    }
}

spec fn has_applied(
  before: [u8],
  from: Cursor,
  new: Replacements,
  count: Int,
  after: [u8],
  to: Cursor,
) -> Bool {
  after.size == before.size
    and to.read == read_after(from, new, count)
    and 0 <= from.read <= to.read <= after.size
    and 0 <= to.written <= to.read - (from.read - from.written) + 9 * count
    and between(after, 0, to.written) == applied(before, from, new, count)
    and every at in to.read..after.size { after[at] == before[at] }
}

// The new text, once the first `count` of a batch have been added to it.
spec fn applied(buffer: [u8], from: Cursor, new: Replacements, count: Int) -> [u8] {
  start = new.starts.get(count - 1) else return between(buffer, 0, from.written)
  applied(buffer, from, new, count - 1)
    + between(buffer, read_after(from, new, count - 1), start)
    + new.text(count - 1)
}

// A number that's still in the buffer is the same there as in the old text.
proof fn numeral_is_left(text: [u8], lead: Int, buffer: [u8], read: Int, start: Int) {
  require is_left(text, lead, buffer, read),
    read <= lead + start,
    numerals.is_numeral_at(text, start)
  claim numerals.word_end(buffer, lead + start) == lead + numerals.word_end(text, start)
  claim numerals.word_at(buffer, lead + start) == numerals.word_at(text, start)
  claim numerals.is_numeral_at(buffer, lead + start)
}

proof fn batch_is_applied(
  piece: Piece,
  text: [u8],
  lead: Int,
  done: Int,
  buffer: [u8],
  from: Cursor,
  new: Replacements,
  count: Int,
) {
  require 0 <= done,
    0 <= count <= batch_size,
    done + count <= min(piece.gaps.size, piece.section.table.size)
  require piece.matches(text), piece.has_rewritten(text, lead, done, buffer, from)
  require every i in 0..count {
    if numerals.is_numeral_at(buffer, lead + piece.start(done + i)) {
      new.respells(i, buffer, lead + piece.start(done + i), piece.section.table[done + i])
    }
  }

  decreases count
  claim can_apply(buffer, from, new, count)
  claim from.read <= read_after(from, new, count) == lead + piece.end_of_first(text, done + count)
  claim applied(buffer, from, new, count) == piece.new_first(text, done + count)

  if count > 0 {
    spec last = count - 1
    spec start = piece.start(done + last)
    batch_is_applied(piece, text, lead, done, buffer, from, new, last)
    numeral_is_left(text, lead, buffer, from.read, start)
  }
}
