// Writes a piece's new numbers into its text.
part of piece

// So much is copied before each number whether it's needed or not, which is enough for most gaps,
// and cheaper than a branch on the gap's size.
const eager_copy = 3 * 64

// The new text has to stay this far behind the old, so that nothing is written over too soon.
const least_lead = eager_copy + 16

// Whether a number starts at each of the piece's places in this text, and ends before the next.
pub spec fn Piece.matches(self, text: [u8]) -> Bool {
  every index in 0..@gaps.size {
    numerals.is_numeral_at(text, @start(index)) and @end_of_first(text, index) <= @start(index)
  }
}

// The text, with the table's numbers in place of the ones at the piece's places. Every other byte
// is as it was.
pub spec fn Piece.new_text(self, text: [u8]) -> [u8] {
  @new_first(text, @gaps.size) + between(text, @end_of_first(text, @gaps.size), text.size)
}

// The new text up to the end of its first `count` numbers.
spec fn Piece.new_first(self, text: [u8], count: Int) -> [u8] {
  value = @section.table.get(count - 1) else return []
  start = @start(count - 1)
  @new_first(text, count - 1)
    + between(text, @end_of_first(text, count - 1), start)
    + numerals.respelled(between(text, start, @end_of_first(text, count)), value)
}

// Where the first `count` numbers end in the old text.
spec fn Piece.end_of_first(self, text: [u8], count: Int) -> Int {
  if count > 0 and 0 <= @start(count - 1) <= text.size {
    numerals.word_end(text, @start(count - 1))
  } else {
    0
  }
}

spec fn between(bytes: [u8], start: Int, end: Int) -> [u8] {
  if 0 <= start <= end <= bytes.size { bytes[start..end] } else { [] }
}

// Returns the text that the piece was read from, with the numbers that its section has now.
// `fill` writes that text, which has `size` bytes.
pub inline fn Piece.rewritten<E>(self, size: Size, fill: fn(edit [u8]) fails E) -> List<u8> {
  // The new text is written over the old, but starts so far ahead that it never catches up. A
  // number can grow from 1 digit to 10.
  lead = 9 * @gaps.size + least_lead
  var buffer = List.filled(lead + size + eager_copy, u8(0))
  fill(edit buffer[lead..lead + size])
  @rewrite(edit buffer, lead, size)
  buffer
}

// Leaves just the new text in the buffer, in which the old one starts at `lead`.
fn Piece.rewrite(self, edit buffer: List<u8>, lead: Size, size: Size) {
  proved require lead == 9 * @gaps.size + least_lead,
    lead + size < buffer.size,
    buffer[lead + size] == 0
  spec text = (old buffer)[lead..lead + size]
  claim if @matches(text) { buffer == @new_text(text) }

  var cursor = Cursor { read: lead, written: 0 }, at: Size = lead, long_gaps_used: Size = 0
  var found = Numerals()
  var replacements = Replacements {}
  var starts: [Size; batch_size] = [0; batch_size]
  for first in 0..@gaps.size by batch_size {
    spec done = min(first, @gaps.size)

    invariant at == lead + sum_of_gaps(@gaps, @long_gaps, done)
    invariant long_gaps_used == @gaps[..done].count_of(long_gap)

    // The buffer starts with the new text so far, and still has the rest of the old.
    invariant if @matches(text) { @has_rewritten(text, lead, done, buffer, cursor) }

    gaps = @gaps[first..].first_items(batch_size)
    for index, gap in gaps {
      invariant at == lead + sum_of_gaps(@gaps, @long_gaps, first + index)
      invariant long_gaps_used == @gaps[..first + index].count_of(long_gap)
      invariant every i in 0..index {
        starts[i] == lead + @start(first + i) and found.is_loaded(i, buffer, starts[i])
      }

      at += gap
      if gap == long_gap {
        at += @long_gaps[long_gaps_used] - long_gap
        long_gaps_used += 1
      }

      starts[index] = at
      found.load(index, buffer[at..at + 16])
    }

    values = @section.table[first..first + gaps.size]
    found.replace(buffer, starts[..gaps.size], values, edit replacements)

    proof if @matches(text) {
      batch_is_applied(self, text, lead, first, buffer, cursor, replacements, gaps.size)
    }

    cursor = apply(edit buffer, cursor, replacements, gaps.size)
  }

  rest = lead + size - cursor.read
  buffer.copy_items(cursor.read, cursor.written, rest)
  buffer.truncate(cursor.written + rest)
}

// How far the rewriting has got, in the old text and in the new.
data Cursor { read: Int, written: Int }

simd fn apply(edit buffer: [u8], from: Cursor, new: Replacements, count: Size) -> Cursor {
  require count <= batch_size
  claim if can_apply(old buffer, from, new, count) {
    has_applied(old buffer, from, new, count, buffer, result)
  }

  simd512.enable()
  var read = from.read, written = from.written
  for index in 0..count {
    invariant if can_apply(old buffer, from, new, count) {
      has_applied(old buffer, from, new, index, buffer, Cursor { read, written })
    }

    size = new.starts[index] - read
    copy_back(edit buffer, read, written, size)
    put_number(edit buffer, written + size, new.firsts[index], new.seconds[index])

    written += size + new.sizes[index]
    read = new.ends[index]
  }

  Cursor { read, written }
}

// Copies `size` bytes from `read` to `written`, and may spoil some that follow them there.
inline fn copy_back(edit buffer: [u8], read: Int, written: Int, size: Int) {
  claim if size >= 0 and written + eager_copy <= read {
    0 <= written and read + size <= buffer.size and every at in 0..buffer.size {
      if at < written or at >= read + size {
        buffer[at] == (old buffer)[at]
      } else if at < written + size {
        buffer[at] == (old buffer)[at - written + read]
      }
    }
  }

  var rows = [[u8(0); 64]; eager_copy / 64]
  source = buffer[read..read + eager_copy]
  for row in 0..eager_copy / 64 {
    for k in 0..64 { rows[row][k] = source[64 * row + k] }
  }

  edit target = buffer[written..written + eager_copy]
  for row in 0..eager_copy / 64 {
    for k in 0..64 { target[64 * row + k] = rows[row][k] }
  }

  if size > eager_copy { buffer.copy_items(read, written, size) }
}

inline fn put_number(edit buffer: [u8], start: Int, first: u64, second: u64) {
  claim 0 <= start and start + 16 <= buffer.size and every at in 0..buffer.size {
    buffer[at]
      == if start <= at < start + 16 {
        numerals.byte_in(first, second, at - start)
      } else {
        (old buffer)[at]
      }
  }

  edit number = buffer[start..start + 16]
  number.store_le64(0, first)
  number.store_le64(8, second)
}
