// A buffer for some whole lines of a listing. It has empty lines before and after them, so that
// the code that reads it can load a word or a vector anywhere, with no special case for the ends.

pub const block_size = 64

// Where the text starts.
pub const margin = block_size

// This covers rounding the text up to a block for each of 8 lanes, and looking past the last.
const trailer = 10 * block_size

pub type Padded { pub readonly bytes: List<u8> = [], pub readonly end: Size = 0 }

pub fn Padded.of(text: [u8]) -> Padded {
  var padded = Padded {}
  padded.load(text.size, (edit room) => room.copy_from(text))
  padded
}

// Replaces the text with `size` bytes, which `fill` writes.
pub inline fn Padded.load<E>(edit self, size: Size, fill: fn(edit [u8]) fails E) {
  @end = margin + size
  @bytes.grow_to(@end + trailer, 0)
  @bytes[..margin].fill('\n')
  @bytes[@end..@end + trailer].fill('\n')
  fill(edit @bytes[margin..@end])
}

pub fn Padded.text(self) -> [u8] { @bytes[margin..@end] }

pub fn Padded.overwrite(edit self, at: Size, byte: u8) { @bytes[at] = byte }
