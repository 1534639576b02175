// A listing's text, which is read a piece at a time.
import crc
import io

pub type Source =
  | memory(Frozen<Text>)
  | file(io.File, io.Stat)  // with how it was when it was opened

pub fn Source.size(self) -> Size {
  match self {
    :memory(text) => text.value.size
    :file(_, opened) => opened.size
  }
}

pub spec fn Source.ends_at(self, end: Int) -> Bool {
  match self {
    :memory(text) => end == text.value.size
    :file(_, opened) => end == opened.size
  }
}

// Returns a checksum of what it read, to pass to `read_again`. Fails if the file has changed, since
// what was learned of it earlier may no longer hold.
pub fn Source.read(self, start: Size, edit room: [u8]) -> u64 {
  claim if succeeds and self is :file(_, _) { result == crc.crc64(0, room) }

  @peek(start, edit room)
  :file(file, opened) = self else return 0  // A text in memory can't change.
  if file.stat() != opened { fail file.error(:changed) }
  crc.crc64(0, room)
}

// Fails unless it reads the same text as before. A file's size and time don't show every change.
pub fn Source.read_again(self, start: Size, checksum: u64, edit room: [u8]) {
  claim if succeeds and self is :file(_, _) { crc.crc64(0, room) == checksum }

  found = @read(start, edit room)
  if self is :file(file, _) and found != checksum { fail file.error(:changed) }
}

fn Source.peek(self, start: Size, edit room: [u8]) {
  match self {
    :memory(text) => room.copy_from(text.value.bytes[start..start + room.size])
    :file(file, _) => if file.read_at(start, edit room) < room.size { fail file.error(:changed) }
  }
}

// How far to look for a node. If none starts that soon, the piece just runs on to the next cut.
const search_size = 1024

// Returns where to cut the text into pieces of about `piece_size`, from its start to its end. Each
// piece but the first starts with a node's line.
pub fn Source.cuts(self, piece_size: Size) -> List<Size> {
  require piece_size > 0
  claim if succeeds {
    result.size >= 2 and result[0] == 0 and @ends_at(result[result.size - 1])
  }

  var cuts: List<Size> = [0], buffer = [u8(0); search_size]
  for start in piece_size..@size() by piece_size {
    edit window = buffer[..min(min(search_size, piece_size), @size() - start)]
    @peek(start, edit window)
    if find_node_line(window) is some(at) { cuts.push(start + at) }
  }

  cuts.push(@size())
  cuts
}

const blanks = ascii_set(" \t\r")

// The window may start and end in mid-line.
fn find_node_line(window: [u8]) -> Size? {
  var line: Size = 0
  loop {
    line += (try window[line..].find('\n')) + 1
    first = window.skip(line, blanks)
    if try window.get(first) == '/' and try window.get(first + 1) != '/' { return line }
  }
}
