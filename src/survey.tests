import file_details
import io
import sim
import system { FakeDisk }
import ./fixtures { hash_seed }
import ./odd_listings
import ./plain

// Returns what's printed, or none if the listing is malformed.
fn renumbered(text: Str, shift: u32, seed: u64, piece_size: Size) -> Text? {
  overlay = try read(:memory(Frozen.of(copy text)), seed, piece_size)
  if overlay.may_repeat_a_node { return none }
  moved = overlay.renumber(shift, section.remap).overlay else return "rejected"
  text_of_all(moved)
}

fn text_of_all(overlay: Survey) -> Text? {
  List.filled_by(overlay.pieces.size, n => overlay.text_of(n)).flatten().into_text()
}

fn plainly_renumbered(text: Str, shift: u32) -> Text? {
  found = plain.renumbered(text, shift) catch _ { return none }
  found else "rejected"
}

fn expect_same_as_plain(text: Str, seed: u64, shift: u32, piece_size: u8) {
  // A generated seed is often 0.
  mixed_seed = seed *% 0x2545_f491_4f6c_dd1d +% hash_seed
  for each_shift in [0, shift] {
    expect renumbered(text, each_shift, mixed_seed, 40 + 2 * Int(piece_size))
      == plainly_renumbered(text, each_shift)
  }
}

test "a listing is renumbered as the plain code does it, however it's cut" (
  seed: u64,
  size: u8,
  shift: u32,
  piece_size: u8,
) {
  expect_same_as_plain(odd_listings.valid(seed, size % 40), seed, shift, piece_size)
}

test "a damaged listing is refused exactly when the plain reader refuses it" (
  seed: u64,
  size: u8,
  shift: u32,
  piece_size: u8,
) {
  expect_same_as_plain(odd_listings.damaged(seed, size % 12).utf8_lossy(), seed, shift, piece_size)
}

test "a mistake is found when its two halves are in different batches" {
  var text = ""
  for n in 1..=200 { text.add("/n{n}\nphandle = {n}\nlink = &{201 - n}\n") }
  expect renumbered(text, 0, hash_seed, 64) == text

  ending = each("/n1", "/last\nphandle = 1", "/last\nlink = &201")
  expect renumbered(text + ending, 0, hash_seed, 64) is none
}

test "one piece is enough for the routines to disagree, and the walk's numbers are then used" {
  var text = ""
  for n in 1..=50 { text.add("/n{n}\nphandle = {n}\n") }
  overlay = read(:memory(Frozen.of(text)), hash_seed, 64) else panic("it's valid")

  skipped = u32(each(1, 25, 50))
  outcome = overlay.renumber(7, (take part, shift) => {
    if part.table.has(skipped) { part } else { section.remap(part, shift) }
  })

  moved = outcome.overlay else panic("it fits")
  expect not outcome.routines_agree
  expect text_of_all(moved) == plain.renumbered(text, 7)
}

const three_nodes = "/a\nphandle = 1\n/b\nphandle = 0x2\n/c\nlink = &2 1\n"

// Replaces a file's text with another of its size, and puts its time back, as `cp -p` might.
fn change_unseen(path: Path, text: [u8]) {
  before = io.stat(path) else panic("it exists")
  io.open_to_write(path).write_at(0, text)
  file_details.set_times(path, before.modified, before.modified)
  expect io.stat(path) == before
}

fn read_file(path: Path) -> Survey? {
  file = io.open(path)
  stat = file.stat()
  read(:file(file, stat), hash_seed, 13)
}

port Output {
  add(text: [u8])
}

test "a byte that changes after the first reading is noticed, and isn't printed"
    with Fs, Disk, FileInfo, FileControl = FakeDisk.new() {
  io.save("overlay", three_nodes)
  overlay = read_file("overlay") else panic("it's valid")
  expect overlay.pieces.size == 3
  shift = u32(each(0, 9))
  moved = overlay.renumber(shift, section.remap).overlay else panic("it fits")

  at = each(0..three_nodes.size)
  var changed = copy three_nodes.bytes
  changed[at] = '7'
  change_unseen("overlay", changed)
  expect moved.print(text => Output.add(text)) fails io.Error { reason: :changed, .. }

  // The pieces before that byte's are printed as usual.
  right = plain.renumbered(three_nodes, shift) else panic("it fits")
  printed_nodes = three_nodes[..at + 1].count("/") - 1
  expect Output.add.calls.flat_map(call => call.args.text)
    == right[..right.find_bytes(["/a", "/b", "/c"][printed_nodes]) else 0].bytes
}

test "a file that grows or shrinks after the first reading isn't printed"
    with Fs, Disk, FileInfo, FileControl = FakeDisk.new() {
  io.save("overlay", three_nodes)
  overlay = read_file("overlay") else panic("it's valid")
  io.open_to_write("overlay").resize(three_nodes.size + each(1, -1, -three_nodes.size))
  expect overlay.print(text => Output.add(text)) fails io.Error { reason: :changed, .. }
  expect Output.add never called
}

// The cuts are chosen before the pieces are read, so the file may have changed in between.
test "a piece that's cut off in mid-line is refused, though each half is valid alone" {
  (first, second) = each(("/a\nphandle = 1", "/b\n"), ("/a\n// see ", "/b\nphandle = 1\n"))
  source = Source.memory(Frozen.of(first + second))
  expect read_batch(source, [0, first.size, source.size()], 1) fails Malformed {}
}
