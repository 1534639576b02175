import ./fixtures { hash_seed }
import ./cells { Cells, Flaw }
import ./listing
import ./odd_listings
import ./plain

fn read_piece(text: [u8], edit hashes: List<u64>) -> Piece? {
  var reader = Reader(hash_seed), padded = Padded.of(text)
  reader.read(edit padded, edit hashes)
}

fn section_in(text: [u8]) -> Section? {
  var hashes = List<u64>()
  read_piece(text, edit hashes)?.section
}

// A piece may have no nodes, but the plain code needs one, so it gets this too.
const last_node = "\n/last"

fn read_plainly(text: Str) -> listing.Listing { listing.read(text + last_node) }

fn without_numbers(whole: Cells) -> Section {
  Section(whole.roles.filter(role => role is not :number), Section.of_cells(whole).table)
}

test "a piece has the handles and fixups that the plain reader finds" (seed: u64, size: u8) {
  text = odd_listings.valid(seed, size % 16)
  expect section_in(text) == without_numbers(read_plainly(text).cells)
}

test "a damaged piece is refused if the plain reader refuses one of its lines" (
  seed: u64,
  size: u8,
) {
  bytes = odd_listings.damaged(seed, size % 6)
  found = section_in(bytes)
  text = bytes.utf8() else {
    expect found is none
    return
  }

  whole = read_plainly(text) catch e {
    // A piece isn't checked for repeated nodes, at which the plain reader stops.
    if e.message == "this node is already listed" { return }
    expect (found is not none) == Flaw.all.any(flaw => flaw.message == e.message)
    return
  }

  expect found == without_numbers(whole.cells)
}

test "a piece is refused for what the vector code leaves open" {
  line = each(
    "a = 4294967296",
    "a = &0x0100000000",
    "a = 99999999999999999999",
    "phandle",
    "phandle// 1",
    "phandle\n1",
    "linux,phandle = &1",
    `phandle = "1"`,
    "phandle = 1 1",
    `phandle = 1 ""`,
    "phandle = 1\nlinux,phandle = 2",
  )
  expect section_in("/a\n{line}") is none
  expect section_in("// /a\n\nb\n/c") is none
}

test "each byte of a path counts toward its hash, and nothing around it does" {
  var text = "", count = 0
  for size in 1..70 {
    for at in 0..size {
      text.add("/{"a".repeat(at)}b{"a".repeat(size - at - 1)}\n")
      count += 1
    }
  }

  var hashes = List<u64>(), others = List<u64>()
  expect read_piece(text, edit hashes) is not none
  expect read_piece(text.replace("\n", " // c\r\n\t"), edit others) is not none
  expect Set.of(hashes).size == count and others == hashes
}

// The proofs of reading and rewriting a piece take this for granted.
test "a piece's places are those of its handles and fixups" (seed: u64, size: u8) {
  text = odd_listings.valid(seed, size % 8)
  var hashes = List<u64>()
  found = read_piece(text, edit hashes) else panic("it's valid")
  whole = read_plainly(text)
  var starts = List<Int>()
  for at, span in whole.spans {
    if whole.cells.roles[at] is not :number { starts.push(span.start) }
  }

  expect_places(found, text, starts)
}

fn expect_places(found: Piece, text: [u8], starts: [Int]) {
  tested claim found.matches(text) and found.gaps.size == starts.size
  tested claim every index, start in starts { found.start(index) == start }
}

fn expect_rewritten_as_plain(text: Str, shift: u32) {
  var hashes = List<u64>()
  found = read_piece(text, edit hashes) else panic("it's valid")
  moved = Piece { ..found, section: section.remap(found.section, shift) else panic("it fits") }
  output = moved.rewritten(text.size, (edit room) => room.copy_from(text))
  expect output.utf8_lossy() + last_node == plain.renumbered(text + last_node, shift)
}

test "a piece is rewritten as the plain code does it" (seed: u64, size: u8, shift: u32) {
  expect_rewritten_as_plain(odd_listings.valid(seed, size % 16), 1 + shift % 0x7fff_ffff)
}

test "the first number may be far from the start" {
  expect_rewritten_as_plain("/\n//{"-".repeat(long_gap)}\nphandle = 1\na = &1", 9)
}

test "numbers may be far apart, or grow as much as they can" {
  comment = "-".repeat(each(long_gap - 11, long_gap - 10, long_gap - 9, 2 * long_gap - 10))
  expect_rewritten_as_plain("/\nphandle = 1 //{comment}\na = &1 &1", 9)
  expect_rewritten_as_plain("/\nphandle=1\na={" &1".repeat(500)}", 0xffff_fffd)
}
