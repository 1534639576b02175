// Reads, renumbers and prints a whole listing, in pieces, on all cores. Little is kept of each
// piece but its handles and fixups, so its text is read a second time to print it.
import cores
import ./handles
import ./listing
import ./padded { Padded }
import ./path_hashes { PathHashes }
import ./piece { Piece }
import ./renumbering { Outcome }
import ./section { Routine }
import ./source { Source }

// A piece and what's made from it should fit in a core's own cache.
pub const usual_piece_size = 256 * 1024

// A core takes this many pieces at a time, and reuses its buffers for them.
const batch_size = 16

pub type Survey {
  source: Source,
  cuts: List<Size>,      // Piece n is from cuts[n] up to cuts[n + 1].
  checksums: List<u64>,  // of each piece's text, as it was first read
  pieces: List<Piece>,
  pub readonly highest_handle: u32,  // or 0 if there are none
  // If so, only the plain reader can tell. Different paths have the same hash for about one
  // listing of 2 million nodes in 36,000.
  pub readonly may_repeat_a_node: Bool,
  has_moved: Bool = false,
}
  // These hold after renumbering too. The pieces cover the whole text.
  claim @cuts.size == @pieces.size + 1 and @checksums.size == @pieces.size
  claim @cuts.first() == 0 and @cuts.last() is some(end) and @source.ends_at(end)
  claim handles.is_sound(@pieces)
  claim handles.is_highest(@pieces, @highest_handle)

pub spec fn Survey.is_from(self, source: Source) -> Bool { identical(@source, source) }

type Malformed {}

// Returns none if the listing is malformed. The seed is for hashing.
pub fn read(take source: Source, seed: u64, piece_size: Size = usual_piece_size) -> Survey? {
  claim if succeeds and result is some(found) {
    identical(found.source, old source) and not found.has_moved
  }

  claim if succeeds and result is some(found) {
    any Source.read(from, _, text) returned _ {
      found.is_from(from) and listing.has_node_line(text)
    }
  }

  cuts = source.cuts(piece_size)
  firsts = List.filled_by((cuts.size - 1).ceil_div(batch_size), n => n * batch_size)
  batches = cores.map(
    firsts,
    first => read_batch(source, cuts[first..].first_items(batch_size + 1), seed),
  ) catch Malformed(_) {
    return none
  }

  if not batches.any(batch => batch.has_node) { return none }
  prove any Source.read(from, _, text) returned _ {
    identical(from, source) and listing.has_node_line(text)
  }

  var checksums = List<u64>(), pieces = List<Piece>(), hashes = List<PathHashes>()
  prove every n, batch in batches {
    batch.pieces.size == min(batch_size, cuts.size - 1 - n * batch_size)
      and batch.checksums.size == batch.pieces.size
  }

  for n, batch in take batches {
    invariant pieces.size == min(n * batch_size, cuts.size - 1) and checksums.size == pieces.size

    checksums.extend(batch.checksums)
    pieces.append(take batch.pieces)
    hashes.push(take batch.hashes)
  }

  may_repeat_a_node = path_hashes.any_repeated(hashes)
  highest_handle = try handles.highest_if_sound(pieces, seed)
  Survey { source, cuts, checksums, pieces, highest_handle, may_repeat_a_node }
}

data Batch { checksums: List<u64>, pieces: List<Piece>, hashes: PathHashes, has_node: Bool }

fn read_batch(source: Source, cuts: [Size], seed: u64) -> Batch {
  claim if succeeds {
    result.pieces.size == max(cuts.size - 1, 0) and result.checksums.size == result.pieces.size
  }

  claim if succeeds and result.has_node {
    any Source.read(from, _, bytes) returned _ {
      identical(from, source) and listing.has_node_line(bytes)
    }
  }

  var reader = piece.Reader(seed)
  var text = Padded.of("")
  var checksums = List<u64>()
  var pieces = List<Piece>()
  var hashes = List<u64>()
  var has_node = false
  for n in 1..cuts.size {
    size = cuts[n] - cuts[n - 1]
    text.load(size, (edit room) => checksums.push(source.read(cuts[n - 1], edit room)))

    // A cut was at the end of a line when it was chosen, but the file may have changed since.
    if cuts[n] < source.size() and not text.text().ends_with("\n") { fail Malformed {} }
    if piece.opening(text.text()) is :node { has_node = true }
    pieces.push(reader.read(edit text, edit hashes) else fail Malformed {})
  }

  Batch { checksums, pieces, hashes: PathHashes(hashes), has_node }
}

// Runs both routines on each piece.
pub fn Survey.renumber(take self, base_highest: u32, fast: Routine) -> Outcome<Survey> {
  // The whole overlay is shifted if it fits, and rejected if it doesn't.
  claim (result.overlay is not none) == fits(old self, base_highest)
  claim if result.overlay is some(moved) { is_shifted(old self, moved, base_highest) }

  claim result.routines_agree == every piece in old @pieces {
    fast(piece.section, base_highest) == section.walk(piece.section, base_highest)
  }

  spec before = @pieces
  highest = @highest_handle
  proof handles.all_fit(before, highest, base_highest)

  Survey { source, cuts, checksums, pieces, may_repeat_a_node, has_moved, .. } = take self
  Outcome { overlay, routines_agree } = renumbering.renumber_all(base_highest, pieces, fast)
  moved = take overlay else return Outcome { overlay: none, routines_agree }

  proof handles.shifting_keeps_sound(before, moved, highest, base_highest)
  Outcome {
    overlay: Survey {
      source,
      cuts,
      checksums,
      pieces: moved,
      highest_handle: if highest == 0 { 0 } else { highest + base_highest },
      may_repeat_a_node,
      has_moved: has_moved or base_highest > 0,
    },
    routines_agree,
  }
}

// Whether there's room for every handle, if each goes up by `shift`.
pub spec fn fits(overlay: Survey, shift: Int) -> Bool {
  every number: u32 {
    if handles.count(overlay.pieces, :handle, number) > 0 { number + shift < 0xffff_ffff }
  }
}

// Each piece has the same text, and every handle and fixup in it has gone up by `shift`.
pub spec fn is_shifted(before: Survey, after: Survey, shift: Int) -> Bool {
  identical(after.source, before.source)
    and after.cuts == before.cuts
    and after.checksums == before.checksums
    and after.has_moved == (before.has_moved or shift != 0)
    and piece.are_shifted(before.pieces, after.pieces, shift)
}

// These say what would break a board, without reference to how the numbers are chosen.
pub proof fn can_be_merged(base: Survey, overlay: Survey, moved: Survey) {
  require is_shifted(overlay, moved, base.highest_handle)

  // Every handle is above all of the base's, and isn't one of the reserved numbers.
  claim every number: u32, in_base: u32 {
    if handles.count(moved.pieces, :handle, number) > 0 {
      0 < number < 0xffff_ffff
        and if handles.count(base.pieces, :handle, in_base) > 0 { number > in_base }
    }
  }

  // Each fixup points at the node that it did before, and at no other, whichever piece that's in.
  claim every n, one in overlay.pieces {
    every m, other in overlay.pieces {
      every here, entry in one.section.table {
        every there, other_entry in other.section.table {
          (moved.pieces[n].section.table[here] == moved.pieces[m].section.table[there])
            == (entry == other_entry)
        }
      }
    }
  }

  handles.counts_shift(overlay.pieces, moved.pieces, base.highest_handle)
}

// Passes the listing's text to `print` in order, with the numbers that it has now.
pub fn Survey.print<E: Copy>(self, print: concurrent fn([u8]) fails E) {
  numbers = List.filled_by(@pieces.size, n => n)
  _ = cores.fold(numbers, :in_order, 0, n => @text_of(n), (edit _, take text) => print(text))
}

fn Survey.text_of(self, n: Size) -> List<u8> {
  // It's the piece's text, which has passed its checksum, with the piece's own numbers in it.
  claim if succeeds {
    any Source.read_again(source, start, checksum, text) returned _ {
      identical(source, @source)
        and start == @cuts[n]
        and start + text.size == @cuts[n + 1]
        and checksum == @checksums[n]
        and if not @has_moved {
          result == text
        } else if @pieces[n].matches(text) {
          result == @pieces[n].new_text(text)
        }
    }
  }

  size = @cuts[n + 1] - @cuts[n]
  if @has_moved {
    return @pieces[n].rewritten(size, (edit room) => @read_again(n, edit room))
  }

  // Even a number's leading zeros stay if it hasn't changed.
  var text = List.filled(size, u8(0))
  @read_again(n, edit text)
  text
}

fn Survey.read_again(self, n: Size, edit room: [u8]) {
  @source.read_again(@cuts[n], @checksums[n], edit room)
}
