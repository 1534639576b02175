// Reads, renumbers and prints a whole listing, in pieces, on all cores. Little is kept of each
// piece but its handles and fixups, so its text is read a second time to print it.
import cores
import parallel
import ./handles
import ./padded { Padded }
import ./path_hashes { PathHashes }
import ./piece { Piece }
import ./renumbering
import ./section { Section }
import ./source { Source }

// A piece and what's made from it should fit in a core's own cache.
pub const usual_piece_size = 256 * 1024

// A core takes this many pieces at a time, and reuses its buffers for them.
const batch_size = 16

pub type Survey {
  source: Source,
  cuts: List<Size>,      // Piece n is from cuts[n] up to cuts[n + 1].
  checksums: List<u64>,  // of each piece's text, as it was first read
  pieces: List<Piece>,
  pub readonly highest_handle: u32,  // as it was read, or 0 if there are none
  // If so, only the plain reader can tell. Different paths have the same hash for about one
  // listing of 2 million nodes in 36,000.
  pub readonly may_repeat_a_node: Bool,
  has_moved: Bool = false,
}

type Malformed {}

// Returns none if the listing is malformed. The seed is for hash tables.
pub fn read(take source: Source, seed: u64, piece_size: Size = usual_piece_size) -> Survey? {
  cuts = source.cuts(piece_size)
  firsts = List.filled_by((cuts.size - 1).ceil_div(batch_size), n => n * batch_size)
  batches = cores.map(
    firsts,
    first => read_batch(source, cuts[first..].first_items(batch_size + 1), seed),
  ) catch Malformed(_) {
    return none
  }

  var checksums = List<u64>(), pieces = List<Piece>(), hashes = List<PathHashes>()
  for batch in take batches {
    checksums.extend(batch.checksums)
    pieces.append(take batch.pieces)
    hashes.push(take batch.hashes)
  }

  may_repeat_a_node = path_hashes.any_repeated(hashes)
  highest_handle = try handles.highest_if_sound(pieces, seed)
  Survey { source, cuts, checksums, pieces, highest_handle, may_repeat_a_node }
}

data Batch { checksums: List<u64>, pieces: List<Piece>, hashes: PathHashes }

fn read_batch(source: Source, cuts: [Size], seed: u64) -> Batch {
  var reader = piece.Reader(seed)
  var text = Padded.of("")
  var checksums = List<u64>()
  var pieces = List<Piece>()
  var hashes = List<u64>()
  for n in 1..cuts.size {
    size = cuts[n] - cuts[n - 1]
    text.load(size, (edit room) => checksums.push(source.read(cuts[n - 1], edit room)))

    // A cut was at the end of a line when it was chosen, but the file may have changed since.
    if cuts[n] < source.size() and not text.text().ends_with("\n") { fail Malformed {} }
    pieces.push(reader.read(edit text, edit hashes) else fail Malformed {})
  }

  Batch { checksums, pieces, hashes: PathHashes(hashes) }
}

pub data Verdict { fits: Bool, routines_agree: Bool }

// Runs both routines on each piece. Unless the overlay fits, it's left half done, and mustn't be
// printed.
pub fn Survey.renumber(
  edit self,
  base_highest: u32,
  fast: pure fn(take Section, u32) -> Section?,
) -> Verdict {
  var verdicts = List.filled(@pieces.size, Verdict { fits: false, routines_agree: false })
  @has_moved = base_highest > 0
  edit pieces = @pieces
  parallel.each_index(pieces.size, n => {
    edit part = pieces[n]
    outcome = renumbering.renumber(base_highest, part.section, fast)
    verdicts[n] = Verdict {
      fits: outcome.overlay is not none,
      routines_agree: outcome.routines_agree,
    }

    if outcome.overlay is some(moved) { part.section = moved }
  })

  Verdict {
    fits: verdicts.all(one => one.fits),
    routines_agree: verdicts.all(one => one.routines_agree),
  }
}

// Passes the listing's text to `print` in order, with the numbers that it has now.
pub fn Survey.print<E: Copy>(self, print: concurrent fn([u8]) fails E) {
  numbers = List.filled_by(@pieces.size, n => n)
  _ = cores.fold(numbers, :in_order, 0, n => @text_of(n), (edit _, take text) => print(text))
}

fn Survey.text_of(self, n: Size) -> List<u8> {
  size = @cuts[n + 1] - @cuts[n]
  if @has_moved {
    return @pieces[n].rewritten(size, (edit room) => @read_again(n, edit room))
  }

  // Even a number's leading zeros stay if it hasn't changed.
  var text = List.filled(size, u8(0))
  @read_again(n, edit text)
  text
}

fn Survey.read_again(self, n: Size, edit room: [u8]) {
  @source.read_again(@cuts[n], @checksums[n], edit room)
}
