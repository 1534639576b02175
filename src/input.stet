// Reads a listing from a file that the command line names.
import cli
import io
import ./failure { malformed, unreadable }
import ./listing
import ./output
import ./source { Source }
import ./survey { Survey }

// A file of up to this size is held in memory, since reading it twice would save little.
const small_file_size = 1 << 20

// Reads and checks one of `renumber`'s listings.
pub fn read_listing(file: cli.File) -> Survey {
  // A listing is only accepted if a node's line was read from it.
  claim if succeeds {
    any Source.read(source, _, text) returned _ {
      result.is_from(source) and listing.has_node_line(text)
    }
  }

  output.check_not_emptied(file)
  seed = Random.bytes(8).load_le64(0)

  // If a large file is unreadable, malformed or changing, reading it whole will say so, or succeed.
  in_place = read_large_listing(file.path(), seed) catch _ { none }
  if take in_place is some(found) { return found }
  read_whole_listing(file, seed) catch io.Error(e) { fail unreadable(e) }
}

// Returns none unless this is a large file that's certainly valid, and can be read a second time.
fn read_large_listing(path: Path, seed: u64) -> Survey? {
  stat = try io.stat(path)
  if stat.kind is not :file or stat.size <= small_file_size { return none }

  found = try survey.read(:file(io.open(path), stat), seed)
  if found.may_repeat_a_node { none } else { found }
}

fn read_whole_listing(file: cli.File, seed: u64) -> Survey {
  bytes = io.read(file.path())
  text = Frozen.of(listing.decode(bytes) catch e { fail malformed(file, e) })
  found = survey.read(:memory(text), seed)

  // Only the plain reader can say which mistake comes first, and where it is.
  if found?.may_repeat_a_node else true {
    _ = listing.read(text.value) catch e { fail malformed(file, e) }
  }

  found else panic("the fast reader should accept whatever the plain one does")
}

// Reads one of `apply`'s listings, which is checked as it's merged.
pub fn read_text(file: cli.File) -> Text {
  output.check_not_emptied(file)
  bytes = io.read(file.path()) catch e { fail unreadable(e) }
  listing.decode(bytes) catch e { fail malformed(file, e) }
}
