// The plain way to renumber a listing's text, which the fast code is compared with.
import ./listing
import ./section { Section }

// Returns none if the overlay doesn't fit, and fails if it's malformed. Only numbers that differ
// are rewritten, so that a diff shows just those.
pub fn renumbered(text: Str, base_highest: u32) -> Text? {
  overlay = listing.read(text)
  moved = try section.walk(Section.of_cells(overlay.cells), base_highest)

  var output = "", copied: Size = 0, met: Size = 0
  for at, span in overlay.spans {
    if overlay.cells.roles[at] is :number { continue }
    cell = moved.table[met]
    met += 1
    if cell == overlay.cells.numbers[at] { continue }
    output.add(text[copied..span.start])
    output.add(spelled_like(text[span.start..span.end], cell))
    copied = span.end
  }

  output.add(text[copied..])
  output
}

// A number in hex stays in hex, with at least as many digits.
fn spelled_like(original: Str, cell: Int) -> Text {
  if original.strip_prefix("0x") is some(digits) { "0x{cell.hex(digits.size)}" } else { "{cell}" }
}
