// Cuts a listing into nodes and lines. It has to be one that listing.stet has accepted.
import ./listing { Span, blanks, name_chars }

pub type Line = node(path: Str) | property(name: Str) | other

pub fn classify(line: Str) -> Line {
  rest = line.trim_start_chars(blanks)
  if rest.starts_with("//") { return :other }
  if rest.starts_with("/") { return :node(rest[..rest.skip(0, path_chars)]) }

  name = rest[..rest.skip(0, name_chars)]
  if name.is_empty() { :other } else { :property(name) }
}

const path_chars = ascii_set_where(c => c == '/' or name_chars.has(c))

// Each line keeps its ending, if it has one.
pub fn lines(text: Str) -> List<Str> { text.split_inclusive('\n') }

// A node's text runs from its path's line up to the next node's, so it may end with comments.
pub data Node { path: Str, span: Span }

pub fn nodes(text: Str) -> List<Node> {
  var found = List<Node>(), start: Size = 0
  while start < text.size {
    end = min(start + text[start..].find_or_end('\n') + 1, text.size)
    if classify(text[start..end]) is :node(path) {
      found.push(Node { path, span: Span { start, end } })
    } else if edit found.last() is some(node) {
      node.span.end = end
    }

    start = end
  }

  found
}

// Where the line of a node's last property ends, or its path's if it has none. Only comments and
// blank lines are left after that.
pub fn end_of_properties(node_text: Str) -> Size {
  var end = node_text.size
  loop {
    start = start_of_last_line(node_text[..end])
    if classify(node_text[start..end]) is not :other { return end }
    end = start
  }
}

pub fn start_of_last_line(text: Str) -> Size {
  require not text.is_empty()

  text.bytes[..text.size - 1].find_last('\n').map(at => at + 1) else 0
}
