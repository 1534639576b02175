// The plain reader, which says where and why a listing is malformed. README.md describes the
// format:
//
//   /soc/clock                    // a node
//     phandle = 1                 // its handle
//   /soc/uart@1000
//     compatible = "ns16550a"
//     clocks = &1 0x20            // a local fixup, and a number
//     dma-coherent
import scan
import ./cells { Cells, Role }

pub const blanks = ascii_set(" \t\r")
const word_ends = ascii_set(" \t\r\n")
const comment_stops = ascii_set("\r\n")
const string_stops = ascii_set("\"\\\n")
pub const name_chars = ascii_set_where(c => c.is_letter() or c.is_digit() or ",._+-@#?".has(c))

// Where a cell's number is in the text, without its `&`.
pub data Span { start: Size, end: Size }

pub fn Span.within(self, text: Str) -> Str {
  from text

  text[@start..@end]
}

// `named` has where each path that's used as a value is, also without its `&`.
pub data Listing { cells: Cells, spans: List<Span>, named: List<Span> }

// Whether some line starts with a path, after any blanks. One that starts with // is a comment.
pub spec fn has_node_line(text: [u8]) -> Bool {
  any at, byte in text {
    byte == '/' and text.get(at + 1) != '/' and is_first_on_line(text, at)
  }
}

pub spec fn is_first_on_line(text: [u8], at: Int) -> Bool {
  before = text.get(at - 1) else return true
  before == '\n' or (before is ' ' | '\t' | '\r' and is_first_on_line(text, at - 1))
}

pub fn decode(take bytes: List<u8>) -> Text fails scan.ParseError {
  if bytes.find_invalid_utf8() is some(at) {
    fail scan.new(bytes[..at].utf8_lossy()).error_at(at, "expected UTF-8 text")
  }

  bytes.into_text() else panic("it was just checked")
}

// Only an overlay that's given to `apply` may name a node by its path, as in `&/soc/clock`.
pub fn read(text: Str, may_name_nodes: Bool = false) -> Listing fails scan.ParseError {
  var reader = Reader { input: scan.new(text), may_name_nodes }
  while not reader.input.is_at_end() { reader.read_line() }
  if reader.paths.is_empty() { fail reader.input.error_at(0, "this listing has no nodes") }

  Reader { input, cells, roles, spans, named, .. } = take reader
  checked = Cells(cells, roles) catch bad {
    fail input.error_at(spans[bad.at].start, bad.flaw.message)
  }

  Listing { cells: checked, spans, named }
}

type Reader {
  input: scan.Scanner,
  may_name_nodes: Bool,
  cells: List<u32> = [],
  roles: List<Role> = [],
  spans: List<Span> = [],
  named: List<Span> = [],
  paths: Set<Text> = Set(),
  node_handle: u32? = none,  // of the node that's being read
}

fn Reader.read_line(edit self) {
  if @has_more_on_line() {
    if @input.peek_byte() == '/' { @read_node() } else { @read_property() }
    if @has_more_on_line() { fail @input.error("expected the end of the line") }
  }

  _ = @input.eat("\n")
}

// Skips blanks and a comment, and returns whether anything else is left on the line.
fn Reader.has_more_on_line(edit self) -> Bool {
  @input.skip_while(blanks)
  if @input.eat("//") { @skip_comment() }
  not @is_at_line_end()
}

// Only blanks may follow a CR, or a comment would swallow any later lines that end in CR alone.
fn Reader.skip_comment(edit self) {
  _ = @input.eat_until_one_of(comment_stops)
  stop = @input.offset()
  @input.skip_while(blanks)
  if not @is_at_line_end() {
    fail @input.error_at(
      stop,
      "this comment has text after a CR, but lines must end in LF or CR LF",
    )
  }
}

fn Reader.is_at_line_end(self) -> Bool { @input.peek_byte() is none | some('\n') }

fn Reader.read_node(edit self) {
  span = @read_path()
  path = span.within(@input.text)
  if @paths.has(path) {
    fail @input.error_at(span.start, "this node is already listed")
  }

  @paths.add(path)
  @node_handle = none
}

fn Reader.read_path(edit self) -> Span {
  start = @input.offset()
  if not is_path(@input.eat_until_one_of(word_ends)) {
    fail @input.error_at(start, "expected a path such as /soc/uart@1000")
  }

  Span { start, end: @input.offset() }
}

// Each node has only one spelling, so that a repeated node is always noticed.
fn is_path(path: Str) -> Bool {
  names = path.strip_prefix("/") else return false
  names.is_empty()
    or names.split('/').all(name => name.size > 0 and name.skip(0, name_chars) == name.size)
}

pub fn is_handle_name(name: Str) -> Bool { name == "phandle" or name == "linux,phandle" }

fn Reader.read_property(edit self) {
  start = @input.offset()
  name = @input.eat_while(name_chars)
  if name.is_empty() {
    fail @input.error("expected a node's path or a property's name")
  }

  if @paths.is_empty() {
    fail @input.error_at(start, "a property must follow a node's path")
  }

  is_handle = is_handle_name(name)
  if not @has_more_on_line() and not is_handle { return }
  if not @input.eat("=") { fail @input.error("expected =") }
  if not @has_more_on_line() { fail @input.error("expected a value") }
  if is_handle { return @read_handle() }

  while @has_more_on_line() {
    if @input.eat("\"") {
      @skip_string()
    } else if not @input.eat("&") {
      _ = @read_cell(:number)
    } else if @may_name_nodes and @input.peek_byte() == '/' {
      @named.push(@read_path())
    } else {
      _ = @read_cell(:fixup)
    }
  }
}

// A node may give its handle again, as older trees do under both names. The repeat is kept as a
// fixup that points at the first, so that the two move together.
fn Reader.read_handle(edit self) {
  start = @input.offset()
  if @node_handle is some(first) {
    if @read_cell(:fixup) != first {
      fail @input.error_at(start, "this node already has a different handle")
    }
  } else {
    @node_handle = @read_cell(:handle)
  }
}

// Skips the rest of a string, whose opening quote has been read.
fn Reader.skip_string(edit self) {
  loop {
    _ = @input.eat_until_one_of(string_stops)
    if @input.eat("\"") { return }
    if not @input.eat("\\") { fail @input.error("expected a closing quote") }
    _ = @input.eat("\"") or @input.eat("\\")
  }
}

// This is called for every number, so inlining it saves `apply` a few percent.
inline fn Reader.read_cell(edit self, role: Role) -> u32 {
  start = @input.offset()
  cell = parse_cell(@input.eat_until_one_of(word_ends))
    else fail @input.error_at(start, "expected a number from 0 to 0xffffffff")

  @cells.push(cell)
  @roles.push(role)
  @spans.push(Span { start, end: @input.offset() })
  cell
}

fn parse_cell(word: Str) -> u32? {
  number = if word.strip_prefix("0x") is some(digits) {
    digits.parse_digits(16)
  } else {
    word.parse_digits(10)
  }

  u32.of(try number)
}
