// Finds the properties' values in some whole lines of a listing. It has to be one that listing.stet
// has accepted, so nothing is checked here, and no number is parsed until it's needed.
import ./listing { blanks }

const word_ends = ascii_set(" \t\r\n")
const string_stops = ascii_set("\"\\")

// A search for `=` or `&` also stops where a string, a comment or a path starts, to pass over it.
const to_equals = ascii_set("=\"/")
const to_ampersand = ascii_set("&\"/")

// Returns what follows the next `=` or `&` that counts, or nothing if there's none.
inline fn skip(text: Str, stops: AsciiSet) -> Str {
  var rest = text
  while rest.find_in(stops) is some(at) {
    rest = rest[at..]
    match rest[0] {
      '"' => rest = rest[first_value(rest).size..]
      '/' => rest = rest[rest.find_or_end('\n')..]
      else => return rest[1..]
    }
  }

  ""
}

// The value that the text starts with. A string has its quotes.
fn first_value(text: Str) -> Str {
  if text[0] != '"' { return text[..text.find_in(word_ends) else text.size] }

  var at: Size = 1
  loop {
    at += text.bytes[at..].find_in(string_stops) else panic("the string should be closed")
    if text[at] == '"' { return text[..at + 1] }
    at += 2  // the backslash, and the byte after it
  }
}

// Steps through the values, and gives each as it's written, such as `&1`, `0x20` or `"okay"`.
pub type Written { rest: Str }

pub fn written(lines: Str) -> Written { Written { rest: skip(lines, to_equals) } }

pub Written is Iterator {
  fn next(edit self) -> Str? {
    var rest = @rest.trim_start_chars(blanks)
    if rest.get(0) is some('\n' | '/') { rest = skip(rest, to_equals).trim_start_chars(blanks) }
    if rest.is_empty() { return none }

    value = first_value(rest)
    @rest = rest[value.size..]
    value
  }
}

// The handles that the fixups point at. A handle that a node gives again isn't among them.
pub fn fixups(lines: Str) -> List<u32> {
  // This skips straight to each `&`, for speed. Stepping through all of the values made a whole run
  // up to a tenth slower, since every node is searched and few values are fixups.
  var found = List<u32>(), rest = skip(lines, to_ampersand)
  while not rest.is_empty() {
    found.push(number_in(first_value(rest)))
    rest = skip(rest, to_ampersand)
  }

  found
}

// A string is as it's written between its quotes, with any backslashes.
pub type PlainValue = number(u32) | string(Str)

// The values that have no `&`. A node's own handle is among them.
pub fn plain(lines: Str) -> List<PlainValue> {
  var found = List<PlainValue>()
  for value in written(lines) {
    match value[0] {
      '&' => {}
      '"' => found.push(:string(value[1..value.size - 1]))
      else => found.push(:number(number_in(value)))
    }
  }

  found
}

fn number_in(word: Str) -> u32 {
  number = if word.strip_prefix("0x") is some(digits) {
    digits.parse_digits(16)
  } else {
    word.parse_digits(10)
  }

  u32(number else panic("these lines should have been accepted"))
}
