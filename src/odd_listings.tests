// Makes up listings that use every part of the format, for comparing the fast code with the plain.
import random
import ./fixtures { pick }

// Returns a listing that's valid if it has any nodes. Its handles are close together or far apart,
// as the seed decides.
pub fn valid(seed: u64, node_count: Size) -> Text {
  var rng = random.new(seed)
  spacing = pick_number(edit rng, [1, 1, 37, 100_003, 0x7fff_0000 / (node_count + 1)])
  var handles = List.filled_by(node_count, n => n * spacing + 1 + rng.below(spacing))
  rng.shuffle(edit handles)
  handles.truncate(rng.below(node_count + 1))

  var text = pick(edit rng, ["", "", "\n", " // first\n"])
  for n in 0..node_count {
    path = if n == 0 { "/" } else { "{"/bus@1".repeat(rng.below(4) * rng.below(6))}/n{n}" }
    add_line(edit text, edit rng, path)
    for _ in 0..rng.below(4) { add_line(edit text, edit rng, property(edit rng, handles)) }
    if handles.get(n) is some(handle) {
      for _ in 0..pick_number(edit rng, [1, 1, 1, 2, 3]) {
        name = pick(edit rng, ["phandle", "linux,phandle"])
        add_line(edit text, edit rng, "{name}{equals(edit rng)}{spelled(edit rng, handle)}")
      }
    }
  }

  if rng.below(4) == 0 { _ = text.pop() }
  text
}

// Returns a listing with a slip or two in it, which may or may not spoil it.
pub fn damaged(seed: u64, node_count: Size) -> List<u8> {
  var rng = random.new(~seed), text = valid(seed, node_count).into_bytes()
  for _ in 0..1 + rng.below(2) {
    at = rng.below(text.size + 1)
    slip = match rng.below(4) {
      0 => [u8(rng.below(256))].list()
      1 => concat(["\n", rng.choice(text.lines()) else "".bytes, "\n"])
      else => pick(edit rng, slips).into_bytes()
    }

    text.replace_range(at, min(at + rng.below(2), text.size), slip)
  }

  text
}

// Returns a listing with more CRs, in places where they can spoil nothing but a comment: beside a
// blank, anywhere in a comment, and in place of the LF that ends one.
pub fn with_more_crs(seed: u64, node_count: Size) -> Text {
  var rng = random.new(~seed), text = ""
  rarity = pick_number(edit rng, [3, 20, 100])
  for line in valid(seed, node_count).split_inclusive('\n') {
    inside_comment = start_of_comment(line).map(start => start + 2) else line.size
    var at = 0
    for char in line.chars {
      if (at >= inside_comment or char is ' ' | '\n') and rng.below(rarity) == 0 {
        text.add(pick(edit rng, ["\r", "\r\r", "\r \t", "\r{" ".repeat(70)}"]))
      }

      ends_in_cr = char == '\n' and at >= inside_comment and rng.below(rarity) == 0
      text.push_char(if ends_in_cr { '\r' } else { char })
      at += char.utf8_size()
    }
  }

  text
}

// Returns LINE:COLUMN for the first CR that's in a comment and has more than blanks after it.
pub fn place_of_hiding_cr(text: Str) -> Text? {
  for n, line in text.split('\n').list() {
    start = start_of_comment(line) else continue
    for at in start..line.size {
      if line[at] == '\r' and line.bytes[at..].any(byte => byte is not ' ' | '\t' | '\r') {
        return "{n + 1}:{line[..at].char_count() + 1}"
      }
    }
  }

  none
}

fn start_of_comment(line: Str) -> Size? {
  var is_quoted = false, is_escaped = false
  for at, byte in line.bytes {
    if not is_quoted and line.bytes[at..].starts_with("//") { return at }
    if byte == '"' and not is_escaped { is_quoted = not is_quoted }
    is_escaped = byte == '\\' and not is_escaped
  }

  none
}

// Returns whole lines of blanks and comments, many of which look as if they had a node.
pub fn filler(seed: u64, line_count: Size) -> Text {
  var rng = random.new(seed), text = ""
  for _ in 0..line_count { add_line(edit text, edit rng, pick(edit rng, filler_lines)) }
  text
}

const filler_lines: List<Text> = ["", "\r", "//", "///", "//a", "// /a", "\r//"]

const slips: List<Text> = [
  "", " ", "\n", "/", "//", "\"", "\\", "=", "&", "0", "9", "x", "f", "é", "\r",
]

const names: List<Text> = [
  "reg", "#size-cells", "cpu-phandle", "x-linux,phandle", "phantom", "phandles", "0x1", "a,._+-@#?",
]

const strings: List<Text> = [`""`, `"a,b"`, `"\\"`, `"\"&1\n"`, `"// é"`, `"phandle = 0"`]
const line_ends: List<Text> = ["", "", "", "\r", " \t", "\n", " // &1 /a", ` // 3" é\`, " ///"]

const edge_numbers: List<Int> = [
  0, 99_999_999, 100_000_000, 3_999_999_999, 4_000_000_000, 0xffff_ffff,
]

fn add_line(edit text: Text, edit rng: random.Rng, line: Str) {
  text.add(pick(edit rng, ["", "", "  ", "\t", " ".repeat(70)]))
  text.add("{line}{pick(edit rng, line_ends)}\n")
}

fn property(edit rng: random.Rng, handles: [Int]) -> Text {
  var line = pick(edit rng, names)
  if rng.below(8) == 0 { return line }

  line.add(equals(edit rng))
  for n in 0..pick_number(edit rng, [1, 1, 2, 3, 4, 30]) {
    if n > 0 and (not line.ends_with("\"") or rng.below(2) == 0) { line.add(" ") }
    line.add(match rng.below(4) {
      0 => pick(edit rng, strings)
      1 if not handles.is_empty() => "&{spelled(edit rng, pick_number(edit rng, handles))}"
      2 => spelled(edit rng, pick_number(edit rng, edge_numbers))
      else => spelled(edit rng, rng.below(1 << rng.below(33)))
    })
  }

  line
}

fn equals(edit rng: random.Rng) -> Text { pick(edit rng, [" = ", " = ", "=", "\t=\r "]) }

fn spelled(edit rng: random.Rng, number: Int) -> Text {
  width = if rng.below(4) == 0 { 1 + rng.below(20) } else { 1 }
  match rng.below(5) {
    0 => "0x{number.hex(width).upper_ascii()}"
    1 | 2 => "0x{number.hex(width)}"
    else => number.zero_pad(width)
  }
}

fn pick_number(edit rng: random.Rng, choices: [Int]) -> Int { choices[rng.below(choices.size)] }
