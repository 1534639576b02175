import ./listing

fn is_well_formed(text: [u8]) -> Bool {
  var marks = Marks()
  check(Padded.of(text), edit marks)
}

// Puts the line at each place in a block, and so across the ends of blocks and of lanes.
fn expect_everywhere(line: Str, is_good: Bool) {
  for indent in 0..block_size {
    text = "/first // \"\n{" ".repeat(indent)}{line}"
    expect is_well_formed(text) == is_good and is_well_formed("{text}\n/last") == is_good
  }
}

const good_lines: List<Text> = [
  "",
  "// é \" \\",
  "///",
  "\r// c\r\t \r",
  "/",
  "/ // c",
  "/a/b,._+-@#?\t\r",
  "a",
  "a// c",
  "a=1",
  "a = &1 &0x1 0xaF 09",
  `a = "" "\\" "\"//\n"1 "é"// "`,
  "a =\r\"// \rb\"\r1",
]

const bad_lines: List<Text> = [
  "/a/",
  "/a//b",
  "/a// c",
  "/a b",
  "/a=1",
  "/é",
  "= 1",
  `"a"`,
  "a/b",
  "a b",
  "a 1",
  "a =",
  "a = // 1",
  "a == 1",
  "a = 1// c",
  `a = 1"b"`,
  "a = &",
  "a = & 1",
  "a = &&1",
  "a = 1&1",
  "a = 0x",
  "a = 0X1",
  "a = 00x1",
  "a = 1x1",
  "a = 0x0x1",
  "a = 0xg",
  "a = a",
  "a = 1a",
  "a = -1",
  "a = /",
  `a = "`,
  `a = "\"`,
  `a = \"b"`,
  "//\ra",
  "// \r//",
  "// \" \r\"",
  "/a // c\r\r \té",
]

test "each kind of line is accepted, wherever it lies" {
  for line in good_lines {
    _ = listing.read("/first\nphandle = 1\n{line}")
    expect_everywhere(line, true)
  }
}

test "each kind of mistake is noticed, wherever it lies" {
  for line in bad_lines {
    expect listing.read("/first\nphandle = 1\n{line}") fails _
    expect_everywhere(line, false)
  }
}

test "a line may be longer than a lane's stretch" {
  long = "a = \"{"1 ".repeat(3000)}"
  expect is_well_formed("{long}\"") and not is_well_formed(long)
}

test "text may be hidden far behind a CR" {
  long = "//\r{" ".repeat(each(block_size, 6000))}"
  expect_everywhere(long, true)
  expect_everywhere("{long}a", false)
}

test "a listing has to be UTF-8" { expect not is_well_formed(concat(["// ", [u8(0xc3)]])) }

// Returns the rest of the line after each mark.
fn marked(text: Str, list: fn(Marks, edit List<Int>)) -> List<Text> {
  var marks = Marks(), positions = List<Int>()
  expect check(Padded.of(text), edit marks)
  list(marks, edit positions)
  positions.map(at => copy text[at - margin..].cut('\n').0)
}

test "paths, handles and fixups are marked, but not in a string or a comment" {
  text = "/a // /b &1\nphandle = 1\n /c\nd = \"&2\" &3 &0x4 &5 &6\n".repeat(20)
  expect marked(text, Marks.landmarks).join(";") + ";" == "/a // /b &1; = 1;/c;".repeat(20)
  expect marked(text, Marks.handles_and_fixups).join(";") + ";"
    == "3 &0x4 &5 &6;0x4 &5 &6;5 &6;6;".repeat(20)
}

test "a number is marked if it may be too large" {
  expect marked("a = 0xffffffff 999999999 3999999999", Marks.long_numbers).is_empty()
  number = each("0x100000000", "0x1000000000", "4000000000", "10000000000")
  expect marked("a = {number} 7", Marks.long_numbers) == [" 7"]
}

// One that's missed would be cut down to 32 bits, and might then pass for another node's handle.
test "so is one that lies across the end of a block" {
  number = each("0x100000000", "0x1000000000", "4294967296", "10000000000", "99999999999999999999")
  for indent in 0..block_size {
    line = "{" ".repeat(indent)}a = &{number} 7"
    expect marked(line, Marks.long_numbers) == [" 7"]

    // With more text, the next block is in the same lane.
    expect marked("{line}\n{"\n".repeat(lane_count * block_size)}", Marks.long_numbers) == [" 7"]
  }
}
