import ./plain

const every_feature = """
  // A comment, with phandle = 9 and &9 in it.
  /
    #address-cells = 1

  /soc/uart@1000  // This points at a node that comes later.
    compatible = "a \\"&1\\" // \\\\" "ns16550a"
    clocks=&0x02 0xFFFFFFFF\t&1
    dma-coherent
    phandle = 1
  /soc/clock\r
    linux,phandle = 2\r
    phandle = 0x2
  """

// Returns where and why a listing is refused.
fn refusal(text: Str, may_name_nodes: Bool = false) -> Text {
  _ = read(text, may_name_nodes) catch e { return "{e.line}:{e.column}: {e.message}" }
  "accepted"
}

test "reads every part of the format" {
  found = read(every_feature).cells
  expect found.numbers == [1, 2, 0xffff_ffff, 1, 1, 2, 2]
  expect found.roles == [:number, :fixup, :number, :fixup, :handle, :handle, :fixup]
}

test "a listing needs a node, and one is enough" {
  text = each("", "\n", "  // nothing")
  expect refusal(text) == "1:1: this listing has no nodes"
  expect read("{text}\n/").cells.numbers.is_empty()
}

test "a line that isn't a node or a property is refused" {
  expect refusal("a = 1") == "1:1: a property must follow a node's path"
  expect refusal("/a\n = 1") == "2:2: expected a node's path or a property's name"
  expect refusal("/a\nb 1") == "2:3: expected ="
  expect refusal("/a\nb = // 1") == "2:9: expected a value"
  expect refusal("/a b") == "1:4: expected the end of the line"
  expect refusal(each("/a/", "/a//b", "/a;")) == "1:1: expected a path such as /soc/uart@1000"
  expect refusal("/a\n/b\n/a") == "3:1: this node is already listed"
}

test "a value that isn't a number, a fixup or a string is refused" {
  word = each("4294967296", "0x100000000", "99999999999999999999", "-1", "0x", "1a", "<1>", "1;")
  expect refusal("/a\nb = {word}") == "2:5: expected a number from 0 to 0xffffffff"
  expect refusal("/a\nb = & 1") == "2:6: expected a number from 0 to 0xffffffff"
  expect refusal("/a\nb = \"c\\\"\nd = \"") == "2:9: expected a closing quote"
}

test "a path is only a value where that's allowed, after & and spelled like a node's" {
  text = "/a\nb = &/ \"&/c\"&/d/e@1\t2 // &/f\ng = &/h"
  expect read(text, may_name_nodes: true).named.map(span => span.within(text))
    == ["/", "/d/e@1", "/h"]
  expect refusal(text) == "2:6: expected a number from 0 to 0xffffffff"

  path = each("/a/", "//", "/a// b", `/a"b"`, "/a&/a")
  expect refusal("/a\nb = &{path}", true) == "2:6: expected a path such as /soc/uart@1000"
  expect refusal("/a\nb = /a", true) == "2:5: expected a number from 0 to 0xffffffff"
  expect refusal("/a\nphandle = &/a", true) == "2:11: expected a number from 0 to 0xffffffff"
}

test "a node's handle is one number" {
  expect refusal("/a\nphandle") == "2:8: expected ="
  expect refusal("/a\nphandle = 1 2") == "2:13: expected the end of the line"
  expect refusal("/a\nphandle = {each("&1", `"1"`)}")
    == "2:11: expected a number from 0 to 0xffffffff"
  expect refusal("/a\nphandle = 1\n/b\nphandle = 2\nlinux,phandle = 1")
    == "5:17: this node already has a different handle"
}

test "a bad handle or fixup is reported where it's written" {
  expect refusal("/a\nb = 7\nphandle = 0") == "3:11: a handle must be from 1 to 0xfffffffe"
  expect refusal("/a\nphandle = 1\n/b\nphandle = 0x1")
    == "4:11: another node already has this handle"
  expect refusal("/a\nphandle = 1\nb = &1 &2")
    == "3:9: no node in this listing has the handle that this fixup points at"
}

fn shifted(text: Str, base_highest: u32) -> Text {
  plain.renumbered(text, base_highest) else panic("the overlay should fit")
}

test "rewriting changes only the numbers that moved" {
  expect shifted(every_feature, 0) == every_feature
  expect shifted(every_feature, 15)
    == every_feature
      .replace("&0x02 0xFFFFFFFF\t&1", "&0x11 0xFFFFFFFF\t&16")
      .replace("phandle = 1\n", "phandle = 16\n")
      .replace("phandle = 2\r", "phandle = 17\r")
      .replace("phandle = 0x2", "phandle = 0x11")
}

test "a number in hex keeps its leading zeros" {
  expect shifted("/a\nphandle = 0x0001\n", 0xff) == "/a\nphandle = 0x0100\n"
}

test "damaged input is refused, or else rewritten so that it reads back" (
  position: u16,
  new_byte: u8?,
) {
  var input = copy every_feature.bytes
  at = Int(position) % input.size
  if new_byte is some(byte) { input[at] = byte } else { input.truncate(at) }
  text = input.utf8_lossy()
  overlay = read(text) catch _ { return }
  reread = read(shifted(text, 99)).cells
  expect reread.roles == overlay.cells.roles
  for index, cell in overlay.cells.numbers {
    expect reread.numbers[index] == cell + if reread.roles[index] is :number { 0 } else { 99 }
  }
}
