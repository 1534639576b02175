// Makes up small listings that share most of their paths, names and numbers, and merges them the
// slow way, straight from the rules. It uses none of the real code.
import random
import ./fixtures { pick }

type Kind = node(path: Text) | property(name: Text) | other

type Part =
  | words(Text)
  | handle(number: Int, spelling: Text)  // or a fixup, without its &
  | path(Text)
  | number(number: Int, spelling: Text)  // a plain one
  | string(Text)                         // without its quotes

pub data Line { kind: Kind, parts: List<Part> }

pub fn text_of(lines: [Line]) -> Text {
  var text = ""
  for line in lines {
    for part in line.parts {
      match part {
        :words(words) | :handle(_, words) | :path(words) | :number(_, words) => text.add(words)
        :string(contents) => text.add("\"{contents}\"")
      }
    }
  }

  text
}

const all_paths: List<Text> = ["/", "/a", "/a/b", "/ab", "/c@1"]

// A base and up to three overlays, as lines for the model and as texts for the real code.
pub data Stack { listings: List<List<Line>>, texts: List<Text> }

fn Stack.new(take listings: List<List<Line>>) -> Stack {
  texts = listings.map(lines => text_of(lines))
  Stack { listings, texts }
}

// The overlays name only nodes that are listed by then. A line with references has a comment that
// lists the paths that they mean, after "->".
pub fn stack(seed: u64) -> Stack {
  var rng = random.new(seed), listings = List<List<Line>>(), listed = List<Text>()
  for n in 0..2 + rng.below(3) {
    var paths = all_paths
    rng.shuffle(edit paths)
    paths.truncate(1 + rng.below(4))
    if n > 0 { listed.extend(paths) }
    listings.push(listing(edit rng, paths, listed))
    listed.extend(paths)
  }

  Stack(listings)
}

fn listing(edit rng: random.Rng, paths: [Text], nameable: [Text]) -> List<Line> {
  var numbers: List<Int> = [1, 2, 3, 4, 10]
  if rng.below(3) == 0 { numbers.push(0xffff_fffe - rng.below(12)) }
  rng.shuffle(edit numbers)
  var owned = List<(Text, Int)>(), lines = List<Line>()
  for n, path in paths {
    if rng.below(2) == 0 { owned.push((path, numbers[n])) }
  }

  if rng.below(2) == 0 { lines.push(line(edit rng, :other, [:words("// /a")])) }
  for path in paths {
    var body = List.filled_by(rng.below(6), _ => body_line(edit rng, owned, nameable))
    if owned.first_where(pair => pair.0 == path) is some(pair) {
      for _ in 0..1 + rng.below(3) {
        name = pick(edit rng, ["phandle", "linux,phandle"])
        body.push(line(edit rng, :property(name), [:words("{name} = "), spelled(edit rng, pair.1)]))
      }
    }

    rng.shuffle(edit body)
    lines.push(line(edit rng, :node(path), [:words(path)]))
    lines.append(body)
  }

  lines
}

// The same stack, with a `status` line or two in about half of its nodes.
pub fn stack_with_statuses(seed: u64) -> Stack {
  var rng = random.new(~seed)
  listings = stack(seed).listings.map(lines => {
    var new_lines = List<Line>()
    for old_line in lines {
      new_lines.push(old_line)
      if old_line.kind is not :node(_) { continue }
      for _ in 0..rng.below(2) * (1 + rng.below(2)) { new_lines.push(status_line(edit rng)) }
    }

    new_lines
  })

  Stack(listings)
}

const disabled = Part.words(`"disabled"`)

// Its value is the part `disabled` just if that's all of it.
fn status_line(edit rng: random.Rng) -> Line {
  name = Part.words(pick(edit rng, ["status = ", "status=", "status\t=\r"]))
  value: List<Part> = match rng.below(8) {
    0 => [:string("okay")]
    1 => [:string("Disabled")]
    2 => [:words(`"disabled" `), :number(1, "1")]
    3 => [:number(1, "1"), :words(` // "disabled"`)]
    else => [disabled]
  }

  line(edit rng, :property("status"), [name] + value)
}

fn body_line(edit rng: random.Rng, owned: [(Text, Int)], nameable: [Text]) -> Line {
  if rng.below(4) == 0 {
    return line(edit rng, :other, [:words(pick(edit rng, ["", "// x", `// x = 2 "/ab"`]))])
  }

  name = pick(edit rng, ["x", "xy", "y", "cpu-phandle", "3"])
  var parts: List<Part> = [:words(name)], targets = List<Text>()
  for n in 0..rng.below(4) {
    parts.push(:words(if n == 0 { "=" } else { " " }))
    if rng.below(3) == 0 and rng.choice(owned) is some(pair) {
      parts.extend([:words("&"), spelled(edit rng, pair.1)])
      targets.push(pair.0)
    } else if rng.below(2) == 0 and rng.choice(nameable) is some(path) {
      parts.extend([:words("&"), :path(path)])
      targets.push(path)
    } else {
      parts.push(plain_value(edit rng))
    }
  }

  if not targets.is_empty() { parts.push(:words(" // -> {targets.join(" ")}")) }
  line(edit rng, :property(name), parts)
}

const plain_numbers: List<Int> = [1, 2, 3, 4, 5, 6, 10, 11, 12, 0xffff_fffe, 0xffff_ffff]
const other_strings: List<Text> = ["é&1", "&/a", "", "4", "a", "x:/a", `\"/a`]
const after_paths: List<Text> = ["", "", ":", ":9600:8", `:\" 1 \\`, "/", "b", " ", "//:"]

// Many of these are a node's handle or its path, or nearly so.
fn plain_value(edit rng: random.Rng) -> Part {
  match rng.below(5) {
    0 => :string(pick(edit rng, other_strings))
    1 | 2 => :string(pick(edit rng, all_paths) + pick(edit rng, after_paths))
    else => {
      number = plain_numbers[rng.below(plain_numbers.size)]
      :number(number, spelling_of(edit rng, number))
    }
  }
}

fn line(edit rng: random.Rng, kind: Kind, parts: [Part]) -> Line {
  indent = Part.words(pick(edit rng, ["", "  ", "\t"]))
  ending = Part.words(pick(edit rng, ["\n", "\r\n", " // &1\n", " // 1 \"/a\"\n"]))
  Line { kind, parts: [indent] + parts + [ending] }
}

fn spelled(edit rng: random.Rng, number: Int) -> Part {
  :handle(number, spelling_of(edit rng, number))
}

fn spelling_of(edit rng: random.Rng, number: Int) -> Text {
  spellings: List<Text> = [
    "{number}",
    "0{number}",
    "0x{number.hex(1 + rng.below(12)).upper_ascii()}",
  ]
  pick(edit rng, spellings)
}

// Returns none if the overlay is rejected.
pub fn merged(base: [Line], overlay: [Line]) -> List<Line>? {
  var tree = copy base, path = ""
  for line in overlay {
    match line.kind {
      :node(own_path) => {
        path = own_path
        if not tree.any(other => other.kind == line.kind) { tree.push(line) }
      }
      :property(_) => if not is_handle(line) or handle_of(base, path) is none {
        parts = line.parts.map(part => moved(part, base, overlay))
        set(edit tree, path, Line { ..line, parts })
      }
      :other => {}
    }
  }

  for part in overlay.flat_map(line => line.parts) {
    if part is :path(named) and handle_of(tree, named) is none {
      next = highest(tree) + 1
      parts: List<Part> = [:words("  phandle = "), :handle(next, "{next}"), :words("\n")]
      set(edit tree, named, Line { kind: :property("phandle"), parts })
    }
  }

  if highest(tree) > 0xffff_fffe { return none }
  tree.map(line => Line { ..line, parts: line.parts.map(part => resolved(part, tree)) })
}

fn moved(part: Part, base: [Line], overlay: [Line]) -> Part {
  :handle(number, spelling) = part else return part
  owner = all_paths.first_where(path => handle_of(overlay, path) == number) else panic("no owner")
  new = handle_of(base, owner) else (number + highest(base))
  if new == number { return part }
  :handle(new, if spelling.starts_with("0x") { "0x{new.hex(spelling.size - 2)}" } else { "{new}" })
}

fn resolved(part: Part, tree: [Line]) -> Part {
  :path(path) = part else return part
  number = handle_of(tree, path) else panic("it has just been given one")
  :handle(number, "{number}")
}

// Returns none if no node is left.
pub fn without_disabled(tree: [Line]) -> List<Line>? {
  listed = all_paths.filter(path => not places_of(tree, path).is_empty())
  var printed = listed.filter(path => not is_off(tree, path))
  while listed.first_where(path => not printed.has(path) and is_needed(tree, path, printed))
      is some(path) {
    printed.push(path)
  }

  if printed.is_empty() { return none }
  var rest = copy tree
  for path in listed.filter(path => not printed.has(path)) {
    own = places_of(rest, path)
    rest.remove_range(own[0], own[own.size - 1] + 1)
  }

  rest
}

// What's said of the nodes that are in `tree`, but not in `printed`.
pub fn warnings(tree: [Line], printed: [Line]) -> List<Text> {
  parts = printed.flat_map(line => line.parts)
  var found = List<Text>()
  for line in tree {
    :node(path) = line.kind else continue
    if not places_of(printed, path).is_empty() { continue }
    if handle_of(tree, path) is some(handle)
        and parts.any(part => part is :number(number, _) and number == handle) {
      found.push("left out {path}, but a printed node has the number {handle}")
    }

    if parts.any(part => part is :string(text) and (text == path or text.starts_with("{path}:"))) {
      found.push("left out {path}, but a printed node has its path")
    }
  }

  found
}

// Whether the node is disabled, or below one that is.
fn is_off(tree: [Line], path: Str) -> Bool {
  all_paths.any(other => is_disabled(tree, other) and (other == path or is_below(path, other)))
}

fn is_disabled(tree: [Line], path: Str) -> Bool {
  last = places_of(tree, path).last_where(at => tree[at].kind is :property("status"))
  last is some(at) and tree[at].parts.has(disabled)
}

fn is_below(path: Str, other: Str) -> Bool {
  if other == "/" { path != "/" } else { path.starts_with("{other}/") }
}

fn is_needed(tree: [Line], path: Str, printed: [Text]) -> Bool {
  printed.any(other => {
    parts = places_of(tree, other).flat_map(at => tree[at].parts)
    is_below(other, path)
      or parts.any(part => part is :handle(number, _) and handle_of(tree, path) == number)
  })
}

fn set(edit tree: List<Line>, path: Str, line: Line) {
  own = places_of(tree, path)
  same = own.filter(at => tree[at].kind == line.kind)
  if same.is_empty() { return tree.insert(own[own.size - 1] + 1, line) }

  tree[same[0]] = line
  for at in reverse same[1..] { _ = tree.remove(at) }
}

// Where a node's path and its properties are.
fn places_of(lines: [Line], path: Str) -> List<Int> {
  var places = List<Int>(), is_inside = false
  for at, line in lines {
    if line.kind is :node(other) { is_inside = other == path }
    if is_inside and line.kind is not :other { places.push(at) }
  }

  places
}

fn is_handle(line: Line) -> Bool { line.kind is :property("phandle" | "linux,phandle") }

fn handle_of(lines: [Line], path: Str) -> Int? {
  for at in places_of(lines, path) {
    for part in lines[at].parts {
      if is_handle(lines[at]) and part is :handle(number, _) { return number }
    }
  }

  none
}

fn highest(lines: [Line]) -> Int {
  all_paths.filter_map(path => handle_of(lines, path)).max() else 0
}
