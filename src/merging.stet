// Merges overlays into a tree, which starts as the base and is kept as text.
import scan
import ./listing { Listing, Span }
import ./outline { Node }
import ./properties { Property }
import ./registry { Handle, Owners, Registry }
import ./renumbering { Verdict }
import ./section { Routine }

// Each node's text by its path, in order.
pub type Nodes = Map<Text, Text>

pub type Tree {
  pub readonly preamble: Text,  // the lines before the first node
  pub readonly nodes: Nodes,
  pub readonly registry: Registry,
}

pub fn Tree.new(text: Str) -> Tree fails scan.ParseError {
  base = listing.read(text)
  nodes = outline.nodes(text)
  Tree {
    preamble: text[..nodes[0].span.start],
    nodes: Map.of(nodes, node => (node.path.text(), with_ending(node.span.within(text)))),
    registry: Registry(owners_in(base, nodes)),
  }
}

pub fn Tree.text(self) -> Text {
  var text = @preamble
  for _, node_text in @nodes { text.add(node_text) }
  text
}

// Fails if the overlay has a mistake. If it doesn't fit, the tree is of no more use.
pub fn Tree.apply(edit self, text: Str, fast: Routine) -> Verdict fails scan.ParseError {
  claim registry.keeps_handles(old @registry, @registry)

  // The references are worked out from the handles that the nodes end up with.
  claim if succeeds and result.fits {
    any Tree.new_numbers(tree, source, _, _) returned replacements {
      identical(tree.registry, @registry)
        and source == text
        and any rewritten(original, used) returned _ { original == text and used == replacements }
    }
  }

  overlay = listing.read(text, may_name_nodes: true)
  nodes = outline.nodes(text)
  @check_named(text, overlay.named, nodes)
  owners = owners_in(overlay, nodes)

  highest_before = @registry.highest
  verdict = @registry.add_overlay(overlay.cells, owners, fast)
  if not verdict.fits { return verdict }
  given = @registry.give_handles(overlay.named.map(span => span.within(text)))
    else return Verdict { ..verdict, fits: false }

  new_text = with_ending(rewritten(text, @new_numbers(text, overlay, owners)))
  for node in outline.nodes(new_text) {
    had_handle = @registry.handles.get(node.path) is some(handle) and handle <= highest_before
    @merge_node(node.path, node.span.within(new_text), had_handle)
  }

  for path in given { @add_handle_line(path) }

  verdict
}

fn Tree.check_named(self, text: Str, named: [Span], overlay_nodes: [Node]) {
  in_overlay = Set.of(overlay_nodes.map(node => node.path))
  for span in named {
    path = span.within(text)
    if not @nodes.has(path) and not in_overlay.has(path) {
      ampersand = span.start - 1
      fail scan.new(text).error_at(ampersand, "no such node: {path}")
    }
  }
}

fn Tree.merge_node(edit self, path: Str, overlay_text: Str, had_handle: Bool) {
  var incoming = properties.of_node(overlay_text)
  if had_handle {
    incoming.retain(property => not listing.is_handle_name(property.name))
  }

  path_line = outline.lines(overlay_text)[0]
  edit node_text = @nodes.get_or_insert(path, path_line)
  node_text = properties.set_all(node_text, incoming)
}

fn Tree.add_handle_line(edit self, path: Str) {
  line = "  phandle = {@registry.handles[path]}\n"
  @nodes[path] = properties.set_all(@nodes[path], [Property { name: "phandle", line }])
}

fn owners_in(found: Listing, nodes: [Node]) -> Owners {
  var owners = Map<Handle, Text>(), node_index: Size = 0
  for at, role in found.cells.roles {
    if role is not :handle { continue }
    while nodes[node_index].span.end <= found.spans[at].start { node_index += 1 }
    owners[found.cells.numbers[at]] = nodes[node_index].path
  }

  owners
}

// A handle to write in place of what's in the span.
data Replacement { span: Span, handle: Handle }

fn Tree.new_numbers(self, text: Str, overlay: Listing, owners: Owners) -> List<Replacement> {
  // Each handle and fixup is replaced by its own node's handle, unless it's that already, and so is
  // each path. Nothing else is replaced.
  spec numbers = overlay.cells.numbers
  claim every at, number in numbers {
    overlay.cells.roles[at] is :number
      or @is_handle_of_owner(owners, number, number)
      or any new in result {
        overlay.spans.get(at) == new.span and @is_handle_of_owner(owners, number, new.handle)
      }
  }

  claim every span in overlay.named {
    any new in result {
      new.span == span and @is_handle_of_named(text, span, new.handle)
    }
  }

  claim every new in result {
    (overlay.named.has(new.span) and @is_handle_of_named(text, new.span, new.handle))
      or any at, number in numbers {
        overlay.cells.roles[at] is not :number
          and overlay.spans.get(at) == new.span
          and @is_handle_of_owner(owners, number, new.handle)
      }
  }

  var replacements = List<Replacement>()
  for at, number in overlay.cells.numbers {
    if overlay.cells.roles[at] is :number { continue }
    handle = @registry.handles[owners[number]]

    // Even a number's leading zeros stay if it hasn't changed.
    if handle != number {
      replacements.push(Replacement { span: overlay.spans[at], handle })
    }
  }

  for span in overlay.named {
    replacements.push(Replacement { span, handle: @registry.handles[span.within(text)] })
  }

  replacements.sort_by_int(replacement => replacement.span.start)
  replacements
}

// Whether `handle` belongs to the node that has `number` in the overlay.
spec fn Tree.is_handle_of_owner(self, owners: Owners, number: u32, handle: u32) -> Bool {
  Handle.of(number) is some(own)
    and owners.get(own) is some(path)
    and @registry.handles.get(path) is some(found)
    and found == handle
}

// Whether `handle` belongs to the node whose path is in the span.
spec fn Tree.is_handle_of_named(self, text: Str, span: Span, handle: u32) -> Bool {
  text.slice(span.start, span.end) is some(path)
    and @registry.handles.get(path) is some(found)
    and found == handle
}

fn rewritten(text: Str, replacements: [Replacement]) -> Text {
  var new_text = "", copied: Size = 0
  for replacement in replacements {
    new_text.add(text[copied..replacement.span.start])
    new_text.add(respelled(replacement.span.within(text), replacement.handle))
    copied = replacement.span.end
  }

  new_text + text[copied..]
}

// As in `renumber`, a number in hex stays in hex and keeps its width. A path becomes decimal.
fn respelled(original: Str, handle: Int) -> Text {
  digits = original.strip_prefix("0x") else return "{handle}"
  "0x{handle.hex(digits.size)}"
}

fn with_ending(text: Str) -> Text {
  if text.ends_with("\n") { text } else { "{text}\n" }
}
