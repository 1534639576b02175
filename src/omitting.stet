// `apply --omit-disabled`, which takes disabled nodes out of a merged tree's text, and warns of
// what may have pointed at them.
import graph { Graph }
import parallel
import ./hierarchy { lies_below }
import ./merging { Nodes, Tree }
import ./outline
import ./properties
import ./registry { Registry }
import ./values

part omitting/choosing, omitting/mentions

pub data Trimmed { text: Text, warnings: List<Text> }

// Returns none if no node is left.
pub fn without_disabled(tree: Tree) -> Trimmed? {
  is_printed = choose(tree.nodes, tree.registry)
  if not is_printed.has(true) { return none }

  var text = tree.preamble
  for at in 0..tree.nodes.size {
    node_text = tree.nodes.value_at(at)
    start = if is_printed[at] { 0 } else { outline.end_of_properties(node_text) }
    text.add(node_text[start..])
  }

  Trimmed { text, warnings: warnings(tree, is_printed) }
}

spec fn has_handle(nodes: Nodes, registry: Registry, at: Int, handle: u32) -> Bool {
  0 <= at < nodes.size and registry.handles.get(nodes.key_at(at)) is some(own) and own == handle
}

// Where the node that has each handle is, for those that are off.
fn owners_among(nodes: Nodes, registry: Registry, is_off: [Bool]) -> Map<u32, Size> {
  require is_off.size == nodes.size
  claim every at in 0..nodes.size {
    if is_off[at] and registry.handles.get(nodes.key_at(at)) is some(handle) {
      result.get(handle) == at
    }
  }

  own = parallel.filled_by(nodes.size, at => {
    if is_off[at] { registry.handles.get(nodes.key_at(at)) } else { none }
  })

  // The paths differ, so their handles do too, and no entry is written over.
  prove every at in 0..nodes.size { nodes.position(nodes.key_at(at)) == at }

  var owners = Map<u32, Size>()
  for at, handle in own {
    invariant every i in 0..at {
      if own[i] is some(number) { owners.get(number) == i }
    }

    if handle is some(number) { owners[number] = at }
  }

  owners
}
