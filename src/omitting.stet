// `apply --omit-disabled`, which takes disabled nodes out of a merged tree's text, and warns of
// what may have pointed at them.
//
// A node is *off* if it's disabled, or below one that is. It's *left out* if it's off and no
// printed node needs it. Each list of flags has one for every node, in the tree's order.
import graph { Graph }
import parallel
import ./hierarchy { lies_below }
import ./merging { Nodes, Tree }
import ./outline
import ./properties
import ./registry { Registry }
import ./values

part omitting/choosing, omitting/mentions

pub data Trimmed { text: Text, warnings: List<Text> }

// Returns none if no node is left.
pub fn without_disabled(tree: Tree) -> Trimmed? {
  is_left_out = find_left_out(tree.nodes, tree.registry)
  if not is_left_out.has(false) { return none }

  var text = tree.preamble
  for at in 0..tree.nodes.size {
    node_text = tree.nodes.value_at(at)
    start = if is_left_out[at] { outline.end_of_properties(node_text) } else { 0 }
    text.add(node_text[start..])
  }

  Trimmed { text, warnings: warnings(tree, is_left_out) }
}

spec fn has_handle(nodes: Nodes, registry: Registry, at: Int, handle: u32) -> Bool {
  0 <= at < nodes.size and registry.handles.get(nodes.key_at(at)) is some(own) and own == handle
}

// Each wanted node's position, by its handle.
fn positions_by_handle(nodes: Nodes, registry: Registry, is_wanted: [Bool]) -> Map<u32, Size> {
  require is_wanted.size == nodes.size
  claim every at in 0..nodes.size {
    if is_wanted[at] and registry.handles.get(nodes.key_at(at)) is some(handle) {
      result.get(handle) == at
    }
  }

  own = parallel.filled_by(nodes.size, at => {
    if is_wanted[at] { registry.handles.get(nodes.key_at(at)) } else { none }
  })

  // The paths differ, so their handles do too, and no entry is written over.
  prove every at in 0..nodes.size { nodes.position(nodes.key_at(at)) == at }

  var positions = Map<u32, Size>()
  for at, handle in own {
    invariant every i in 0..at {
      if own[i] is some(number) { positions.get(number) == i }
    }

    if handle is some(number) { positions[number] = at }
  }

  positions
}
