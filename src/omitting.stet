// Chooses which of a merged tree's nodes `--omit-disabled` prints.
import graph { Graph }
import parallel
import ./hierarchy { Link }
import ./listing
import ./properties
import ./registry { Handle }

// `nodes` has each one's text by its path. Returns a flag for each, in order.
pub fn choose(nodes: Map<Text, Text>, handles: Map<Text, Handle>) -> List<Bool> {
  links = hierarchy.links(List.filled_by(nodes.size, at => nodes.key_at(at)[..]))
  is_disabled = parallel.filled_by(nodes.size, at => properties.is_disabled(nodes.value_at(at)))
  is_off = disabled_or_below(is_disabled, links)

  // A node needs those that it refers to, or its references would point at nothing. It needs its
  // parent too, which may be all that says that it's off.
  owners = owners_among(nodes, handles, is_off)
  referents = parallel.filled_by(nodes.size, at => {
    listing.fixups(nodes.value_at(at)).filter_map(handle => owners.get(handle))
  })

  var needs = links.map(link => (Int(link.child), Int(link.parent)))
  for at, others in referents {
    for other in others { needs.push((at, other)) }
  }

  on_or_needed(is_off, needs)
}

// Where the node that has each handle is, for those that are off.
fn owners_among(
  nodes: Map<Text, Text>,
  handles: Map<Text, Handle>,
  is_off: [Bool],
) -> Map<u32, Size> {
  own = parallel.filled_by(nodes.size, at => {
    if is_off[at] { handles.get(nodes.key_at(at)) } else { none }
  })

  var owners = Map<u32, Size>()
  for at, handle in own {
    if handle is some(number) { owners[number] = at }
  }

  owners
}

fn disabled_or_below(take is_disabled: List<Bool>, links: [Link]) -> List<Bool> {
  var is_off = is_disabled
  for link in links {
    if is_off[link.parent] { is_off[link.child] = true }
  }

  is_off
}

// In each of `needs`, the first node can't be printed without the second.
fn on_or_needed(is_off: [Bool], needs: [(Int, Int)]) -> List<Bool> {
  needed = Graph.from_edges(is_off.size, needs) else panic("memory should run out first")
  needed.descendants(is_off.map(off => not off))
}
