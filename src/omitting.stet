// Chooses which of a merged tree's nodes `--omit-disabled` prints.
import graph { Graph }
import ./hierarchy { Link }
import ./listing
import ./properties
import ./registry { Handle }

// `nodes` has each one's text by its path. Returns a flag for each, in order.
pub fn choose(nodes: Map<Text, Text>, handles: Map<Text, Handle>) -> List<Bool> {
  links = hierarchy.links(List.filled_by(nodes.size, at => nodes.key_at(at)[..]))
  is_off = disabled_or_below(nodes.map((_, text) => properties.is_disabled(text)), links)

  var owners = Map<u32, Size>()  // of the handles that could be left out
  for at in 0..nodes.size {
    if is_off[at] and handles.get(nodes.key_at(at)) is some(handle) { owners[handle] = at }
  }

  // A node needs those that it refers to, or its references would point at nothing. It needs its
  // parent too, which may be all that says that it's off.
  var needs = links.map(link => (Int(link.child), Int(link.parent)))
  for at in 0..nodes.size {
    for handle in listing.fixups(nodes.value_at(at)) {
      if owners.get(handle) is some(owner) { needs.push((at, owner)) }
    }
  }

  on_or_needed(is_off, needs)
}

fn disabled_or_below(take is_disabled: List<Bool>, links: [Link]) -> List<Bool> {
  var is_off = is_disabled
  for link in links {
    if is_off[link.parent] { is_off[link.child] = true }
  }

  is_off
}

// In each of `needs`, the first node can't be printed without the second.
fn on_or_needed(is_off: [Bool], needs: [(Int, Int)]) -> List<Bool> {
  needed = Graph.from_edges(is_off.size, needs) else panic("memory should run out first")
  needed.descendants(is_off.map(off => not off))
}
