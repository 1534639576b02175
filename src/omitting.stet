// Chooses which of a merged tree's nodes `--omit-disabled` prints, and which it warns of.
import graph { Graph }
import parallel
import ./hierarchy { lies_below }
import ./properties
import ./registry { Registry }
import ./values

// Each node's text by its path, in order.
type Nodes = Map<Text, Text>

// Returns a flag for each node, which says whether it's printed.
pub fn choose(nodes: Nodes, registry: Registry) -> List<Bool> {
  claim result.size == nodes.size

  // A node is only left out if it's disabled, or below one that is.
  claim every at, is_printed in result { is_printed or is_disabled_or_below(nodes, at) }

  // No node is left out whose handle a printed one refers to.
  claim every at, is_printed in result {
    if is_printed {
      every handle in values.fixups(nodes.value_at(at)) {
        every other in 0..nodes.size {
          if has_handle(nodes, registry, other, handle) { result[other] }
        }
      }
    }
  }

  links = hierarchy.links(List.filled_by(nodes.size, at => nodes.key_at(at)[..]))
  is_off = find_off(nodes, links)

  // A node needs those that it refers to, or its references would point at nothing. It needs its
  // parent too, which may be all that says that it's off.
  var needs = references(nodes, registry, is_off)
  for link in links { needs.push((link.child, link.parent)) }
  on_or_needed(is_off, needs)
}

spec fn is_disabled_or_below(nodes: Nodes, at: Int) -> Bool {
  require 0 <= at < nodes.size

  any other in 0..nodes.size {
    properties.is_disabled(nodes.value_at(other))
      and (other == at or lies_below(nodes.key_at(at), nodes.key_at(other)))
  }
}

spec fn has_handle(nodes: Nodes, registry: Registry, at: Int, handle: u32) -> Bool {
  0 <= at < nodes.size and registry.handles.get(nodes.key_at(at)) is some(own) and own == handle
}

// A node is off if it's disabled, or below one that is.
fn find_off(nodes: Nodes, links: [hierarchy.Link]) -> List<Bool> {
  proved require every link in links {
    link.child < nodes.size
      and link.parent < nodes.size
      and lies_below(nodes.key_at(link.child), nodes.key_at(link.parent))
  }

  claim result.size == nodes.size
  claim every at, is_off in result {
    if is_off { is_disabled_or_below(nodes, at) }
  }

  var is_off = parallel.filled_by(nodes.size, at => properties.is_disabled(nodes.value_at(at)))
  for link in links {
    if is_off[link.parent] { is_off[link.child] = true }
  }

  is_off
}

// Pairs each node with each one that it refers to, if that's off.
fn references(nodes: Nodes, registry: Registry, is_off: [Bool]) -> List<(Int, Int)> {
  require is_off.size == nodes.size
  claim every at in 0..nodes.size {
    every handle in values.fixups(nodes.value_at(at)) {
      every other in 0..nodes.size {
        if is_off[other] and has_handle(nodes, registry, other, handle) { result.has((at, other)) }
      }
    }
  }

  owners = owners_among(nodes, registry, is_off)
  referents = parallel.filled_by(nodes.size, at => {
    values.fixups(nodes.value_at(at)).filter_map(handle => owners.get(handle))
  })

  var pairs = List<(Int, Int)>()
  for at, others in referents {
    invariant every i in 0..at {
      every other in referents[i] { pairs.has((i, other)) }
    }

    for n, other in others {
      invariant every i in 0..at {
        every done in referents[i] { pairs.has((i, done)) }
      }

      invariant every k in 0..n { pairs.has((at, others[k])) }

      pairs.push((at, other))
    }
  }

  pairs
}

// Where the node that has each handle is, for those that are off.
fn owners_among(nodes: Nodes, registry: Registry, is_off: [Bool]) -> Map<u32, Size> {
  require is_off.size == nodes.size
  claim every at in 0..nodes.size {
    if is_off[at] and registry.handles.get(nodes.key_at(at)) is some(handle) {
      result.get(handle) == at
    }
  }

  own = parallel.filled_by(nodes.size, at => {
    if is_off[at] { registry.handles.get(nodes.key_at(at)) } else { none }
  })

  // The paths differ, so their handles do too, and no entry is written over.
  prove every at in 0..nodes.size { nodes.position(nodes.key_at(at)) == at }

  var owners = Map<u32, Size>()
  for at, handle in own {
    invariant every i in 0..at {
      if own[i] is some(number) { owners.get(number) == i }
    }

    if handle is some(number) { owners[number] = at }
  }

  owners
}

// In each of `needs`, the first node can't be printed without the second.
fn on_or_needed(is_off: [Bool], needs: [(Int, Int)]) -> List<Bool> {
  claim result.size == is_off.size
  claim every at, off in is_off { off or result[at] }
  claim every need in needs {
    if result[need.0] { result[need.1] }
  }

  needed = Graph.from_edges(is_off.size, needs) else panic("memory should run out first")
  var on = List<Int>(), is_printed = List.filled(is_off.size, false)
  for at, off in is_off {
    invariant every i in 0..at { is_off[i] or on.has(i) }

    if not off { on.push(at) }
  }

  _ = needed.mark_reached(edit is_printed, on, (_, _) => true)
  is_printed
}

// Whether some printed node has a node's handle as a plain number, and its path as a string.
pub data Mentions { by_number: Bool = false, by_path: Bool = false }

// Says how each node that's left out is mentioned.
pub fn find_mentions(nodes: Nodes, registry: Registry, is_printed: [Bool]) -> List<Mentions> {
  require is_printed.size == nodes.size
  claim result.size == nodes.size

  // No mention is missed, of any node that's left out and in any that's printed.
  claim every at in 0..nodes.size {
    if is_printed[at] {
      every value in values.plain(nodes.value_at(at)) {
        every other in 0..nodes.size {
          is_printed[other] or match value {
            :number(number) => if has_handle(nodes, registry, other, number) {
              result[other].by_number
            }
            :string(text) => if is_path_of(text, nodes.key_at(other)) { result[other].by_path }
          }
        }
      }
    }
  }

  if not is_printed.has(false) { return List.filled(nodes.size, Mentions {}) }

  is_left_out = is_printed.map(printed => not printed)
  owners = owners_among(nodes, registry, is_left_out)
  found = parallel.filled_by(nodes.size, at => {
    if is_left_out[at] { return [] }
    values.plain(nodes.value_at(at)).filter_map(value => match value {
      :number(number) => owners.get(number).map(other => Mention.number(other))
      :string(text) => find_named(nodes, is_left_out, text).map(other => Mention.path(other))
    })
  })

  by_target(found)
}

// A value that may point at the node in this position.
type Mention = number(Size) | path(Size)

// Where the node that a string names is, if it's left out.
fn find_named(nodes: Nodes, is_left_out: [Bool], text: Str) -> Size? {
  require is_left_out.size == nodes.size
  claim every at in 0..nodes.size {
    if is_left_out[at] and is_path_of(text, nodes.key_at(at)) { result == at }
  }

  at = try nodes.position(text.cut(':').0)
  if is_left_out[at] { at } else { none }
}

// `found` has the mentions that each node makes.
fn by_target(found: [List<Mention>]) -> List<Mentions> {
  claim result.size == found.size
  claim every made in found {
    every mention in made { is_noted(result, mention) }
  }

  var mentions = List.filled(found.size, Mentions {})
  for made in found {
    for mention in made {
      match mention {
        :number(other) => mentions[other].by_number = true
        :path(other) => mentions[other].by_path = true
      }
    }
  }

  mentions
}

spec fn is_noted(mentions: [Mentions], mention: Mention) -> Bool {
  match mention {
    :number(at) => at < mentions.size and mentions[at].by_number
    :path(at) => at < mentions.size and mentions[at].by_path
  }
}

// The text is just the path, or else the path, a colon and anything. No path has a colon itself.
spec fn is_path_of(text: [u8], path: [u8]) -> Bool {
  not path.has(':')
    and text.starts_with(path)
    and (text.size == path.size or text[path.size] == ':')
}
