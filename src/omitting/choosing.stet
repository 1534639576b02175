// Chooses which nodes are left out.
part of omitting

fn find_left_out(nodes: Nodes, registry: Registry) -> List<Bool> {
  claim result.size == nodes.size

  // A node is only left out if it's disabled, or below one that is.
  claim every at, is_left_out in result {
    if is_left_out { is_disabled_or_below(nodes, at) }
  }

  // No node is left out whose handle a printed one refers to.
  claim every at, is_left_out in result {
    if not is_left_out {
      every handle in values.fixups(nodes.value_at(at)) {
        every other in 0..nodes.size {
          if has_handle(nodes, registry, other, handle) { not result[other] }
        }
      }
    }
  }

  links = hierarchy.links(List.filled_by(nodes.size, at => nodes.key_at(at)[..]))
  is_off = find_off(nodes, links)

  // A node needs those that it refers to, or its references would point at nothing. It needs its
  // parent too, which may be all that says that it's off.
  var needs = references(nodes, registry, is_off)
  for link in links { needs.push((link.child, link.parent)) }
  off_and_unneeded(is_off, needs)
}

spec fn is_disabled_or_below(nodes: Nodes, at: Int) -> Bool {
  require 0 <= at < nodes.size

  any other in 0..nodes.size {
    properties.is_disabled(nodes.value_at(other))
      and (other == at or lies_below(nodes.key_at(at), nodes.key_at(other)))
  }
}

fn find_off(nodes: Nodes, links: [hierarchy.Link]) -> List<Bool> {
  proved require every link in links {
    link.child < nodes.size
      and link.parent < nodes.size
      and lies_below(nodes.key_at(link.child), nodes.key_at(link.parent))
  }

  claim result.size == nodes.size
  claim every at, is_off in result {
    if is_off { is_disabled_or_below(nodes, at) }
  }

  var is_off = parallel.filled_by(nodes.size, at => properties.is_disabled(nodes.value_at(at)))
  for link in links {
    if is_off[link.parent] { is_off[link.child] = true }
  }

  is_off
}

// Pairs each node with each one that it refers to, if that's off.
fn references(nodes: Nodes, registry: Registry, is_off: [Bool]) -> List<(Int, Int)> {
  require is_off.size == nodes.size
  claim every at in 0..nodes.size {
    every handle in values.fixups(nodes.value_at(at)) {
      every other in 0..nodes.size {
        if is_off[other] and has_handle(nodes, registry, other, handle) { result.has((at, other)) }
      }
    }
  }

  off_by_handle = positions_by_handle(nodes, registry, is_off)
  referents = parallel.filled_by(nodes.size, at => {
    values.fixups(nodes.value_at(at)).filter_map(handle => off_by_handle.get(handle))
  })

  var pairs = List<(Int, Int)>()
  for at, others in referents {
    invariant every i in 0..at {
      every other in referents[i] { pairs.has((i, other)) }
    }

    for n, other in others {
      invariant every i in 0..at {
        every done in referents[i] { pairs.has((i, done)) }
      }

      invariant every k in 0..n { pairs.has((at, others[k])) }

      pairs.push((at, other))
    }
  }

  pairs
}

// In each of `needs`, the first node can't be printed without the second.
fn off_and_unneeded(is_off: [Bool], needs: [(Int, Int)]) -> List<Bool> {
  claim result.size == is_off.size
  claim every at, off in is_off { off or not result[at] }
  claim every need in needs {
    if not result[need.0] { not result[need.1] }
  }

  needed = Graph.from_edges(is_off.size, needs) else panic("memory should run out first")
  var on = List<Int>(), is_reached = List.filled(is_off.size, false)
  for at, off in is_off {
    invariant every i in 0..at { is_off[i] or on.has(i) }

    if not off { on.push(at) }
  }

  _ = needed.mark_reached(edit is_reached, on, (_, _) => true)
  is_reached.map(reached => not reached)
}
