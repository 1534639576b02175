// Warns of the plain numbers and strings that may point at a node that's left out.
part of omitting

// A printed node has the handle of the node in this position as a plain number, or its path as a
// string.
type Mention = number(Size) | path(Size)

fn warnings(tree: Tree, is_left_out: [Bool]) -> List<Text> {
  find_mentions(tree.nodes, tree.registry, is_left_out).map(mention => match mention {
    :number(at) => {
      path = tree.nodes.key_at(at)
      "left out {path}, but a printed node has the number {tree.registry.handles[path]}"
    }
    :path(at) => "left out {tree.nodes.key_at(at)}, but a printed node has its path"
  })
}

fn find_mentions(nodes: Nodes, registry: Registry, is_left_out: [Bool]) -> List<Mention> {
  require is_left_out.size == nodes.size

  // No mention is missed, of any node that's left out and in any that's printed.
  claim every at in 0..nodes.size {
    if not is_left_out[at] {
      every value in values.plain(nodes.value_at(at)) {
        every other in 0..nodes.size {
          not is_left_out[other] or match value {
            :number(number) => if has_handle(nodes, registry, other, number) {
              result.has(:number(other))
            }
            :string(text) => if is_path_of(text, nodes.key_at(other)) { result.has(:path(other)) }
          }
        }
      }
    }
  }

  if not is_left_out.has(true) { return [] }

  left_out_by_handle = positions_by_handle(nodes, registry, is_left_out)
  found = parallel.filled_by(nodes.size, at => {
    if is_left_out[at] { return [] }
    values.plain(nodes.value_at(at)).filter_map(value => match value {
      :number(number) => left_out_by_handle.get(number).map(other => Mention.number(other))
      :string(text) => left_out_by_path(nodes, is_left_out, text).map(other => Mention.path(other))
    })
  })

  once_each_in_order(found)
}

// The position of the node whose path a string has, if it's left out.
fn left_out_by_path(nodes: Nodes, is_left_out: [Bool], text: Str) -> Size? {
  require is_left_out.size == nodes.size
  claim every at in 0..nodes.size {
    if is_left_out[at] and is_path_of(text, nodes.key_at(at)) { result == at }
  }

  at = try nodes.position(text.cut(':').0)
  if is_left_out[at] { at } else { none }
}

// `found` has the mentions that each node makes. The result is in the order of the nodes that are
// mentioned, with each one's number before its path.
fn once_each_in_order(found: [List<Mention>]) -> List<Mention> {
  claim every made in found {
    every mention in made { result.has(mention) }
  }

  var by_number = List.filled(found.size, false), by_path = List.filled(found.size, false)
  for n, made in found {
    invariant every i in 0..n {
      every done in found[i] { is_noted(by_number, by_path, done) }
    }

    for mention in made {
      match mention {
        :number(at) => by_number[at] = true
        :path(at) => by_path[at] = true
      }
    }
  }

  var mentions = List<Mention>()
  for at in 0..found.size {
    invariant every i in 0..at {
      (not by_number[i] or mentions.has(:number(i))) and (not by_path[i] or mentions.has(:path(i)))
    }

    if by_number[at] { mentions.push(:number(at)) }
    if by_path[at] { mentions.push(:path(at)) }
  }

  mentions
}

spec fn is_noted(by_number: [Bool], by_path: [Bool], mention: Mention) -> Bool {
  match mention {
    :number(at) => by_number.get(at) == true
    :path(at) => by_path.get(at) == true
  }
}

// The text is just the path, or else the path, a colon and anything. No path has a colon itself.
spec fn is_path_of(text: [u8], path: [u8]) -> Bool {
  not path.has(':')
    and text.starts_with(path)
    and (text.size == path.size or text[path.size] == ':')
}
