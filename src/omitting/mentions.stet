// Warns of the plain numbers and strings that may point at a node that's left out.
part of omitting

fn warnings(tree: Tree, is_printed: [Bool]) -> List<Text> {
  var warnings = List<Text>()
  for at, mentions in find_mentions(tree.nodes, tree.registry, is_printed) {
    path = tree.nodes.key_at(at)
    if mentions.by_number {
      warnings.push(
        "left out {path}, but a printed node has the number {tree.registry.handles[path]}"
      )
    }

    if mentions.by_path {
      warnings.push("left out {path}, but a printed node has its path")
    }
  }

  warnings
}

// Whether some printed node has a node's handle as a plain number, and its path as a string.
data Mentions { by_number: Bool = false, by_path: Bool = false }

// Says how each node that's left out is mentioned.
fn find_mentions(nodes: Nodes, registry: Registry, is_printed: [Bool]) -> List<Mentions> {
  require is_printed.size == nodes.size
  claim result.size == nodes.size

  // No mention is missed, of any node that's left out and in any that's printed.
  claim every at in 0..nodes.size {
    if is_printed[at] {
      every value in values.plain(nodes.value_at(at)) {
        every other in 0..nodes.size {
          is_printed[other] or match value {
            :number(number) => if has_handle(nodes, registry, other, number) {
              result[other].by_number
            }
            :string(text) => if is_path_of(text, nodes.key_at(other)) { result[other].by_path }
          }
        }
      }
    }
  }

  if not is_printed.has(false) { return List.filled(nodes.size, Mentions {}) }

  is_left_out = is_printed.map(printed => not printed)
  owners = owners_among(nodes, registry, is_left_out)
  found = parallel.filled_by(nodes.size, at => {
    if is_left_out[at] { return [] }
    values.plain(nodes.value_at(at)).filter_map(value => match value {
      :number(number) => owners.get(number).map(other => Mention.number(other))
      :string(text) => find_named(nodes, is_left_out, text).map(other => Mention.path(other))
    })
  })

  by_target(found)
}

// A value that may point at the node in this position.
type Mention = number(Size) | path(Size)

// Where the node that a string names is, if it's left out.
fn find_named(nodes: Nodes, is_left_out: [Bool], text: Str) -> Size? {
  require is_left_out.size == nodes.size
  claim every at in 0..nodes.size {
    if is_left_out[at] and is_path_of(text, nodes.key_at(at)) { result == at }
  }

  at = try nodes.position(text.cut(':').0)
  if is_left_out[at] { at } else { none }
}

// `found` has the mentions that each node makes.
fn by_target(found: [List<Mention>]) -> List<Mentions> {
  claim result.size == found.size
  claim every made in found {
    every mention in made { is_noted(result, mention) }
  }

  var mentions = List.filled(found.size, Mentions {})
  for made in found {
    for mention in made {
      match mention {
        :number(other) => mentions[other].by_number = true
        :path(other) => mentions[other].by_path = true
      }
    }
  }

  mentions
}

spec fn is_noted(mentions: [Mentions], mention: Mention) -> Bool {
  match mention {
    :number(at) => at < mentions.size and mentions[at].by_number
    :path(at) => at < mentions.size and mentions[at].by_path
  }
}

// The text is just the path, or else the path, a colon and anything. No path has a colon itself.
spec fn is_path_of(text: [u8], path: [u8]) -> Bool {
  not path.has(':')
    and text.starts_with(path)
    and (text.size == path.size or text[path.size] == ':')
}
