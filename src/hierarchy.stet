// Works out from their paths which nodes are below which. Nodes may be listed in any order, and a
// node's parent needn't be listed at all.
import parallel

// `path` starts with `other` and then a slash, or else `other` is the root.
pub spec fn lies_below(path: [u8], other: [u8]) -> Bool {
  other.size < path.size
    and (every at, byte in other { path[at] == byte })
    and (path[other.size] == '/' or (other.size == 1 and other[0] == '/'))
}

fn is_below(path: Str, other: Str) -> Bool {
  claim if result { lies_below(path, other) }

  rest = path.strip_prefix(other) else return false
  not rest.is_empty() and (other == "/" or rest.starts_with("/"))
}

// Two positions among the paths. `parent` is the nearest listed node that `child` is below.
pub data Link { child: Size, parent: Size }

// Links each node that's below another. A parent's own link comes before those of its children.
pub fn links(paths: [Str]) -> List<Link> {
  claim every link in result {
    link.child < paths.size
      and link.parent < paths.size
      and lies_below(paths[link.child], paths[link.parent])
  }

  // Sorting puts all the paths that start with one just after it. Looking up each start of each
  // path would be simpler, but takes quadratic time on a deep one.
  var order = List.filled_by(paths.size, at => at)
  parallel.sort_by(edit order, at => paths[at])

  var found = List<Link>()
  var prefixes = List<Size>()  // the nodes whose paths this one's starts with, shortest first
  for child in order {
    path = paths[child]
    while prefixes.last() is some(last) and not path.starts_with(paths[last]) { _ = prefixes.pop() }
    if prefixes.last_where(other => is_below(path, paths[other])) is some(parent) {
      found.push(Link { child, parent })
    }

    prefixes.push(child)
  }

  found
}
