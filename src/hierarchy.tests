test is_below {
  "/soc/uart/a/b", "/soc/uart" => true
  "/soc/uart2", "/soc/uart"    => false
  "/soc/uart", "/soc/uart"     => false
  "/soc", "/soc/uart"          => false
  "/soc", "/"                  => true
  "/", "/"                     => false
}

test "a node's parent is found across paths that only sort between them" {
  paths: List<Str> = ["/a/b/c", "/a-1/b", "/a", "/a-1", "/a0", "/b/c"]
  expect links(paths).map(link => "{paths[link.child]} in {paths[link.parent]}")
    == ["/a-1/b in /a-1", "/a/b/c in /a"]
}

// `-` sorts before a slash, and `0` after it.
table Name | spelling: Str {
  plain    | "a"
  dash     | "a-"
  digit    | "a0"
}

test "each node is linked to the nearest above it, from the top down" (drawn: List<List<Name>>) {
  nodes = Set.of(drawn.map(names => names.first_items(4).list())).keys()
  paths = nodes.map(names => "/{names.map(name => name.spelling).join("/")}")
  found = links(paths.map(path => path[..]))
  for child, names in nodes {
    parent = List
      .filled_by(names.size, depth => nodes.find(names[..depth].list()))
      .filter_map(above => above)
      .last()
    expect found.filter(link => link.child == child).map(link => link.parent)
      == if parent is some(at) { [at] } else { [] }
  }

  for at, link in found {
    expect not found[at..].any(later => later.child == link.parent)
  }
}
