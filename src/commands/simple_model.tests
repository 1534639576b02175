// A model of `renumber`, which writes a listing with its handles already moved. It uses none of the
// real code.

// A node's handle comes from its position, so that no two are the same.
pub data Node { has_handle: Bool, number: u32, target: u8 }

// Writes the nodes as a listing in which the first one has the highest handle, if it has any.
pub fn listing(nodes: [Node], shift: Int) -> Text {
  var handles = List<Int>(), text = ""
  for at, node in nodes {
    if node.has_handle { handles.push(nodes.size - at) }
  }

  for at, node in nodes {
    text.add("/n{at}\n  reg = {node.number}\n")
    if node.has_handle { text.add("  phandle = {nodes.size - at + shift}\n") }
    if handles.size > 0 {
      text.add("  link = &{handles[node.target % handles.size] + shift} 1\n")
    }
  }

  text
}

pub fn fits(nodes: [Node], shift: Int) -> Bool {
  first = nodes.find_where(node => node.has_handle) else return true
  nodes.size - first + shift <= 0xffff_fffe
}
