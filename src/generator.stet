// Makes up listings that look like a board's, for the benchmark.
import random
import ./cells { max_handle }

// With any more, a base's handles and an overlay's might not fit together.
pub type NodeCount = Int where 1 <= it <= max_handle / 2

const nodes_per_bus = 32
const links: List<Text> = ["interrupt-parent", "clocks", "resets", "dmas", "power-domains"]

// About half of the nodes have a handle, in no order and with gaps between them. A node has 10
// cells on average, of which 1.5 are a handle or a fixup.
pub fn listing(edit rng: random.Rng, node_count: NodeCount) -> Text {
  var handles = List.filled_by(node_count, n => n + 1)
  rng.shuffle(edit handles)
  handles.truncate(node_count.ceil_div(2))

  var text = "", handles_used = 0
  for n in 0..node_count {
    text.add("/soc/bus@{(n / nodes_per_bus).hex(1)}/device@{n.hex(1)}\n")
    text.add("  compatible = \"example,device{rng.below(100)}\"\n")
    add_numbers(edit text, edit rng, "reg", 4)
    add_numbers(edit text, edit rng, "interrupts", 1 + rng.below(6))

    for link in links {
      if rng.below(links.size) == 0 {
        text.add("  {link} = &{handles[rng.below(handles.size)]} {rng.below(64)}\n")
      }
    }

    // This spreads the handles evenly, and uses the last of them by the last node.
    if rng.below(node_count - n) < handles.size - handles_used {
      text.add("  phandle = {handles[handles_used]}\n")
      handles_used += 1
    }
  }

  text
}

fn add_numbers(edit text: Text, edit rng: random.Rng, name: Str, count: Int) {
  text.add("  {name} =")
  for _ in 0..count { text.add(" 0x{rng.below(0x1_0000).hex(1)}") }
  text.add("\n")
}
