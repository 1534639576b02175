// Times the two routines on generated trees.
import random
import extra/timing
import ./cells { Cells, max_handle }
import ./generator { NodeCount }
import ./listing
import ./renumbering
import ./section { Routine, Section }

// With just one, the processor would learn its branches by heart.
const trees_per_size = 8

pub type Disagreement {}

// Returns a report to print. `fast` is only timed once it has agreed with the walk on every tree.
pub fn run(node_count: NodeCount, seed: u64, fast: Routine) -> Text {
  var rng = random.new(seed), jobs = List<(Section, u32)>()
  for _ in 0..trees_per_size {
    base_highest = generate_cells(edit rng, node_count).highest_handle()
    overlay = Section.of_cells(generate_cells(edit rng, node_count))
    if not routines_agree(base_highest, overlay, fast) { fail Disagreement {} }
    jobs.push((overlay, base_highest))
  }

  // Both routines use up their overlay, so each call gets a copy, which isn't timed.
  inputs = timing.inputs_with_size(jobs, "nodes", _ => node_count)
  report = timing.run((edit bench) => {
    bench.time_with_setup("walk", inputs, job => job, (take job) => section.walk(take job.0, job.1))
    bench.time_with_setup("table", inputs, job => job, (take job) => fast(take job.0, job.1))
  })

  "{node_count.with_noun("node", "nodes")}: the routines agree on {trees_per_size} overlays\n"
    + "{report.comparison_text("walk")}\n"
}

fn generate_cells(edit rng: random.Rng, node_count: NodeCount) -> Cells {
  text = generator.listing(edit rng, node_count)
  generated = listing.read(text) catch _ { panic("a generated listing should be valid") }
  generated.cells
}

// Generated handles are far from the limit, so this also tries a base that leaves just enough room
// for the overlay, and one that leaves too little.
fn routines_agree(base_highest: u32, overlay: Section, fast: Routine) -> Bool {
  room = max_handle - overlay.highest
  [base_highest, room, room + 1].all(
    highest => renumbering.renumber(highest, overlay, fast).routines_agree
  )
}
