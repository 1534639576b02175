// The command line: reads the files, prints the results and chooses the exit code.
import cli
import io
import system
import ./benchmark
import ./generator { NodeCount }
import ./listing { Listing }
import ./renumbering
import ./section { Section }
import ./tree { max_handle }

// No file is ever written, so the base's handles can't change.
claim never uses files except [files.read]

// Moves a hardware description overlay's handles above those of its base tree.
type Command =
  // print OVERLAY with its handles moved above BASE's
  | renumber(base: cli.File, overlay: cli.File)
  // time the plain walk against the table-driven remap, on generated trees
  | bench(BenchOptions)

data BenchOptions {
  // nodes in each tree, by default 1000, 5000 and 20000
  nodes: List<NodeCount>,
  seed: u64 = 1,  // chooses the trees
}

Command is cli.Cli
BenchOptions is cli.Cli

const default_node_counts: List<NodeCount> = [1000, 5000, 20_000]

table Problem  | exit_code: u8 {
  rejected     | 1
  bad_input    | 2
  lost_output  | 3
  disagreement | 4
}

data Failure { problem: Problem, message: Text }

fn read_text(file: cli.File) -> Text {
  io.read_text(file.path()) catch e { fail Failure { problem: :bad_input, message: "{e}" } }
}

fn read_listing(file: cli.File, text: Str) -> Listing {
  listing.read(text) catch e {
    fail Failure { problem: :bad_input, message: "{file.text()}:{e.line}:{e.column}: {e.message}" }
  }
}

fn print(text: Str) {
  io.with_stdout(add => add(text)) catch e {
    fail Failure { problem: :lost_output, message: "the output is incomplete: {e}" }
  }
}

fn renumber(base_file: cli.File, overlay_file: cli.File, fast: fn(take Section, u32) -> Section?) {
  base_text = read_text(base_file)
  base = read_listing(base_file, base_text)
  overlay_text = read_text(overlay_file)
  overlay = read_listing(overlay_file, overlay_text)

  outcome = renumbering.renumber(base.tree.highest_handle(), Section.of_tree(overlay.tree), fast)
  if outcome.overlay is some(renumbered) { print(overlay.text_with(renumbered)) }

  if not outcome.routines_agree {
    consequence = if outcome.overlay is none {
      why_rejected(base, overlay)
    } else {
      "the output is the plain walk's"
    }

    fail disagreement(consequence)
  }

  if outcome.overlay is none {
    fail Failure { problem: :rejected, message: why_rejected(base, overlay) }
  }
}

fn why_rejected(base: Listing, overlay: Listing) -> Text {
  handle = Int(overlay.tree.highest_handle())
  base_highest = Int(base.tree.highest_handle())
  "the overlay is rejected: its handle 0x{handle.hex(1)} plus the base's highest, "
    + "0x{base_highest.hex(1)}, is above the largest valid handle, 0x{max_handle.hex(1)}"
}

fn bench(options: BenchOptions, fast: fn(take Section, u32) -> Section?) {
  node_counts = if options.nodes.is_empty() { default_node_counts } else { options.nodes }
  for at, node_count in node_counts {
    report = benchmark.run(node_count, options.seed, fast) catch _ {
      fail disagreement("isn't timed with --nodes {node_count} --seed {options.seed}")
    }

    if at > 0 { print("\n") }
    print(report)
  }
}

fn disagreement(consequence: Str) -> Failure {
  Failure {
    problem: :disagreement,
    message: "the routines disagree, so the table-driven one is refused, and {consequence}",
  }
}

fn run(fast: fn(take Section, u32) -> Section?) -> u8 {
  command = cli.read<Command>("phandles") catch e { return cli.report(e) }
  {
    match command {
      :renumber(base, overlay) => renumber(base, overlay, fast)
      :bench(options) => bench(options, fast)
    }
  } catch e {
    return io.report(e.problem.exit_code, "phandles: {system.unquoted_line(e.message)}")
  }

  0
}

fn main() -> u8 { run(section.remap) }
