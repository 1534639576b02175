// The command line, and the order in which each command does its steps.
import cli
import io
import scan
import system
import ./benchmark
import ./failure { Failure, disagreement, malformed, unreadable }
import ./generator { NodeCount }
import ./input { read_listing, read_text }
import ./merging { Tree }
import ./omitting
import ./output { check_not_output, print, warn }
import ./section { Routine }
import ./survey { Survey }

// No file is ever written, so the base's handles can't change.
claim never uses files except [files.read]

// Nor is anything printed until each file that was read has been found not to be the output.
claim before io.with_stdout(_) {
  every io.read(path) returned _ {
    any output.is_output(asked) returned false { asked == path }
  }
}

claim before io.with_stdout(_) {
  every io.open(path) returned _ {
    any output.is_output(asked) returned false { asked == path }
  }
}

// Apart from the help, there's no other way to print.
claim never uses Stdout except [io.with_stdout, cli.read, cli.report]

// Moves a hardware description overlay's handles above those of its base tree, or merges them.
type Command =
  // print OVERLAY with its handles moved above BASE's
  | renumber(base: cli.File, overlay: cli.File)
  // print BASE with each OVERLAY merged into it, in order
  | apply(base: cli.File, overlay: Overlays, ApplyOptions)
  // time the plain walk against the table-driven remap, on generated trees
  | bench(BenchOptions)

type Overlays = List<cli.File> where it.size > 0

data ApplyOptions {
  // leave out disabled nodes and those below them, unless what's printed refers to them
  omit_disabled: Bool,
}

data BenchOptions {
  // nodes in each tree, by default 1000, 5000 and 20000
  nodes: List<NodeCount>,
  seed: u64 = 1,  // chooses the trees
}

Command is cli.Cli
ApplyOptions is cli.Cli
BenchOptions is cli.Cli

const default_node_counts: List<NodeCount> = [1000, 5000, 20_000]

fn renumber(base_file: cli.File, overlay_file: cli.File, fast: Routine) {
  // It only prints the overlay that was read, shifted by the highest handle of the base that was.
  claim before Survey.print(printed, _) {
    any read_listing(first) returned base {
      any read_listing(second) returned overlay {
        identical(first, base_file)
          and identical(second, overlay_file)
          and survey.is_shifted(overlay, printed, base.highest_handle)
      }
    }
  }

  // It prints that at most once, and only succeeds if all of it was printed.
  claim Survey.print.calls.size <= 1
  claim if succeeds { Survey.print returned _ }

  // Once both listings have been read, it only prints nothing if there's no room for the overlay,
  // or the output may be going to one of them.
  claim read_listing failed _
    or check_not_output failed _
    or Survey.print called
    or any read_listing(first) returned base {
      any read_listing(second) returned overlay {
        identical(first, base_file)
          and identical(second, overlay_file)
          and not survey.fits(overlay, base.highest_handle)
      }
    }

  base_highest = read_listing(base_file).highest_handle
  overlay = read_listing(overlay_file)
  overlay_highest = overlay.highest_handle

  outcome = overlay.renumber(base_highest, fast)
  ending: Ending = if outcome.overlay is some(moved) {
    check_not_output(base_file)
    check_not_output(overlay_file)
    moved.print(text => print(text)) catch io.Error(e) { fail unreadable(e) }
    :printed
  } else {
    :refused(failure.shifted_too_far(overlay_highest, base_highest))
  }

  conclude(ending, outcome.routines_agree)
}

fn apply(base_file: cli.File, overlay_files: [cli.File], options: ApplyOptions, fast: Routine) {
  var tree = Tree(read_text(base_file)) catch scan.ParseError(e) { fail malformed(base_file, e) }
  check_not_output(base_file)

  var routines_agree = true
  for file in overlay_files {
    verdict = tree.apply(read_text(file), fast) catch scan.ParseError(e) { fail malformed(file, e) }
    routines_agree = routines_agree and verdict.routines_agree
    if not verdict.fits {
      return conclude(:refused(failure.does_not_fit(file)), routines_agree)
    }

    check_not_output(file)
  }

  conclude(print_tree(tree, options), routines_agree)
}

fn print_tree(tree: Tree, options: ApplyOptions) -> Ending {
  if options.omit_disabled {
    trimmed = omitting.without_disabled(tree) else return :refused(failure.no_nodes_left())

    // These come first, since a reader that stops early, as `head` does, ends the program.
    warn(trimmed.warnings)
    print(trimmed.text)
  } else {
    print(tree.text())
  }

  :printed
}

// What `renumber` or `apply` has done with the walk's numbers.
type Ending = printed | refused(Failure)

// If the routines disagreed, that's reported in place of the ending, whichever it is. A command
// that fails on one of its files never gets this far, so that failure stands.
fn conclude(ending: Ending, routines_agree: Bool) {
  claim succeeds == (routines_agree and ending is :printed)

  if not routines_agree {
    fail disagreement(match ending {
      :printed => "the output is the plain walk's"
      :refused(reason) => reason.message
    })
  }

  if ending is :refused(reason) { fail reason }
}

fn bench(options: BenchOptions, fast: Routine) {
  node_counts = if options.nodes.is_empty() { default_node_counts } else { options.nodes }
  for at, node_count in node_counts {
    report = benchmark.run(node_count, options.seed, fast) catch _ {
      fail disagreement("isn't timed with --nodes {node_count} --seed {options.seed}")
    }

    if at > 0 { print("\n") }
    print(report)
  }
}

fn run(fast: Routine) -> u8 {
  command = cli.read<Command>("phandles") catch e { return cli.report(e) }
  {
    match command {
      :renumber(base, overlay) => renumber(base, overlay, fast)
      :apply(base, overlays, options) => apply(base, overlays, options, fast)
      :bench(options) => bench(options, fast)
    }
  } catch e {
    return io.report(e.problem.exit_code, "phandles: {system.unquoted_line(e.message)}")
  }

  0
}

fn main() -> u8 { run(section.remap) }
