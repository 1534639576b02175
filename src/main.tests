// Runs the real main on a simulated machine, and tests its command line. Each command's own tests
// are in commands/.
import server/scenarios { run_command, start_command, write_file }
import ./commands/helpers { sample_base, sample_overlay }

// The scene starts with two of the samples in the files base and overlay.
pub fn with_tool(scene: fn()) { with_program(main, scene) }

// The same, with a fast routine that never moves anything.
pub fn with_idle_remap(scene: fn()) { with_program(main_with_idle_remap, scene) }

fn main_with_idle_remap() -> u8 { run((take overlay, _) => overlay) }

fn with_program(program: concurrent fn() -> u8, scene: fn()) {
  files = [("base", sample_base), ("overlay", sample_overlay)]
  scenarios.run(program, autostart: false, files: files, scene)
}

test "apply needs an overlay" with scenarios {
  with_tool(() => {
    outcome = run_command("apply base")
    expect outcome.exit_code == 2 and outcome.stdout == ""
  })
}

test "only apply takes --omit-disabled" with scenarios {
  with_tool(() => {
    write_file("base", "/a\n  phandle = 1\n")
    write_file("overlay", "/b\n  status = \"disabled\"\n")
    outcome = run_command(each("renumber --omit-disabled base overlay", "bench --omit-disabled"))
    expect outcome.exit_code == 2 and outcome.stdout == ""
  })
}

test "a reader that goes away ends the tool with 141" with scenarios {
  with_tool(() => {
    process = start_command("renumber base overlay")
    process.close_output()
    expect process.wait_for_exit(1m) == 141
  })
}
