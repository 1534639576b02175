// What `bench` reports.
import server/scenarios { run_command }
import ../main { with_idle_remap, with_tool }
import ./helpers { failure, refusal }

test "bench reports on each size that it's given" with scenarios {
  with_tool(() => {
    outcome = run_command("bench --nodes 1 --nodes 10 --seed 7")
    expect outcome.exit_code == 0 and outcome.stderr == ""
    expect outcome.stdout.starts_with("1 node:") and outcome.stdout.contains("\n\n10 nodes:")
    expect outcome.stdout.lines().filter(line => line.contains("agree"))
      == ["1 node: the routines agree on 8 overlays", "10 nodes: the routines agree on 8 overlays"]
  })
}

test "bench refuses a size whose handles might not fit" with scenarios {
  with_tool(() => {
    outcome = run_command("bench --nodes {each(0, 0x8000_0000)}")
    expect outcome.exit_code == 2 and outcome.stdout == "" and outcome.stderr.contains("--nodes")
  })
}

test "if the routines disagree, bench gives no times" with scenarios {
  with_idle_remap(() => {
    expect run_command("bench --nodes 10")
      == failure(4, "{refusal}, and isn't timed with --nodes 10 --seed 1")
  })
}
