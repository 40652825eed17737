// These tests run the real main on a simulated machine.
import server/scenarios { run_command, start_command }

fn with_tool(scene: fn()) { scenarios.run(main, autostart: false, scene) }

test "a pipe gets the whole story in plain lines, labeled as invented" with scenarios {
  with_tool(() => {
    told = run_command("0")
    expect told.exit_code == 0 and told.stderr == ""
    expect told.stdout.starts_with("THE THREE HUNDRED YEAR WARNING  an invented history, seed 0\n")
    expect told.stdout.contains("BOAT wavers into BOOT.")
    expect told.stdout.contains("Solemnly, she ")
    expect told.stdout.lines().all(line => line.is_ascii() and line.size <= 80)
    expect not told.stdout.has(0x1b)
    expect run_command("0") == told
  })
}

test "with no seed, the one that was picked is named and tells the same story again"
    with scenarios {
  with_tool(() => {
    told = run_command("")
    seed = told.stdout.lines()[0].words().last() else panic("no heading")
    expect run_command(seed) == told
  })
}

test "a seed has to be a whole number that fits" with scenarios {
  with_tool(() => {
    expect run_command("18446744073709551615").exit_code == 0
    for seed in ["boat", "-1", "1.5", "18446744073709551616"] {
      refused = run_command(seed)
      expect refused.exit_code == 2 and refused.stdout == ""
    }
  })
}

test "a reader that goes away ends the program quietly" with scenarios {
  with_tool(() => {
    process = start_command("0")
    process.close_output()
    expect process.wait_for_exit(1m) == 141 and process.stderr() == ""
  })
}
