// These tests run the real main on a simulated machine.
import server/scenarios { CommandResult, run_command, start_command }

fn with_tool(scene: fn()) { scenarios.run(main, autostart: false, scene) }

// One plant at one half starts as 1:2:1, and half of the mixed ones are pure after each regrowing.
test "counts prints exact fractions" with scenarios {
  expected = """
    1 cross-pollinated plant, with a variant at 50%
    Copies of it after 2 regrowings with one seed per plant:

    copies     chance  exactly
         0   43.7500%  7/16
         1   12.5000%  1/8
         2   43.7500%  7/16
     total  100.0000%  1

    Expected frequency: 1/2

    """
  with_tool(() => {
    expect run_command("counts --frequency 0.5 --pollination cross --plants 1 --regrowings 2")
      == CommandResult { stdout: expected }
  })
}

// Two lines are mixed 4/9 of the time, and pooling then loses either one a quarter of the time.
test "a pure line has two copies or none" with scenarios {
  expected = """
    2 self-pollinated plants, with a variant at 1/3
    Copies of it after 1 regrowing with a pooled harvest:

    copies     chance  exactly
         0   55.5556%  5/9
         2   22.2223%  2/9
         4   22.2223%  2/9
     total  100.0000%  1

    Expected frequency: 1/3

    """
  arguments = "--frequency 1/3 --pollination self --plants 2 --regrowings 1 --harvest pooled"
  with_tool(() => {
    expect run_command("counts {arguments}") == CommandResult { stdout: expected }
  })
}

// With two lines at one half, pooling leaves (1 - 1/2^(n + 1)) / 2 lost after n regrowings.
test "compare shows both harvests after each regrowing" with scenarios {
  expected = """
    2 self-pollinated plants, with a variant at 50%
    Chance that it's lost:

    regrowings    pooled  one seed per plant
             0  25.0000%            25.0000%
             1  37.5000%            25.0000%
             2  43.7500%            25.0000%

    """
  with_tool(() => {
    expect run_command("compare --frequency 50% --pollination self --plants 2 --regrowings 2")
      == CommandResult { stdout: expected }
  })
}

test "a wrong option is refused by name" with scenarios {
  command = each("compare", "counts")
  (arguments, message) = each(
    ("--frequency 0 --pollination self --plants 2", "--frequency must be above 0 and below 1"),
    ("--frequency 1 --pollination self --plants 2", "--frequency must be above 0 and below 1"),
    ("--frequency 5% --pollination wind --plants 2", "--pollination must be self or cross"),
    ("--frequency 5% --pollination self --plants 0", "--plants"),
    ("--frequency 5% --pollination self --plants 2 --regrowings -1", "--regrowings"),
  )
  with_tool(() => {
    outcome = run_command("{command} {arguments}")
    expect outcome.exit_code == 2 and outcome.stdout == ""
    expect outcome.stderr.contains(message)
  })
}

test "a reader that goes away ends the tool with 141" with scenarios {
  with_tool(() => {
    process = start_command("counts --frequency 5% --pollination self --plants 2")
    process.close_output()
    expect process.wait_for_exit(1m) == 141
  })
}
