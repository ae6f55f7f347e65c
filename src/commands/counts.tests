// What `counts` prints.
import server/scenarios { CommandResult, run_command }
import ./tool { with_tool }

// One plant at one half starts as 1:2:1, and half of the mixed ones are pure after each regrowing.
test "counts prints exact fractions" with scenarios {
  expected = """
    1 cross-pollinated plant, with a variant at 50%
    Copies of it after 2 regrowings with one seed per plant:

    copies     chance  exactly
         0   43.7500%  7/16
         1   12.5000%  1/8
         2   43.7500%  7/16
     total  100.0000%  1

    Expected frequency: 1/2

    """
  with_tool(() => {
    expect run_command("counts --frequency 0.5 --pollination cross --plants 1 --regrowings 2")
      == CommandResult { stdout: expected }
  })
}

// Two lines are mixed 4/9 of the time, and pooling then loses either one a quarter of the time.
test "counts gives a pure line two copies or none" with scenarios {
  expected = """
    2 self-pollinated plants, with a variant at 1/3
    Copies of it after 1 regrowing with a pooled harvest:

    copies     chance  exactly
         0   55.5556%  5/9
         2   22.2223%  2/9
         4   22.2223%  2/9
     total  100.0000%  1

    Expected frequency: 1/3

    """
  arguments = "--frequency 1/3 --pollination self --plants 2 --regrowings 1 --harvest pooled"
  with_tool(() => {
    expect run_command("counts {arguments}") == CommandResult { stdout: expected }
  })
}
