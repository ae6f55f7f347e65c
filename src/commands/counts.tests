// What `counts` prints.
import server/scenarios { CommandResult, run_command }
import ./tool { with_tool }

// One plant at one half starts as 1:2:1, and half of the mixed ones are pure after each regrowing.
test "counts prints exact fractions" with scenarios {
  expected = """
    1 cross-pollinated plant, with a variant at 50%
    Copies of it after 2 regrowings with one seed per plant:

    copies     chance  exactly
         0   43.7500%  7/16
         1   12.5000%  1/8
         2   43.7500%  7/16
     total  100.0000%  1

    Expected frequency: 1/2

    """
  with_tool(() => {
    expect run_command("counts --frequency 0.5 --pollination cross --plants 1 --regrowings 2")
      == CommandResult { stdout: expected }
  })
}

// Two lines are mixed 4/9 of the time, and pooling then loses either one a quarter of the time.
test "counts gives a pure line two copies or none" with scenarios {
  expected = """
    2 self-pollinated plants, with a variant at 1/3
    Copies of it after 1 regrowing with a pooled harvest:

    copies     chance  exactly
         0   55.5556%  5/9
         2   22.2223%  2/9
         4   22.2223%  2/9
     total  100.0000%  1

    Expected frequency: 1/3

    """
  arguments = "--frequency 1/3 --pollination self --plants 2 --regrowings 1 --harvest pooled"
  with_tool(() => {
    expect run_command("counts {arguments}") == CommandResult { stdout: expected }
  })
}

test "counts follows several crossing plants through several regrowings" with scenarios {
  expected = """
    2 cross-pollinated plants, with a variant at 1/3
    Copies of it after 2 regrowings with one seed per plant:

    copies     chance  exactly
         0   40.3261%  4181/10368
         1   18.4993%  959/5184
         2   18.5186%  5/27
         3   12.8280%  665/5184
         4    9.8284%  1019/10368
     total  100.0000%  1

    Expected frequency: 1/3

    """
  options = "--frequency 1/3 --pollination cross --plants 2 --regrowings 2"
  with_tool(() => {
    expect run_command("counts {options}") == CommandResult { stdout: expected }
  })
}

test "counts follows pooled pure lines through several regrowings" with scenarios {
  expected = """
    3 self-pollinated plants, with a variant at 20%
    Copies of it after 2 regrowings with a pooled harvest:

    copies     chance  exactly
         0   69.0963%  2332/3375
         2   11.3778%  128/1125
         4    9.9556%  112/1125
         6    9.5704%  323/3375
     total  100.0000%  1

    Expected frequency: 1/5

    """
  options = "--frequency 0.2 --pollination self --plants 3 --regrowings 2 --harvest pooled"
  with_tool(() => {
    expect run_command("counts {options}") == CommandResult { stdout: expected }
  })
}
