// The command line's help, wrong options and lost output. commands/ has the tests of each command.
import server/scenarios { run_command, start_command }
import ./commands/tool { is_refusal, with_tool }

test "the help of compare and counts gives the limit on plants" with scenarios {
  command = each("compare", "counts")
  with_tool(() => {
    expect run_command("{command} --help").stdout.contains("(1 to 100000)")
  })
}

test "compare and counts refuse a wrong option by name" with scenarios {
  command = each("compare", "counts")
  (arguments, message) = each(
    ("--frequency 0 --pollination self --plants 2", "--frequency must be above 0 and below 1"),
    ("--frequency 1 --pollination self --plants 2", "--frequency must be above 0 and below 1"),
    ("--frequency 5% --pollination wind --plants 2", "--pollination must be self or cross"),
    ("--frequency 5% --pollination self --plants 0", "--plants"),
    ("--frequency 5% --pollination self --plants 100001", "--plants must be 1 to 100000 "),
    ("--frequency 5% --pollination self --plants 2 --regrowings -1", "--regrowings"),
  )
  with_tool(() => {
    expect is_refusal(run_command("{command} {arguments}"), [message])
  })
}

test "a reader that goes away ends the tool with 141" with scenarios {
  with_tool(() => {
    process = start_command("counts --frequency 5% --pollination self --plants 2")
    process.close_output()
    expect process.wait_for_exit(1m) == 141
  })
}
