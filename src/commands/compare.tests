// What `compare` prints, and the most plants that it takes.
import server/scenarios { CommandResult, run_command }
import ./tool { is_refusal, millet, rows_of, run_on_list, traced, with_tool }

// With two lines at one half, pooling leaves (1 - 1/2^(n + 1)) / 2 lost after n regrowings.
test "compare shows both harvests after each regrowing" with scenarios {
  expected = """
    2 self-pollinated plants, with a variant at 50%
    Chance that it's lost:

    regrowings    pooled  one seed per plant
             0  25.0000%            25.0000%
             1  37.5000%            25.0000%
             2  43.7500%            25.0000%

    """
  with_tool(() => {
    expect run_command("compare --frequency 50% --pollination self --plants 2 --regrowings 2")
      == CommandResult { stdout: expected }
  })
}

test "compare shows five regrowings unless it's told how many" with scenarios {
  expected = """
    8 cross-pollinated plants, with a variant at 10%
    Chance that it's lost:

    regrowings    pooled  one seed per plant
             0  18.5303%            18.5303%
             1  34.0700%            30.8510%
             2  44.6150%            39.9464%
             3  52.1165%            46.8529%
             4  57.7057%            52.2530%
             5  62.0261%            56.5840%

    """
  options = "--frequency 10% --pollination cross --plants 8"
  with_tool(() => {
    expect run_command("compare {options}") == CommandResult { stdout: expected }
  })
}

test "compare prints what tracing ancestors gives" with scenarios {
  with_tool(() => {
    report = run_command("compare --frequency 2% --pollination cross --plants 105 --regrowings 3")
    for done in 0..=3 {
      expect rows_of(report.stdout, "{done}")
        == [["{done}", traced(millet, :pooled, done), traced(millet, :one_seed, done)]]
    }
  })
}

test "compare takes 100000 plants, and a plan may have more" with scenarios {
  expected = """
    100,000 self-pollinated plants, with a variant at 0.001%
    Chance that it's lost:

    regrowings    pooled  one seed per plant
             0  36.7878%            36.7878%

    """
  with_tool(() => {
    expect run_command(
      "compare --frequency 0.001% --pollination self --plants 100000 --regrowings 0"
    ) == CommandResult { stdout: expected }

    text = "name,frequency,pollination\nTeff,0.001%,self"
    expect rows_of(run_on_list("plan", text, "--space 200000 --regrowings 0").stdout, "Teff")[0][3]
      == "200000"
  })
}

test "compare refuses a size that it has no memory for" with scenarios {
  with_tool(() => {
    outcome = run_command("compare --frequency 5% --pollination cross --plants 1099511627776")
    expect is_refusal(outcome, ["--plants", "100000"])
  })
}
