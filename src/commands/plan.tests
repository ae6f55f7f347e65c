// What `plan` prints, and what it refuses. lists.tests and least_plants.tests have more of both.
import server/scenarios { CommandResult, run_command }
import ../ancestors
import ../plot { Harvest, Plot }
import ./tool { is_refusal, millet, rows_of, run_on_list, traced, with_tool }

const two_crops = """
  name,frequency,pollination,target,plant_space
  Barley,50%,self,25%,0.5
  Bean,20%,self,,1
  """

// Beans are lost 0.8^n of the time with one seed per plant, which first meets 52% at n = 3.
test "plan stops when every target is met" with scenarios {
  expected = """
    Plan for 1 regrowing with one seed per plant
    Space: 4 planted and 6.5 spare, of 10.5

    collection  pollination  frequency  plants  space  loss pooled  loss one seed  target
    Barley      self               50%       2      1     37.5000%       25.0000%     25%
    Bean        self               20%       3      3     62.9334%       51.2000%     52%

    Every collection meets its target.

    """
  with_tool(() => {
    expect run_on_list("plan", two_crops, "--space 10.5 --regrowings 1 --target 52%")
      == CommandResult { stdout: expected }
  })
}

// Three barley plants lose it (1 + 8/9 + 1/9) / 8 of the time, which is exactly the target.
test "plan names those that miss their targets, the worst first, and exits with 1" with scenarios {
  expected = """
    Plan for 1 regrowing with a pooled harvest
    Space: 3 planted and 0 spare, of 3

    collection  pollination  frequency  plants  space  loss pooled  loss one seed  target
    Barley      self               50%       2      1     37.5000%       25.0000%     25%
    Bean        self               20%       2      2     72.0000%       64.0000%      5%

    2 collections miss their targets:

    collection      loss  target  plants  plants needed
    Bean        72.0000%      5%       2             22
    Barley      37.5000%     25%       2              3

    """
  with_tool(() => {
    expect run_on_list("plan", two_crops, "--space 3 --regrowings 1 --harvest pooled")
      == CommandResult { exit_code: 1, stdout: expected }
  })
}

// Two barley plants lose it exactly 25% of the time, which no bounds can tell from just over.
test "a chance that's exactly at the target meets it, however many regrowings" with scenarios {
  regrowings = each(20, 21, 100)
  with_tool(() => {
    outcome = run_on_list("plan", two_crops, "--space 1 --target 100% --regrowings {regrowings}")
    expect outcome.exit_code == 0 and outcome.stdout.contains("25.0000%     25%")
  })
}

test "plan prints what tracing ancestors gives, and its plants needed are just enough"
    with scenarios {
  (harvest, option): (Harvest, Str) = each((:pooled, "pooled"), (:one_seed, "one-seed"))
  with_tool(() => {
    text = "name,frequency,pollination\nMillet,2%,cross"
    report = run_on_list("plan", text, "--space 105 --regrowings 2 --harvest {option}")
    expect report.exit_code == 1
    [planted, missed] = rows_of(report.stdout, "Millet") else panic("it's in both tables")
    expect planted[3..]
      == ["105", "105", traced(millet, :pooled, 2), traced(millet, :one_seed, 2), "5%"]
    expect missed[1..4] == [traced(millet, harvest, 2), "5%", "105"]

    needed = missed[4].to_int() else panic("some number of plants is enough")
    expect ancestors.risk_of(Plot { ..millet, harvest, plants: needed }, 2) <= 50_000
    expect ancestors.risk_of(Plot { ..millet, harvest, plants: needed - 1 }, 2) > 50_000
  })
}

test "a large plant that's listed first doesn't take the field from small ones" with scenarios {
  text = """
    name,frequency,pollination,plant_space
    Palm,5%,self,100
    Bean,10%,self,1
    Pea,10%,self,1
    Oat,10%,self,1
    """
  expected = """
    Plan for 5 regrowings with one seed per plant
    Space: 87 planted and 13 spare, of 100

    collection  pollination  frequency  plants  space  loss pooled  loss one seed  target
    Palm        self                5%       0      0    100.0000%      100.0000%      5%
    Bean        self               10%      29     29     43.2173%        4.7102%      5%
    Pea         self               10%      29     29     43.2173%        4.7102%      5%
    Oat         self               10%      29     29     43.2173%        4.7102%      5%

    1 collection misses its target:

    collection       loss  target  plants  plants needed
    Palm        100.0000%      5%       0             59

    """
  with_tool(() => {
    expect run_on_list("plan", text, "--space 100")
      == CommandResult { exit_code: 1, stdout: expected }
  })
}

test "plan refuses a file that isn't there" with scenarios {
  with_tool(() => {
    expect is_refusal(run_command("plan none.csv --space 3"), ["no such file"])
  })
}

test "plan refuses a wrong cell or option" with scenarios {
  (more_rows, options, message) = each(
    ("\nRye,5,cross,,", "--space 3", "list.csv: frequency: must be above 0 and below 1"),
    ("", "", "--space"),
    ("", "--space -1", "--space: can't be negative"),
    ("", "--space 3 --target 0", "--target must be from 0.0001% to 100%"),
  )
  with_tool(() => {
    expect is_refusal(run_on_list("plan", "{two_crops}{more_rows}", options), [message])
  })
}
