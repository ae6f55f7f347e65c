// What --least-plants does to a plan and to a schedule, and the refusals when they don't fit.
import server/scenarios { CommandResult, run_command }
import ./tool { dated_list, is_refusal, run_on_list, with_tool }

const common_list = """
  name,frequency,pollination,target
  Wheat,50%,self,
  Bean,10%,self,
  Barley,5%,self,
  Flax,20%,self,100%
  """

// The option

test "least plants that aren't a whole number from 0 to 1000 are refused" with scenarios {
  option = "--least-plants {each("1001", "2.5", "5.0", "-1", "ten", "10%", "1e2", "")}"
  with_tool(() => {
    expect is_refusal(run_on_list("plan", common_list, "--space 9000 {option}"), ["--least-plants"])
    expect is_refusal(run_on_list("schedule", dated_list, "--space 9000 --from 2027 {option}"), [
      "--least-plants",
    ])
  })
}

test "the help of plan and schedule describes the least plants" with scenarios {
  command = each("plan", "schedule")
  with_tool(() => {
    help = run_command("{command} --help").stdout
    expect help.contains("--least-plants N") and help.contains("(0 to 1000) (0 by default)")
  })
}

test "compare and counts don't take --least-plants" with scenarios {
  command = each("compare", "counts")
  with_tool(() => {
    outcome = run_command("{command} --frequency 5% --pollination self --plants 2 --least-plants 1")
    expect is_refusal(outcome, ["--least-plants"])
  })
}

// In a plan

test "every collection gets the least plants, even with a target of 100%" with scenarios {
  expected = """
    Plan for 5 regrowings with one seed per plant
    Space: 149 planted and 51 spare, of 200

    collection  pollination  frequency  plants  space  loss pooled  loss one seed  target
    Wheat       self               50%      30     30      0.5123%        0.0001%      5%
    Bean        self               10%      30     30     42.0316%        4.2392%      5%
    Barley      self                5%      59     59     44.0078%        4.8495%      5%
    Flax        self               20%      30     30     16.4066%        0.1238%    100%

    Every collection meets its target.

    """
  with_tool(() => {
    expect run_on_list("plan", common_list, "--space 200 --least-plants 30")
      == CommandResult { stdout: expected }
  })
}

test "--least-plants is 0 unless it's given" with scenarios {
  option = each("--least-plants 0", "")
  expected = """
    Plan for 5 regrowings with one seed per plant
    Space: 93 planted and 107 spare, of 200

    collection  pollination  frequency  plants  space  loss pooled  loss one seed  target
    Wheat       self               50%       5      5     33.8323%        3.1250%      5%
    Bean        self               10%      29     29     43.2173%        4.7102%      5%
    Barley      self                5%      59     59     44.0078%        4.8495%      5%
    Flax        self               20%       0      0    100.0000%      100.0000%    100%

    Every collection meets its target.

    """
  with_tool(() => {
    expect run_on_list("plan", common_list, "--space 200 {option}")
      == CommandResult { stdout: expected }
  })
}

test "the least plants come first, even if the worst-off is then less safe" with scenarios {
  text = """
    name,frequency,pollination,plant_space
    Squash,50%,self,2
    Bean,10%,self,0.5
    Barley,4%,self,0.25
    Oat,5%,self,0.25
    """
  expected = """
    Plan for 5 regrowings with one seed per plant
    Space: 70 planted and 0 spare, of 70

    collection  pollination  frequency  plants  space  loss pooled  loss one seed  target
    Squash      self               50%      20     40      2.7704%        0.0001%      5%
    Bean        self               10%      20     10     55.5056%       12.1577%      5%
    Barley      self                4%      44     11     61.2049%       16.5934%      5%
    Oat         self                5%      36      9     60.2400%       15.7780%      5%

    3 collections miss their targets:

    collection      loss  target  plants  plants needed
    Barley      16.5934%      5%      44             74
    Oat         15.7780%      5%      36             59
    Bean        12.1577%      5%      20             29

    """
  with_tool(() => {
    expect run_on_list("plan", text, "--space 70 --least-plants 20")
      == CommandResult { exit_code: 1, stdout: expected }
  })
}

test "least plants apply to a pooled harvest and to crossing plants" with scenarios {
  text = """
    name,frequency,pollination
    Maize,3/4,cross
    Pea,1/3,self
    """
  expected = """
    Plan for 2 regrowings with a pooled harvest
    Space: 22 planted and 18 spare, of 40

    collection  pollination  frequency  plants  space  loss pooled  loss one seed  target
    Maize       cross              75%       6      6      0.0889%        0.0294%      5%
    Pea         self               1/3      16     16      4.9288%        0.1523%      5%

    Every collection meets its target.

    """
  with_tool(() => {
    expect run_on_list("plan", text, "--space 40 --least-plants 6 --harvest pooled --regrowings 2")
      == CommandResult { stdout: expected }
  })
}

test "1000 least plants may fill the field, but a plan that would exceed it is refused"
    with scenarios {
  message = "regrow: list.csv: "
    + "the field has room for 999 plants of each collection, which is below --least-plants\n"
  with_tool(() => {
    expect run_on_list("plan", common_list, "--space 4000 --least-plants 1000").stdout
      .contains("4000 planted and 0 spare")
    expect run_on_list("plan", common_list, "--space 3999.9999 --least-plants 1000")
      == CommandResult { exit_code: 2, stderr: message }
  })
}

test "a plan's refusal counts its room in plants, whatever their spaces" with scenarios {
  text = """
    name,frequency,pollination,plant_space
    Squash,50%,self,2
    Bean,10%,self,0.5
    Oat,5%,self,0.25
    """
  with_tool(() => {
    expect is_refusal(run_on_list("plan", text, "--space 54 --least-plants 20"), [
      "list.csv: the field has room for 19 plants of each collection, which is below --least-plants",
    ])
  })
}

// In a schedule

test "schedule books space for the least plants" with scenarios {
  text = """
    name,frequency,pollination,regrow_by
    Wheat,50%,self,2029
    Lentil,20%,self,2029
    Bean,10%,self,2029
    Barley,5%,self,2029
    Teff,20%,self,2020
    """
  expected = """
    Schedule for 5 regrowings with one seed per plant

    2027: 30 planted and 80 spare, of 110

    collection  pollination  frequency  plants  space  loss pooled  loss one seed  target  regrow by
    Teff        self               20%      30     30     16.4066%        0.1238%      5%       2020

    2028: 60 planted and 50 spare, of 110

    collection  pollination  frequency  plants  space  loss pooled  loss one seed  target  regrow by
    Lentil      self               20%      30     30     16.4066%        0.1238%      5%       2029
    Bean        self               10%      30     30     42.0316%        4.2392%      5%       2029

    2029: 89 planted and 21 spare, of 110

    collection  pollination  frequency  plants  space  loss pooled  loss one seed  target  regrow by
    Wheat       self               50%      30     30      0.5123%        0.0001%      5%       2029
    Barley      self                5%      59     59     44.0078%        4.8495%      5%       2029

    Every collection meets its target.

    """
  with_tool(() => {
    expect run_on_list("schedule", text, "--space 110 --from 2027 --least-plants 30")
      == CommandResult { stdout: expected }
  })
}

test "a year that's booked past the field gives each collection the least plants" with scenarios {
  text = """
    name,frequency,pollination,regrow_by
    Wheat,50%,self,2027
    Barley,5%,self,2027
    Bean,10%,self,2031
    """
  expected = """
    Schedule for 5 regrowings with one seed per plant

    2027: 70 planted and 0 spare, of 70

    collection  pollination  frequency  plants  space  loss pooled  loss one seed  target  regrow by
    Wheat       self               50%      20     20      2.7704%        0.0001%      5%       2027
    Barley      self                5%      50     50     49.7614%        7.6945%      5%       2027

    2031: 29 planted and 41 spare, of 70

    collection  pollination  frequency  plants  space  loss pooled  loss one seed  target  regrow by
    Bean        self               10%      29     29     43.2173%        4.7102%      5%       2031

    1 collection misses its target:

    collection     loss  target  plants  plants needed  year
    Barley      7.6945%      5%      50             59  2027

    """
  with_tool(() => {
    expect run_on_list("schedule", text, "--space 70 --from 2027 --least-plants 20")
      == CommandResult { exit_code: 1, stdout: expected }
  })
}

test "a collection keeps away from a year that can't hold its least plants" with scenarios {
  text = """
    name,frequency,pollination,regrow_by
    Rye,1%,self,2028
    Bean,50%,self,2028
    Pea,50%,self,2028
    Oat,50%,self,2028
    """
  expected = """
    Schedule for 5 regrowings with one seed per plant

    2027: 80 planted and 20 spare, of 100

    collection  pollination  frequency  plants  space  loss pooled  loss one seed  target  regrow by
    Bean        self               50%      40     40      0.0946%        0.0001%      5%       2028
    Pea         self               50%      40     40      0.0946%        0.0001%      5%       2028

    2028: 100 planted and 0 spare, of 100

    collection  pollination  frequency  plants  space  loss pooled  loss one seed  target  regrow by
    Rye         self                1%      60     60     84.8405%       54.7157%      5%       2028
    Oat         self               50%      40     40      0.0946%        0.0001%      5%       2028

    1 collection misses its target:

    collection      loss  target  plants  plants needed  year
    Rye         54.7157%      5%      60            299  2028

    """
  with_tool(() => {
    expect run_on_list("schedule", text, "--space 100 --from 2027 --least-plants 40")
      == CommandResult { exit_code: 1, stdout: expected }
  })
}

// A schedule's refusal

// Bean and Teff both have only 2027.
test "a schedule is refused if a year's least plants would exceed the field" with scenarios {
  message = "regrow: list.csv: Bean can't be sown by 2027, as "
    + "the field has room for 50 plants of each collection, which is below --least-plants\n"
  with_tool(() => {
    expect run_on_list("schedule", dated_list, "--space 100 --from 2027 --least-plants 51")
      == CommandResult { exit_code: 2, stderr: message }
  })
}

test "a refusal names the first to find no year, and an overdue one has only the first"
    with scenarios {
  text = """
    name,frequency,pollination,regrow_by
    Barley,50%,self,2019
    Teff,50%,self,2020
    Lentil,50%,self,2021
    Flax,50%,self,2030
    """
  message = "regrow: list.csv: Lentil can't be sown by 2027, as "
    + "the field has room for 33 plants of each collection, which is below --least-plants\n"
  with_tool(() => {
    expect run_on_list("schedule", text, "--space 100 --from 2027 --least-plants 40")
      == CommandResult { exit_code: 2, stderr: message }
  })
}

test "a refusal may have room for one plant, or none" with scenarios {
  (space, room) = each(("100", "room for 1 plant of"), ("100.0001", "room for 0 plants of"))
  text = "name,frequency,pollination,plant_space,regrow_by\nDate palm,5%,self,{space},2030"
  with_tool(() => {
    outcome = run_on_list("schedule", text, "--space 100 --from 2027 --least-plants 2")
    expect is_refusal(outcome, ["Date palm", "by 2030", room])
  })
}

const five_list = """
  name,frequency,pollination,regrow_by
  Wheat,50%,self,2028
  Bean,50%,self,2027
  Pea,50%,self,2028
  Oat,50%,self,2028
  Rye,2%,self,2028
  """

test "the number that a refusal gives isn't refused in its turn" with scenarios {
  options = "--space 100 --from 2027 --least-plants"
  with_tool(() => {
    refusal = run_on_list("schedule", five_list, "{options} 50")
    (_, some(rest)) = refusal.stderr.cut_text("room for ") else panic("it's refused")
    expect run_on_list("schedule", five_list, "{options} {rest.cut(' ').0}").exit_code == 1
  })
}

test "five collections that are refused with 50 least plants have room for 33" with scenarios {
  expected = """
    Schedule for 5 regrowings with one seed per plant

    2027: 99 planted and 1 spare, of 100

    collection  pollination  frequency  plants  space  loss pooled  loss one seed  target  regrow by
    Wheat       self               50%      33     33      0.3087%        0.0001%      5%       2028
    Bean        self               50%      33     33      0.3087%        0.0001%      5%       2027
    Pea         self               50%      33     33      0.3087%        0.0001%      5%       2028

    2028: 100 planted and 0 spare, of 100

    collection  pollination  frequency  plants  space  loss pooled  loss one seed  target  regrow by
    Oat         self               50%      33     33      0.3087%        0.0001%      5%       2028
    Rye         self                2%      67     67     69.2242%       25.8314%      5%       2028

    1 collection misses its target:

    collection      loss  target  plants  plants needed  year
    Rye         25.8314%      5%      67            149  2028

    """
  options = "--space 100 --from 2027 --least-plants"
  with_tool(() => {
    expect is_refusal(run_on_list("schedule", five_list, "{options} 50"), ["room for 33 plants"])
    expect run_on_list("schedule", five_list, "{options} 33")
      == CommandResult { exit_code: 1, stdout: expected }
  })
}

// With 5 least plants Bean's need is the larger, so it takes 2028 and leaves Squash no year.
test "a refusal's room is the largest number that works, even if a smaller one doesn't"
    with scenarios {
  text = """
    name,frequency,pollination,plant_space,regrow_by
    Teff,20%,self,2,2027
    Squash,50%,self,3,2028
    Bean,1/3,self,2,2028
    """
  options = "--space 24 --from 2027 --least-plants"
  with_tool(() => {
    expect is_refusal(run_on_list("schedule", text, "{options} {each(7, 10, 1000)}"), [
      "room for 6 plants",
    ])
    expect run_on_list("schedule", text, "{options} 6").exit_code == 1
    expect is_refusal(run_on_list("schedule", text, "{options} 5"), [
      "Squash can't be sown by 2028, as the field has room for 4 plants of each collection",
    ])
  })
}
