// What `schedule` prints, and what it refuses. least_plants.tests has its refusals for lack of
// room.
import server/scenarios { CommandResult }
import ./tool { dated_list, is_refusal, run_on_list, with_tool }

test "schedule sows each collection as late as there's room for it" with scenarios {
  expected = """
    Schedule for 5 regrowings with one seed per plant

    2027: 43 planted and 57 spare, of 100

    collection  pollination  frequency  plants  space  loss pooled  loss one seed  target  regrow by
    Bean        self               10%      29     29     43.2173%        4.7102%      5%       2027
    Teff        self               20%      14     14     41.4454%        4.3981%      5%       2019

    2028: 59 planted and 41 spare, of 100

    collection  pollination  frequency  plants  space  loss pooled  loss one seed  target  regrow by
    Oat         self                5%      59     59     44.0078%        4.8495%      5%       2029

    2029: 73 planted and 27 spare, of 100

    collection  pollination  frequency  plants  space  loss pooled  loss one seed  target  regrow by
    Lentil      self               20%      14     14     41.4454%        4.3981%      5%       2029
    Barley      self                5%      59     59     44.0078%        4.8495%      5%       2029

    2040: 29 planted and 71 spare, of 100

    collection  pollination  frequency  plants  space  loss pooled  loss one seed  target  regrow by
    Pea         self               10%      29     29     43.2173%        4.7102%      5%       2040

    Every collection meets its target.

    """
  with_tool(() => {
    expect run_on_list("schedule", dated_list, "--from 2027 --space 100")
      == CommandResult { stdout: expected }
  })
}

test "a collection that fits in no year takes the least booked, and misses are listed together"
    with scenarios {
  text = """
    name,frequency,pollination,regrow_by
    Barley,5%,self,2027
    Oat,5%,self,2028
    Wheat,5%,self,2028
    Bean,10%,self,2028
    Rice,4%,self,2029
    Flax,4%,self,2029
    """
  expected = """
    Schedule for 5 regrowings with one seed per plant

    2027: 80 planted and 0 spare, of 80

    collection  pollination  frequency  plants  space  loss pooled  loss one seed  target  regrow by
    Barley      self                5%      54     54     47.1169%        6.2673%      5%       2027
    Bean        self               10%      26     26     46.9783%        6.4611%      5%       2028

    2028: 80 planted and 0 spare, of 80

    collection  pollination  frequency  plants  space  loss pooled  loss one seed  target  regrow by
    Oat         self                5%      40     40     57.0395%       12.8513%      5%       2028
    Wheat       self                5%      40     40     57.0395%       12.8513%      5%       2028

    2029: 80 planted and 0 spare, of 80

    collection  pollination  frequency  plants  space  loss pooled  loss one seed  target  regrow by
    Rice        self                4%      40     40     63.9269%       19.5367%      5%       2029
    Flax        self                4%      40     40     63.9269%       19.5367%      5%       2029

    6 collections miss their targets:

    collection      loss  target  plants  plants needed  year
    Rice        19.5367%      5%      40             74  2029
    Flax        19.5367%      5%      40             74  2029
    Oat         12.8513%      5%      40             59  2028
    Wheat       12.8513%      5%      40             59  2028
    Bean         6.4611%      5%      26             29  2027
    Barley       6.2673%      5%      54             59  2027

    """
  with_tool(() => {
    expect run_on_list("schedule", text, "--from 2027 --space 80")
      == CommandResult { exit_code: 1, stdout: expected }
  })
}

test "a collection that needs more than the field keeps the others away" with scenarios {
  text = """
    name,origin,frequency,pollination,regrow_by
    Barley,Peru,5%,self,2028
    Bean,Peru,10%,self,2028
    Wild oat,Chile,0.1%,self,2028
    Lentil,Syria,20%,self,2031
    """
  expected = """
    Schedule for 5 regrowings with one seed per plant

    2027: 88 planted and 12 spare, of 100

    collection  pollination  frequency  plants  space  loss pooled  loss one seed  target  regrow by
    Barley      self                5%      59     59     44.0078%        4.8495%      5%       2028
    Bean        self               10%      29     29     43.2173%        4.7102%      5%       2028

    2028: 100 planted and 0 spare, of 100

    collection  pollination  frequency  plants  space  loss pooled  loss one seed  target  regrow by
    Wild oat    self              0.1%     100    100     97.3254%       90.4793%      5%       2028

    2031: 14 planted and 86 spare, of 100

    collection  pollination  frequency  plants  space  loss pooled  loss one seed  target  regrow by
    Lentil      self               20%      14     14     41.4454%        4.3981%      5%       2031

    1 collection misses its target:

    collection      loss  target  plants  plants needed  year
    Wild oat    90.4793%      5%     100           2995  2028

    """
  warning = "regrow: list.csv: ignored the column 'origin'. "
    + "Only name, frequency, pollination, target, plant_space and regrow_by are read.\n"
  with_tool(() => {
    expect run_on_list("schedule", text, "--from 2027 --space 100")
      == CommandResult { exit_code: 1, stdout: expected, stderr: warning }
  })
}

test "a plant that's larger than the field keeps no year from the others" with scenarios {
  text = """
    name,frequency,pollination,plant_space,regrow_by
    Palm,5%,self,150,2028
    Barley,5%,self,1,2028
    Oat,5%,self,1,2028
    """
  expected = """
    Schedule for 5 regrowings with one seed per plant

    2027: 59 planted and 41 spare, of 100

    collection  pollination  frequency  plants  space  loss pooled  loss one seed  target  regrow by
    Oat         self                5%      59     59     44.0078%        4.8495%      5%       2028

    2028: 59 planted and 41 spare, of 100

    collection  pollination  frequency  plants  space  loss pooled  loss one seed  target  regrow by
    Palm        self                5%       0      0    100.0000%      100.0000%      5%       2028
    Barley      self                5%      59     59     44.0078%        4.8495%      5%       2028

    1 collection misses its target:

    collection       loss  target  plants  plants needed  year
    Palm        100.0000%      5%       0             59  2028

    """
  with_tool(() => {
    expect run_on_list("schedule", text, "--space 100 --from 2027")
      == CommandResult { exit_code: 1, stdout: expected }
  })
}

test "schedule takes plan's options, and books by space" with scenarios {
  text = """
    name,frequency,pollination,target,plant_space,regrow_by
    Barley,20%,self,,0.1,2031
    Maize,30%,cross,,0.5,2031
    Bean,40%,self,2%,0.25,2031
    Rye,25%,cross,20%,0.2,2030
    """
  expected = """
    Schedule for 2 regrowings with a pooled harvest

    2030: 4.7 planted and 0.3 spare, of 5

    collection  pollination  frequency  plants  space  loss pooled  loss one seed  target  regrow by
    Maize       cross              30%       7    3.5      9.6319%        6.9467%     10%       2031
    Rye         cross              25%       6    1.2     19.3971%       15.5541%     20%       2030

    2031: 4.8 planted and 0.2 spare, of 5

    collection  pollination  frequency  plants  space  loss pooled  loss one seed  target  regrow by
    Barley      self               20%      23    2.3      9.0456%        0.5903%     10%       2031
    Bean        self               40%      10    2.5      9.1392%        0.6047%      2%       2031

    1 collection misses its target:

    collection     loss  target  plants  plants needed  year
    Bean        9.1392%      2%      10             17  2031

    """
  with_tool(() => {
    expect run_on_list(
      "schedule",
      text,
      "--from 2030 --space 5 --harvest pooled --regrowings 2 --target 10%",
    ) == CommandResult { exit_code: 1, stdout: expected }
  })
}

test "in a schedule's year, the smallest plants are the first to be sown" with scenarios {
  text = """
    name,frequency,pollination,plant_space,regrow_by
    Fig,50%,self,6,2027
    Plum,50%,self,4,2027
    Pear,50%,self,4,2027
    Vine,50%,self,3,2027
    """
  expected = """
    Schedule for 5 regrowings with one seed per plant

    2027: 10 planted and 0 spare, of 10

    collection  pollination  frequency  plants  space  loss pooled  loss one seed  target  regrow by
    Fig         self               50%       0      0    100.0000%      100.0000%      5%       2027
    Plum        self               50%       1      4     50.0000%       50.0000%      5%       2027
    Pear        self               50%       0      0    100.0000%      100.0000%      5%       2027
    Vine        self               50%       2      6     49.2188%       25.0000%      5%       2027

    4 collections miss their targets:

    collection       loss  target  plants  plants needed  year
    Fig         100.0000%      5%       0              5  2027
    Pear        100.0000%      5%       0              5  2027
    Plum         50.0000%      5%       1              5  2027
    Vine         25.0000%      5%       2              5  2027

    """
  with_tool(() => {
    expect run_on_list("schedule", text, "--space 10 --from 2027")
      == CommandResult { exit_code: 1, stdout: expected }
  })
}

test "schedule shows collections that have no room, need no plants or need too many"
    with scenarios {
  text = """
    name,frequency,pollination,target,plant_space,regrow_by
    Squash,20%,self,,40,2027
    Bean,20%,self,,1,2027
    Pea,2%,self,100%,1,2033
    Trace,1/1000000000000000,self,,10,2035
    """
  expected = """
    Schedule for 5 regrowings with one seed per plant

    2027: 14 planted and 16 spare, of 30

    collection  pollination  frequency  plants  space  loss pooled  loss one seed  target  regrow by
    Squash      self               20%       0      0    100.0000%      100.0000%      5%       2027
    Bean        self               20%      14     14     41.4454%        4.3981%      5%       2027

    2033: 0 planted and 30 spare, of 30

    collection  pollination  frequency  plants  space  loss pooled  loss one seed  target  regrow by
    Pea         self                2%       0      0    100.0000%      100.0000%    100%       2033

    2035: 30 planted and 0 spare, of 30

    collection  pollination           frequency  plants  space  loss pooled  loss one seed  target  regrow by
    Trace       self         1/1000000000000000       3     30    100.0000%      100.0000%      5%       2035

    2 collections miss their targets:

    collection       loss  target  plants       plants needed  year
    Squash      100.0000%      5%       0                  14  2027
    Trace       100.0000%      5%       3  over 1099511627776  2035

    """
  with_tool(() => {
    expect run_on_list("schedule", text, "--from 2027 --space 30")
      == CommandResult { exit_code: 1, stdout: expected }
  })
}

test "schedule refuses a wrong year or option" with scenarios {
  usual = "--from 2027 --space 100"
  (rows, options, phrases): (Str, Str, List<Text>) = each(
    ("Barley,5%,self,2029\nBean,10%,self,\n", usual, ["line 3", "regrow_by"]),
    ("Barley,5%,self,3\n", usual, ["line 2", "regrow_by"]),
    ("Barley,5%,self,2029\n", "--space 100", ["--from is needed"]),
    ("Barley,5%,self,2029\n", "--from 2027", ["--space is needed"]),
    ("Barley,5%,self,2029\n", "--space 100 --from 27", ["--from must be a year of four digits"]),
    ("Barley,5%,self,2029\n", "--space 100 --from 02027", ["--from must be a year"]),
    ("Barley,5%,self,2029\n", "--space 100 --from 2027-01-09", ["--from must be a year"]),
    ("Barley,5%,self,2029\n", "{usual} --target 1", ["write 1% or 100%"]),
  )
  with_tool(() => {
    expect is_refusal(
      run_on_list("schedule", "name,frequency,pollination,regrow_by\n{rows}", options),
      phrases,
    )
  })
}
