// How `plan` and `schedule` take a list: the headings that they read, the columns that they say
// they ignored, and the lists that they refuse.
import server/scenarios { CommandResult }
import ../sheet
import ./tool { dated_list, is_refusal, rows_of, run_on_list, with_tool }

// Headings

// Teff needs 59 plants, or 90 for a target of 1%.
fn teff_with_column(heading: Str, cell: Str) -> Text {
  "name,frequency,pollination,\"{heading}\"\nTeff,5%,self,{cell}"
}

test "a plant_space column is read however its heading is spaced" with scenarios {
  heading = each("Plant\nspace", "Plant\u{a0}space", "Plant  space", "plant_space\u{a0}")
  with_tool(() => {
    outcome = run_on_list("plan", teff_with_column(heading, "4"), "--space 100")
    expect rows_of(outcome.stdout, "Teff")[0][3..5] == ["25", "100"]
    expect outcome.exit_code == 1 and outcome.stderr == ""
  })
}

table Stray | text: Str  | is_spacing: Bool {
  space     | " "        | true
  tab       | "\t"       | true
  new_line  | "\r\n"     | true
  no_break  | "\u{a0}"   | true
  invisible | "\u{200b}" | true
  hyphen    | "-"        | true
  letter    | "s"        | false
  unit      | "(%)"      | false
  accent    | "é"        | false
}

test "whatever its heading, a column is read, or refused if it comes close, or said to be ignored" (
  strays: List<(Stray, u8)>,
) with scenarios {
  (column, stem, cell) = each(("Plant_space", "spac", "4"), ("TARGET", "target", "1%"))
  var letters = column.char_list().map(letter => ("{letter}", false))
  for (stray, at) in strays {
    letters.insert(Int(at) % (letters.size + 1), (stray.text, stray.is_spacing))
  }

  heading = letters.map(letter => letter.0).join("")
  unspaced = letters.filter(letter => not letter.1).map(letter => letter.0).join("")
  with_tool(() => {
    outcome = run_on_list("plan", teff_with_column(heading, cell), "--space 100")
    if unspaced == column {
      spelled_right = teff_with_column(column.lower_ascii(), cell)
      expect outcome == run_on_list("plan", spelled_right, "--space 100")
    } else if unspaced.lower_ascii().contains(stem) {
      expect is_refusal(outcome, ["no {column.lower_ascii()} column", sheet.visible(heading)])
    } else {
      expect outcome.stderr.contains("ignored the column")
      as_notes = run_on_list("plan", teff_with_column("notes", cell), "--space 100")
      expect outcome.stdout == as_notes.stdout
    }
  })
}

test "a heading with a unit is refused, with both ways to correct it" with scenarios {
  text = "name,frequency,pollination,Plant space (m2)\nBarley,5%,self,4\n"
  with_tool(() => {
    expect is_refusal(run_on_list("plan", text, "--space 100"), [
      "'Plant space (m2)'",
      "rename",
      "add a plant_space column, which may be blank",
    ])
  })
}

test "long notes, blank columns and headings like those that are there give a plan" with scenarios {
  text = """
    notes,name,frequency,pollination,target,Target trait,plant_space,Row spacing
    "From Peru,
    in 1984",Barley,5%,self,0.5,rust,,wide
    ,Bean,10%,self,,drought,,wide
    ,Pea,2%,self,100%,,,
    ,Lentil,20%,self,1%,,,
    """
  expected = """
    Plan for 5 regrowings with one seed per plant
    Space: 64 planted and 36 spare, of 100

    collection  pollination  frequency  plants  space  loss pooled  loss one seed  target
    Barley      self                5%      14     14     81.3077%       48.7675%     50%
    Bean        self               10%      29     29     43.2173%        4.7102%      5%
    Pea         self                2%       0      0    100.0000%      100.0000%    100%
    Lentil      self               20%      21     21     27.6426%        0.9224%      1%

    Every collection meets its target.

    """
  with_tool(() => {
    outcome = run_on_list("plan", text, "--space 100")
    expect outcome.exit_code == 0 and outcome.stdout == expected
    expect outcome.stderr.contains("ignored the columns 'notes', 'Target trait', 'Row spacing'.")
  })
}

test "a spreadsheet's export is read, with its blank rows, odd headings and other columns"
    with scenarios {
  text = "\u{feff},,,,,,,,\r\n"
    + "Notes,Name,,Pollination,Frequency,Plant Space,TARGET,Regrow-by,Notes\r\n"
    + "tall,\"Bean, climbing\",,Self, 10% ,0.5,,2028,\r\n"
    + ",,,,,,,,\r\n"
    + ",Barley,x,self,1/30,0.25,10%,2028,early\r\n"
    + ",Teff,,SELF,0.2,0.25,0.01,2020,\r\n"
  expected = """
    Schedule for 5 regrowings with one seed per plant

    2027: 19.75 planted and 5.25 spare, of 25

    collection      pollination  frequency  plants  space  loss pooled  loss one seed  target  regrow by
    Bean, climbing  self               10%      29   14.5     43.2173%        4.7102%      5%       2028
    Teff            self               20%      21   5.25     27.6426%        0.9224%      1%       2020

    2028: 17 planted and 8 spare, of 25

    collection  pollination  frequency  plants  space  loss pooled  loss one seed  target  regrow by
    Barley      self              1/30      68     17     53.5179%        9.9729%     10%       2028

    Every collection meets its target.

    """
  warning = "regrow: list.csv: ignored the columns 'Notes', 'column 3'. "
    + "Only name, frequency, pollination, target, plant_space and regrow_by are read.\n"
  with_tool(() => {
    expect run_on_list("schedule", text, "--space 25 --from 2027")
      == CommandResult { stdout: expected, stderr: warning }
  })
}

// Ignored columns

test "plan says which columns it ignored" with scenarios {
  (heading, cell) = each(("Area (m2)", "4"), ("targte", "1"))
  with_tool(() => {
    expect run_on_list("plan", teff_with_column(heading, cell), "--space 100").stderr
      == "regrow: list.csv: ignored the column '{heading}'. "
        + "Only name, frequency, pollination, target and plant_space are read.\n"
  })
}

test "an ignored heading is named once, and can't send the terminal a color code" with scenarios {
  text = "name,frequency,pollination,Notes,,Notes,\u{1b}[8m\nTeff,5%,self,,,,"
  with_tool(() => {
    expect run_on_list("plan", text, "--space 100").stderr
      .starts_with(`regrow: list.csv: ignored the columns 'Notes', '\x1b[8m'. Only`)
  })
}

test "a filled column with no heading is named by its number" with scenarios {
  expected = """
    Plan for 5 regrowings with one seed per plant
    Space: 59 planted and 41 spare, of 100

    collection  pollination  frequency  plants  space  loss pooled  loss one seed  target
    Bean        self                5%      59     59     44.0078%        4.8495%      5%

    Every collection meets its target.

    """
  warning = "regrow: list.csv: ignored the column 'column 4'. "
    + "Only name, frequency, pollination, target and plant_space are read.\n"
  with_tool(() => {
    expect run_on_list("plan", "name,frequency,pollination,\nBean,5%,self,4\n", "--space 100")
      == CommandResult { stdout: expected, stderr: warning }
  })
}

test "schedule names ignored columns in the file's order, but not a blank one" with scenarios {
  text = """
    ,name,,frequency,Notes,pollination, ,regrow_by,column 1
    ,Bean,,5%,,self,4,2027,
    1,Pea, ,5%,,self,4,2028,
    """
  with_tool(() => {
    outcome = run_on_list("schedule", text, "--space 100 --from 2027")
    expect outcome.exit_code == 0
    expect outcome.stderr.contains("the columns 'column 1', 'Notes', 'column 7', 'column 1'. Only")
  })
}

test "plan says that it ignored regrow_by, and takes no --from" with scenarios {
  expected = """
    Plan for 5 regrowings with one seed per plant
    Space: 204 planted and 46 spare, of 250

    collection  pollination  frequency  plants  space  loss pooled  loss one seed  target
    Lentil      self               20%      14     14     41.4454%        4.3981%      5%
    Barley      self                5%      59     59     44.0078%        4.8495%      5%
    Bean        self               10%      29     29     43.2173%        4.7102%      5%
    Oat         self                5%      59     59     44.0078%        4.8495%      5%
    Pea         self               10%      29     29     43.2173%        4.7102%      5%
    Teff        self               20%      14     14     41.4454%        4.3981%      5%

    Every collection meets its target.

    """
  warning = "regrow: list.csv: ignored the column 'regrow_by'. "
    + "Only name, frequency, pollination, target and plant_space are read.\n"
  with_tool(() => {
    expect run_on_list("plan", dated_list, "--space 250")
      == CommandResult { stdout: expected, stderr: warning }
    expect is_refusal(run_on_list("plan", dated_list, "--space 250 --from 2027"), ["--from"])
  })
}

// Rows and cells that are refused

test "ditto marks that would join two collections are refused" with scenarios {
  text = """
    name,origin,frequency,pollination
    Barley,Peru,5%,self
    Bean,",10%,self
    Pea,",2%,self
    Lentil,Chile,20%,self
    """
  with_tool(() => {
    expect is_refusal(run_on_list("plan", text, "--space 300"), ["line 3", "quotation marks"])
  })
}

test "a forgotten plant space is refused" with scenarios {
  text = "name,frequency,pollination,plant_space\nBean,5%,self,\nMaize,5%,cross,2500\n"
  with_tool(() => {
    expect is_refusal(run_on_list("plan", text, "--space 225100"), ["line 2", "plant_space"])
  })
}

test "a target of 1 is refused, in the list or as an option" with scenarios {
  (text, options) = each(
    ("name,frequency,pollination,target\nBarley,5%,self,1\nBean,10%,self,5%\n", "--space 200"),
    ("name,frequency,pollination\nBarley,5%,self\n", "--space 200 --target 1.0"),
  )
  with_tool(() => {
    expect is_refusal(run_on_list("plan", text, options), ["write 1% or 100%"])
  })
}

test "a repeated name is refused by its line, whatever its spacing, but case counts"
    with scenarios {
  text = "name,frequency,pollination\nWild oat,5%,self\nwild oat,5%,self\n\nWild  oat,10%,self\n"
  with_tool(() => {
    expect is_refusal(run_on_list("plan", text, "--space 100"), [
      `line 5: there's already a collection called "Wild oat"`,
    ])
  })
}

test "a wrong frequency is reported before a wrong year on an earlier line" with scenarios {
  text = "name,frequency,pollination,regrow_by\nBarley,5%,self,27\nBean,5,self,2029\n"
  with_tool(() => {
    expect is_refusal(run_on_list("schedule", text, "--space 100 --from 2027"), [
      "frequency: must be above 0 and below 1, and written as in 0.05, 5% or 1/20, on line 3",
    ])
  })
}
