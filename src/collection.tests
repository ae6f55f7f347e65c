import csv

const usual = Target { chance: 50_000 }
const header = "name,frequency,pollination,target,plant_space\n"

fn refusal(text: Str) -> Text {
  _ = read_list(text, usual) catch e { return "{e}" }
  "accepted"
}

test "target and plant_space may be blank or missing" {
  text = each("{header}Teff,1/30,self,,\n", "name,frequency,pollination\nTeff,1/30,self")
  expect read_list(text, usual).entries == [
    Collection {
      name: "Teff",
      frequency: Frequency { parts: 1, whole: 30 },
      pollination: :selfing,
      target: usual,
      plant_space: 1,
    },
  ]
}

test "a spreadsheet's export is read" {
  text = "\u{feff}Pollination, Name ,Origin,Frequency,Plant space,Target\r\n"
    + "Cross,\"Maíz, blue\",Peru, 2.5% ,0.25,0.01\r\n,,,,,\r\n"
  expect read_list(text, usual).entries == [
    Collection {
      name: "Maíz, blue",
      frequency: Frequency { parts: 1, whole: 40 },
      pollination: :crossing,
      target: Target { chance: 10_000 },
      plant_space: 0.25,
    },
  ]
}

test "blank rows and other columns are ignored, even above the headings or when repeated" {
  text = each(
    ",,\nname,frequency,pollination\nTeff,5%,self\n",
    "name,frequency,pollination\nTeff,5%,self\n \n",
    "name,frequency,pollination,Notes,Notes\nTeff,5%,self,tall,early\n",
  )
  expect refusal(text) == "accepted"
}

type Width = Int where 1 <= it <= 9
type Filler = Int where 0 <= it <= 3
type Clutter = blank_row(at: u8, Width, Filler) | other_column(at: u8, Filler)

test "no blank rows or other columns change what's read" (clutter: List<Clutter>) {
  plain = "{header}Teff,1/30,self,1%,0.5\nRye,2%,cross,,2"
  var rows = csv.rows(plain, ',')
  for item in clutter {
    if item is :other_column(at, filler) {
      for line, edit row in rows {
        cell = if line == 0 { ["Notes", "notes", "", " "][filler] } else { "5%" }
        row.insert(Int(at) % (row.size + 1), cell)
      }
    }
  }

  for item in clutter {
    if item is :blank_row(at, width, filler) {
      blank: Text = ["", " ", "\t", "\u{a0}"][filler]
      rows.insert(Int(at) % (rows.size + 1), List.filled(width, blank))
    }
  }

  cluttered = rows.map(row => row.join(",")).join("\n")
  expect read_list(cluttered, usual).entries == read_list(plain, usual).entries
}

table Remark | typed: Str                         | is_stray: Bool {
  plain      | "Peru"                             | false
  ditto      | `"`                                | true
  unclosed   | `"tall`                            | true
  inches     | `6"`                               | true
  long_note  | "\"Self-fertile,\nor a cross?\n\"" | false
}

const pollinations: List<Text> = ["self", "cross", " Self\t", `"CROSS"`]

// Six rows are enough for two pairs of marks, with rows between and around them.
test "wherever quotation marks stray, each collection is read as typed or the list is refused" (
  typed: [(Remark, Pick); 6],
) {
  remark_at = each(0..=3)
  line_end = each("\n", "\r\n")
  var rows: List<List<Text>> = [["name", "frequency", "pollination"]]
  for at, (_, pick) in typed { rows.push(["c{at}", "{at + 1}%", pollinations[pick]]) }
  for at, edit row in rows {
    row.insert(remark_at, if at == 0 { "notes" } else { typed[at - 1].0.typed })
  }

  listing = read_list(rows.map(row => row.join(",")).join(line_end), usual) catch _ {
    expect typed.any(((remark, _)) => remark.is_stray)
    return
  }

  expect listing.entries.map(collection => "{collection.name} {collection.frequency}")
    == List.filled_by(typed.size, at => "c{at} {at + 1}%")
}

type Whole = Int where 0 <= it <= 100

test "a whole percentage is read as one with its sign, and is refused without it" (
  percentage: Whole,
  leading_zeros: Filler,
) {
  number = "0".repeat(leading_zeros) + "{percentage}" + each("", ".", ".0", ".0000000")
  expect Target.read(number) is none
  if percentage > 0 {
    expect Target.read("{number}%") == Target { chance: percentage * 10_000 }
  }
}

test "a decimal below one and any fraction are read as they're written" {
  (written, chance) =
    each(("0.5", 500_000), (".999999", 999_999), ("1/1", 1_000_000), ("3/3", 1_000_000))
  expect Target.read(written) == Target { chance }
}

const with_notes = "name,notes,frequency,pollination\n"

test "joined rows are refused by the line on which they start" {
  joined = each(
    "B,\",5%,self\nC,\",2%,self",
    "B,\",5%,self\r\n\r\nC,,1%,cross\r\nD,\",2%,",
    "B,\",5%,self\rC,\",2%,self",
    "B,\",5%, SELF\u{a0}\nC,\",2%,\"Cross\"",
    "\",,5%,self\nC,\",2%,self",
    "B,\"It may be\ncross\nin Peru\",5%,self",
  )
  message = refusal("{with_notes}\nA,\"two\nlines\",5%,self\n{joined}\n")
  expect message.contains("starts on line 5 ") and message.contains("quotation marks")
}

expect refusal("name,frequency,pollination,\"\nA,5%,self,\nB,5%,self,\"\nC,5%,self,\n")
  .contains("starts on line 1 ")

test "a row is accepted if only one of its lines gives a pollination" {
  note = each("Peru,\n1984", "self-fertile,\nor a cross\n", "self, cross", "Either:\nself, cross")
  expect refusal("{with_notes}A,\"{note}\",5%,self\n") == "accepted"
}

test "a blank plant space is refused just when another is filled, by the first such line" {
  spaces: List<Text> = [each("", "2500"), each("\u{a0}", "1"), each(" ", "0.5")]
  outcome =
    refusal("{header}A,5%,self,1%,{spaces[0]}\nB,5%,self,,{spaces[1]}\nC,5%,self,,{spaces[2]}")
  if spaces.find_where(space => space.to_float() is none) is some(at)
      and spaces.any(space => space.to_float() is not none) {
    expect outcome
      == "plant_space: can't be blank when another collection has one, on line {at + 2}"
  } else {
    expect outcome == "accepted"
  }
}

test "a wrong cell is refused by its line and column" {
  (row, column) = each(
    (" ,5%,self,,", "name"),
    ("B,,self,,", "frequency"),
    ("B,5,self,,", "frequency"),
    ("B,0,self,,", "frequency"),
    ("B,5%,bees,,", "pollination"),
    ("B,5%,self,0,", "target"),
    ("B,5%,self,1/3,", "target"),
    ("B,5%,self,,0", "plant_space"),
    ("B,5%,self,,-1", "plant_space"),
    ("B,5%,self,,0.00015", "plant_space"),
  )
  message = refusal("{header}A,5%,self,,\n{row}\n")
  expect message.contains("line 3") and message.contains(column)
}

expect refusal("{header}A,5%,self,,\nA,1%,cross,,\n")
  == "line 3: there's already a collection called A"

test "a name that looks just like an earlier one is refused" {
  again = each("Maíz azul\u{a0}", "Maíz\u{a0}azul", "Mai\u{301}z azul")
  expect refusal("{header}Maíz azul,5%,cross,,\n{again},5%,cross,,\n")
    .starts_with("line 3: there's already a collection called")
}

test "a name that shows nothing is blank" {
  name = each("", " ", "\u{a0}", "\u{200b}\t")
  expect Name.of(name) is none
  expect refusal("{header}{name},5%,self,,\n") == "name: can't be blank, on line 2"
}

type Pick = Int where 0 <= it <= 3

// Each word has other spellings that look the same, and each looks unlike the other words.
const spellings: List<List<Text>> = [
  ["Maíz", "Mai\u{301}z", "Ma\u{ad}íz", "Mai\u{200b}\u{301}z"],
  ["Maiz", "Maiz\u{200b}", "\u{feff}Maiz", "M\u{2060}aiz"],
  ["Wx", " Wx", "Wx\u{a0}", "\u{3000}Wx"],
  ["wx", "wx\t", "wx \u{200e}", "\nwx"],
]

data TypedName { words: [Pick; 2], spellings: [Pick; 2], gap: Pick }

fn TypedName.cell(self) -> Text {
  words = [0, 1].map(at => spellings[@words[at]][@spellings[at]])
  "\"{words.join([" ", "  ", "\u{a0}", "\r\n"][@gap])}\""
}

test "two names are refused just when they look alike" (first: TypedName, other: TypedName) {
  second = each(other, TypedName { ..other, words: first.words })
  outcome = refusal("{header}{first.cell()},5%,self,,\n{second.cell()},1%,cross,,\n")
  if first.words == second.words {
    expect outcome.contains("there's already a collection called")
  } else {
    expect outcome == "accepted"
  }
}

expect refusal(header) == "it lists no collections"
expect refusal("") == "it lists no collections"
expect refusal("name,pollination\nA,self\n").contains("frequency")
expect refusal("name,frequency,pollination,target,Target\nA,5%,self,1%,9%\n") != "accepted"

expect refusal("name;frequency;pollination\nA;5%;self\n")
  == "there's no name column among 'name;frequency;pollination'"

test "one optional column doesn't excuse headings like the other, and each of those is named" {
  expect refusal("name,frequency,pollination,target,Row spacing,Notes,Space (m2)\nA,5%,self,,,,4")
    .starts_with("there's no plant_space column, but 'Row spacing', 'Space (m2)' may")
  expect refusal("name,frequency,pollination,plant_space,Row spacing,Target (%)\nA,5%,self,,,1")
    .starts_with("there's no target column, but 'Target (%)' may")
}

test "a row with too few or too many cells is refused, on a line that counts blank rows" {
  row = each("A,5%,self,1%", "A,5%,self,,2,5")
  expect refusal(",,\n{header}\n{row}\n")
    == "a row has a different number of cells than the header, on line 4"
}

test "damaged input never panics" (position: u16, new_byte: u8?) {
  var input = copy "{header}\"A, b\",1/30,self,2.5%,0.25\n".bytes
  at = Int(position) % input.size
  if new_byte is some(byte) { input[at] = byte } else { input.truncate(at) }
  _ = refusal(input.utf8_lossy())
}

const dated_header = "name,frequency,pollination,target,plant_space,regrow_by\n"

fn stocks_refusal(text: Str) -> Text {
  _ = read_stocks(text, usual) catch e { return "{e}" }
  "accepted"
}

test "each collection gets the year in its own row, and only stocks have one" {
  text = "Regrow by,name,frequency,pollination,Notes\n 2031 ,A,5%,self,\n,,,,\n1000,B,1%,cross,\n"
  dated = read_stocks(text, usual)
  plain = read_list(text, usual)
  expect dated.entries.map(stock => Int(stock.regrow_by)) == [2031, 1000]
  expect dated.entries.map(stock => stock.collection) == plain.entries
  expect dated.ignored_columns == ["Notes"] and plain.ignored_columns == ["Regrow by", "Notes"]
}

test "a wrong year is refused by its line and column, but not where it's ignored" {
  cell = each("", "\u{a0}", "3", "0999", "10000", "2027-01-09")
  text = "{dated_header}A,5%,self,,,2027\n\nB,5%,self,,,{cell}\n"
  expect stocks_refusal(text)
    == "regrow_by: must be a year of four digits, from 1000 to 9999, on line 4"
  expect refusal(text) == "accepted"
}

expect stocks_refusal("{header}A,5%,self,,\n").starts_with("there's no regrow_by column among")

expect stocks_refusal("name,frequency,pollination,regrow_by,Regrow by\nA,5%,self,2027,2028\n")
  == "there are two regrow_by columns"

test "stocks are refused for all that a plain list is" {
  text = each(
    "",
    dated_header,
    "{dated_header}A,5,self,,,2027",
    "{dated_header}A,5%,self,1,,2027",
    "{dated_header}A,5%,self,,2027",
    "{dated_header}A,5%,self,,,2027\nA,5%,self,,,2028",
    "{dated_header}A,5%,self,,2,2027\nB,5%,self,,,2028",
    "{dated_header}\",5%,self,,,2027\n\",5%,self,,,2028",
    "name,frequency,pollination,regrow_by,Space (m2)\nA,5%,self,2027,4",
  )
  expect refusal(text) != "accepted" and stocks_refusal(text) == refusal(text)
}

table Entry | text: Str  | is_blank: Bool {
  empty     | ""         | true
  space     | " "        | true
  no_break  | "\u{a0}"   | true
  invisible | "\u{200b}" | true
  number    | "4"        | false
  word      | "tall"     | false
}

// Each extra column has a heading and two cells, and goes in at any position.
test "every column that shows anything is either read or named" (extras: List<([Entry; 3], u8)>) {
  var columns: List<List<Text>> = [
    ["name", "A", "B"],
    ["frequency", "5%", "1%"],
    ["pollination", "self", "cross"],
    ["regrow_by", "2027", "2028"],
  ]
  var added = List<[Entry; 3]?>.filled(columns.size, none)
  for (entries, place) in extras {
    at = Int(place) % (columns.size + 1)
    columns.insert(at, entries.map(entry => "{entry.text}"))
    added.insert(at, entries)
  }

  var expected = List<Text>()
  for at, extra in added {
    entries = extra else continue
    if not entries[0].is_blank {
      expected.push_unique(entries[0].text)
    } else if entries.any(entry => not entry.is_blank) {
      expected.push("column {at + 1}")
    }
  }

  text = [0, 1, 2].map(row => columns.map(cells => cells[row]).join(",")).join("\n")
  expect read_stocks(text, usual).ignored_columns == expected
  expect read_list(text, usual).ignored_columns.filter(name => name != "regrow_by") == expected
}
