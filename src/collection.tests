const usual = Target { chance: 50_000 }
const header = "name,frequency,pollination,target,plant_space\n"

fn refusal(text: Str) -> Text {
  _ = read_list(text, usual) catch e { return "{e}" }
  "accepted"
}

test "target and plant_space may be blank or missing" {
  text = each("{header}Teff,1/30,self,,\n", "name,frequency,pollination\nTeff,1/30,self")
  expect read_list(text, usual).collections == [
    Collection {
      name: "Teff",
      frequency: Frequency { parts: 1, whole: 30 },
      pollination: :selfing,
      target: usual,
      plant_space: 1,
    },
  ]
}

test "a spreadsheet's export is read" {
  text = "\u{feff}Pollination, Name ,Origin,Frequency,Plant space,Target\r\n"
    + "Cross,\"Maíz, blue\",Peru, 2.5% ,0.25,0.01\r\n,,,,,\r\n"
  expect read_list(text, usual).collections == [
    Collection {
      name: "Maíz, blue",
      frequency: Frequency { parts: 1, whole: 40 },
      pollination: :crossing,
      target: Target { chance: 10_000 },
      plant_space: 0.25,
    },
  ]
}

test "blank rows and other columns are ignored, even above the headings or when repeated" {
  text = each(
    ",,\nname,frequency,pollination\nTeff,5%,self\n",
    "name,frequency,pollination\nTeff,5%,self\n \n",
    "name,frequency,pollination,Notes,Notes\nTeff,5%,self,tall,early\n",
  )
  expect refusal(text) == "accepted"
}

test "a wrong cell is refused by its line and column" {
  (row, column) = each(
    (" ,5%,self,,", "name"),
    ("B,,self,,", "frequency"),
    ("B,5,self,,", "frequency"),
    ("B,0,self,,", "frequency"),
    ("B,5%,bees,,", "pollination"),
    ("B,5%,self,0,", "target"),
    ("B,5%,self,1/3,", "target"),
    ("B,5%,self,,0", "plant_space"),
    ("B,5%,self,,-1", "plant_space"),
    ("B,5%,self,,0.00015", "plant_space"),
  )
  message = refusal("{header}A,5%,self,,\n{row}\n")
  expect message.contains("line 3") and message.contains(column)
}

expect refusal("{header}A,5%,self,,\nA,1%,cross,,\n")
  == "line 3: there's already a collection called A"

expect refusal(header) == "it lists no collections"
expect refusal("") == "it lists no collections"
expect refusal("name,pollination\nA,self\n").contains("frequency")
expect refusal("name,frequency,pollination,target,Target\nA,5%,self,1%,9%\n") != "accepted"

test "damaged input never panics" (position: u16, new_byte: u8?) {
  var input = copy "{header}\"A, b\",1/30,self,2.5%,0.25\n".bytes
  at = Int(position) % input.size
  if new_byte is some(byte) { input[at] = byte } else { input.truncate(at) }
  _ = refusal(input.utf8_lossy())
}
