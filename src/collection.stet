// The curator's list of collections, and reading it from CSV.
import csv
import ./percent { Millionths }
import ./plot { Frequency, Pollination }

// The highest chance of loss that the curator accepts. No number of plants could meet 0.
pub data Target { chance: Millionths } where chance > 0

pub Target is Shown, FromText {
  misfit = "must be from 0.0001% to 100%, in steps of 0.0001%, and written as in 0.05 or 5%"

  fn text(self) -> Text { percent.short_text(@chance) }

  fn read(written: Str) -> Target? {
    chance = try (try percent.read_share(written)).millionths()
    if chance > 0 { Target { chance } } else { none }
  }
}

// Field space, in whatever unit the curator uses.
pub type Amount = Decimal(4)
pub type Space = Amount where it >= 0, "can't be negative"
pub type PlantSpace = Amount where it > 0, "must be above 0"

pub data Collection {
  name: Text,
  frequency: Frequency,
  pollination: Pollination,
  target: Target,
  plant_space: PlantSpace,
}

type Name = Text where not it.is_empty(), "can't be blank"

data Row {
  name: Name,
  frequency: Frequency,
  pollination: Pollination,
  target: Target?,
  plant_space: PlantSpace?,
}

Row is csv.Csv

pub type ListError = no_collections | repeated_name(line: Size, name: Text)

pub ListError is Shown {
  fn text(self) -> LogLine {
    match self {
      :no_collections => "it lists no collections"
      :repeated_name(line, name) => "line {line}: there's already a collection called {name}"
    }
  }
}

// Names have to differ, since the plan tells by name which collections miss their targets.
pub fn read_list(text: Str, usual_target: Target) -> List<Collection> {
  options = csv.RecordOptions { allow_missing: ["target", "plant_space"], trim_cells: true }
  var reader = csv.named_reader(text, ',')
  reader.rename_columns(name => name.trim().lower_ascii().replace(" ", "_").replace("-", "_"))
  var collections = List<Collection>(), names = Set<Text>()
  while reader.next() {
    if reader.row.all(cell => cell.is_blank()) { continue }  // Spreadsheets save such rows.
    row = reader.decode<Row>(options)
    if names.has(row.name) { fail ListError.repeated_name(reader.line, row.name) }
    names.add(row.name)
    collections.push(Collection {
      name: row.name,
      frequency: row.frequency,
      pollination: row.pollination,
      target: row.target else usual_target,
      plant_space: row.plant_space else 1,
    })
  }

  if collections.is_empty() { fail ListError.no_collections }
  collections
}
