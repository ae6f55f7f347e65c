// The curator's list of collections, and reading it from CSV.
import csv
import unicode
import ./percent { Millionths }
import ./plot { Frequency, Pollination }

// The highest chance of loss that the curator accepts. No number of plants could meet 0.
pub data Target { chance: Millionths } where chance > 0

pub Target is Shown, FromText {
  misfit = "must be from 0.0001% to 100%, in steps of 0.0001%, and written as in 0.05 or 5%"

  fn text(self) -> Text { percent.short_text(@chance) }

  fn read(written: Str) -> Target? {
    chance = try (try percent.read_share(written)).millionths()
    if chance > 0 { Target { chance } } else { none }
  }
}

// Field space, in whatever unit the curator uses.
pub type Amount = Decimal(4)
pub type Space = Amount where it >= 0, "can't be negative"
pub type PlantSpace = Amount where it > 0, "must be above 0"

pub data Collection {
  name: Text,
  frequency: Frequency,
  pollination: Pollination,
  target: Target,
  plant_space: PlantSpace,
}

type Name = Text where not it.is_empty(), "can't be blank"

data Row {
  name: Name,
  frequency: Frequency,
  pollination: Pollination,
  target: Target?,
  plant_space: PlantSpace?,
}

Row is csv.Csv

pub type ListError = no_collections | repeated_name(line: Size, name: Text)

pub ListError is Shown {
  fn text(self) -> LogLine {
    match self {
      :no_collections => "it lists no collections"
      :repeated_name(line, name) => "line {line}: there's already a collection called {name}"
    }
  }
}

// The words that a person sees, whatever spaces or line breaks are between them.
fn visible_words(text: Str) -> List<Text> {
  visible = unicode.split_where(text, c => unicode.is_default_ignorable(c)).join("")
  unicode.words(visible).map(word => "{word}")
}

// Returns none if the heading isn't that of a column which is read.
fn column_under(heading: Str) -> Text? {
  letters = visible_words(heading).join("").lower_ascii().replace("-", "").replace("_", "")
  csv.column_names<Row>().first_where(column => column.replace("_", "") == letters)
}

// The curator has to be told of `ignored_headings`, since a column that's optional may be among
// them.
pub data Listing { collections: List<Collection>, ignored_headings: List<Text> }

// Names have to differ, since the plan tells by name which collections miss their targets.
pub fn read_list(text: Str, usual_target: Target) -> Listing {
  options = csv.RecordOptions { allow_missing: ["target", "plant_space"], trim_cells: true }
  var reader = csv.named_reader(text, ',')
  ignored_headings = reader.names
    .map(heading => visible_words(heading).join(" "))
    .filter(heading => not heading.is_empty() and column_under(heading) is none)
  reader.rename_columns(heading => column_under(heading) else "{heading}")
  var collections = List<Collection>(), names = Set<Text>()
  while reader.next() {
    if reader.row.all(cell => cell.is_blank()) { continue }  // Spreadsheets save such rows.
    row = reader.decode<Row>(options)
    if names.has(row.name) { fail ListError.repeated_name(reader.line, row.name) }
    names.add(row.name)
    collections.push(Collection {
      name: row.name,
      frequency: row.frequency,
      pollination: row.pollination,
      target: row.target else usual_target,
      plant_space: row.plant_space else 1,
    })
  }

  if collections.is_empty() { fail ListError.no_collections }
  Listing { collections, ignored_headings }
}
