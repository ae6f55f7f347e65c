// The curator's list of collections, and reading it from CSV.
import ./percent { Millionths }
import ./plot { Frequency, Pollination }
import ./sheet { Column, Row }
import ./year { Year }

// The highest chance of loss that the curator accepts. No number of plants could meet 0.
pub data Target { chance: Millionths } where chance > 0

pub Target is Shown, FromText {
  misfit = "must be from 0.0001% to 100%, in steps of 0.0001%, and written as in 0.05 or 5%"
    + " (in place of 1, write 1% or 100%)"

  fn text(self) -> Text { percent.short_text(@chance) }

  fn read(written: Str) -> Target? {
    chance = try (try percent.read_share(written)).millionths()

    // Whoever writes a plain 1 may mean 1%, and at 100% the collection would get no plants.
    is_plain = not written.has('%') and not written.has('/')
    if is_plain and chance == percent.million { return none }
    if chance > 0 { Target { chance } } else { none }
  }
}

// Field space, in whatever unit the curator uses.
pub type Amount = Decimal(4)
pub type Space = Amount where it >= 0, "can't be negative"
pub type PlantSpace = Amount where it > 0, "must be above 0"

// A name is never blank, since the plan tells by name which collections miss their targets.
pub type Name = Text where not sheet.visible(it).is_empty()

pub data Collection {
  name: Name,
  frequency: Frequency,
  pollination: Pollination,
  target: Target,
  plant_space: PlantSpace,
}

// A collection's stored seed, which is last fit to sow in `regrow_by`.
pub data Stock { collection: Collection, regrow_by: Year }

pub type ListError = no_collections | repeated_name(line: Size, name: Text)

pub ListError is Shown {
  fn text(self) -> LogLine {
    match self {
      :no_collections => "it lists no collections"
      :repeated_name(line, name) => "line {line}: there's already a collection called {name}"
    }
  }
}

const list_columns: List<Column> = [
  Column { name: "name" },
  Column { name: "frequency" },
  Column { name: "pollination" },
  Column { name: "target", presence: :optional("target") },
  Column { name: "plant_space", presence: :optional("spac") },
]

const stock_columns: List<Column> = list_columns + [Column { name: "regrow_by" }]

fn is_pollination(cell: Str) -> Bool { Pollination.read(cell) is not none }

fn read_plant_space(row: Row) -> PlantSpace? {
  amount = Amount.read(try row.get("plant_space"))
    else fail row.error("plant_space", "must be a number with at most 4 decimal places")
  if amount <= 0 { fail row.error("plant_space", "must be above 0") }
  amount
}

fn read_row(row: Row, usual_target: Target) -> Collection {
  Collection {
    name: Name.of(row.get("name") else "") else fail row.error("name", "can't be blank"),
    frequency: row.required<Frequency>("frequency"),
    pollination: row.required<Pollination>("pollination"),
    target: row.optional<Target>("target") else usual_target,
    plant_space: read_plant_space(row) else 1,
  }
}

// The curator has to be told of `ignored_columns`, since one may be meant for an optional column.
pub data Listing<T> { entries: List<T>, read_columns: List<Column>, ignored_columns: List<Text> }

spec fn is_given(space: Amount, row: Row) -> Bool {
  row.get("plant_space") is some(cell) and Amount.read(cell) == space
}

spec fn is_assumed(space: Amount, row: Row) -> Bool {
  row.get("plant_space") is none and space == 1
}

// Names have to look different, since the plan tells by name which collections miss their targets.
fn read_rows(rows: [Row], usual_target: Target) -> List<Collection> {
  claim if succeeds { result.size == rows.size }

  // Either every plant space is the one that the curator gave, or none was given and all are 1.
  claim if succeeds {
    (every at, row in rows { is_given(result[at].plant_space, row) })
      or (every at, row in rows { is_assumed(result[at].plant_space, row) })
  }

  if rows.is_empty() { fail ListError.no_collections }

  var collections = List<Collection>(), names = Set<Text>()
  for done, row in rows {
    invariant collections.size == done
    invariant every at, each in collections {
      is_given(each.plant_space, rows[at]) or is_assumed(each.plant_space, rows[at])
    }

    collection = read_row(row, usual_target)
    name = sheet.visible(collection.name)
    if not names.add(name) { fail ListError.repeated_name(row.line, name) }
    collections.push(collection)
  }

  // Beside spaces in the curator's own unit, an assumed 1 could be far too little.
  if rows.any(row => row.get("plant_space") is not none) {
    for row in rows {
      if row.get("plant_space") is none {
        fail row.error("plant_space", "can't be blank when another collection has one")
      }
    }
  }

  collections
}

pub fn read_list(text: Str, usual_target: Target) -> Listing<Collection> {
  saved = sheet.read(text, list_columns, is_pollination)
  collections = read_rows(saved.rows, usual_target)
  Listing {
    entries: collections,
    read_columns: list_columns,
    ignored_columns: saved.ignored_columns,
  }
}

// Reads a list that also has a regrow_by column.
pub fn read_stocks(text: Str, usual_target: Target) -> Listing<Stock> {
  saved = sheet.read(text, stock_columns, is_pollination)
  collections = read_rows(saved.rows, usual_target)
  stocks = List.filled_by(collections.size, at => Stock {
    collection: collections[at],
    regrow_by: saved.rows[at].required<Year>("regrow_by"),
  })

  Listing { entries: stocks, read_columns: stock_columns, ignored_columns: saved.ignored_columns }
}
