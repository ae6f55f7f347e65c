// Reads named columns from a spreadsheet that was saved as CSV. csv.named_reader won't do, since it
// judges blank rows and unwanted columns too.
import csv
import unicode

pub type SheetError =
  | repeated_column(column: Text)
  | missing_column(column: Text, headings: List<Text>)
  | unclear_column(column: Text, headings: List<Text>)
  | joined_rows(line: Size)
  | wrong_width(line: Size)
  | bad_cell(line: Size, column: Text, misfit: Text)

pub SheetError is Shown {
  fn text(self) -> Text {
    match self {
      :repeated_column(column) => "there are two {column} columns"
      :missing_column(column, headings) => "there's no {column} column among {quoted(headings)}"
      :unclear_column(column, headings) =>
        "there's no {column} column, but {quoted(headings)} may be "
          + "meant for it: rename that heading, or add a {column} column, which may be blank"
      :joined_rows(line) => "the row that starts on line {line} looks like several rows, joined by "
        + "quotation marks. Remove any ditto or other stray marks, or put a long note on one line"
      :wrong_width(line) => "a row has a different number of cells than the header, on line {line}"
      :bad_cell(line, column, misfit) => "{column}: {misfit}, on line {line}"
    }
  }
}

pub fn quoted(headings: [Text]) -> Text { headings.map(heading => "'{heading}'").join(", ") }

// What a person sees of a cell, with one space between words and one spelling of each accent.
pub fn visible(cell: Str) -> Text {
  shown = unicode.split_where(cell, c => unicode.is_default_ignorable(c)).join("")
  unicode.nfc(unicode.words(shown).join(" "))
}

// The first test only saves time, since a sheet can have millions of empty cells.
fn is_blank(cell: Str) -> Bool { cell.is_empty() or visible(cell).is_empty() }

fn letters(heading: Str) -> Text {
  heading.lower_ascii().replace(" ", "").replace("-", "").replace("_", "")
}

// `cells` has those that aren't blank, by their columns.
pub type Row { pub readonly line: Size, cells: Map<Text, Text> }

pub fn Row.get(self, column: Str) -> Str? { @cells.get(column) }

pub fn Row.error(self, column: Str, misfit: Str) -> SheetError { :bad_cell(@line, column, misfit) }

pub fn Row.optional<T: FromText>(self, column: Str) -> T? {
  value = T.read(try @get(column)) else fail @error(column, T.misfit)
  value
}

pub fn Row.required<T: FromText>(self, column: Str) -> T {
  @optional<T>(column) else fail @error(column, T.misfit)
}

// If an optional column is missing, a heading that contains `stem` may have been meant for it.
pub type Presence = required | optional(stem: Text)

pub data Column { name: Text, presence: Presence = :required }

// As in "name, frequency and target".
pub fn names_in_words(columns: [Column]) -> Text {
  require columns.size >= 2

  names = columns.map(column => column.name)
  "{names[..names.size - 1].join(", ")} and {names[names.size - 1]}"
}

// `ignored_columns` names the others that show anything, by their headings or else their numbers.
pub data Sheet { rows: List<Row> = [], ignored_columns: List<Text> = [] }

const line_ends = ascii_set("\r\n")

// To CSV, all that's between two stray quotation marks is one cell, even if it holds whole rows.
fn joins_rows(cells: [Text], marks_a_row: fn(Str) -> Bool) -> Bool {
  typed = cells.join(",")
  lines = typed.split_in(line_ends)
  lines.size > 1
    and lines.count(line => line.split(',').any(piece => marks_a_row(visible(piece)))) > 1
}

fn next_filled_row(edit reader: csv.Reader, marks_a_row: fn(Str) -> Bool) -> Bool {
  while reader.next() {
    if joins_rows(reader.row, marks_a_row) { fail SheetError.joined_rows(reader.line) }
    if reader.row.any(cell => not is_blank(cell)) { return true }
  }

  false
}

type Header {
  headings: List<Text>,
  positions: Map<Text, Size>,  // of the wanted columns, by their names
  others: List<Size>,  // the positions of the rest, apart from any that repeats an earlier heading
}

fn Header.new(cells: [Text], wanted: [Column]) -> Header {
  headings = cells.map(cell => visible(cell))
  var positions = Map<Text, Size>(), others = List<Size>()
  for at, heading in headings {
    if wanted.first_where(column => letters(column.name) == letters(heading)) is some(column) {
      if positions.has(column.name) { fail SheetError.repeated_column(column.name) }
      positions[column.name] = at
    } else if heading.is_empty() or headings.find(heading) == at {
      others.push(at)
    }
  }

  Header { headings, positions, others }
}

// Fails if a required column is missing, or else if a heading may be meant for an optional one.
fn Header.check_for_missing(self, wanted: [Column]) {
  missing = wanted.filter(column => not @positions.has(column.name))
  if missing.first_where(column => column.presence is :required) is some(column) {
    fail SheetError.missing_column(column.name, @headings)
  }

  for column in missing {
    :optional(stem) = column.presence else continue
    alike = @others.map(at => @headings[at]).filter(heading => letters(heading).contains(stem))
    if not alike.is_empty() { fail SheetError.unclear_column(column.name, alike) }
  }
}

fn Header.read_row(self, typed: [Text], line: Size) -> Row {
  // A stray comma, as in 2,5, would otherwise shift or cut a number.
  if typed.size != @headings.size { fail SheetError.wrong_width(line) }

  var cells = Map<Text, Text>()
  for column, at in @positions {
    if not is_blank(typed[at]) { cells[column] = typed[at].trim() }
  }

  Row { line, cells }
}

fn Header.column_name(self, at: Size) -> Text {
  if @headings[at].is_empty() { "column {at + 1}" } else { @headings[at] }
}

// The first row that isn't blank has the headings. `marks_a_row` knows a cell that every later row
// has, and that a line of a note seldom does.
pub fn read(text: Str, wanted: [Column], marks_a_row: fn(Str) -> Bool) -> Sheet {
  var reader = csv.reader(text, ',')
  if not next_filled_row(edit reader, marks_a_row) { return Sheet {} }

  header = Header(reader.row, wanted)
  header.check_for_missing(wanted)

  var rows = List<Row>(), shows_anything = header.headings.map(heading => not heading.is_empty())
  while next_filled_row(edit reader, marks_a_row) {
    rows.push(header.read_row(reader.row, reader.line))
    for at in header.others {
      if not shows_anything[at] { shows_anything[at] = not is_blank(reader.row[at]) }
    }
  }

  ignored = header.others.filter(at => shows_anything[at])
  Sheet { rows, ignored_columns: ignored.map(at => header.column_name(at)) }
}
