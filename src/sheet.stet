// Reads named columns from a spreadsheet that was saved as CSV. csv.named_reader won't do, since it
// judges blank rows and unwanted columns too.
import csv
import unicode

pub type SheetError =
  | repeated_column(column: Text)
  | missing_column(column: Text, headings: List<Text>)
  | unclear_column(column: Text, headings: List<Text>)
  | joined_rows(line: Size)
  | wrong_width(line: Size)
  | bad_cell(line: Size, column: Text, misfit: Text)

pub SheetError is Shown {
  fn text(self) -> Text {
    match self {
      :repeated_column(column) => "there are two {column} columns"
      :missing_column(column, headings) => "there's no {column} column among {quoted(headings)}"
      :unclear_column(column, headings) =>
        "there's no {column} column, but {quoted(headings)} may be "
          + "meant for it: rename that heading, or add a {column} column, which may be blank"
      :joined_rows(line) => "the row that starts on line {line} looks like several rows, joined by "
        + "quotation marks. Remove any ditto or other stray marks, or put a long note on one line"
      :wrong_width(line) => "a row has a different number of cells than the header, on line {line}"
      :bad_cell(line, column, misfit) => "{column}: {misfit}, on line {line}"
    }
  }
}

pub fn quoted(headings: [Text]) -> Text { headings.map(heading => "'{heading}'").join(", ") }

// What a person sees of a cell, with one space between words and one spelling of each accent.
pub fn visible(cell: Str) -> Text {
  shown = unicode.split_where(cell, c => unicode.is_default_ignorable(c)).join("")
  unicode.nfc(unicode.words(shown).join(" "))
}

// The first test only saves time, since a sheet can have millions of empty cells.
fn is_blank(cell: Str) -> Bool { cell.is_empty() or visible(cell).is_empty() }

fn letters(heading: Str) -> Text {
  heading.lower_ascii().replace(" ", "").replace("-", "").replace("_", "")
}

// `cells` has those that aren't blank, by their columns.
pub type Row { pub readonly line: Size, cells: Map<Text, Text> }

pub fn Row.get(self, column: Str) -> Str? { @cells.get(column) }

pub fn Row.error(self, column: Str, misfit: Str) -> SheetError { :bad_cell(@line, column, misfit) }

pub fn Row.optional<T: FromText>(self, column: Str) -> T? {
  value = T.read(try @get(column)) else fail @error(column, T.misfit)
  value
}

pub fn Row.required<T: FromText>(self, column: Str) -> T {
  @optional<T>(column) else fail @error(column, T.misfit)
}

// If this column is missing, a heading that contains `stem` may have been meant for it.
pub data OptionalColumn { name: Text, stem: Text }

// A column with a blank heading is among `ignored_headings` by its number, unless it's all blank.
pub data Sheet { rows: List<Row> = [], ignored_headings: List<Text> = [] }

const line_ends = ascii_set("\r\n")

// To CSV, all that's between two stray quotation marks is one cell, even if it holds whole rows.
fn joins_rows(cells: [Text], marks_a_row: fn(Str) -> Bool) -> Bool {
  typed = cells.join(",")
  lines = typed.split_in(line_ends)
  lines.size > 1
    and lines.count(line => line.split(',').any(piece => marks_a_row(visible(piece)))) > 1
}

fn next_filled_row(edit reader: csv.Reader, marks_a_row: fn(Str) -> Bool) -> Bool {
  while reader.next() {
    if joins_rows(reader.row, marks_a_row) { fail SheetError.joined_rows(reader.line) }
    if reader.row.any(cell => not is_blank(cell)) { return true }
  }

  false
}

// The first row that isn't blank has the headings. `marks_a_row` knows a cell that every later row
// has, and that a line of a note seldom does.
pub fn read(
  text: Str,
  required: [Text],
  optional: [OptionalColumn],
  marks_a_row: fn(Str) -> Bool,
) -> Sheet {
  var reader = csv.reader(text, ','), sheet = Sheet {}
  if not next_filled_row(edit reader, marks_a_row) { return sheet }

  headings = reader.row.map(heading => visible(heading))
  wanted = required + optional.map(column => column.name)
  var positions = Map<Text, Size>(), ignored = List<(Size, Text)>(), blank_so_far = List<Size>()
  for at, heading in headings {
    if wanted.first_where(column => letters(column) == letters(heading)) is some(column) {
      if positions.has(column) { fail SheetError.repeated_column(column) }
      positions[column] = at
    } else if heading.is_empty() {
      blank_so_far.push(at)
    } else if headings.find(heading) == at {
      ignored.push((at, heading))
    }
  }

  for column in required {
    if not positions.has(column) { fail SheetError.missing_column(column, headings) }
  }

  for column in optional {
    if positions.has(column.name) { continue }
    alike = ignored.map(each => each.1).filter(heading => letters(heading).contains(column.stem))
    if not alike.is_empty() { fail SheetError.unclear_column(column.name, alike) }
  }

  while next_filled_row(edit reader, marks_a_row) {
    // A stray comma, as in 2,5, would otherwise shift or cut a number.
    if reader.row.size != headings.size { fail SheetError.wrong_width(reader.line) }
    var cells = Map<Text, Text>()
    for column, at in positions {
      if not is_blank(reader.row[at]) { cells[column] = reader.row[at].trim() }
    }

    sheet.rows.push(Row { line: reader.line, cells })
    for at in blank_so_far {
      if not is_blank(reader.row[at]) { ignored.push((at, "column {at + 1}")) }
    }

    blank_so_far.retain(at => is_blank(reader.row[at]))
  }

  sheet.ignored_headings = ignored.sorted().map(each => each.1)
  sheet
}
