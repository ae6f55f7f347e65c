// Reads named columns from a spreadsheet that was saved as CSV. csv.named_reader won't do, since it
// judges blank rows and unwanted columns too.
import csv
import unicode

pub type SheetError =
  | repeated_column(column: Text)
  | missing_column(column: Text, headings: List<Text>)
  | wrong_width(line: Size)
  | bad_cell(line: Size, column: Text, misfit: Text)

pub SheetError is Shown {
  fn text(self) -> Text {
    match self {
      :repeated_column(column) => "there are two {column} columns"
      :missing_column(column, headings) => "there's no {column} column among {quoted(headings)}"
      :wrong_width(line) => "a row has a different number of cells than the header, on line {line}"
      :bad_cell(line, column, misfit) => "{column}: {misfit}, on line {line}"
    }
  }
}

pub fn quoted(headings: [Text]) -> Text { headings.map(heading => "'{heading}'").join(", ") }

// What a person sees of a cell, with one space between words and one spelling of each accent.
pub fn visible(cell: Str) -> Text {
  shown = unicode.split_where(cell, c => unicode.is_default_ignorable(c)).join("")
  unicode.nfc(unicode.words(shown).join(" "))
}

fn letters(heading: Str) -> Text {
  heading.lower_ascii().replace(" ", "").replace("-", "").replace("_", "")
}

// `cells` has those that aren't blank, by their columns.
pub type Row { pub readonly line: Size, cells: Map<Text, Text> }

pub fn Row.get(self, column: Str) -> Str? { @cells.get(column) }

pub fn Row.error(self, column: Str, misfit: Str) -> SheetError { :bad_cell(@line, column, misfit) }

pub fn Row.optional<T: FromText>(self, column: Str) -> T? {
  value = T.read(try @get(column)) else fail @error(column, T.misfit)
  value
}

pub fn Row.required<T: FromText>(self, column: Str) -> T {
  @optional<T>(column) else fail @error(column, T.misfit)
}

pub data Sheet { rows: List<Row> = [], ignored_headings: List<Text> = [] }

fn next_filled_row(edit reader: csv.Reader) -> Bool {
  while reader.next() {
    if reader.row.any(cell => not visible(cell).is_empty()) { return true }
  }

  false
}

// The first row that isn't blank has the headings.
pub fn read(text: Str, required: [Text], optional: [Text]) -> Sheet {
  var reader = csv.reader(text, ','), sheet = Sheet {}
  if not next_filled_row(edit reader) { return sheet }

  headings = reader.row.map(heading => visible(heading))
  wanted = required + optional
  var positions = Map<Text, Size>()
  for at, heading in headings {
    if wanted.first_where(column => letters(column) == letters(heading)) is some(column) {
      if positions.has(column) { fail SheetError.repeated_column(column) }
      positions[column] = at
    } else if not heading.is_empty() {
      sheet.ignored_headings.push_unique(heading)
    }
  }

  for column in required {
    if not positions.has(column) { fail SheetError.missing_column(column, headings) }
  }

  while next_filled_row(edit reader) {
    // A stray comma, as in 2,5, would otherwise shift or cut a number.
    if reader.row.size != headings.size { fail SheetError.wrong_width(reader.line) }
    var cells = Map<Text, Text>()
    for column, at in positions {
      if not visible(reader.row[at]).is_empty() { cells[column] = reader.row[at].trim() }
    }

    sheet.rows.push(Row { line: reader.line, cells })
  }

  sheet
}
