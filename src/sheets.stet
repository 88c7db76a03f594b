// Reads the CSV files in a program's folder, and says where any mistake in them is.
import csv
import time { Date }

// Each of these is a file, whose name ends in .csv.
pub type Sheet =
  | wage_table
  | categories
  | apprentices
  | timesheets
  | corrections
  | classes
  | leave
  | pay
  | back_pay

pub fn Sheet.file_name(self) -> Text { "{@name}.csv" }

// The text of every sheet.
pub type Sheets = Map<Sheet, Text>

pub data Place { sheet: Sheet, line: Int }
pub data Row<T> { value: T, place: Place }
pub data Problem { place: Place, message: Text }

pub Problem is Shown {
  fn text(self) -> Text { "{@place.sheet.file_name()}, line {@place.line}: {@message}" }
}

pub fn Place.problem(self, take message: Text) -> Problem { Problem { place: self, message } }

// Headings may be in any order or case, and other columns are ignored, as are rows of empty cells.
pub fn rows<T: csv.Csv + Owned>(sheets: Sheets, sheet: Sheet) -> List<Row<T>> {
  text = sheets.get(sheet) else panic("every sheet is loaded")
  parse<T>(text, sheet) catch e {
    match e {
      csv.ParseError(bad) => fail Place { sheet, line: bad.line }.problem("{bad.kind.message()}")
      csv.RecordError(bad) =>
        fail Place { sheet, line: bad.line }.problem("{bad.column}: {bad.message}")
      Problem(problem) => fail problem
    }
  }
}

fn parse<T: csv.Csv + Owned>(text: Str, sheet: Sheet) -> List<Row<T>> {
  var reader = csv.named_reader(text, ',')
  reader.rename_columns(name => name.trim().lower_ascii())

  // This can't wait for the first row. A file with one record and no headings would look empty.
  for column in csv.column_names<T>() {
    if not reader.names.has(column) {
      fail Place { sheet, line: 1 }.problem("there's no column named {column}")
    }
  }

  var parsed = List<Row<T>>(), has_plain_row = false
  while reader.next() {
    if reader.row.all(cell => cell.is_blank()) { continue }
    place = Place { sheet, line: reader.line }
    if reader.row.all(cell => not cell.has('\n')) {
      has_plain_row = true
    } else if is_several_rows(reader.row) {
      fail place.problem("a quote joins this row to a later one")
    }

    value = reader.decode<T>(csv.RecordOptions { trim_cells: true })
    parsed.push(Row { value, place })
  }

  // A row that's added after headings with no line break becomes more headings. No plain row would
  // have that many cells, so a file that has one may put a date or a number in a heading.
  if is_several_rows(reader.names)
      or (not has_plain_row and reader.names.any(name => looks_like_a_value(name))) {
    fail Place { sheet, line: 1 }.problem("a row has run into the headings")
  }

  parsed
}

// Two stray quotes, such as ditto marks, make one cell of the commas and line breaks between them.
// Unlike a note, that leaves more than one line with enough commas to be a row by itself.
fn is_several_rows(cells: [Text]) -> Bool {
  cells.any(cell => cell.has('\n') and cell.has(','))
    and cells.join(",").lines().count(line => line.count(",") >= cells.size - 1) > 1
}

// Every kind of record has a date or a number. A date may have been joined to other text.
fn looks_like_a_value(heading: [u8]) -> Bool {
  for at in 0..heading.size {
    if Date.parse(heading[at..].first_items("YYYY-MM-DD".size)) is not none { return true }
  }

  heading.any(byte => byte.is_digit()) and heading.all(byte => byte is '0'..='9' | '.' | '/' | '-')
}
