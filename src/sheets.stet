// Reads the CSV files in a program's folder, and says where any mistake in them is.
import csv

// Each of these is a file, whose name ends in .csv.
pub type Sheet =
  | wage_table
  | categories
  | apprentices
  | timesheets
  | corrections
  | classes
  | leave
  | pay
  | back_pay

pub fn Sheet.file_name(self) -> Text { "{@name}.csv" }

// The text of every sheet.
pub type Sheets = Map<Sheet, Text>

pub data Place { sheet: Sheet, line: Int }
pub data Row<T> { value: T, place: Place }
pub data Problem { place: Place, message: Text }

pub Problem is Shown {
  fn text(self) -> Text { "{@place.sheet.file_name()}, line {@place.line}: {@message}" }
}

pub fn Place.problem(self, take message: Text) -> Problem { Problem { place: self, message } }

// Headings may be in any order or case, and other columns are ignored, as are rows of empty cells.
pub fn rows<T: csv.Csv + Owned>(sheets: Sheets, sheet: Sheet) -> List<Row<T>> {
  text = sheets.get(sheet) else panic("every sheet is loaded")
  parse<T>(text, sheet) catch e {
    match e {
      csv.ParseError(bad) => fail Place { sheet, line: bad.line }.problem("{bad.kind.message()}")
      csv.RecordError(bad) =>
        fail Place { sheet, line: bad.line }.problem("{bad.column}: {bad.message}")
      Problem(problem) => fail problem
    }
  }
}

fn parse<T: csv.Csv + Owned>(text: Str, sheet: Sheet) -> List<Row<T>> {
  var reader = csv.named_reader(text, ',')
  reader.rename_columns(name => name.trim().lower_ascii())

  // This can't wait for the first row. A file with one record and no headings would look empty.
  for column in csv.column_names<T>() {
    if not reader.names.has(column) {
      fail Place { sheet, line: 1 }.problem("there's no column named {column}")
    }
  }

  var parsed = List<Row<T>>()
  while reader.next() {
    if reader.row.all(cell => cell.is_blank()) { continue }
    place = Place { sheet, line: reader.line }
    if is_several_rows(reader.row) { fail place.problem("a quote joins this row to a later one") }
    value = reader.decode<T>(csv.RecordOptions { trim_cells: true })
    parsed.push(Row { value, place })
  }

  parsed
}

// Two stray quotes, such as ditto marks, make one cell of all that's between them. Unlike a note of
// several lines, that leaves more than one line with enough commas to be a row by itself.
fn is_several_rows(cells: [Text]) -> Bool {
  cells.any(cell => cell.has('\n'))
    and cells.join(",").lines().count(line => line.count(",") >= cells.size - 1) > 1
}
