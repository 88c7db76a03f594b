// Reads the CSV files in a program's folder, and says where any mistake in them is.
import csv
import time { Date }

// Each of these is a file, whose name ends in .csv.
pub type Sheet =
  | wage_table
  | categories
  | apprentices
  | timesheets
  | corrections
  | classes
  | leave
  | pay
  | back_pay

pub fn Sheet.file_name(self) -> Text { "{@name}.csv" }

// The text of every sheet.
pub type Sheets = Map<Sheet, Text>

pub data Place { sheet: Sheet, line: Int }
pub data Row<T> { value: T, place: Place }
pub data Problem { place: Place, message: Text }

pub Problem is Shown {
  fn text(self) -> Text { "{@place.sheet.file_name()}, line {@place.line}: {@message}" }
}

pub fn Place.problem(self, take message: Text) -> Problem { Problem { place: self, message } }

// Headings may be in any order, and other columns are ignored, as are rows of empty cells.
// Each of T's columns has to be there, unless it's `optional`.
pub fn rows<T: csv.Csv + Owned>(
  sheets: Sheets,
  sheet: Sheet,
  optional: [Str] = [],
) -> List<Row<T>> {
  text = sheets.get(sheet) else panic("every sheet is loaded")
  parse<T>(text, sheet, optional) catch e {
    match e {
      csv.ParseError(bad) => fail Place { sheet, line: bad.line }.problem("{bad.kind.message()}")
      csv.RecordError(bad) =>
        fail Place { sheet, line: bad.line }.problem("{bad.column}: {bad.message}")
      Problem(problem) => fail problem
    }
  }
}

// A heading matches a column whatever its case, spaces, hyphens and underscores. One that was
// pasted may have Unicode's spaces or hyphens, which look just the same.
fn heading_key(heading: Str) -> List<Char> {
  heading.lower_ascii()
    .char_list()
    .filter(char => not char.is_space() and char is not '_' | '-' | '\u{2010}' | '\u{2011}')
}

// A heading for one of `columns` takes its name. An extra heading keeps its inner spaces and its
// punctuation, which may be all that tells it from another, or be part of a date.
fn read_headings(text: Str, columns: [Text]) -> csv.Reader {
  var reader = csv.named_reader(text, ',')
  reader.rename_columns(heading => {
    columns.first_where(column => heading_key(heading) == heading_key(column))
      else heading.trim().lower_ascii()
  })

  reader
}

fn parse<T: csv.Csv + Owned>(text: Str, sheet: Sheet, optional: [Str]) -> List<Row<T>> {
  refuse_line_breaks_in_cells(text, sheet)
  columns = csv.column_names<T>()
  var reader = read_headings(text, columns)
  refuse_missing_columns(reader.names, columns, optional, sheet)

  splittable = splittable_columns(reader.names, columns)
  var parsed = List<Row<T>>()
  while reader.next() {
    if reader.row.all(cell => cell.is_blank()) { continue }
    place = Place { sheet, line: reader.line }
    refuse_split_numbers(reader, splittable, place)
    value = reader.decode<T>(csv.RecordOptions { allow_missing: optional, trim_cells: true })
    parsed.push(Row { value, place })
  }

  if parsed.is_empty() { refuse_a_row_in_the_headings(reader.names, sheet) }
  parsed
}

// A row is one line. Otherwise two stray quotes, such as ditto marks, would make one cell of the
// rows between them.
fn refuse_line_breaks_in_cells(text: Str, sheet: Sheet) {
  if text.lines().find_where(line => breaks_inside_a_cell(line)) is some(at) {
    fail Place { sheet, line: at + 1 }.problem(
      "a quote isn't closed on this line, and a cell can't have a line break in it"
    )
  }
}

// A CR by itself is a line break too. Any other fault is left for the file's reader to report.
fn breaks_inside_a_cell(line: Str) -> Bool {
  if not line.has('"') { return false }
  _ = csv.rows(line.cut('\r').0, ',') catch e { return e.kind is :unclosed_quote }
  false
}

// This can't wait for the first row. A file with one record and no headings would look empty.
fn refuse_missing_columns(headings: [Text], columns: [Text], optional: [Str], sheet: Sheet) {
  for column in columns {
    if not headings.has(column) and not optional.has(column) {
      fail Place { sheet, line: 1 }.problem("there's no column named {column}")
    }
  }
}

fn refuse_split_numbers(reader: csv.Reader, splittable: [Int], place: Place) {
  for at in splittable {
    (number, next) = (reader.row[at].trim(), reader.row[at + 1].trim())
    if looks_like_one_number(number, next) {
      fail place.problem(
        "{reader.names[at]}: if {number},{next} is one number, drop the comma, or else write {number} with decimals, as {number}.00"
      )
    }
  }
}

// Returns the positions of the amounts and caps that an extra column follows. A thousands comma
// there would push the rest of the number into a cell that's ignored.
fn splittable_columns(headings: [Text], needed: [Text]) -> List<Int> {
  needed
    .filter(column => column is "amount" | "cap")
    .filter_map(column => headings.find(column))
    .filter(at => headings.get(at + 1) is some(next) and not needed.has(next))
}

// Whether two cells could be the parts of a number on either side of its first thousands comma.
fn looks_like_one_number(first: Str, second: Str) -> Bool {
  thousands = first.strip_prefix("-") else first.trim_prefix("+")
  (units, decimals) = second.cut('.')
  1 <= thousands.size <= 3
    and units.size == 3
    and [thousands, units, decimals else ""].all(part => part.bytes.all(byte => byte.is_digit()))
}

// A row that's added after headings with no line break becomes more headings. No later row would
// have that many cells, so this is only for a file that has no rows.
fn refuse_a_row_in_the_headings(headings: [Text], sheet: Sheet) {
  if headings.any(heading => looks_like_a_value(heading)) {
    fail Place { sheet, line: 1 }.problem("a row has run into the headings")
  }
}

// Every kind of record has a date or a number. A date may have been joined to other text.
fn looks_like_a_value(heading: [u8]) -> Bool {
  for at in 0..heading.size {
    if Date.parse(heading[at..].first_items("YYYY-MM-DD".size)) is not none { return true }
  }

  heading.any(byte => byte.is_digit()) and heading.all(byte => byte is '0'..='9' | '.' | '/' | '-')
}
