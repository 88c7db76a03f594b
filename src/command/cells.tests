// Tests which cells and rows are refused: unreadable ones, stray quotes and thousands commas.
import random
import server/scenarios { run_command, write_file }
import ../helpers { sheets_with }
import ../main {
  command, complaint_about, complaint_about_file, good_rows, refused, report_on, small_program,
  with_example,
}
import ../sheets { Sheet }

// What a spreadsheet or a hurried typist might put in a column, but which has no one meaning.
fn bad_cells(column: Str) -> List<Text> {
  match column {
    "apprentice" | "category" | "step" => ["", " "]
    "date" | "start" | "from" | "to" | "corrected_on" => [
      "", "2026-02-30", "2026-2-3", "02/03/2026", "46056", "n/a",
    ]
    "months" => ["", "1.5", "six"]
    else => ["", "8.125", `"8,5"`, "8:30", "1e1", "$8", "(8)", "#REF!", "99999999999999999999"]
  }
}

test "a cell that can't be understood stops the report, in every column of every file" {
  expect good_rows.map(row => row.0) == Sheet.all

  (sheet, row) = good_rows[each(0..good_rows.size)]
  expect complaint_about(sheets_with(small_program + [(sheet, row)])) == "accepted"

  earlier_lines = sheets_with(small_program)[sheet].lines().map(line => Text(line))
  for at, column in earlier_lines[0].split(',').list() {
    for cell in bad_cells(column) {
      if (sheet, column, cell[..]) is (:leave, "to", "") { continue }  // Its end isn't known yet.

      var cells = row.split(',').map(good => Text(good))
      cells[at] = cell
      complaint = complaint_about(sheets_with(small_program + [(sheet, cells.join(","))]))
      expect complaint.starts_with("{sheet.file_name()}, line {earlier_lines.size + 1}: {column}: ")
    }
  }
}

test "a row with a cell too many or too few stops the report, in every file" {
  (sheet, row) = good_rows[each(0..good_rows.size)]
  line = sheets_with(small_program)[sheet].lines().size + 1
  expect complaint_about(
    sheets_with(small_program + [(sheet, each("{row},1", Text(row.cut_last(',').0)))])
  ) == "{sheet.file_name()}, line {line}: a row has a different number of cells than the header"
}

const open_quote = "a quote isn't closed on this line, and a cell can't have a line break in it"

test "ditto marks in a column of notes stop the report, so no back pay is owed again"
    with scenarios {
  back_pay = """
    apprentice,date,amount,note
    Ben,2026-03-13,16.00,by check
    Ben,2026-03-13,16.00,"
    Ana,2026-03-13,48.00,"

    """

  with_example(() => {
    write_file("example/back_pay.csv", back_pay)
    expect run_command(command) == refused("back_pay.csv, line 3: {open_quote}")
  })
}

test "ditto marks stop the report even if one of their rows is short of a cell" with scenarios {
  back_pay = """
    apprentice,date,amount,note,by
    Ben,2026-03-13,32.00,"
    Ana,2026-03-20,48.00,",JS

    """

  with_example(() => {
    write_file("example/back_pay.csv", back_pay)
    expect run_command(command) == refused("back_pay.csv, line 2: {open_quote}")
  })
}

test "a line break in any cell or heading is refused at the line where its row begins" {
  (sheet, row) = good_rows[each(0..good_rows.size)]
  line_break = each("\n", "\r\n", "\r")
  headings = Text(sheets_with([])[sheet].trim())
  blank_row = ",".repeat(row.count(","))
  lines: List<Text> = ["{headings},note", "{row},", "{blank_row},"]

  var files = sheets_with(small_program)
  for at, line in lines {
    for column, cell in line.split(',').list() {
      // What follows the closing quote may be a second fault, on a later line.
      for after in ["", "x", ",x"] {
        var cells = lines.map(each_line => each_line.split(',').map(good => Text(good)))
        cells[at][column] = "\"{cell}{line_break}\"{after}"
        files[sheet] = "\n" + cells.map(of_line => of_line.join(",")).join("\n")
        expect complaint_about(files) == "{sheet.file_name()}, line {at + 2}: {open_quote}"
      }
    }
  }
}

fn split_number(column: Str, first: Str, next: Str) -> Text {
  "{column}: if {first},{next} is one number, drop the comma, or else write {first} with decimals, as {first}.00"
}

test "a thousands comma in back pay stops the report, though the row has no note" with scenarios {
  with_example(() => {
    write_file("example/back_pay.csv", "apprentice,date,amount,note\nAna,2026-03-20,1,032.00\n")
    expect run_command(command)
      == refused("back_pay.csv, line 2: {split_number("amount", "1", "032.00")}")
  })
}

test "a thousands comma is refused however the amount's heading is spelled" {
  expect complaint_about_file(:back_pay, "apprentice,date,Amount_,note\nAna,2026-03-20,1,032.00")
    == "back_pay.csv, line 2: {split_number("amount", "1", "032.00")}"
}

// For each file whose last column is an amount or a cap, the other cells of a row.
const rows_up_to_a_number: List<(Sheet, Text)> = [
  (:categories, "wiring"),
  (:pay, "Ana,2026-02-01,2026-02-28"),
  (:back_pay, "Ana,2026-03-01"),
]

test "an amount or a cap with thousands commas counts in full or stops the report" (seed: u64) {
  var rng = random.new(seed)
  (sheet, cells) = rows_up_to_a_number[each(0..rows_up_to_a_number.size)]
  sign = ["", " ", "+", "-"][rng.below(4)]
  decimals = ["", ".", ".5", ".00"][rng.below(4)]
  number = "{sign}{rng.below(10.pow(3 + rng.below(5))).with_commas()}{decimals}"

  // The row stops short by just as many notes as its number has commas.
  notes = List.filled_by(number.count(","), at => ",note {at}").join("")
  var files = sheets_with([(:wage_table, "1,20,0,0,0"), (:apprentices, "Ana,2026-01-05")])
  files[sheet] = "{files[sheet].trim()}{notes}\n{cells},{number}\n"
  shown = report_on(files, "Ana") catch sheets.Problem(problem) {
    expect problem.place == sheets.Place { sheet, line: 2 }
    return
  }

  expect shown.contains(" {number.trim().trim_prefix("+")}")
}

test "an amount or a cap is refused only if the extra cell after it could be the rest of it" {
  (sheet, cells) = rows_up_to_a_number[each(0..rows_up_to_a_number.size)]
  column = if sheet == :categories { "cap" } else { "amount" }
  start = "{sheets_with([])[sheet].trim().upper_ascii()},{each("note", "")}\n{cells}"
  for (first, next) in [("1", "000"), ("48", "101"), ("999", "999.999"), (" -1 ", " 032.5 ")] {
    expect complaint_about_file(sheet, "{start},{first},{next}")
      == "{sheet.file_name()}, line 2: {split_number(column, first.trim(), next.trim())}"
  }

  for rest in [
    "48.00,101", "1000,101", "48,", "48,10", "48,1041", "48,-101", "48,10.5", "48,10a", "48,101.a",
  ] {
    expect complaint_about_file(sheet, "{start},{rest}") == "accepted"
  }
}

test "three digits may follow any other column, or be in one that isn't extra" {
  (sheet, text) = each(
    (Sheet.timesheets, "apprentice,date,category,hours,job\nAna,2026-01-05,wiring,8,101"),
    (Sheet.classes, "apprentice,date,hours,amount,room\nAna,2026-01-05,3,25,101"),
    (Sheet.categories, "cap,category,note\n60,101,"),
  )

  expect complaint_about_file(sheet, text) == "accepted"
}

test "records that only come near being refused or pointed out all count" {
  timesheets = """
    apprentice,date,category,hours,job
    Ana,2026-01-05,wiring,8,101
    Ana,2026-01-06,wiring,8,101
    Ana,2026-01-07,wiring,8,"Elm St, 2"" pipe"
    Ana,2026-01-08,wiring,0,101
    Ben,2026-01-05,conduit,8,102

    """

  back_pay = """
    apprentice,date,amount,check
    Ana,2026-03-20,48.00,101
    Ana,2026-03-20,24,1041
    Ana,2026-04-10,24,
    Ben,2026-03-20,24.00,102

    """

  expected = """
    Steps reached by 2026-04-03
    Apprentice  Step   Rate  From
    Ana         1     20.00  2026-01-05
    Ana         2     22.00  2026-01-07
    Ben         1     20.00  2026-01-05
    Cy          1     20.00  2026-02-02

    Back pay
    Apprentice  Earned  Wages paid  Back pay issued   Owed  Overpaid  Awaiting payroll
    Ana         628.00      480.00            96.00  52.00      0.00              0.00
    Ben         160.00      160.00            24.00   0.00     24.00              0.00
    Cy            0.00        0.00             0.00   0.00      0.00              0.00
    Total       788.00      640.00           120.00  52.00     24.00              0.00

    """

  added: List<(Sheet, Text)> = [
    (:apprentices, "Cy,2026-02-02"),
    (:corrections, "Ana,2026-01-08,wiring,6,2026-04-03"),
    (:leave, "Cy,2026-01-26,2026-02-02"),
  ]

  var files = sheets_with(small_program + added)
  files[:timesheets] = timesheets
  files[:back_pay] = back_pay
  expect report_on(files) == expected
}
