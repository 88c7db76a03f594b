// Tests how headings are matched to columns, and which are refused.
import random { Rng }
import server/scenarios { CommandResult, run_command, write_file }
import ../helpers { sheets_with }
import ../main {
  add_row, command, complaint_about, complaint_about_file, february_rise, good_rows, refused,
  report_on, small_program, with_example,
}
import ../sheets { Sheet, Sheets }

test "a heading that's missing or repeated stops the report, even in a file with no rows" {
  sheet = each(Sheet.all)
  headings = Text(sheets_with([])[sheet].trim())
  var files = sheets_with(small_program)
  for column in headings.split(',') {
    files[sheet] = headings.split(',').filter(other => other != column).join(",")
    expect complaint_about(files) == "{sheet.file_name()}, line 1: there's no column named {column}"

    files[sheet] = "{headings}, {column.upper_ascii()}"
    expect complaint_about(files) == "{sheet.file_name()}, line 1: two columns have the same name"
  }
}

test "back pay that's added to the line of headings stops the report" with scenarios {
  with_example(() => {
    // Some spreadsheets save a file with no line break at its end.
    write_file("example/back_pay.csv", "apprentice,date,amount,note")
    expect run_command(command).exit_code == 0

    add_row("back_pay.csv", "Ana,2026-04-01,48.00,by check")
    expect run_command(command) == refused("back_pay.csv, line 1: a row has run into the headings")
  })
}

test "a starting rate counts however its heading is spelled, and start_rate is an extra column"
    with scenarios {
  apprentices = """
    Apprentice,Start,Starting Rate,start_rate
    Ana,2026-01-05,,30.00
    Ben,2026-01-05,,
    Cy,2026-02-02,24.00,
    """

  wage_table = """
    step,rate,WorkHours,class-hours,months
    1,20.00,0,0,0
    2,22.00,40,6,1
    3,25.00,80,12,4
    """

  expected = """
    Steps reached by 2026-04-03
    Apprentice  Step   Rate  From
    Ana         1     20.00  2026-01-05
    Ana         2     22.00  2026-02-10
    Ben         1     20.00  2026-01-05
    Ben         2     22.00  2026-02-10
    Cy          1     24.00  2026-02-02

    Back pay
    Apprentice    Earned  Wages paid  Back pay issued   Owed  Overpaid  Awaiting payroll
    Ana         1,840.00    1,792.00             0.00  48.00      0.00             88.00
    Ben         1,112.00    1,080.00            32.00   0.00      0.00              0.00
    Cy            384.00      352.00             0.00  32.00      0.00              0.00
    Total       3,336.00    3,224.00            32.00  80.00      0.00             88.00

    """

  with_example(() => {
    write_file("example/apprentices.csv", apprentices)
    expect run_command(command) == CommandResult { stdout: expected }

    write_file("example/wage_table.csv", wage_table)
    write_file("example/corrections.csv", "apprentice,date,category,hours,Corrected On\n")
    expect run_command(command) == CommandResult { stdout: expected }

    write_file("example/apprentices.csv", apprentices.replace("start_rate", "starting_rate"))
    expect run_command(command)
      == refused("apprentices.csv, line 1: two columns have the same name")
  })
}

// Records that have every column, even the optional ones, and a row in every file.
fn with_every_column() -> Sheets {
  var files = sheets_with(small_program + good_rows)
  files[:wage_table] = february_rise
  files[:apprentices] = "apprentice,start,starting_rate\nAna,2026-01-05,20.50\nBen,2026-01-05,"
  files
}

// Draws a heading for a column, with any case and any spaces, hyphens and underscores.
fn respell(edit rng: Rng, column: Str) -> Text {
  gaps: [Str] = [" ", "-", "_", " - ", "__", "\t", "\u{a0}", "\u{2010}", "\u{2011}"]
  var heading = ""
  for letter in column.replace("_", "").char_list().map(char => "{char}") + [Text("")] {
    if rng.below(4) == 0 { heading.add(gaps[rng.below(gaps.size)]) }
    heading.add(if rng.below(2) == 0 { letter.upper_ascii() } else { letter })
  }

  heading
}

test "however its headings are spelled, every column of every file is read" (seed: u64) {
  var rng = random.new(seed), files = with_every_column()
  expected = report_on(files, "Ana")
  sheet = each(Sheet.all)
  var lines = files[sheet].lines().map(line => Text(line))
  lines[0] = lines[0].split(',').map(column => respell(edit rng, column)).join(",")
  files[sheet] = lines.join("\n")
  expect report_on(files, "Ana") == expected
}

test "however they're spelled, two headings for any one column are refused" (seed: u64) {
  var rng = random.new(seed), files = with_every_column()
  sheet = each(Sheet.all)
  lines = files[sheet].lines().map(line => line.split(',').map(cell => Text(cell)))
  for at, column in lines[0] {
    var doubled = lines.map(cells => cells + [cells[at]])
    doubled[0][at] = respell(edit rng, column)
    files[sheet] = doubled.map(cells => cells.join(",")).join("\n")
    expect complaint_about(files) == "{sheet.file_name()}, line 1: two columns have the same name"
  }
}

test "extra headings may differ in just their spaces, hyphens and underscores" {
  extras = each("job no,job_no,job-no,jobno", "-,_,", "starting_rate,Starting Rate")
  expect complaint_about_file(:classes, "apprentice,date,hours,{extras}") == "accepted"
}
