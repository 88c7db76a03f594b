// The helpers and records that the tests of the whole command share, and then the tests of its
// plain reports and exit codes. Each other subject has a file in command/.
//
// A test that's `with scenarios` runs the real main on a simulated machine. The others hand their
// files straight to `report`.
import server/scenarios { CommandResult, read_file, run_command, write_file }
import ./helpers { day, sheets_with, sheets_with_file }

const example = embed "../example/"

pub fn with_machine(scene: fn()) { scenarios.run(main, autostart: false, scene) }

// The machine has a copy of example/, which `command` reports on.
pub fn with_example(scene: fn()) {
  with_machine(() => {
    for (name, bytes) in example { write_file("example/{name}", bytes) }
    scene()
  })
}

pub fn add_row(file: Str, row: Str) {
  before = read_file("example/{file}") else panic("the example has every file")
  write_file("example/{file}", "{before}{row}\n")
}

pub const command = "example --today 2026-04-03"

// Saves `files` in a folder on the machine, and runs the command on that.
pub fn run_on(files: Sheets, options: Str = "") -> CommandResult {
  for sheet, text in files { write_file("records/{sheet.file_name()}", text) }
  run_command("records --today 2026-04-03{options}")
}

pub fn refused(complaint: Str) -> CommandResult {
  CommandResult { exit_code: 1, stderr: "wagestep: {complaint}\n" }
}

pub fn report_on(files: Sheets, only: Text? = none) -> Text {
  report(files, only, day("2026-04-03"))
}

// Returns the complaint about the files, or "accepted".
pub fn complaint_about(files: Sheets) -> Text {
  _ = report_on(files) catch sheets.Problem(problem) { return "{problem}" }
  "accepted"
}

pub const small_program: List<(Sheet, Text)> = [
  (:wage_table, "1,20.00,0,0,0\n2,22.00,24,0,0"),
  (:categories, "wiring,60\nconduit,30"),
  (:apprentices, "Ana,2026-01-05\nBen,2026-01-05"),
  (:pay, "Ana,2026-01-01,2026-01-31,480.00\nBen,2026-01-01,2026-01-31,160.00"),
]

// For each file, a row that could be added to `small_program`.
pub const good_rows: List<(Sheet, Text)> = [
  (:wage_table, "3,25.00,30,2,1"),
  (:categories, "safety,10"),
  (:apprentices, "Cy,2026-01-05"),
  (:timesheets, "Ana,2026-01-05,wiring,8"),
  (:corrections, "Ana,2026-01-06,wiring,6,2026-03-01"),
  (:classes, "Ana,2026-01-05,3"),
  (:leave, "Ana,2026-02-02,2026-02-06"),
  (:pay, "Ana,2026-02-01,2026-02-28,100.00"),
  (:back_pay, "Ana,2026-03-01,16.00"),
]

// Returns the complaint about `small_program` with `text` as one of its files, or "accepted".
pub fn complaint_about_file(sheet: Sheet, text: Str) -> Text {
  complaint_about(sheets_with_file(sheet, text, small_program))
}

pub const february_rise = """
  effective,step,rate,work_hours,class_hours,months
  2025-06-01,1,20.00,0,0,0
  2025-06-01,2,22.00,40,6,1
  2025-06-01,3,25.00,80,12,4
  2026-02-16,1,21.00,0,0,0
  2026-02-16,2,23.50,40,6,1
  2026-02-16,3,26.00,80,12,4
  """

// A small program in which Ana has just reached step 2, with `rows` added.
pub fn small_records(rows: [(Sheet, Text)]) -> Sheets {
  work: List<(Sheet, Text)> = [
    (:timesheets, "Ana,2026-01-05,wiring,8\nAna,2026-01-06,wiring,8\nAna,2026-01-07,wiring,8"),
    (:timesheets, "Ben,2026-01-05,conduit,8"),
  ]

  sheets_with(small_program + work + rows)
}

pub const small_report = """
  Steps reached by 2026-04-03
  Apprentice  Step   Rate  From
  Ana         1     20.00  2026-01-05
  Ana         2     22.00  2026-01-07
  Ben         1     20.00  2026-01-05

  Back pay
  Apprentice  Earned  Wages paid  Back pay issued   Owed  Overpaid  Awaiting payroll
  Ana         496.00      480.00             0.00  16.00      0.00              0.00
  Ben         160.00      160.00             0.00   0.00      0.00              0.00
  Total       656.00      640.00             0.00  16.00      0.00              0.00

  """

test "the example's raises and back pay" with scenarios {
  expected = """
    Steps reached by 2026-04-03
    Apprentice  Step   Rate  From
    Ana         1     20.00  2026-01-05
    Ana         2     22.00  2026-02-10
    Ben         1     20.00  2026-01-05
    Ben         2     22.00  2026-02-10
    Cy          1     20.00  2026-02-02

    Back pay
    Apprentice    Earned  Wages paid  Back pay issued   Owed  Overpaid  Awaiting payroll
    Ana         1,840.00    1,792.00             0.00  48.00      0.00             88.00
    Ben         1,112.00    1,080.00            32.00   0.00      0.00              0.00
    Cy            320.00      352.00             0.00   0.00     32.00              0.00
    Total       3,272.00    3,224.00            32.00  48.00     32.00             88.00

    """

  with_example(() => {
    expect run_command(command) == CommandResult { stdout: expected }
  })
}

test "one apprentice's statement" with scenarios {
  expected = """
    Ana, started 2026-01-05, as of 2026-04-03

    Step   Rate  From        Work hours met  Class hours met  Months met
    1     20.00  2026-01-05  2026-01-05      2026-01-05       2026-01-05
    2     22.00  2026-02-10  2026-01-27      2026-01-22       2026-02-10
    3     25.00  not yet     4.00 to go      3.00 to go       37 days to go

    Category           Worked    Cap  Counted
    wiring              76.00  60.00    60.00
    blueprint reading   16.00  30.00    16.00

    Leave from  To
    2026-01-28  2026-02-01

    Pay from    To          Hours  Earned    Paid  Difference
    2026-01-01  2026-01-31  40.00  800.00  800.00        0.00
    2026-02-01  2026-02-28  32.00  688.00  640.00       48.00
    2026-03-01  2026-03-31  16.00  352.00  352.00        0.00

    Earned            1,840.00
    Wages paid        1,792.00
    Back pay issued       0.00
    Back pay owed        48.00
    Awaiting payroll     88.00  for 4.00 hours since 2026-04-01

    """

  with_example(() => {
    expect run_command("{command} --apprentice ana") == CommandResult { stdout: expected }
    expect run_command("{command} --apprentice Al")
      == CommandResult { exit_code: 2, stderr: "wagestep: Al isn't in apprentices.csv\n" }
  })
}

test "a statement shows a missed paycheck, open leave and an overpayment" with scenarios {
  expected = """
    Cy, started 2026-02-02, as of 2026-04-03

    Step   Rate  From        Work hours met  Class hours met  Months met
    1     20.00  2026-02-02  2026-02-02      2026-02-02       2026-02-02
    2     22.00  not yet     23.00 to go     6.00 to go       14 days to go
    3     25.00  not yet     63.00 to go     12.00 to go      106 days to go

    Category           Worked    Cap  Counted
    wiring              17.00  60.00    17.00
    blueprint reading    0.00  30.00     0.00

    Leave from  To
    2026-02-16  no end yet

    Pay from    To          Hours  Earned         Paid  Difference
    2026-02-01  2026-02-28  16.00  320.00       352.00      -32.00
    2026-03-01  2026-03-15   1.00   20.00  no paycheck       20.00
    2026-03-16  2026-03-31   0.00    0.00         0.00        0.00

    Back pay on  Amount
    2026-04-01    -5.00

    Earned           340.00
    Wages paid       352.00
    Back pay issued   -5.00
    Back pay owed      0.00
    Overpaid           7.00

    To check
    Cy has work during the leave on line 3 of leave.csv, first on 2026-03-02.

    """

  with_example(() => {
    add_row("timesheets.csv", "Cy,2026-03-02,wiring,1")
    add_row("pay.csv", "Cy,2026-03-16,2026-03-31,0")
    add_row("back_pay.csv", "Cy,2026-04-01,-5")
    expect run_command("{command} --apprentice Cy") == CommandResult { stdout: expected }
  })
}

test "a statement shows two raises on one day, after a short month and overlapping leave"
    with scenarios {
  files = sheets_with([
    (:wage_table, "1,20.00,0,0,0\n2,22.00,8,0,1\n3,23.01,16,0,1\n4,25.00,16,0,2"),
    (:categories, "wiring,16"),
    (:apprentices, "Di,2026-01-31"),
    (:timesheets, "Di,2026-02-02,wiring,8\nDi,2026-03-03,wiring,8.000\nDi,2026-03-04,wiring,0.50"),
    (:leave, "Di,2026-02-10,2026-02-12\nDi,2026-02-09,2026-02-11"),
    (:pay, "Di,2026-02-01,2026-02-28,160.00\nDi,2026-03-01,2026-03-31,170.00"),
  ])

  expected = """
    Di, started 2026-01-31, as of 2026-04-03

    Step   Rate  From        Work hours met  Class hours met  Months met
    1     20.00  2026-01-31  2026-01-31      2026-01-31       2026-01-31
    2     22.00  2026-03-04  2026-02-02      2026-01-31       2026-03-04
    3     23.01  2026-03-04  2026-03-03      2026-01-31       2026-03-04
    4     25.00  not yet     2026-03-03      2026-01-31       1 day to go

    Category  Worked    Cap  Counted
    wiring     16.50  16.00    16.00

    Leave from  To
    2026-02-09  2026-02-11
    2026-02-10  2026-02-12

    Pay from    To          Hours  Earned    Paid  Difference
    2026-02-01  2026-02-28   8.00  160.00  160.00        0.00
    2026-03-01  2026-03-31   8.50  171.51  170.00        1.51

    Earned           331.51
    Wages paid       330.00
    Back pay issued    0.00
    Back pay owed      1.51

    """

  with_machine(() => {
    expect run_on(files, " --apprentice Di") == CommandResult { stdout: expected }
  })
}

test "an apprentice who hasn't started has reached no step" with scenarios {
  with_example(() => {
    add_row("apprentices.csv", "Di,2026-04-04")
    expect run_command(command).stdout.count("\nDi ") == 1
    expect run_command("{command} --apprentice Di").stdout.count("not yet") == 3
  })
}

test "months that run past the end of the calendar are never met" with scenarios {
  with_example(() => {
    add_row("wage_table.csv", "4,30,90,12,1000000")
    expect run_command("{command} --apprentice Ana").stdout
      .contains("\n4     30.00  not yet     14.00 to go     3.00 to go       never\n")
  })
}

test "a mistake in the records stops the report" with scenarios {
  with_example(() => {
    add_row("back_pay.csv", "Anna,2026-04-01,48.00")
    expect run_command(command) == refused("back_pay.csv, line 3: Anna isn't in apprentices.csv")
  })
}

test "no file is optional, and one that isn't UTF-8 isn't guessed at" with scenarios {
  file = each(Sheet.all).file_name()
  with_machine(() => {
    for (name, bytes) in example {
      if name != file { write_file("example/{name}", bytes) }
    }

    expect run_command(command) == CommandResult {
      exit_code: 2,
      stderr: "wagestep: example/{file}: no such file or folder\n",
    }

    latin_1: [u8] = ['J', 'o', 's', 0xe9]
    write_file("example/{file}", latin_1)
    expect run_command(command)
      == CommandResult { exit_code: 2, stderr: "wagestep: example/{file}: it isn't UTF-8 text\n" }
  })
}

test "a missing folder or a wrong date exits with 2" with scenarios {
  with_example(() => {
    expect run_command("nowhere") == CommandResult {
      exit_code: 2,
      stderr: "wagestep: nowhere/wage_table.csv: no such file or folder\n",
    }

    expect run_command("example --today 2026-02-30").exit_code == 2
  })
}
