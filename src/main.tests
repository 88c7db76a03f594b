// Tests of the whole command. One that's `with scenarios` runs the real main on a simulated
// machine, and the others hand their files straight to `report`.
import server/scenarios { CommandResult, read_file, run_command, write_file }
import ./helpers { day, sheets_with, sheets_with_file }

const example = embed "../example/"

pub fn with_machine(scene: fn()) { scenarios.run(main, autostart: false, scene) }

// The machine has a copy of example/, which `command` reports on.
pub fn with_example(scene: fn()) {
  with_machine(() => {
    for (name, bytes) in example { write_file("example/{name}", bytes) }
    scene()
  })
}

pub fn add_row(file: Str, row: Str) {
  before = read_file("example/{file}") else panic("the example has every file")
  write_file("example/{file}", "{before}{row}\n")
}

pub const command = "example --today 2026-04-03"

// Saves `files` in a folder on the machine, and runs the command on that.
pub fn run_on(files: Sheets, options: Str = "") -> CommandResult {
  for sheet, text in files { write_file("records/{sheet.file_name()}", text) }
  run_command("records --today 2026-04-03{options}")
}

pub fn refused(complaint: Str) -> CommandResult {
  CommandResult { exit_code: 1, stderr: "wagestep: {complaint}\n" }
}

pub fn report_on(files: Sheets, only: Text? = none) -> Text {
  report(files, only, day("2026-04-03"))
}

// Returns the complaint about the files, or "accepted".
pub fn complaint_about(files: Sheets) -> Text {
  _ = report_on(files) catch sheets.Problem(problem) { return "{problem}" }
  "accepted"
}

pub const small_program: List<(Sheet, Text)> = [
  (:wage_table, "1,20.00,0,0,0\n2,22.00,24,0,0"),
  (:categories, "wiring,60\nconduit,30"),
  (:apprentices, "Ana,2026-01-05\nBen,2026-01-05"),
  (:pay, "Ana,2026-01-01,2026-01-31,480.00\nBen,2026-01-01,2026-01-31,160.00"),
]

// For each file, a row that could be added to `small_program`.
pub const good_rows: List<(Sheet, Text)> = [
  (:wage_table, "3,25.00,30,2,1"),
  (:categories, "safety,10"),
  (:apprentices, "Cy,2026-01-05"),
  (:timesheets, "Ana,2026-01-05,wiring,8"),
  (:corrections, "Ana,2026-01-06,wiring,6,2026-03-01"),
  (:classes, "Ana,2026-01-05,3"),
  (:leave, "Ana,2026-02-02,2026-02-06"),
  (:pay, "Ana,2026-02-01,2026-02-28,100.00"),
  (:back_pay, "Ana,2026-03-01,16.00"),
]

// Returns the complaint about `small_program` with `text` as one of its files, or "accepted".
pub fn complaint_about_file(sheet: Sheet, text: Str) -> Text {
  complaint_about(sheets_with_file(sheet, text, small_program))
}

pub const february_rise = """
  effective,step,rate,work_hours,class_hours,months
  2025-06-01,1,20.00,0,0,0
  2025-06-01,2,22.00,40,6,1
  2025-06-01,3,25.00,80,12,4
  2026-02-16,1,21.00,0,0,0
  2026-02-16,2,23.50,40,6,1
  2026-02-16,3,26.00,80,12,4
  """

// A small program in which Ana has just reached step 2, with `rows` added.
pub fn small_records(rows: [(Sheet, Text)]) -> Sheets {
  work: List<(Sheet, Text)> = [
    (:timesheets, "Ana,2026-01-05,wiring,8\nAna,2026-01-06,wiring,8\nAna,2026-01-07,wiring,8"),
    (:timesheets, "Ben,2026-01-05,conduit,8"),
  ]

  sheets_with(small_program + work + rows)
}

pub const small_report = """
  Steps reached by 2026-04-03
  Apprentice  Step   Rate  From
  Ana         1     20.00  2026-01-05
  Ana         2     22.00  2026-01-07
  Ben         1     20.00  2026-01-05

  Back pay
  Apprentice  Earned  Wages paid  Back pay issued   Owed  Overpaid  Awaiting payroll
  Ana         496.00      480.00             0.00  16.00      0.00              0.00
  Ben         160.00      160.00             0.00   0.00      0.00              0.00
  Total       656.00      640.00             0.00  16.00      0.00              0.00

  """

test "the example's raises and back pay" with scenarios {
  expected = """
    Steps reached by 2026-04-03
    Apprentice  Step   Rate  From
    Ana         1     20.00  2026-01-05
    Ana         2     22.00  2026-02-10
    Ben         1     20.00  2026-01-05
    Ben         2     22.00  2026-02-10
    Cy          1     20.00  2026-02-02

    Back pay
    Apprentice    Earned  Wages paid  Back pay issued   Owed  Overpaid  Awaiting payroll
    Ana         1,840.00    1,792.00             0.00  48.00      0.00             88.00
    Ben         1,112.00    1,080.00            32.00   0.00      0.00              0.00
    Cy            320.00      352.00             0.00   0.00     32.00              0.00
    Total       3,272.00    3,224.00            32.00  48.00     32.00             88.00

    """

  with_example(() => {
    expect run_command(command) == CommandResult { stdout: expected }
  })
}

test "one apprentice's statement" with scenarios {
  expected = """
    Ana, started 2026-01-05, as of 2026-04-03

    Step   Rate  From        Work hours met  Class hours met  Months met
    1     20.00  2026-01-05  2026-01-05      2026-01-05       2026-01-05
    2     22.00  2026-02-10  2026-01-27      2026-01-22       2026-02-10
    3     25.00  not yet     4.00 to go      3.00 to go       37 days to go

    Category           Worked    Cap  Counted
    wiring              76.00  60.00    60.00
    blueprint reading   16.00  30.00    16.00

    Leave from  To
    2026-01-28  2026-02-01

    Pay from    To          Hours  Earned    Paid  Difference
    2026-01-01  2026-01-31  40.00  800.00  800.00        0.00
    2026-02-01  2026-02-28  32.00  688.00  640.00       48.00
    2026-03-01  2026-03-31  16.00  352.00  352.00        0.00

    Earned            1,840.00
    Wages paid        1,792.00
    Back pay issued       0.00
    Back pay owed        48.00
    Awaiting payroll     88.00  for 4.00 hours since 2026-04-01

    """

  with_example(() => {
    expect run_command("{command} --apprentice ana") == CommandResult { stdout: expected }
    expect run_command("{command} --apprentice Al")
      == CommandResult { exit_code: 2, stderr: "wagestep: Al isn't in apprentices.csv\n" }
  })
}

test "a statement shows a missed paycheck, open leave and an overpayment" with scenarios {
  with_example(() => {
    add_row("timesheets.csv", "Cy,2026-03-02,wiring,1")
    add_row("pay.csv", "Cy,2026-03-16,2026-03-31,0")
    add_row("back_pay.csv", "Cy,2026-04-01,-5")
    lines = run_command("{command} --apprentice Cy").stdout
      .lines()
      .map(line => line.words().list().join(" "))
    expect lines.has("2026-02-16 no end yet")
    expect lines.has("2026-03-01 2026-03-15 1.00 20.00 no paycheck 20.00")
    expect lines.has("2026-04-01 -5.00")
    expect lines.last_items(5) == [
      "Back pay owed 0.00",
      "Overpaid 7.00",
      "",
      "To check",
      "Cy has work during the leave on line 3 of leave.csv, first on 2026-03-02.",
    ]
  })
}

test "an apprentice who hasn't started has reached no step" with scenarios {
  with_example(() => {
    add_row("apprentices.csv", "Di,2026-04-04")
    expect run_command(command).stdout.count("\nDi ") == 1
    expect run_command("{command} --apprentice Di").stdout.count("not yet") == 3
  })
}

test "months that run past the end of the calendar are never met" with scenarios {
  with_example(() => {
    add_row("wage_table.csv", "4,30,90,12,1000000")
    expect run_command("{command} --apprentice Ana").stdout
      .contains("\n4     30.00  not yet     14.00 to go     3.00 to go       never\n")
  })
}

test "a mistake in the records stops the report" with scenarios {
  with_example(() => {
    add_row("back_pay.csv", "Anna,2026-04-01,48.00")
    expect run_command(command) == refused("back_pay.csv, line 3: Anna isn't in apprentices.csv")
  })
}

test "no file is optional, and one that isn't UTF-8 isn't guessed at" with scenarios {
  file = each(Sheet.all).file_name()
  with_machine(() => {
    for (name, bytes) in example {
      if name != file { write_file("example/{name}", bytes) }
    }

    expect run_command(command) == CommandResult {
      exit_code: 2,
      stderr: "wagestep: example/{file}: no such file or folder\n",
    }

    latin_1: [u8] = ['J', 'o', 's', 0xe9]
    write_file("example/{file}", latin_1)
    expect run_command(command)
      == CommandResult { exit_code: 2, stderr: "wagestep: example/{file}: it isn't UTF-8 text\n" }
  })
}

test "a missing folder or a wrong date exits with 2" with scenarios {
  with_example(() => {
    expect run_command("nowhere") == CommandResult {
      exit_code: 2,
      stderr: "wagestep: nowhere/wage_table.csv: no such file or folder\n",
    }

    expect run_command("example --today 2026-02-30").exit_code == 2
  })
}

// Runs the command on the example, with these apprentices and their starting rates.
fn run_hired(hires: Str, wage_table: Str? = none, options: Str = "") -> CommandResult {
  write_file("example/apprentices.csv", "apprentice,start,starting_rate\n{hires}\n")
  if wage_table is some(text) { write_file("example/wage_table.csv", text) }
  run_command(command + options)
}

test "correct paychecks at a starting rate are no overpayment" with scenarios {
  expected = """
    Steps reached by 2026-04-03
    Apprentice  Step   Rate  From
    Ana         1     20.00  2026-01-05
    Ana         2     22.00  2026-02-10
    Ben         1     20.00  2026-01-05
    Ben         2     22.00  2026-02-10
    Cy          1     22.00  2026-02-02

    Back pay
    Apprentice    Earned  Wages paid  Back pay issued   Owed  Overpaid  Awaiting payroll
    Ana         1,840.00    1,792.00             0.00  48.00      0.00             88.00
    Ben         1,112.00    1,080.00            32.00   0.00      0.00              0.00
    Cy            352.00      352.00             0.00   0.00      0.00              0.00
    Total       3,304.00    3,224.00            32.00  48.00      0.00             88.00

    """

  hires = "Ana,2026-01-05,\nBen,2026-01-05,\nCy,2026-02-02,22.00"
  with_example(() => {
    expect run_hired(hires) == CommandResult { stdout: expected }
  })
}

test "a statement shows the back pay that a starting rate earns" with scenarios {
  expected = """
    Ana, started 2026-01-05, as of 2026-04-03

    Step   Rate  From        Work hours met  Class hours met  Months met
    1     21.00  2026-01-05  2026-01-05      2026-01-05       2026-01-05
    2     22.00  2026-02-10  2026-01-27      2026-01-22       2026-02-10
    3     25.00  not yet     4.00 to go      3.00 to go       37 days to go

    Category           Worked    Cap  Counted
    wiring              76.00  60.00    60.00
    blueprint reading   16.00  30.00    16.00

    Leave from  To
    2026-01-28  2026-02-01

    Pay from    To          Hours  Earned    Paid  Difference
    2026-01-01  2026-01-31  40.00  840.00  800.00       40.00
    2026-02-01  2026-02-28  32.00  696.00  640.00       56.00
    2026-03-01  2026-03-31  16.00  352.00  352.00        0.00

    Earned            1,888.00
    Wages paid        1,792.00
    Back pay issued       0.00
    Back pay owed        96.00
    Awaiting payroll     88.00  for 4.00 hours since 2026-04-01

    """

  hires = "Ana,2026-01-05,21.00\nBen,2026-01-05,\nCy,2026-02-02,"
  with_example(() => {
    expect run_hired(hires, options: " --apprentice Ana") == CommandResult { stdout: expected }
  })
}

test "a table that passes a starting rate is a rate change from that rate" with scenarios {
  expected = """
    Steps reached by 2026-04-03
    Apprentice  Step   Rate  From
    Ana         1     21.00  2026-01-05
    Ana         2     22.00  2026-02-10
    Ben         1     20.00  2026-01-05
    Ben         2     22.00  2026-02-10
    Cy          1     20.50  2026-02-02

    Rate changes from new wage tables
    Apprentice  Step    Was    Now  From
    Ana         2     22.00  23.50  2026-02-16
    Ben         2     22.00  23.50  2026-02-16
    Cy          1     20.50  21.00  2026-02-16

    Back pay
    Apprentice    Earned  Wages paid  Back pay issued    Owed  Overpaid  Awaiting payroll
    Ana         1,936.00    1,792.00             0.00  144.00      0.00             94.00
    Ben         1,124.00    1,080.00            32.00   12.00      0.00              0.00
    Cy            328.00      352.00             0.00    0.00     24.00              0.00
    Total       3,388.00    3,224.00            32.00  156.00     24.00             94.00

    """

  hires = "Ana,2026-01-05,21.00\nBen,2026-01-05,\nCy,2026-02-02,20.50"
  with_example(() => {
    expect run_hired(hires, february_rise) == CommandResult { stdout: expected }
  })
}

test "a table that only meets a starting rate is no rate change" with scenarios {
  expected = """
    Steps reached by 2026-04-03
    Apprentice  Step   Rate  From
    Ana         1     20.00  2026-01-05
    Ana         2     22.00  2026-02-10
    Ben         1     20.00  2026-01-05
    Ben         2     22.00  2026-02-10
    Cy          1     21.00  2026-02-02

    Rate changes from new wage tables
    Apprentice  Step    Was    Now  From
    Ana         2     22.00  23.50  2026-02-16
    Ben         2     22.00  23.50  2026-02-16

    Back pay
    Apprentice    Earned  Wages paid  Back pay issued    Owed  Overpaid  Awaiting payroll
    Ana         1,888.00    1,792.00             0.00   96.00      0.00             94.00
    Ben         1,124.00    1,080.00            32.00   12.00      0.00              0.00
    Cy            336.00      352.00             0.00    0.00     16.00              0.00
    Total       3,348.00    3,224.00            32.00  108.00     16.00             94.00

    """

  hires = "Ana,2026-01-05,\nBen,2026-01-05,20.00\nCy,2026-02-02,21.00"
  with_example(() => {
    expect run_hired(hires, february_rise) == CommandResult { stdout: expected }
  })
}

test "a run at a starting rate goes on until a table passes it" with scenarios {
  tables = """
    effective,step,rate,work_hours,class_hours,months
    2025-06-01,1,20.00,0,0,0
    2025-06-01,2,22.00,40,6,1
    2025-06-01,3,25.00,80,12,4
    2026-01-12,1,20.50,0,0,0
    2026-01-12,2,22.50,40,6,1
    2026-01-12,3,25.50,80,12,4
    2026-01-27,1,21.00,0,0,0
    2026-01-27,2,23.50,40,6,1
    2026-01-27,3,26.00,80,12,4
    """

  expected = """
    Ana, started 2026-01-05, as of 2026-04-03
    Requirements from the wage table of 2025-06-01

    Step   Rate  From        Work hours met  Class hours met  Months met
    1     20.75  2026-01-05  2026-01-05      2026-01-05       2026-01-05
    2     23.50  2026-02-10  2026-01-27      2026-01-22       2026-02-10
    3     26.00  not yet     4.00 to go      3.00 to go       37 days to go

    Category           Worked    Cap  Counted
    wiring              76.00  60.00    60.00
    blueprint reading   16.00  30.00    16.00

    Leave from  To
    2026-01-28  2026-02-01

    Rate from   To          Step   Rate  Hours
    2026-01-05  2026-01-26  1     20.75  32.00
    2026-01-27  2026-02-09  1     21.00  16.00
    2026-02-10  2026-04-03  2     23.50  44.00

    Pay from    To          Hours  Earned    Paid  Difference
    2026-01-01  2026-01-31  40.00  832.00  800.00       32.00
    2026-02-01  2026-02-28  32.00  732.00  640.00       92.00
    2026-03-01  2026-03-31  16.00  376.00  352.00       24.00

    Earned            1,940.00
    Wages paid        1,792.00
    Back pay issued       0.00
    Back pay owed       148.00
    Awaiting payroll     94.00  for 4.00 hours since 2026-04-01

    """

  hires = "Ana,2026-01-05,20.75\nBen,2026-01-05,\nCy,2026-02-02,"
  with_example(() => {
    expect run_hired(hires, tables, options: " --apprentice Ana")
      == CommandResult { stdout: expected }
  })
}

test "one who hasn't started is listed at their starting rate" with scenarios {
  expected = """
    Di, started 2026-05-04, as of 2026-04-03
    Requirements from the wage table of 2026-02-16

    Step   Rate  From     Work hours met  Class hours met  Months met
    1     21.75  not yet  0.00 to go      0.00 to go       0 days to go
    2     23.50  not yet  40.00 to go     6.00 to go       31 days to go
    3     26.00  not yet  80.00 to go     12.00 to go      123 days to go

    Category           Worked    Cap  Counted
    wiring               0.00  60.00     0.00
    blueprint reading    0.00  30.00     0.00

    Earned           0.00
    Wages paid       0.00
    Back pay issued  0.00
    Back pay owed    0.00

    """

  hires = "Ana,2026-01-05,\nBen,2026-01-05,\nCy,2026-02-02,\nDi,2026-05-04,21.75"
  with_example(() => {
    expect run_hired(hires, february_rise, options: " --apprentice Di")
      == CommandResult { stdout: expected }
  })
}

test "a starting rate that's below scale or can't be read stops the report" with scenarios {
  options = each("", " --apprentice Ana")
  with_example(() => {
    expect run_hired("Ana,2026-01-05,\nBen,2026-01-05,twenty\nCy,2026-02-02,", none, options)
      == refused(
        "apprentices.csv, line 3: starting_rate: must be a number with at most 2 decimal places"
      )

    hires = "Ana,2026-01-05,20.50\nBen,2026-01-05,\nCy,2026-02-02,20.99"
    expect run_hired(hires, february_rise.replace("02-16", "02-02"), options) == refused(
      "apprentices.csv, line 4: starting_rate: 20.99 is below 21.00, the first step's rate on Cy's start"
    )
  })
}

test "a starting rate above the second step holds until a table passes it" with scenarios {
  expected = """
    Steps reached by 2026-04-03
    Apprentice  Step   Rate  From
    Ana         1     23.00  2026-01-05
    Ana         2     23.00  2026-02-10
    Ben         1     27.00  2026-01-05
    Ben         2     27.00  2026-02-10
    Cy          1     20.00  2026-02-02

    Rate changes from new wage tables
    Apprentice  Step    Was    Now  From
    Ana         2     23.00  23.50  2026-02-16
    Cy          1     20.00  21.00  2026-02-16

    Back pay
    Apprentice    Earned  Wages paid  Back pay issued    Owed  Overpaid  Awaiting payroll
    Ana         2,040.00    1,792.00             0.00  248.00      0.00             94.00
    Ben         1,458.00    1,080.00            32.00  346.00      0.00              0.00
    Cy            320.00      352.00             0.00    0.00     32.00              0.00
    Total       3,818.00    3,224.00            32.00  594.00     32.00             94.00

    """

  hires = "Ana,2026-01-05,23.00\nBen,2026-01-05,27.00\nCy,2026-02-02,"
  with_example(() => {
    expect run_hired(hires, february_rise) == CommandResult { stdout: expected }
    expect run_hired(hires, february_rise, " --apprentice Ben").stdout
      .contains("\n3     27.00  not yet")
  })
}
