// Tests what corrections do to raises and back pay, and which are refused.
import server/scenarios { CommandResult, run_command }
import ../helpers { sheets_with }
import ../main {
  add_row, command, complaint_about, refused, run_on, small_program, small_records, small_report,
  with_example, with_machine,
}
import ../sheets { Sheet }

// Returns Ben's back pay: earned, wages paid, issued, owed, overpaid and awaiting payroll.
fn bens_pay() -> Text {
  report = run_command(command).stdout
  line =
    report.lines().last_where(each_line => each_line.starts_with("Ben")) else panic("Ben is listed")
  line.words().list()[1..].join(" ")
}

test "a correction moves a raise, and back pay that was issued is never owed again" with scenarios {
  with_example(() => {
    add_row("corrections.csv", "Ben,2026-02-03,wiring,8,2026-03-20")
    expect run_command(command).stdout.contains("Ben         2     22.00  2026-02-05")
    expect bens_pay() == "1,196.00 1,080.00 32.00 84.00 0.00 0.00"

    add_row("back_pay.csv", "Ben,2026-04-10,84.00")
    expect bens_pay() == "1,196.00 1,080.00 116.00 0.00 0.00 0.00"

    // The correction turns out to be wrong, and is then found to be right after all.
    add_row("corrections.csv", "Ben,2026-02-03,wiring,4,2026-04-01")
    expect bens_pay() == "1,112.00 1,080.00 116.00 0.00 84.00 0.00"
    add_row("corrections.csv", "Ben,2026-02-03,wiring,8,2026-04-02")
    expect bens_pay() == "1,196.00 1,080.00 116.00 0.00 0.00 0.00"
  })
}

test "an entry that would be refused leaves no trace once it's corrected" with scenarios {
  (wrong, correction) = each(
    ("Ana,2026-01-06,wiring,80", "Ana,2026-01-06,wiring,0"),
    ("Ana,2062-01-06,wiring,8", "Ana,2062-01-06,wiring,0"),
    ("Anna,2026-01-06,wirng,8", "Anna,2026-01-06,wirng,0"),
  )

  with_example(() => {
    right = run_command(command)
    add_row("timesheets.csv", wrong)
    expect run_command(command).exit_code == 1
    add_row("corrections.csv", "{correction},2026-03-20")
    expect run_command(command) == right
  })
}

test "a correction of 0 hours removes a misspelled row or earlier correction" with scenarios {
  without_anas_third_day = """
    Steps reached by 2026-04-03
    Apprentice  Step   Rate  From
    Ana         1     20.00  2026-01-05
    Ben         1     20.00  2026-01-05

    Back pay
    Apprentice  Earned  Wages paid  Back pay issued  Owed  Overpaid  Awaiting payroll
    Ana         320.00      480.00             0.00  0.00    160.00              0.00
    Ben         160.00      160.00             0.00  0.00      0.00              0.00
    Total       480.00      640.00             0.00  0.00    160.00              0.00

    """

  with_machine(() => {
    expect run_on(small_records([
      (:timesheets, "Anna,2026-01-08,wirng,8"),
      (:corrections, "Anna,2026-01-08,wirng,0,2026-03-01"),
    ])) == CommandResult { stdout: small_report }

    expect run_on(small_records([
      (:corrections, "Ana,2026-01-08,wirng,0,2026-03-02"),
      (:corrections, "Ana,2026-01-08,wirng,8,2026-03-01"),
      (:corrections, "Ana,2026-01-07,wiring,0,2026-03-01"),
    ])) == CommandResult { stdout: without_anas_third_day }
  })
}

test "a correction may be made on the day of its work, or remove a row with a future date"
    with scenarios {
  expected = """
    Steps reached by 2026-04-03
    Apprentice  Step   Rate  From
    Ana         1     20.00  2026-01-05
    Ana         2     22.00  2026-02-10
    Ben         1     20.00  2026-01-05
    Ben         2     22.00  2026-02-05
    Cy          1     20.00  2026-02-02

    Back pay
    Apprentice    Earned  Wages paid  Back pay issued    Owed  Overpaid  Awaiting payroll
    Ana         1,840.00    1,792.00             0.00   48.00      0.00             88.00
    Ben         1,196.00    1,080.00            32.00   84.00      0.00              0.00
    Cy            320.00      352.00             0.00    0.00     32.00              0.00
    Total       3,356.00    3,224.00            32.00  132.00     32.00             88.00

    """

  with_example(() => {
    add_row("timesheets.csv", "Ben,2026-02-03,blueprint reading,4\nAna,2062-03-02,wiring,8")
    add_row("corrections.csv", "Ben,2026-02-03,wiring,0,2026-02-03")
    add_row("corrections.csv", "Ben,2026-02-03,blueprint reading,8,2026-02-03")
    add_row("corrections.csv", "Ana,2062-03-02,wiring,0,2026-03-20")
    expect run_command(command) == CommandResult { stdout: expected }
  })
}

test "a correction that's dated before its work stops the report, and isn't overruled"
    with scenarios {
  (corrections, complaint) = each(
    (
      "Ben,2026-02-03,wiring,8,2026-03-20\nBen,2026-02-03,wiring,4,2025-03-25",
      "line 3: corrected_on: 2025-03-25 is before the row's date, 2026-02-03",
    ),
    (
      "Ben,2026-02-03,wiring,0,2026-02-02\nBen,2026-02-03,wiring,8,2026-03-20",
      "line 2: corrected_on: 2026-02-02 is before the row's date, 2026-02-03",
    ),
  )

  with_example(() => {
    add_row("corrections.csv", corrections)
    expect run_command(command + each("", " --apprentice Ana"))
      == refused("corrections.csv, {complaint}")
  })
}

test "a mistyped correction of 0 hours stops the report, so no day is paid twice" with scenarios {
  (old_entry, complaint) = each(
    ("Ana,2026-02-10,wirng", "wirng isn't in categories.csv"),
    ("Anna,2026-02-10,wiring", "Anna isn't in apprentices.csv"),
  )

  with_example(() => {
    add_row("corrections.csv", "{old_entry},0,2026-03-01")
    add_row("corrections.csv", "Ana,2026-02-10,blueprint reading,8,2026-03-01")
    expect run_command(command + each("", " --apprentice Ben"))
      == refused("corrections.csv, line 2: {complaint}")
  })
}

test "a correction that adds an entry which can't be right stops the report" {
  (cells, complaint) = each(
    ("anna,2026-01-08,wiring,6", "anna isn't in apprentices.csv"),
    ("Ana,2026-01-08,wirng,6", "wirng isn't in categories.csv"),
    ("Ana,2025-01-08,wiring,6", "2025-01-08 is before Ana started"),
    ("Ana,2026-01-08,wiring,-6", "hours: has to be from 0 to 24"),
  )

  files = sheets_with(small_program + [(Sheet.corrections, "{cells},2026-03-01")])
  expect complaint_about(files) == "corrections.csv, line 2: {complaint}"
}

test "a mistyped correction of 0 hours is named as typed, ahead of an overlong day" with scenarios {
  with_example(() => {
    add_row("corrections.csv", "Ana,2026-01-05,blueprint reading,17,2026-03-01")
    add_row("corrections.csv", "Ana,2026-01-05,Wirng,0,2026-03-01")
    expect run_command(command) == refused("corrections.csv, line 3: Wirng isn't in categories.csv")
  })
}

test "a tie is named first, then a corrected_on after today, and then one before its work" {
  early = "Ana,2026-01-12,wiring,7,2026-01-11"
  future = "Ana,2026-01-05,wiring,7,2026-04-04"
  tie = "Ben,2026-02-03,wiring,8,2026-03-20\nBEN,2026-02-03,wiring,6,2026-03-20"
  expect complaint_about(small_records([(:corrections, "{future}\n{tie}")]))
    == "corrections.csv, line 4: line 3 corrects the same entry on the same day, so keep just one"
  expect complaint_about(small_records([(:corrections, "{early}\n{future}")]))
    == "corrections.csv, line 3: corrected_on: 2026-04-04 is after today"
}
