// Tests the lines under "To check", about work during leave and doubtful corrections.
import server/scenarios { CommandResult, run_command, write_file }
import ../main { add_row, command, run_on, small_records, small_report, with_example, with_machine }
import ../sheets { Sheet }

test "work during leave is paid, and pointed out" with scenarios {
  with_example(() => {
    add_row("timesheets.csv", "Cy,2026-02-20,wiring,1\nCy,2026-02-16,wiring,1")
    report = run_command(command).stdout
    expect report.contains("Cy            360.00")
    expect report.ends_with(
      "\n\nTo check\nCy has work during the leave on line 3 of leave.csv, first on 2026-02-16.\n"
    )
  })
}

test "work during one leave doesn't hide work during another" with scenarios {
  leave = """
    apprentice,from,to
    Ana,2026-01-28,
    Cy,2026-02-16,
    Ben,2026-02-16,2026-02-20
    Ana,2026-01-12,2026-01-12
    Ana,2026-02-09,2026-02-09
    """

  expected = """
    Steps reached by 2026-04-03
    Apprentice  Step   Rate  From
    Ana         1     20.00  2026-01-05
    Ben         1     20.00  2026-01-05
    Ben         2     22.00  2026-02-10
    Cy          1     20.00  2026-02-02

    Back pay
    Apprentice    Earned  Wages paid  Back pay issued  Owed  Overpaid  Awaiting payroll
    Ana         1,760.00    1,792.00             0.00  0.00     32.00             80.00
    Ben         1,112.00    1,080.00            32.00  0.00      0.00              0.00
    Cy            320.00      352.00             0.00  0.00     32.00              0.00
    Total       3,192.00    3,224.00            32.00  0.00     64.00             80.00

    To check
    Ana has work during the leave on line 2 of leave.csv, first on 2026-02-09.
    Ben has work during the leave on line 4 of leave.csv, first on 2026-02-17.
    Ana has work during the leave on line 5 of leave.csv, first on 2026-01-12.
    Ana has work during the leave on line 6 of leave.csv, first on 2026-02-09.

    """

  with_example(() => {
    write_file("example/leave.csv", leave)
    expect run_command(command) == CommandResult { stdout: expected }
  })
}

test "a correction of 0 hours with a wrong date is pointed out" with scenarios {
  date = each("2026-01-08", "2025-01-07", "2062-01-07")
  warning = "Ana's correction on line 2 of corrections.csv has nothing to remove."
  with_machine(() => {
    expect run_on(small_records([(:corrections, "ANA,{date},wiring,0,2026-03-01")]))
      == CommandResult { stdout: "{small_report}\nTo check\n{warning}\n" }
  })
}

test "a timesheet row of 0 hours ends the reminder of an added entry" with scenarios {
  reminder =
    "Ana's correction on line 2 of corrections.csv adds an entry that isn't on the timesheet."
  with_example(() => {
    add_row("corrections.csv", "Ana,2026-02-11,wiring,6,2026-03-01")
    reminded = run_command(command).stdout
    expect reminded.contains(" 180.00 ")

    add_row("timesheets.csv", "Ana,2026-02-11,wiring,0")
    expect reminded == "{run_command(command).stdout}\nTo check\n{reminder}\n"
  })
}

test "a repeated row leaves just a reminder once it's corrected" with scenarios {
  reminder = "Ana's correction on line 2 of corrections.csv replaces 2 timesheet rows."
  with_example(() => {
    right = run_command(command).stdout
    add_row("timesheets.csv", "Ana,2026-01-05,wiring,8")
    expect run_command(command).exit_code == 1
    add_row("corrections.csv", "Ana,2026-01-05,wiring,8,2026-03-20")
    expect run_command(command) == CommandResult { stdout: "{right}\nTo check\n{reminder}\n" }
  })
}

test "a timesheet row that's added under a correction doesn't vanish without a word"
    with scenarios {
  warning = "Ben's correction on line 2 of corrections.csv replaces 2 timesheet rows."
  with_example(() => {
    add_row("corrections.csv", "Ben,2026-02-03,wiring,8,2026-03-20")
    with_one_row = run_command(command).stdout
    add_row("timesheets.csv", "Ben,2026-02-03,wiring,3")
    expect run_command(command) == CommandResult { stdout: "{with_one_row}\nTo check\n{warning}\n" }
  })
}

test "corrections to check follow work during leave, in their file's order" with scenarios {
  rows: List<(Sheet, Text)> = [
    (:leave, "Ben,2026-01-05,2026-01-09"),
    (:corrections, "Ben,2026-01-05,wiring,0,2026-03-02"),
    (:corrections, "Ana,2026-01-06,wiring,6,2026-03-01"),
    (:corrections, "Ana,2026-01-09,conduit,0,2026-03-01"),
  ]

  on_everyone = """
    Steps reached by 2026-04-03
    Apprentice  Step   Rate  From
    Ana         1     20.00  2026-01-05
    Ben         1     20.00  2026-01-05

    Back pay
    Apprentice  Earned  Wages paid  Back pay issued  Owed  Overpaid  Awaiting payroll
    Ana         440.00      480.00             0.00  0.00     40.00              0.00
    Ben         160.00      160.00             0.00  0.00      0.00              0.00
    Total       600.00      640.00             0.00  0.00     40.00              0.00

    To check
    Ben has work during the leave on line 2 of leave.csv, first on 2026-01-05.
    Ben's correction on line 2 of corrections.csv has nothing to remove.
    Ana's correction on line 4 of corrections.csv has nothing to remove.

    """

  on_ana = """
    Ana, started 2026-01-05, as of 2026-04-03

    Step   Rate  From        Work hours met  Class hours met  Months met
    1     20.00  2026-01-05  2026-01-05      2026-01-05       2026-01-05
    2     22.00  not yet     2.00 to go      2026-01-05       2026-01-05

    Category  Worked    Cap  Counted
    wiring     22.00  60.00    22.00
    conduit     0.00  30.00     0.00

    Pay from    To          Hours  Earned    Paid  Difference
    2026-01-01  2026-01-31  22.00  440.00  480.00      -40.00

    Earned           440.00
    Wages paid       480.00
    Back pay issued    0.00
    Back pay owed      0.00
    Overpaid          40.00

    To check
    Ana's correction on line 4 of corrections.csv has nothing to remove.

    """

  with_machine(() => {
    expect run_on(small_records(rows)) == CommandResult { stdout: on_everyone }
    expect run_on(small_records(rows), " --apprentice ana") == CommandResult { stdout: on_ana }
  })
}

test "corrections that add an entry are listed among those with nothing to remove" with scenarios {
  rows: List<(Sheet, Text)> = [
    (:leave, "Ben,2026-01-06,2026-01-09"),
    (:corrections, "ben,2026-01-06,conduit,4,2026-03-01"),
    (:corrections, "Ana,2026-01-09,conduit,0,2026-03-01"),
    (:corrections, "Ana,2026-01-08,wiring,6,2026-03-02"),
    (:corrections, "Ana,2026-01-08,wiring,8,2026-03-01"),
    (:corrections, "Ana,2026-01-12,wiring,0,2026-03-01"),
  ]

  on_everyone = """
    Steps reached by 2026-04-03
    Apprentice  Step   Rate  From
    Ana         1     20.00  2026-01-05
    Ana         2     22.00  2026-01-07
    Ben         1     20.00  2026-01-05

    Back pay
    Apprentice  Earned  Wages paid  Back pay issued    Owed  Overpaid  Awaiting payroll
    Ana         628.00      480.00             0.00  148.00      0.00              0.00
    Ben         240.00      160.00             0.00   80.00      0.00              0.00
    Total       868.00      640.00             0.00  228.00      0.00              0.00

    To check
    Ben has work during the leave on line 2 of leave.csv, first on 2026-01-06.
    Ben's correction on line 2 of corrections.csv adds an entry that isn't on the timesheet.
    Ana's correction on line 3 of corrections.csv has nothing to remove.
    Ana's correction on line 4 of corrections.csv adds an entry that isn't on the timesheet.
    Ana's correction on line 6 of corrections.csv has nothing to remove.

    """

  on_ana = """
    Ana, started 2026-01-05, as of 2026-04-03

    Step   Rate  From        Work hours met  Class hours met  Months met
    1     20.00  2026-01-05  2026-01-05      2026-01-05       2026-01-05
    2     22.00  2026-01-07  2026-01-07      2026-01-05       2026-01-05

    Category  Worked    Cap  Counted
    wiring     30.00  60.00    30.00
    conduit     0.00  30.00     0.00

    Pay from    To          Hours  Earned    Paid  Difference
    2026-01-01  2026-01-31  30.00  628.00  480.00      148.00

    Earned           628.00
    Wages paid       480.00
    Back pay issued    0.00
    Back pay owed    148.00

    To check
    Ana's correction on line 3 of corrections.csv has nothing to remove.
    Ana's correction on line 4 of corrections.csv adds an entry that isn't on the timesheet.
    Ana's correction on line 6 of corrections.csv has nothing to remove.

    """

  with_machine(() => {
    expect run_on(small_records(rows)) == CommandResult { stdout: on_everyone }
    expect run_on(small_records(rows), " --apprentice Ana") == CommandResult { stdout: on_ana }
  })
}

test "corrections that replace several rows are listed among the others" with scenarios {
  timesheets = """
    Ben,2026-02-03,wiring,3
    Ben,2026-02-03,wiring,0
    Ana,2026-02-16,wiring,0
    Ana,2026-03-10,wiring,2
    Ana,2026-03-10,wiring,2
    ana,2026-03-10,Wiring,1
    Anna,2026-03-11,wiring,2
    Anna,2026-03-11,wiring,2
    """

  corrections = """
    Ben,2026-02-03,wiring,6,2026-03-10
    Ana,2026-03-10,wiring,0,2026-03-20
    Cy,2026-02-04,wiring,2,2026-03-20
    Ben,2026-02-03,wiring,8,2026-03-20
    Ana,2026-02-16,wiring,7,2026-03-20
    Anna,2026-03-11,wiring,0,2026-03-20
    Ben,2026-02-04,wiring,0,2026-03-20
    """

  leave = """
    Ben,2026-02-17,2026-02-17
    Ana,2026-03-10,2026-03-11
    Ana,2026-03-02,2026-03-02
    Ben,2026-02-10,2026-02-10
    """

  on_everyone = """
    Steps reached by 2026-04-03
    Apprentice  Step   Rate  From
    Ana         1     20.00  2026-01-05
    Ana         2     22.00  2026-02-10
    Ben         1     20.00  2026-01-05
    Ben         2     22.00  2026-02-05
    Cy          1     20.00  2026-02-02

    Back pay
    Apprentice    Earned  Wages paid  Back pay issued    Owed  Overpaid  Awaiting payroll
    Ana         1,818.00    1,792.00             0.00   26.00      0.00             88.00
    Ben         1,196.00    1,080.00            32.00   84.00      0.00              0.00
    Cy            360.00      352.00             0.00    8.00      0.00              0.00
    Total       3,374.00    3,224.00            32.00  118.00      0.00             88.00

    To check
    Ben has work during the leave on line 4 of leave.csv, first on 2026-02-17.
    Ana has work during the leave on line 6 of leave.csv, first on 2026-03-02.
    Ben has work during the leave on line 7 of leave.csv, first on 2026-02-10.
    Ana's correction on line 3 of corrections.csv replaces 3 timesheet rows.
    Cy's correction on line 4 of corrections.csv adds an entry that isn't on the timesheet.
    Ben's correction on line 5 of corrections.csv replaces 2 timesheet rows.
    Ben's correction on line 8 of corrections.csv has nothing to remove.

    """

  on_ben = """
    Ben, started 2026-01-05, as of 2026-04-03

    Step   Rate  From        Work hours met  Class hours met  Months met
    1     20.00  2026-01-05  2026-01-05      2026-01-05       2026-01-05
    2     22.00  2026-02-05  2026-02-03      2026-01-22       2026-02-05
    3     25.00  not yet     22.00 to go     6.00 to go       34 days to go

    Category           Worked    Cap  Counted
    wiring              56.00  60.00    56.00
    blueprint reading    2.00  30.00     2.00

    Leave from  To
    2026-02-10  2026-02-10
    2026-02-17  2026-02-17

    Pay from    To          Hours  Earned    Paid  Difference
    2026-01-01  2026-01-31  32.00  640.00  640.00        0.00
    2026-02-01  2026-02-28  26.00  556.00  440.00      116.00

    Back pay on  Amount
    2026-03-13    32.00

    Earned           1,196.00
    Wages paid       1,080.00
    Back pay issued     32.00
    Back pay owed       84.00

    To check
    Ben has work during the leave on line 4 of leave.csv, first on 2026-02-17.
    Ben has work during the leave on line 7 of leave.csv, first on 2026-02-10.
    Ben's correction on line 5 of corrections.csv replaces 2 timesheet rows.
    Ben's correction on line 8 of corrections.csv has nothing to remove.

    """

  with_example(() => {
    add_row("timesheets.csv", timesheets)
    add_row("corrections.csv", corrections)
    add_row("leave.csv", leave)
    expect run_command(command) == CommandResult { stdout: on_everyone }
    expect run_command("{command} --apprentice Ben") == CommandResult { stdout: on_ben }
  })
}

test "each correction of an entry has its own doubt, and only rows with hours are counted"
    with scenarios {
  timesheets = """
    Ben,2026-02-04,wirng,3
    ben,2026-02-04,Wirng,2
    Ben,2026-02-03,wiring,-4
    """

  corrections = """
    Cy,2026-02-04,wiring,2,2026-03-02
    Ben,2026-02-04,wirng,0,2026-03-01
    Ben,2026-02-03,wiring,8,2026-03-01
    Cy,2026-02-04,wiring,0,2026-03-01
    """

  expected = """
    Steps reached by 2026-04-03
    Apprentice  Step   Rate  From
    Ana         1     20.00  2026-01-05
    Ana         2     22.00  2026-02-10
    Ben         1     20.00  2026-01-05
    Ben         2     22.00  2026-02-05
    Cy          1     20.00  2026-02-02

    Back pay
    Apprentice    Earned  Wages paid  Back pay issued    Owed  Overpaid  Awaiting payroll
    Ana         1,840.00    1,792.00             0.00   48.00      0.00             88.00
    Ben         1,196.00    1,080.00            32.00   84.00      0.00              0.00
    Cy            360.00      352.00             0.00    8.00      0.00              0.00
    Total       3,396.00    3,224.00            32.00  140.00      0.00             88.00

    To check
    Cy's correction on line 2 of corrections.csv adds an entry that isn't on the timesheet.
    Ben's correction on line 3 of corrections.csv replaces 2 timesheet rows.
    Cy's correction on line 5 of corrections.csv has nothing to remove.

    """

  with_example(() => {
    add_row("timesheets.csv", timesheets)
    add_row("corrections.csv", corrections)
    expect run_command(command) == CommandResult { stdout: expected }
  })
}
