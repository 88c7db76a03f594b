// Tests both reports on apprentices who were hired above scale.
import server/scenarios { CommandResult, run_command, write_file }
import ../main { command, february_rise, refused, with_example }

// Runs the command on the example, with these apprentices and their starting rates.
fn run_hired(hires: Str, wage_table: Str? = none, options: Str = "") -> CommandResult {
  write_file("example/apprentices.csv", "apprentice,start,starting_rate\n{hires}\n")
  if wage_table is some(text) { write_file("example/wage_table.csv", text) }
  run_command(command + options)
}

test "correct paychecks at a starting rate are no overpayment" with scenarios {
  expected = """
    Steps reached by 2026-04-03
    Apprentice  Step   Rate  From
    Ana         1     20.00  2026-01-05
    Ana         2     22.00  2026-02-10
    Ben         1     20.00  2026-01-05
    Ben         2     22.00  2026-02-10
    Cy          1     22.00  2026-02-02

    Back pay
    Apprentice    Earned  Wages paid  Back pay issued   Owed  Overpaid  Awaiting payroll
    Ana         1,840.00    1,792.00             0.00  48.00      0.00             88.00
    Ben         1,112.00    1,080.00            32.00   0.00      0.00              0.00
    Cy            352.00      352.00             0.00   0.00      0.00              0.00
    Total       3,304.00    3,224.00            32.00  48.00      0.00             88.00

    """

  hires = "Ana,2026-01-05,\nBen,2026-01-05,\nCy,2026-02-02,22.00"
  with_example(() => {
    expect run_hired(hires) == CommandResult { stdout: expected }
  })
}

test "a statement shows the back pay that a starting rate earns" with scenarios {
  expected = """
    Ana, started 2026-01-05, as of 2026-04-03

    Step   Rate  From        Work hours met  Class hours met  Months met
    1     21.00  2026-01-05  2026-01-05      2026-01-05       2026-01-05
    2     22.00  2026-02-10  2026-01-27      2026-01-22       2026-02-10
    3     25.00  not yet     4.00 to go      3.00 to go       37 days to go

    Category           Worked    Cap  Counted
    wiring              76.00  60.00    60.00
    blueprint reading   16.00  30.00    16.00

    Leave from  To
    2026-01-28  2026-02-01

    Pay from    To          Hours  Earned    Paid  Difference
    2026-01-01  2026-01-31  40.00  840.00  800.00       40.00
    2026-02-01  2026-02-28  32.00  696.00  640.00       56.00
    2026-03-01  2026-03-31  16.00  352.00  352.00        0.00

    Earned            1,888.00
    Wages paid        1,792.00
    Back pay issued       0.00
    Back pay owed        96.00
    Awaiting payroll     88.00  for 4.00 hours since 2026-04-01

    """

  hires = "Ana,2026-01-05,21.00\nBen,2026-01-05,\nCy,2026-02-02,"
  with_example(() => {
    expect run_hired(hires, options: " --apprentice Ana") == CommandResult { stdout: expected }
  })
}

test "a table that passes a starting rate is a rate change from that rate" with scenarios {
  expected = """
    Steps reached by 2026-04-03
    Apprentice  Step   Rate  From
    Ana         1     21.00  2026-01-05
    Ana         2     22.00  2026-02-10
    Ben         1     20.00  2026-01-05
    Ben         2     22.00  2026-02-10
    Cy          1     20.50  2026-02-02

    Rate changes from new wage tables
    Apprentice  Step    Was    Now  From
    Ana         2     22.00  23.50  2026-02-16
    Ben         2     22.00  23.50  2026-02-16
    Cy          1     20.50  21.00  2026-02-16

    Back pay
    Apprentice    Earned  Wages paid  Back pay issued    Owed  Overpaid  Awaiting payroll
    Ana         1,936.00    1,792.00             0.00  144.00      0.00             94.00
    Ben         1,124.00    1,080.00            32.00   12.00      0.00              0.00
    Cy            328.00      352.00             0.00    0.00     24.00              0.00
    Total       3,388.00    3,224.00            32.00  156.00     24.00             94.00

    """

  hires = "Ana,2026-01-05,21.00\nBen,2026-01-05,\nCy,2026-02-02,20.50"
  with_example(() => {
    expect run_hired(hires, february_rise) == CommandResult { stdout: expected }
  })
}

test "a table that only meets a starting rate is no rate change" with scenarios {
  expected = """
    Steps reached by 2026-04-03
    Apprentice  Step   Rate  From
    Ana         1     20.00  2026-01-05
    Ana         2     22.00  2026-02-10
    Ben         1     20.00  2026-01-05
    Ben         2     22.00  2026-02-10
    Cy          1     21.00  2026-02-02

    Rate changes from new wage tables
    Apprentice  Step    Was    Now  From
    Ana         2     22.00  23.50  2026-02-16
    Ben         2     22.00  23.50  2026-02-16

    Back pay
    Apprentice    Earned  Wages paid  Back pay issued    Owed  Overpaid  Awaiting payroll
    Ana         1,888.00    1,792.00             0.00   96.00      0.00             94.00
    Ben         1,124.00    1,080.00            32.00   12.00      0.00              0.00
    Cy            336.00      352.00             0.00    0.00     16.00              0.00
    Total       3,348.00    3,224.00            32.00  108.00     16.00             94.00

    """

  hires = "Ana,2026-01-05,\nBen,2026-01-05,20.00\nCy,2026-02-02,21.00"
  with_example(() => {
    expect run_hired(hires, february_rise) == CommandResult { stdout: expected }
  })
}

test "a run at a starting rate goes on until a table passes it" with scenarios {
  tables = """
    effective,step,rate,work_hours,class_hours,months
    2025-06-01,1,20.00,0,0,0
    2025-06-01,2,22.00,40,6,1
    2025-06-01,3,25.00,80,12,4
    2026-01-12,1,20.50,0,0,0
    2026-01-12,2,22.50,40,6,1
    2026-01-12,3,25.50,80,12,4
    2026-01-27,1,21.00,0,0,0
    2026-01-27,2,23.50,40,6,1
    2026-01-27,3,26.00,80,12,4
    """

  expected = """
    Ana, started 2026-01-05, as of 2026-04-03
    Requirements from the wage table of 2025-06-01

    Step   Rate  From        Work hours met  Class hours met  Months met
    1     20.75  2026-01-05  2026-01-05      2026-01-05       2026-01-05
    2     23.50  2026-02-10  2026-01-27      2026-01-22       2026-02-10
    3     26.00  not yet     4.00 to go      3.00 to go       37 days to go

    Category           Worked    Cap  Counted
    wiring              76.00  60.00    60.00
    blueprint reading   16.00  30.00    16.00

    Leave from  To
    2026-01-28  2026-02-01

    Rate from   To          Step   Rate  Hours
    2026-01-05  2026-01-26  1     20.75  32.00
    2026-01-27  2026-02-09  1     21.00  16.00
    2026-02-10  2026-04-03  2     23.50  44.00

    Pay from    To          Hours  Earned    Paid  Difference
    2026-01-01  2026-01-31  40.00  832.00  800.00       32.00
    2026-02-01  2026-02-28  32.00  732.00  640.00       92.00
    2026-03-01  2026-03-31  16.00  376.00  352.00       24.00

    Earned            1,940.00
    Wages paid        1,792.00
    Back pay issued       0.00
    Back pay owed       148.00
    Awaiting payroll     94.00  for 4.00 hours since 2026-04-01

    """

  hires = "Ana,2026-01-05,20.75\nBen,2026-01-05,\nCy,2026-02-02,"
  with_example(() => {
    expect run_hired(hires, tables, options: " --apprentice Ana")
      == CommandResult { stdout: expected }
  })
}

test "one who hasn't started is listed at their starting rate" with scenarios {
  expected = """
    Di, started 2026-05-04, as of 2026-04-03
    Requirements from the wage table of 2026-02-16

    Step   Rate  From     Work hours met  Class hours met  Months met
    1     21.75  not yet  0.00 to go      0.00 to go       0 days to go
    2     23.50  not yet  40.00 to go     6.00 to go       31 days to go
    3     26.00  not yet  80.00 to go     12.00 to go      123 days to go

    Category           Worked    Cap  Counted
    wiring               0.00  60.00     0.00
    blueprint reading    0.00  30.00     0.00

    Earned           0.00
    Wages paid       0.00
    Back pay issued  0.00
    Back pay owed    0.00

    """

  hires = "Ana,2026-01-05,\nBen,2026-01-05,\nCy,2026-02-02,\nDi,2026-05-04,21.75"
  with_example(() => {
    expect run_hired(hires, february_rise, options: " --apprentice Di")
      == CommandResult { stdout: expected }
  })
}

test "a starting rate above the second step holds until a table passes it" with scenarios {
  expected = """
    Steps reached by 2026-04-03
    Apprentice  Step   Rate  From
    Ana         1     23.00  2026-01-05
    Ana         2     23.00  2026-02-10
    Ben         1     27.00  2026-01-05
    Ben         2     27.00  2026-02-10
    Cy          1     20.00  2026-02-02

    Rate changes from new wage tables
    Apprentice  Step    Was    Now  From
    Ana         2     23.00  23.50  2026-02-16
    Cy          1     20.00  21.00  2026-02-16

    Back pay
    Apprentice    Earned  Wages paid  Back pay issued    Owed  Overpaid  Awaiting payroll
    Ana         2,040.00    1,792.00             0.00  248.00      0.00             94.00
    Ben         1,458.00    1,080.00            32.00  346.00      0.00              0.00
    Cy            320.00      352.00             0.00    0.00     32.00              0.00
    Total       3,818.00    3,224.00            32.00  594.00     32.00             94.00

    """

  hires = "Ana,2026-01-05,23.00\nBen,2026-01-05,27.00\nCy,2026-02-02,"
  with_example(() => {
    expect run_hired(hires, february_rise) == CommandResult { stdout: expected }
    expect run_hired(hires, february_rise, " --apprentice Ben").stdout
      .contains("\n3     27.00  not yet")
  })
}

test "a starting rate that's below scale or can't be read stops the report" with scenarios {
  options = each("", " --apprentice Ana")
  with_example(() => {
    expect run_hired("Ana,2026-01-05,\nBen,2026-01-05,twenty\nCy,2026-02-02,", none, options)
      == refused(
        "apprentices.csv, line 3: starting_rate: must be a number with at most 2 decimal places"
      )

    hires = "Ana,2026-01-05,20.50\nBen,2026-01-05,\nCy,2026-02-02,20.99"
    expect run_hired(hires, february_rise.replace("02-16", "02-02"), options) == refused(
      "apprentices.csv, line 4: starting_rate: 20.99 is below 21.00, the first step's rate on Cy's start"
    )
  })
}
