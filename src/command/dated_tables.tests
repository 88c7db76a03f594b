// Tests both reports on a program that has several wage tables.
import server/scenarios { CommandResult }
import ../helpers { sheets_with_file }
import ../main { refused, run_on, with_machine }
import ../sheets { Sheet, Sheets }

const four_tables = """
  effective,step,rate,work_hours,class_hours,months
  2025-06-01,1,20.00,0.00,0.00,0
  2025-06-01,2,22.00,16.00,0.00,0
  2025-06-01,3,25.00,40.00,6.00,4
  2026-02-16,1,21.00,0.00,0.00,0
  2026-02-16,2,23.50,24.00,3.00,0
  2026-02-16,3,26.00,32.00,3.00,1
  2026-03-16,1,21.00,0.00,0.00,0
  2026-03-16,2,24.00,24.00,3.00,0
  2026-03-16,3,26.50,32.00,3.00,1
  2026-06-01,1,22.00,0.00,0.00,0
  2026-06-01,2,25.00,30.00,6.00,1
  2026-06-01,3,28.00,50.00,9.00,2

  """

const four_apprentices: List<(Sheet, Text)> = [
  (:categories, "wiring,60.00"),
  (:apprentices, "Ana,2026-01-05\nBen,2026-01-05\nCy,2026-02-16\nDi,2026-06-08"),
  (:timesheets, "Ana,2026-01-05,wiring,8\nAna,2026-01-06,wiring,8\nAna,2026-02-15,wiring,8"),
  (:timesheets, "Ana,2026-02-16,wiring,8\nAna,2026-03-16,wiring,8\nAna,2026-04-01,wiring,4"),
  (:timesheets, "Ben,2026-01-07,wiring,8\nBen,2026-02-16,wiring,8"),
  (:timesheets, "Cy,2026-02-16,wiring,8\nCy,2026-02-17,wiring,8\nCy,2026-03-18,wiring,8"),
  (:classes, "Ana,2026-01-08,3.00\nCy,2026-03-02,3.00"),
  (:leave, "Ana,2026-03-02,2026-03-06"),
  (:pay, "Ana,2026-01-01,2026-01-31,336.00\nAna,2026-02-01,2026-02-28,352.00"),
  (:pay, "Ana,2026-03-01,2026-03-31,176.00"),
  (:pay, "Ben,2026-01-01,2026-01-31,160.00\nBen,2026-02-01,2026-02-28,176.00"),
  (:pay, "Cy,2026-02-01,2026-02-28,336.00\nCy,2026-03-01,2026-03-31,168.00"),
]

fn dated_records(
  wage_table: Str = four_tables,
  rows: [(Sheet, Text)] = four_apprentices,
) -> Sheets {
  sheets_with_file(:wage_table, wage_table, rows)
}

test "the report on everyone lists the rate changes from new tables" with scenarios {
  expected = """
    Steps reached by 2026-04-03
    Apprentice  Step   Rate  From
    Ana         1     20.00  2026-01-05
    Ana         2     22.00  2026-01-06
    Ben         1     20.00  2026-01-05
    Ben         2     23.50  2026-02-16
    Cy          1     21.00  2026-02-16
    Cy          2     24.00  2026-03-18

    Rate changes from new wage tables
    Apprentice  Step    Was    Now  From
    Ana         2     22.00  23.50  2026-02-16
    Ana         2     23.50  24.00  2026-03-16
    Ben         2     23.50  24.00  2026-03-16

    Back pay
    Apprentice    Earned  Wages paid  Back pay issued   Owed  Overpaid  Awaiting payroll
    Ana           892.00      864.00             0.00  28.00      0.00             96.00
    Ben           348.00      336.00             0.00  12.00      0.00              0.00
    Cy            528.00      504.00             0.00  24.00      0.00              0.00
    Di              0.00        0.00             0.00   0.00      0.00              0.00
    Total       1,768.00    1,704.00             0.00  64.00      0.00             96.00

    """

  with_machine(() => {
    expect run_on(dated_records()) == CommandResult { stdout: expected }
  })
}

test "a statement names the table of its requirements, and lists each run at one rate"
    with scenarios {
  expected = """
    Ana, started 2026-01-05, as of 2026-04-03
    Requirements from the wage table of 2025-06-01

    Step   Rate  From        Work hours met  Class hours met  Months met
    1     20.00  2026-01-05  2026-01-05      2026-01-05       2026-01-05
    2     22.00  2026-01-06  2026-01-06      2026-01-05       2026-01-05
    3     26.50  not yet     2026-03-16      3.00 to go       37 days to go

    Category  Worked    Cap  Counted
    wiring     44.00  60.00    44.00

    Leave from  To
    2026-03-02  2026-03-06

    Rate from   To          Step   Rate  Hours
    2026-01-05  2026-01-05  1     20.00   8.00
    2026-01-06  2026-02-15  2     22.00  16.00
    2026-02-16  2026-03-15  2     23.50   8.00
    2026-03-16  2026-04-03  2     24.00  12.00

    Pay from    To          Hours  Earned    Paid  Difference
    2026-01-01  2026-01-31  16.00  336.00  336.00        0.00
    2026-02-01  2026-02-28  16.00  364.00  352.00       12.00
    2026-03-01  2026-03-31   8.00  192.00  176.00       16.00

    Earned            892.00
    Wages paid        864.00
    Back pay issued     0.00
    Back pay owed      28.00
    Awaiting payroll   96.00  for 4.00 hours since 2026-04-01

    """

  with_machine(() => {
    expect run_on(dated_records(), " --apprentice Ana") == CommandResult { stdout: expected }
  })
}

test "one who starts on a table's date has its requirements" with scenarios {
  expected = """
    Cy, started 2026-02-16, as of 2026-04-03
    Requirements from the wage table of 2026-02-16

    Step   Rate  From        Work hours met  Class hours met  Months met
    1     21.00  2026-02-16  2026-02-16      2026-02-16       2026-02-16
    2     24.00  2026-03-18  2026-03-18      2026-03-02       2026-02-16
    3     26.50  not yet     8.00 to go      2026-03-02       2026-03-16

    Category  Worked    Cap  Counted
    wiring     24.00  60.00    24.00

    Rate from   To          Step   Rate  Hours
    2026-02-16  2026-03-17  1     21.00  16.00
    2026-03-18  2026-04-03  2     24.00   8.00

    Pay from    To          Hours  Earned    Paid  Difference
    2026-02-01  2026-02-28  16.00  336.00  336.00        0.00
    2026-03-01  2026-03-31   8.00  192.00  168.00       24.00

    Earned           528.00
    Wages paid       504.00
    Back pay issued    0.00
    Back pay owed     24.00

    """

  with_machine(() => {
    expect run_on(dated_records(), " --apprentice Cy") == CommandResult { stdout: expected }
  })
}

test "one who hasn't started has the table of their start, and no runs" with scenarios {
  expected = """
    Di, started 2026-06-08, as of 2026-04-03
    Requirements from the wage table of 2026-06-01

    Step   Rate  From     Work hours met  Class hours met  Months met
    1     22.00  not yet  0.00 to go      0.00 to go       0 days to go
    2     25.00  not yet  30.00 to go     6.00 to go       30 days to go
    3     28.00  not yet  50.00 to go     9.00 to go       61 days to go

    Category  Worked    Cap  Counted
    wiring      0.00  60.00     0.00

    Earned           0.00
    Wages paid       0.00
    Back pay issued  0.00
    Back pay owed    0.00

    """

  with_machine(() => {
    expect run_on(dated_records(), " --apprentice Di") == CommandResult { stdout: expected }
  })
}

test "a pay period that spans two tables is rounded once, and today's table counts" with scenarios {
  tables = """
    step,rate,work_hours,class_hours,months,Effective
    1,20.01,0.00,0.00,0,2026-01-05
    2,22.00,16.00,0.00,0,2026-01-05
    1,20.03,0.00,0.00,0,2026-02-16
    2,23.50,16.00,0.00,0,2026-02-16
    1,20.03,0.00,0.00,0,2026-04-03
    2,24.00,16.00,0.00,0,2026-04-03

    """

  rows: List<(Sheet, Text)> = [
    (:categories, "wiring,60.00"),
    (:apprentices, "Ana,2026-01-05\nBen,2026-01-05"),
    (:timesheets, "Ana,2026-02-13,wiring,0.50\nAna,2026-02-16,wiring,0.50"),
    (:timesheets, "Ben,2026-01-07,wiring,8\nBen,2026-02-13,wiring,4\nBen,2026-02-17,wiring,8"),
    (:corrections, "Ben,2026-02-13,wiring,8,2026-03-20"),
    (:pay, "Ana,2026-02-01,2026-02-28,20.01"),
    (:pay, "Ben,2026-01-01,2026-01-31,160.08\nBen,2026-02-01,2026-02-28,256.04"),
    (:back_pay, "Ben,2026-03-13,12.00"),
  ]

  expected = """
    Steps reached by 2026-04-03
    Apprentice  Step   Rate  From
    Ana         1     20.01  2026-01-05
    Ben         1     20.01  2026-01-05
    Ben         2     22.00  2026-02-13

    Rate changes from new wage tables
    Apprentice  Step    Was    Now  From
    Ana         1     20.01  20.03  2026-02-16
    Ben         2     22.00  23.50  2026-02-16
    Ben         2     23.50  24.00  2026-04-03

    Back pay
    Apprentice  Earned  Wages paid  Back pay issued   Owed  Overpaid  Awaiting payroll
    Ana          20.02       20.01             0.00   0.01      0.00              0.00
    Ben         524.08      416.12            12.00  95.96      0.00              0.00
    Total       544.10      436.13            12.00  95.97      0.00              0.00

    """

  with_machine(() => {
    expect run_on(dated_records(tables, rows)) == CommandResult { stdout: expected }
  })
}

test "both reports spell a step as the first table does" with scenarios {
  tables = """
    effective,step,rate,work_hours,class_hours,months
    2025-06-01,First,20,0,0,0
    2026-01-01,FIRST,21,0,0,0
    2026-02-01,first,22,0,0,0

    """

  rows: List<(Sheet, Text)> = [(:apprentices, "Ana,2026-01-05")]
  with_machine(() => {
    expect run_on(dated_records(tables, rows)).stdout.count("First") == 2
    expect run_on(dated_records(tables, rows), " --apprentice Ana").stdout.count("First") == 3
  })
}

test "tables that don't fit each other or a start stop the report" with scenarios {
  (right, wrong, complaint) = each(
    (
      "2025-06-01",
      "2026-01-06",
      "apprentices.csv, line 2: Ana starts before the first wage table, of 2026-01-06",
    ),
    (
      "2026-03-16,2,24.00",
      "2026-03-16,2,23.49",
      "wage_table.csv, line 9: step 2 pays less than it did in the table before",
    ),
    (
      "2026-06-01,3,28.00,50.00,9.00,2\n",
      "",
      "wage_table.csv, line 12: this table ends without step 3, which the first table has",
    ),
  )

  with_machine(() => {
    expect run_on(dated_records(four_tables.replace(right, wrong)), each("", " --apprentice Cy"))
      == refused(complaint)
  })
}
