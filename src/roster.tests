import ./helpers { day, sheets_with }
import ./read_program { read_program }
import ./sheets { Sheet }

fn read(rows: [(Sheet, Text)]) -> Roster {
  var files = sheets_with([(Sheet.apprentices, "Ana,2026-01-05")] + rows)
  files[:wage_table] = "effective,step,rate,work_hours,class_hours,months\n2026-01-05,1,20,0,0,0"
  files[:categories] = "category,cap\nWiring,10\nBlueprints,10"
  read_roster(files, read_program(files), day("2026-06-30"))
}

fn refusal(sheet: Sheet, rows: Str) -> Text {
  _ = read([(sheet, rows)]) catch problem { return "{problem}" }
  "accepted"
}

test "each record goes to its apprentice, however the name is capitalized" {
  roster = read([
    (:apprentices, "Bo,2027-01-01"),
    (:timesheets, "ANA, 2026-01-05, blueprints, 7.5"),
    (:classes, "ana,2026-06-30,3"),
    (:leave, "Ana,2026-02-01,2026-02-01\nAna,2026-08-01,"),
    (:pay, "Ana,2026-01-08,2026-01-14,0\nAna,2026-01-01,2026-01-07,150"),
    (:back_pay, "Ana,2026-07-03,-12.50"),
  ])

  expect roster.find("bo") == Apprentice { name: "Bo", start: day("2027-01-01") }
  expect roster.find("Ana") == Apprentice {
    name: "Ana",
    start: day("2026-01-05"),
    work: [Work { day: day("2026-01-05"), category: 1, hours: 7.5 }],
    classes: [Class { day: day("2026-06-30"), hours: 3 }],
    leave: [
      Leave { from: day("2026-02-01"), to: day("2026-02-01"), line: 2 },
      Leave { from: day("2026-08-01"), to: none, line: 3 },
    ],
    paychecks: [
      Paycheck { from: day("2026-01-01"), to: day("2026-01-07"), amount: 150 },
      Paycheck { from: day("2026-01-08"), to: day("2026-01-14"), amount: 0 },
    ],
    back_pay: [BackPay { day: day("2026-07-03"), amount: -12.50 }],
  }
}

test "a timesheet that can't be right is refused" {
  expect refusal(:timesheets, "al,2026-01-05,wiring,8")
    == "timesheets.csv, line 2: al isn't in apprentices.csv"
  expect refusal(:timesheets, "Ana,2026-01-05,wirng,8")
    == "timesheets.csv, line 2: wirng isn't in categories.csv"
  expect refusal(:timesheets, "Ana,2026-01-04,wiring,8")
    == "timesheets.csv, line 2: 2026-01-04 is before Ana started"
  expect refusal(:timesheets, "Ana,2026-07-01,wiring,8")
    == "timesheets.csv, line 2: 2026-07-01 is after today"
  expect refusal(:timesheets, "Ana,2026-01-05,wiring," + each("-1", "24.01"))
    == "timesheets.csv, line 2: hours: has to be from 0 to 24"
  expect refusal(:timesheets, "Ana,2026-01-05,wiring,8\nana,2026-01-05,Wiring,6")
    == "timesheets.csv, line 3: line 2 has the same apprentice, date and category"
  expect refusal(:timesheets, "Ana,2026-01-05,wiring,20\nAna,2026-01-05,blueprints,4") == "accepted"
  expect refusal(:timesheets, "Ana,2026-01-05,wiring,20\nAna,2026-01-05,blueprints,4.01")
    == "timesheets.csv, line 3: Ana has more than 24 hours on 2026-01-05"
}

test "a mistyped correction of 0 hours is named before the overlong day that it leaves" {
  expect read([
    (:timesheets, "Ana,2026-01-05,wiring,13"),
    (:corrections, "Ana,2026-01-05,blueprints,13,2026-03-01\nAna,2026-01-05,wirng,0,2026-03-01"),
  ]) fails Problem { place: Place { sheet: :corrections, line: 3 }, .. }
}

test "other records that can't be right are refused" {
  expect refusal(:apprentices, "ANA,2026-02-01") == "apprentices.csv, line 3: ANA is listed twice"
  expect refusal(:classes, "Ana,2026-01-04,3")
    == "classes.csv, line 2: 2026-01-04 is before Ana started"
  expect refusal(:classes, "Ana,2026-01-05,25")
    == "classes.csv, line 2: hours: has to be from 0 to 24"
  expect refusal(:classes, "Ana,2026-01-05,3\nAna,2026-01-05,3")
    == "classes.csv, line 3: line 2 has the same apprentice and date"
  expect refusal(:leave, "Ana,2026-02-02,2026-02-01")
    == "leave.csv, line 2: the leave ends before it begins"
  expect refusal(:pay, "Ana,2026-02-02,2026-02-01,9")
    == "pay.csv, line 2: the pay period ends before it begins"
  expect refusal(:pay, "Ana,2026-06-25,2026-07-01,9")
    == "pay.csv, line 2: 2026-07-01 is after today"
  expect refusal(:pay, "Ana,2026-02-01,2026-02-07,-9")
    == "pay.csv, line 2: amount: can't be negative"
  expect refusal(:pay, "Ana,2026-02-07,2026-02-13,9\nAna,2026-02-01,2026-02-07,9")
    == "pay.csv, line 2: 2026-02-07 is in another of Ana's pay periods"
  expect refusal(:back_pay, "Al,2026-02-01,9")
    == "back_pay.csv, line 2: Al isn't in apprentices.csv"
}

test "leave may begin before the apprentice's start, but not end before it" {
  expect refusal(:leave, "ana,2025-12-29,2026-01-04")
    == "leave.csv, line 2: the leave ends before Ana started"
  expect refusal(:leave, "Ana,2025-12-29," + each("2026-01-05", "2027-01-05", "")) == "accepted"
}

test "back pay with the apprentice, date and amount of an earlier row is refused" {
  (first, again) = each(("24.00", "24"), ("-5.5", "-5.50"), ("0", "-0"))
  expect refusal(:back_pay, "Ana,2026-03-20,{first}\nAna,2026-03-13,32.00\nANA,2026-03-20,{again}")
    == "back_pay.csv, line 4: line 2 has the same apprentice, date and amount, so keep just one, or enter their sum if both were paid"
}

test "back pay that differs in its apprentice, date or amount all counts" {
  other =
    each("Bo,2026-03-20,24", "Ana,2026-03-21,24", "Ana,2026-03-20,24.01", "Ana,2026-03-20,-24")
  roster = read([(:apprentices, "Bo,2026-01-05"), (:back_pay, "Ana,2026-03-20,24\n{other}")])
  expect roster.apprentices.values().sum(listed => listed.back_pay.size) == 2
}

test "an apprentice may start on the day of the first wage table, but not before it" {
  expect refusal(:apprentices, "Bo,2026-01-05") == "accepted"
  expect refusal(:apprentices, "Bo,2026-01-04")
    == "apprentices.csv, line 3: Bo starts before the first wage table, of 2026-01-05"
}

// Reads Ana's starting rate. The first step pays 20.00, then 21.00 from February 2, and 22.00 from
// September, which is after today.
fn starting_rate_of(start: Str, cell: Str) -> Rate? {
  var files = sheets_with([])
  files[:apprentices] = "apprentice, Starting_Rate ,start\nBo,,2026-01-05\nAna,{cell},{start}"
  files[:wage_table] = """
    effective,step,rate,work_hours,class_hours,months
    2026-01-05,1,20,0,0,0
    2026-02-02,1,21,0,0,0
    2026-09-01,1,22,0,0,0
    """

  roster = read_roster(files, read_program(files), day("2026-06-30"))
  ana = roster.find("Ana") else panic("Ana is listed")
  ana.starting_rate
}

test "a blank starting rate is none" {
  expect starting_rate_of("2026-01-05", each("", " ", `""`)) is none
}

test "a starting rate may equal the first step's rate on the start, but not be below it" {
  (start, scale, less) = each(
    ("2026-01-05", "20.00", "0.00"),
    ("2026-02-01", "20.00", "19.99"),
    ("2026-02-02", "21.00", "20.99"),
    ("2026-09-01", "22.00", "21.99"),
  )

  expect starting_rate_of(start, scale).map(rate => figure(rate)) == Text(scale)
  expect starting_rate_of(start, less) fails Problem {
    place: Place { sheet: :apprentices, line: 3 },
    ..,
  }
}

// Returns what's wrong with `cell` as a rate in the wage table.
fn fault_as_rate(cell: Str) -> Text? {
  _ = read_program(sheets_with([(:wage_table, "1,{cell},0,0,0")])) catch problem {
    return problem.message
  }

  none
}

fn fault_as_starting_rate(cell: Str) -> Text? {
  _ = starting_rate_of("2026-01-05", cell) catch problem { return "{problem}" }
  none
}

test "a starting rate is read just as a rate in the wage table is" {
  for cell in ["22", " 22.5 ", "+22.50", "1000000"] {
    expect fault_as_rate(cell) is none and fault_as_starting_rate(cell) is none
  }

  for cell in [
    "twenty",
    "n/a",
    "none",
    "null",
    "-",
    "22.125",
    `"22,5"`,
    "3e1",
    "$22",
    "#REF!",
    "-22",
    "1000000.01",
    "99999999999999999999",
  ] {
    fault = fault_as_rate(cell) else panic("that isn't a rate")
    expect fault_as_starting_rate(cell) == "apprentices.csv, line 3: starting_{fault}"
  }
}
