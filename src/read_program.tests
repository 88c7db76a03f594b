import ./helpers { day }

const heading = "step,rate,work_hours,class_hours,months\n"
const starting = "1,20,0,0,0\n"
const wiring = "category,cap\nwiring,100\n"

fn read(wage_table: Str, categories: Str = wiring) -> Program {
  read_program(Map.of_pairs([(:wage_table, wage_table), (:categories, categories)]))
}

fn refusal(wage_table: Str, categories: Str = wiring) -> Text {
  _ = read(wage_table, categories) catch problem { return "{problem}" }
  "accepted"
}

test "a wage table is read as a spreadsheet saves it" {
  saved = "\u{feff}Months, Step ,Rate,Work_Hours,Class_Hours,Note\r\n0,A,20,0,0,\r\n,,,,,\r\n6, B ,22.5,100,7.25,\"x, y\"\r\n"
  expect read(saved).tables[0].steps == [
    Step { name: "A", rate: 20, work_hours: 0, class_hours: 0, months: 0 },
    Step { name: "B", rate: 22.50, work_hours: 100, class_hours: 7.25, months: 6 },
  ]

  expect read(saved).categories == [Category { name: "wiring", cap: 100 }]
}

test "a file that can't be understood is refused, with its line" {
  expect refusal("") == "wage_table.csv, line 1: there's no column named step"
  expect refusal("1,20,0,5,6") == "wage_table.csv, line 1: there's no column named step"
  expect refusal(heading + "1,20,0,0\n")
    == "wage_table.csv, line 2: a row has a different number of cells than the header"
  expect refusal(heading + "\n1,20.005,0,0,0\n")
    == "wage_table.csv, line 3: rate: must be a number with at most 2 decimal places"
  expect refusal(heading + "1,-20,0,0,0\n")
    == "wage_table.csv, line 2: rate: has to be from 0 to 1,000,000"
  expect refusal(heading + "1,20,0,0,-1\n") == "wage_table.csv, line 2: months: can't be negative"
  expect refusal(heading + " ,20,0,0,0\n") == "wage_table.csv, line 2: step: can't be blank"
}

test "a wage table that makes no sense is refused" {
  expect refusal(heading) == "wage_table.csv, line 1: there are no steps"
  expect refusal(heading + each("1,20,1,0,0", "1,20,0,1,0", "1,20,0,0,1"))
    == "wage_table.csv, line 2: the first step is the starting wage, so its hours and months have to be 0"
  expect refusal(heading + starting + "1,22,9,9,9")
    == "wage_table.csv, line 3: step 1 is listed twice"
  expect refusal(heading + starting + "2,19,9,9,9")
    == "wage_table.csv, line 3: step 2 pays less than step 1"
  expect refusal(
    heading + starting + "2,22,9,9,9\n" + each("3,25,8,9,9", "3,25,9,8,9", "3,25,9,9,8")
  )
    == "wage_table.csv, line 4: step 3 requires less than step 2, but requirements are totals since the start"
  expect refusal(heading + starting + "2,22,100.01,9,9")
    == "wage_table.csv, line 3: nobody can reach step 2, since the caps add up to only 100.00 hours"
  expect refusal(heading + starting, wiring + "Wiring,5")
    == "categories.csv, line 3: Wiring is listed twice"
}

const first_table = "effective,{heading}2025-06-01,a,20,0,0,0\n2025-06-01,b,22,50,9,6\n"

// Returns the complaint about a second table, whose rows begin on line 4.
fn second_refusal(rows: [Str]) -> Text {
  refusal(first_table + rows.map(row => "2026-06-01,{row}\n").join(""))
}

test "rows with the same date are one table" {
  saved = "step,rate,work_hours,class_hours,months, EFFECTIVE\n1,20,0,0,0,2025-06-01\n,,,,,\n1,21,0,0,0, 9999-12-31\n"
  step = Step { name: "1", rate: 20, work_hours: 0, class_hours: 0, months: 0 }
  expect read(saved).tables == [
    WageTable { effective: day("2025-06-01"), steps: [step] },
    WageTable { effective: day("9999-12-31"), steps: [Step { ..step, rate: 21 }] },
  ]

  expect read(heading + starting).tables == [WageTable { effective: none, steps: [step] }]
  expect refusal("effective,{heading}") == "wage_table.csv, line 1: there are no steps"
}

test "an effective date that's blank, unreadable or out of order is refused" {
  cell = each("", " ", "2026-02-30", "2026-6-1", "06/01/2026", "46174")
  expect refusal("effective,{heading}{cell},{starting}")
    .starts_with("wage_table.csv, line 2: effective: ")
  expect refusal("{first_table}{cell},a,20,0,0,0")
    .starts_with("wage_table.csv, line 4: effective: ")
  expect refusal("{first_table}2026-06-01,a,21,0,0,0\n2026-05-31,b,23,50,9,6")
    == "wage_table.csv, line 5: effective: 2026-05-31 is earlier than the row above"
}

test "an effective column that's blank throughout isn't taken for a missing one" {
  expect refusal("effective,{heading},1,20.00,0,0,0\n,2,22.00,40,6,1\n,3,25.00,80,12,4\n")
    == "wage_table.csv, line 2: effective: must be a date, such as 2026-01-02"
}

test "an unreadable step is named first, then an unreadable date, and then one out of order" {
  (bad_step, bad_date) = ("2026-06-01,b,23,50,9,-1\n", "{each("", "soon")},a,21,0,0,0\n")
  expect refusal(first_table + bad_date + bad_step)
    == "wage_table.csv, line 5: months: can't be negative"
  expect refusal("effective,effective_,{heading}2026-06-01,{bad_step}")
    == "wage_table.csv, line 2: months: can't be negative"
  expect refusal("{first_table}2024-06-01,a,21,0,0,0\n{bad_date}later,b,23,50,9,6")
    == "wage_table.csv, line 5: effective: must be a date, such as 2026-01-02"
}

test "a later table lists just the first table's steps, in the same order" {
  expect second_refusal(["A,21,0,0,0", "B,23,50,9,6"]) == "accepted"
  expect second_refusal(["b,23,50,9,6", "a,21,0,0,0"])
    == "wage_table.csv, line 4: step b is where the first table has step a"
  expect second_refusal(["a,21,0,0,0", "c,23,50,9,6"])
    == "wage_table.csv, line 5: step c is where the first table has step b"
  expect second_refusal(["a,21,0,0,0", "b,23,50,9,6", "c,25,60,9,6"])
    == "wage_table.csv, line 6: step c is past the end of the first table's steps"

  later = each("", "2027-06-01,a,22,0,0,0\n2027-06-01,b,24,50,9,6")
  expect refusal("{first_table}2026-06-01,a,21,0,0,0\n{later}")
    == "wage_table.csv, line 4: this table ends without step b, which the first table has"
}

test "no step pays less than in the table before, though it may require more or less" {
  expect second_refusal(["a,20,0,0,0", each("b,22,1,1,1", "b,22,99,99,99")]) == "accepted"
  expect second_refusal(["a,21,0,0,0", "b,21.99,50,9,6"])
    == "wage_table.csv, line 5: step b pays less than it did in the table before"
  expect refusal(
    "effective,{heading}2024-06-01,a,20,0,0,0\n2025-06-01,a,22,0,0,0\n2026-06-01,a,21,0,0,0"
  ) == "wage_table.csv, line 4: step a pays less than it did in the table before"
}

test "a later table obeys the rules for one table" {
  expect second_refusal(["a,21,0,0,1", "b,23,50,9,6"])
    == "wage_table.csv, line 4: the first step is the starting wage, so its hours and months have to be 0"
  expect second_refusal(["a,24,0,0,0", "b,23,50,9,6"])
    == "wage_table.csv, line 5: step b pays less than step a"
  expect second_refusal(["a,21,0,0,0", "b,23,100.01,9,6"])
    == "wage_table.csv, line 5: nobody can reach step b, since the caps add up to only 100.00 hours"
}
