const heading = "step,rate,work_hours,class_hours,months\n"
const starting = "1,20,0,0,0\n"
const wiring = "category,cap\nwiring,100\n"

fn read(wage_table: Str, categories: Str = wiring) -> Program {
  read_program(Map.of_pairs([(:wage_table, wage_table), (:categories, categories)]))
}

fn refusal(wage_table: Str, categories: Str = wiring) -> Text {
  _ = read(wage_table, categories) catch problem { return "{problem}" }
  "accepted"
}

test "a wage table is read as a spreadsheet saves it" {
  saved = "\u{feff}Months, Step ,Rate,Work_Hours,Class_Hours,Note\r\n0,A,20,0,0,\r\n,,,,,\r\n6, B ,22.5,100,7.25,\"x, y\"\r\n"
  expect read(saved).tables[0].steps == [
    Step { name: "A", rate: 20, work_hours: 0, class_hours: 0, months: 0 },
    Step { name: "B", rate: 22.50, work_hours: 100, class_hours: 7.25, months: 6 },
  ]

  expect read(saved).categories == [Category { name: "wiring", cap: 100 }]
}

test "a file that can't be understood is refused, with its line" {
  expect refusal("") == "wage_table.csv, line 1: there's no column named step"
  expect refusal("1,20,0,5,6") == "wage_table.csv, line 1: there's no column named step"
  expect refusal(heading + "1,20,0,0\n")
    == "wage_table.csv, line 2: a row has a different number of cells than the header"
  expect refusal(heading + "\n1,20.005,0,0,0\n")
    == "wage_table.csv, line 3: rate: must be a number with at most 2 decimal places"
  expect refusal(heading + "1,-20,0,0,0\n")
    == "wage_table.csv, line 2: rate: has to be from 0 to 1,000,000"
  expect refusal(heading + "1,20,0,0,-1\n") == "wage_table.csv, line 2: months: can't be negative"
  expect refusal(heading + " ,20,0,0,0\n") == "wage_table.csv, line 2: step: can't be blank"
}

test "a wage table that makes no sense is refused" {
  expect refusal(heading) == "wage_table.csv, line 1: there are no steps"
  expect refusal(heading + each("1,20,1,0,0", "1,20,0,1,0", "1,20,0,0,1"))
    == "wage_table.csv, line 2: the first step is the starting wage, so its hours and months have to be 0"
  expect refusal(heading + starting + "1,22,9,9,9")
    == "wage_table.csv, line 3: step 1 is listed twice"
  expect refusal(heading + starting + "2,19,9,9,9")
    == "wage_table.csv, line 3: step 2 pays less than step 1"
  expect refusal(
    heading + starting + "2,22,9,9,9\n" + each("3,25,8,9,9", "3,25,9,8,9", "3,25,9,9,8")
  )
    == "wage_table.csv, line 4: step 3 requires less than step 2, but requirements are totals since the start"
  expect refusal(heading + starting + "2,22,100.01,9,9")
    == "wage_table.csv, line 3: nobody can reach step 2, since the caps add up to only 100.00 hours"
  expect refusal(heading + starting, wiring + "Wiring,5")
    == "categories.csv, line 3: Wiring is listed twice"
}
