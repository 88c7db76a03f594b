import ./apprentice { Work }
import ./program { Category, Step, WageTable }
import ./units { Hours }

// Each step takes `hours` more than the one before.
fn wage_table(effective: Day?, rates: [Rate], hours: Int) -> WageTable {
  steps = List.filled_by(rates.size, at => {
    Step {
      name: "{at + 1}",
      rate: rates[at],
      work_hours: Hours(at * hours),
      class_hours: 0,
      months: 0,
    }
  })

  WageTable { effective, steps }
}

fn program_with(tables: [WageTable]) -> Program {
  Program {
    tables,
    categories: [Category { name: "wiring", cap: 20 }, Category { name: "cleanup", cap: 1 }],
  }
}

fn shifts_of(program: Program, apprentice: Apprentice) -> List<Shift> {
  today: Day = 9
  reached = program.table_on(apprentice.start).steps
    .map(step => raises.milestones(program.categories, step, apprentice, today).reached())
  shifts(program, apprentice, reached, today)
}

fn shifts_for(work: [Work]) -> List<Shift> {
  three_steps = program_with([wage_table(none, [20, 22, 25], 10)])
  shifts_of(three_steps, Apprentice { name: "Ana", start: 1, work })
}

test "all of the day of a raise is at the new rate" {
  work = [
    Work { day: 1, category: 0, hours: 8 },
    Work { day: 2, category: 0, hours: 1 },
    Work { day: 2, category: 1, hours: 1 },
  ]

  expect shifts_for(work).map(shift => shift.rate) == [20, 22, 22]
}

test "two raises can fall on one day" {
  expect shifts_for([Work { day: 1, category: 0, hours: 20 }])[0].rate == 25
}

test "hours beyond a cap are paid in full" {
  expect shifts_for([Work { day: 1, category: 1, hours: 12 }])
    == [Shift { day: 1, hours: 12, rate: 20 }]
}

// Returns the rates of four days in a row, of 4 hours each.
fn rates_from(start: Day, tables: [WageTable], starting_rate: Rate? = none) -> List<Rate> {
  work = List.filled_by(4, at => Work { day: start + at, category: 0, hours: 4 })
  ana = Apprentice { name: "Ana", start, starting_rate, work }
  shifts_of(program_with(tables), ana).map(shift => shift.rate)
}

test "a table's rates hold from its own day until the day before the next" {
  tables = [wage_table(1, [20], 0), wage_table(2, [21], 0), wage_table(4, [22], 0)]
  expect rates_from(1, tables) == [20, 21, 21, 22]
}

test "requirements follow the start, whether later ones are harder or easier" {
  first = wage_table(1, [20, 22], 12)
  expect rates_from(1, [first, wage_table(2, [21, 23], each(4, 20))]) == [20, 21, 23, 23]
  expect rates_from(2, [first, wage_table(2, [21, 23], 8)]) == [21, 23, 23, 23]
  expect rates_from(2, [first, wage_table(2, [21, 23], 16)]) == [21, 21, 21, 23]
}

test "a starting rate holds until the first raise, which comes on the usual day" {
  tables = [wage_table(none, [20, 22], 12)]
  expect rates_from(1, tables) == [20, 20, 22, 22]
  expect rates_from(1, tables, starting_rate: 21) == [21, 21, 22, 22]
}

test "a new table's first step takes over once it's above the starting rate" {
  tables = [wage_table(1, [20], 0), wage_table(2, [21], 0), wage_table(4, [22], 0)]
  expect rates_from(1, tables, starting_rate: 21.50) == [21.50, 21.50, 21.50, 22]
}

test "reaching a step that pays less than the starting rate is no pay cut" {
  tables = [wage_table(none, [20, 22, 25], 8)]
  expect rates_from(1, tables) == [20, 22, 22, 25]
  expect rates_from(1, tables, starting_rate: 23) == [23, 23, 23, 25]
  expect rates_from(1, tables, starting_rate: 26) == [26, 26, 26, 26]
}
