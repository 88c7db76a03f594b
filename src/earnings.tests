import ./apprentice { Work }
import ./program { Category, Step }

const three_steps = Program {
  steps: [
    Step { name: "1", rate: 20, work_hours: 0, class_hours: 0, months: 0 },
    Step { name: "2", rate: 22, work_hours: 10, class_hours: 0, months: 0 },
    Step { name: "3", rate: 25, work_hours: 20, class_hours: 0, months: 0 },
  ],
  categories: [Category { name: "wiring", cap: 20 }, Category { name: "cleanup", cap: 1 }],
}

fn shifts_for(work: [Work]) -> List<Shift> {
  shifts(three_steps, Apprentice { name: "Ana", start: 1, work }, 9)
}

test "all of the day of a raise is at the new rate" {
  work = [
    Work { day: 1, category: 0, hours: 8 },
    Work { day: 2, category: 0, hours: 1 },
    Work { day: 2, category: 1, hours: 1 },
  ]

  expect shifts_for(work).map(shift => shift.rate) == [20, 22, 22]
}

test "two raises can fall on one day" {
  expect shifts_for([Work { day: 1, category: 0, hours: 20 }])[0].rate == 25
}

test "hours beyond a cap are paid in full" {
  expect shifts_for([Work { day: 1, category: 1, hours: 12 }])
    == [Shift { day: 1, hours: 12, rate: 20 }]
}
