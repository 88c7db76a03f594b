const categories: List<Category> = [
  Category { name: "wiring", cap: 10 },
  Category { name: "blueprints", cap: 5 },
]

test "each category counts up to its own cap" {
  work = [
    Work { day: 3, category: 1, hours: 2.25 },
    Work { day: 1, category: 0, hours: 8 },
    Work { day: 2, category: 0, hours: 8 },
    Work { day: 4, category: 1, hours: 8 },
  ]

  expect counted_hours(categories, work, 0) == 0
  expect counted_hours(categories, work, 1) == 8
  expect counted_hours(categories, work, 2) == 10
  expect counted_hours(categories, work, 3) == 12.25
  expect counted_hours(categories, work, 4) == 15
  expect hours_in_category(work, 0, 4) == 16
}

test "a class counts from the day that it's attended" {
  classes = [Class { day: 9, hours: 3 }, Class { day: 2, hours: 1.5 }]
  expect class_hours(classes, 8) == 1.5
  expect class_hours(classes, 9) == 4.5
}

fn served_with(leave: [Leave]) -> Int {
  days_served(Apprentice { name: "Ana", start: 100, leave }, 130)
}

test "each day of leave is taken off once" {
  expect served_with([]) == 30
  expect served_with([Leave { from: 110, to: 110, line: 2 }]) == 29
  expect served_with([Leave { from: 112, to: 119, line: 2 }, Leave { from: 110, to: 114, line: 3 }])
    == 20
  expect served_with([Leave { from: 90, to: 101, line: 2 }, Leave { from: 130, to: 140, line: 3 }])
    == 28
  expect served_with([Leave { from: 105, to: none, line: 2 }]) == 5
}
