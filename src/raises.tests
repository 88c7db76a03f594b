import ./apprentice { Class, Leave, Work }
import ./helpers { day }

const categories: List<Category> = [
  Category { name: "wiring", cap: 10 },
  Category { name: "blueprints", cap: 10 },
]

const second = Step { name: "2", rate: 22, work_hours: 12, class_hours: 3, months: 1 }

// Meets the hours for the second step well before its month is up.
fn ana() -> Apprentice {
  Apprentice {
    name: "Ana",
    start: day("2026-01-15"),
    work: [
      Work { day: day("2026-01-15"), category: 0, hours: 8 },
      Work { day: day("2026-01-16"), category: 1, hours: 4 },
    ],
    classes: [Class { day: day("2026-01-20"), hours: 3 }],
  }
}

fn reached(apprentice: Apprentice, today: Str = "2026-12-31") -> Day? {
  milestones(categories, second, apprentice, day(today)).reached()
}

test "a raise waits for whichever requirement is met last" {
  expect reached(ana()) == day("2026-02-15")

  var late_class = ana()
  late_class.classes[0].day = day("2026-03-01")
  expect reached(late_class) == day("2026-03-01")

  var late_work = ana()
  late_work.work[1].day = day("2026-04-01")
  expect reached(late_work) == day("2026-04-01")
}

test "a raise is reported from the day that it falls" {
  expect reached(ana(), today: "2026-02-15") == day("2026-02-15")
  expect reached(ana(), today: "2026-02-14") is none
  expect reached(ana(), today: "2025-12-31") is none
}

test "hours beyond a cap bring no raise" {
  var all_wiring = ana()
  all_wiring.work[1].category = 0
  expect reached(all_wiring) is none
}

fn reached_with_leave(from: Str, to: Str?) -> Day? {
  reached(Apprentice {
    ..ana(),
    leave: [Leave { from: day(from), to: to.map(text => day(text)), line: 2 }],
  })
}

test "leave puts a raise off by a day for each day" {
  expect reached_with_leave("2026-02-01", "2026-02-10") == day("2026-02-25")
  expect reached_with_leave("2026-02-14", "2026-03-31") == day("2026-04-02")
  expect reached_with_leave("2026-02-14", none) is none

  // The month was complete when this leave began.
  expect reached_with_leave("2026-02-15", none) == day("2026-02-15")
}
