// Draws records, and works out what they lead to by walking through the calendar a day at a time.
// It calls none of the program's rules. The model is given the true timesheets. The program is
// given faulty ones with their corrections, and gets every file's rows in a random order.
import random { Rng }
import time { Date }
import ./helpers { sheets_with }
import ./sheets { Sheet, Sheets }
import ./units { Usd }

// Days count from December 1, 2027, so a run takes in a new year and a leap day. Hours are in
// hundredths and money is in cents.
const month_lengths = [31, 31, 29, 31, 30, 31, 30, 31, 31, 30, 31, 30, 31, 31, 28]
pub const last_day = 200
const category_count = 3

pub data Rung { rate: Int, work: Int, class: Int, months: Int }
pub data Scale { from: Int, rungs: List<Rung> }

// Unless it `is_dated`, a world has one scale, whose date isn't written down.
pub data World { is_dated: Bool, scales: List<Scale>, caps: List<Int>, people: List<Person> }

// `work` and `classes` have an item for each day. A paycheck is its first day, last day and amount.
pub data Person {
  name: Text,
  start: Int,
  starting_rate: Int? = none,
  work: List<List<Int>>,
  classes: List<Int>,
  leave: List<(Int, Int?)>,
  paychecks: List<(Int, Int, Int)>,
  back_pay: List<Int>,
}

pub fn date(day: Int) -> Date {
  Date.of(2027, 12, 1)?.plus_days(day) else panic("that's a date")
}

pub fn two_places(hundredths: Int) -> Text { Usd.units(hundredths).text() }

// Hours are often whole, so that a total often lands exactly on a requirement or a cap.
fn some_hours(edit rng: Rng, one_in: Int) -> Int {
  if rng.below(one_in) > 0 {
    0
  } else if rng.below(8) == 0 {
    rng.below(801)
  } else {
    rng.below(9) * 100
  }
}

pub fn random_world(edit rng: Rng, is_dated: Bool) -> World {
  caps = List.filled_by(category_count, _ => rng.below(120) * 100)
  var people = [random_person(edit rng, "Ana"), random_person(edit rng, "Bo")]
  var scales: List<Scale> = [
    Scale {
      from: min(people[0].start, people[1].start) - rng.below(3) * 20,
      rungs: random_rungs(edit rng, List.filled(1 + rng.below(5), 1500), caps),
    },
  ]

  // New scales come seldom or every few days, and often on a start, today or tomorrow.
  one_in = [3, 30, 150][rng.below(3)]
  for from in scales[0].from + 1..last_day + 5 {
    is_notable = from - last_day is 0 | 1 or people.any(person => person.start == from)
    if not is_dated or rng.below(if is_notable { 3 } else { one_in }) > 0 { continue }
    rates = scales[scales.size - 1].rungs.map(rung => rung.rate)
    scales.push(Scale { from, rungs: random_rungs(edit rng, rates, caps) })
  }

  for edit person in people {
    if rng.below(2) == 0 {
      person.starting_rate = random_starting_rate(edit rng, scales, person.start)
    }
  }

  World { is_dated, scales, caps, people }
}

// It's at or near some rung's rate, most often a first rung's, and never below scale on `start`.
fn random_starting_rate(edit rng: Rng, scales: [Scale], start: Int) -> Int {
  at_start = scales.last_where(scale => scale.from <= start)
    else panic("nobody starts before the first scale")
  rungs = scales[rng.below(scales.size)].rungs
  near = rungs[if rng.below(2) == 0 { 0 } else { rng.below(rungs.size) }].rate
  max(near + [0, 0, -1, 1, 150][rng.below(5)], at_start.rungs[0].rate)
}

// A rung may pay no more than its `least` rate, or than the rung below.
fn random_rungs(edit rng: Rng, least: [Int], caps: [Int]) -> List<Rung> {
  rises = least.map(_ => if rng.below(3) == 0 { 0 } else { rng.below(300) })
  var rungs: List<Rung> = [Rung { rate: least[0] + rises[0], work: 0, class: 0, months: 0 }]
  for at in 1..least.size {
    below = rungs[at - 1]
    rungs.push(Rung {
      rate: max(below.rate, least[at]) + rises[at],
      work: min(below.work + rng.below(70) * 100, caps.sum()),
      class: below.class + rng.below(20) * 100,
      months: below.months + rng.below(3),
    })
  }

  rungs
}

pub fn World.scale_on(self, day: Int) -> Scale {
  @scales.filter(scale => scale.from <= day).max_by(scale => scale.from)
    else panic("nobody starts before the first scale")
}

// The first rung pays the better of its own rate and the starting rate. Each later one pays its
// own, unless that would be a cut from the rung below.
pub fn World.rate_on(self, day: Int, person: Person, rung: Int) -> Int {
  listed = @scale_on(day).rungs[rung].rate
  max(listed, if rung == 0 { person.starting_rate else 0 } else { @rate_on(day, person, rung - 1) })
}

// If nobody has one, there's no such column.
fn World.has_starting_rates(self) -> Bool {
  @people.any(person => person.starting_rate is not none)
}

fn random_person(edit rng: Rng, name: Str) -> Person {
  start = match rng.below(9) {
    0..=3 => [29, 30, 60, 61, 90][rng.below(5)]  // at or near the end of a month
    4..=7 => rng.below(90)
    else => last_day - 2 + rng.below(5)  // only just, or not yet
  }

  work = List.filled_by(last_day + 1, day => {
    List.filled_by(category_count, _ => if day < start { 0 } else { some_hours(edit rng, 5) })
  })

  classes =
    List.filled_by(last_day + 1, day => if day < start { 0 } else { some_hours(edit rng, 7) })
  var leave = List<(Int, Int?)>()
  for _ in 0..rng.below(4) {
    // Leave may begin before the start, but can't end before it.
    from = rng.below(last_day)
    leave.push((from, if rng.below(10) == 0 { none } else { max(from + rng.below(30), start) }))
  }

  // Payroll may skip a period or a few days, and may have stopped long ago.
  length = [14, 14, 7, 1][rng.below(4)]
  paid_through = if rng.below(4) == 0 { rng.below(last_day) } else { last_day }
  var paychecks = List<(Int, Int, Int)>(), from = start - rng.below(min(length, 7))
  while from + length - 1 <= paid_through {
    if rng.below(6) > 0 {
      paychecks.push((from, from + length - 1, rng.below(9300 * length)))
    }

    from += length + if rng.below(6) == 0 { rng.below(3) } else { 0 }
  }

  back_pay = List.filled_by(rng.below(3), _ => rng.below(60_000) - 10_000)
  Person { name, start, work, classes, leave, paychecks, back_pay }
}

pub fn rows_for(world: World, edit rng: Rng) -> List<(Sheet, Text)> {
  var fixed = List<(Sheet, Text)>(), records = List<(Sheet, Text)>()
  for scale in world.scales {
    effective = if world.is_dated { ",{date(scale.from)}" } else { "" }
    for at, rung in scale.rungs {
      figures = [rung.rate, rung.work, rung.class].map(n => two_places(n)).join(",")
      fixed.push((:wage_table, "{at + 1},{figures},{rung.months}{effective}"))
    }
  }

  for at, cap in world.caps { records.push((:categories, "c{at},{two_places(cap)}")) }
  for person in world.people {
    cell = person.starting_rate.map(cents => two_places(cents)) else ""
    starting_rate = if world.has_starting_rates() { ",{cell}" } else { "" }
    fixed.push((:apprentices, "{person.name},{date(person.start)}{starting_rate}"))
    records.append(timesheet_rows(person, edit rng))
    records.append(other_rows(person))
  }

  rng.shuffle(edit records)
  fixed + records
}

pub fn files_for(world: World, rows: [(Sheet, Text)]) -> Sheets {
  var files = sheets_with(rows)
  if world.is_dated {
    files[:wage_table] = files[:wage_table].replace("months", "months,effective")
  }

  if world.has_starting_rates() {
    files[:apprentices] = files[:apprentices].replace("start", "start,starting_rate")
  }

  files
}

// Some entries begin wrong or missing, and some of those have a wrong correction too.
fn timesheet_rows(person: Person, edit rng: Rng) -> List<(Sheet, Text)> {
  var rows = List<(Sheet, Text)>()
  for day, categories in person.work {
    for at, hours in categories {
      slot = "{person.name},{date(day)},c{at}"
      if rng.below(20) > 0 {
        if hours > 0 { rows.push((:timesheets, "{slot},{two_places(hours)}")) }
        continue
      }

      for _ in 0..rng.below(3) { rows.push((:timesheets, "{slot},{rng.below(40)}")) }
      made = min(day + 2, last_day)
      if made > day and rng.below(2) == 0 {
        rows.push((:corrections, "{slot},{rng.below(40)},{date(made - 1)}"))
      }

      rows.push((:corrections, "{slot},{two_places(hours)},{date(made)}"))
    }
  }

  rows
}

pub fn leave_row(person: Person, period: (Int, Int?)) -> Text {
  "{person.name},{date(period.0)},{period.1.map(day => "{date(day)}") else ""}"
}

// The second payment is dated after today.
pub fn back_pay_date(at: Int) -> Date { date(150 + at * 99) }

fn other_rows(person: Person) -> List<(Sheet, Text)> {
  name = person.name
  var rows = List<(Sheet, Text)>()
  for day, hours in person.classes {
    if hours > 0 {
      rows.push((:classes, "{name},{date(day)},{two_places(hours)}"))
    }
  }

  for period in person.leave { rows.push((:leave, leave_row(person, period))) }
  for (from, to, amount) in person.paychecks {
    rows.push((:pay, "{name},{date(from)},{date(to)},{two_places(amount)}"))
  }

  for at, amount in person.back_pay {
    rows.push((:back_pay, "{name},{back_pay_date(at)},{two_places(amount)}"))
  }

  rows
}

// The days from `start` to the same date `months` later, or to the end of a month that's too short.
pub fn model_days_needed(start: Int, months: Int) -> Int {
  var month = 0
  while month_lengths[..month + 1].sum() <= start { month += 1 }
  into_month = min(start - month_lengths[..month].sum(), month_lengths[month + months] - 1)
  month_lengths[..month + months].sum() + into_month - start
}

// The hours that had counted and been attended by the end of a day, and the days served before it.
pub data Totals { day: Int, counted: Int, attended: Int, served: Int }

// The day on which each step was reached, each day's wages in hundredths of a cent, and the totals
// on each day since the start.
pub data Walk { reached: List<Int>, wages: List<Int>, totals: List<Totals> }

pub fn model_walk(world: World, person: Person) -> Walk {
  var reached = List<Int>(), wages = List.filled(last_day + 1, 0), totals = List<Totals>()
  var room = copy world.caps, counted = 0, attended = 0, served = 0
  required = world.scale_on(person.start).rungs
  for day in person.start..=last_day {
    for at, hours in person.work[day] {
      counts = min(hours, room[at])
      counted += counts
      room[at] -= counts
    }

    attended += person.classes[day]
    totals.push(Totals { day, counted, attended, served })
    while required.get(reached.size) is some(next)
        and counted >= next.work
        and attended >= next.class
        and served >= model_days_needed(person.start, next.months) {
      reached.push(day)
    }

    wages[day] = person.work[day].sum() * world.rate_on(day, person, reached.size - 1)
    if not person.leave.any(((from, to)) => from <= day <= (to else last_day)) { served += 1 }
  }

  Walk { reached, wages, totals }
}

// Returns the amounts of the back pay table. Wages are rounded wherever a paycheck begins or ends.
pub fn model_amounts(person: Person, wages: [Int]) -> List<Int> {
  var earned = 0, unrounded = 0
  for day, amount in wages {
    unrounded += amount
    if person.paychecks.any(((from, to, _)) => day == from - 1 or day == to) {
      earned += (unrounded + 50) / 100
      unrounded = 0
    }
  }

  paid = person.paychecks.sum(paycheck => paycheck.2)
  short = earned - paid - person.back_pay.sum()
  [earned, paid, person.back_pay.sum(), max(short, 0), max(-short, 0), (unrounded + 50) / 100]
}

// Returns a report's lines without their padding, or the commas in their numbers.
pub fn plain_lines(report: Str) -> List<Text> {
  report.replace(",", "").lines().map(line => line.words().list().join(" "))
}
