// Compares the whole report on one apprentice with the day-by-day model.
import ./drawn { draw }
import ./model { Person, Totals, Walk, World, date, last_day, two_places }

fn first_date(walk: Walk, otherwise: Str, is_met: fn(Totals) -> Bool) -> Text {
  walk.totals.first_where(is_met).map(totals => "{date(totals.day)}") else otherwise
}

fn model_steps(world: World, person: Person, walk: Walk) -> List<Text> {
  now = walk.totals.last() else Totals { day: last_day, counted: 0, attended: 0, served: 0 }
  var lines: List<Text> = ["Step Rate From Work hours met Class hours met Months met"]
  for at, rung in world.scale_on(person.start).rungs {
    needed = model.model_days_needed(person.start, rung.months)
    days_left = if needed - now.served == 1 { "1 day" } else { "{needed - now.served} days" }
    cells = [
      walk.reached.get(at).map(day => "{date(day)}") else "not yet",
      first_date(
        walk,
        "{two_places(rung.work - now.counted)} to go",
        by => by.counted >= rung.work,
      ),
      first_date(
        walk,
        "{two_places(rung.class - now.attended)} to go",
        by => by.attended >= rung.class,
      ),
      first_date(walk, "{days_left} to go", by => by.served >= needed),
    ]

    rate = world.rate_on(walk.reached.get(at) else max(last_day, person.start), person, at)
    lines.push("{at + 1} {two_places(rate)} {cells.join(" ")}")
  }

  lines
}

// The categories are in the order of their file, which is shuffled.
fn model_categories(world: World, person: Person, names: [Text]) -> List<Text> {
  var lines: List<Text> = ["Category Worked Cap Counted"]
  for name in names {
    at = name.trim_prefix("c").to_int() else panic("a category is named by its number")
    (worked, cap) = (person.work.sum(day => day[at]), world.caps[at])
    lines.push("{name} {two_places(worked)} {two_places(cap)} {two_places(min(worked, cap))}")
  }

  lines
}

// Leave that begins on the same day stays in the order of its file.
fn model_leave(person: Person, rows: [Text]) -> List<Text> {
  if person.leave.is_empty() { return [] }

  in_file_order = person.leave.sorted_by(
    period => rows.find(model.leave_row(person, period)) else panic("it has a row")
  )
  [Text("Leave from To")] + in_file_order.sorted_by(period => period.0).map(((from, to)) => {
    "{date(from)} {to.map(day => "{date(day)}") else "no end yet"}"
  })
}

fn hours_from(person: Person, from: Int, to: Int) -> Int {
  person.work[max(from, 0)..to + 1].sum(day => day.sum())
}

fn model_title(world: World, person: Person) -> List<Text> {
  first_line = "{person.name} started {date(person.start)} as of {date(last_day)}"
  if not world.is_dated { return [first_line] }
  [first_line, "Requirements from the wage table of {date(world.scale_on(person.start).from)}"]
}

fn model_rates(world: World, person: Person, walk: Walk) -> List<Text> {
  if not world.is_dated or person.start > last_day { return [] }

  days = walk.totals.map(totals => {
    step = walk.reached.count(day => day <= totals.day)
    (totals.day, "{step} {two_places(world.rate_on(totals.day, person, step - 1))}")
  })

  [Text("Rate from To Step Rate Hours")] + days.chunks_by(day => day.1).map(run => {
    (from, to) = (run[0].0, run[run.size - 1].0)
    "{date(from)} {date(to)} {run[0].1} {two_places(hours_from(person, from, to))}"
  })
}

fn period_line(person: Person, walk: Walk, from: Int, to: Int, paid: Int?) -> Text {
  earned = (walk.wages[max(from, 0)..to + 1].sum() + 50) / 100
  cells = [
    two_places(hours_from(person, from, to)),
    two_places(earned),
    paid.map(cents => two_places(cents)) else "no paycheck",
    two_places(earned - (paid else 0)),
  ]

  "{date(from)} {date(to)} {cells.join(" ")}"
}

fn model_periods(person: Person, walk: Walk) -> List<Text> {
  if person.paychecks.is_empty() { return [] }

  var lines: List<Text> = ["Pay from To Hours Earned Paid Difference"], unpaid_from = person.start
  for (from, to, amount) in person.paychecks {
    if unpaid_from < from and hours_from(person, unpaid_from, from - 1) > 0 {
      lines.push(period_line(person, walk, unpaid_from, from - 1, none))
    }

    lines.push(period_line(person, walk, from, to, amount))
    unpaid_from = to + 1
  }

  lines
}

fn model_back_pay(person: Person) -> List<Text> {
  if person.back_pay.is_empty() { return [] }

  var lines: List<Text> = ["Back pay on Amount"]
  for at, amount in person.back_pay { lines.push("{model.back_pay_date(at)} {two_places(amount)}") }
  lines
}

fn model_balance(person: Person, walk: Walk) -> List<Text> {
  amounts = model.model_amounts(person, walk.wages)
  var lines = List<Text>()
  for at, label in ["Earned", "Wages paid", "Back pay issued", "Back pay owed"] {
    lines.push("{label} {two_places(amounts[at])}")
  }

  if amounts[4] > 0 { lines.push("Overpaid {two_places(amounts[4])}") }

  since = person.paychecks.last().map(paycheck => paycheck.1 + 1) else person.start
  hours = if since <= last_day { hours_from(person, since, last_day) } else { 0 }
  if hours > 0 {
    lines.push(
      "Awaiting payroll {two_places(amounts[5])} for {two_places(hours)} hours since {date(since)}"
    )
  }

  lines
}

test "corrected records give each the statement that the model gives for the true ones" (
  seed: u64,
) {
  drawn = draw(seed, is_dated: each(false, true))
  world = drawn.world
  category_names = drawn.rows_of(:categories).map(row => Text(row.cut(',').0))
  for person in world.people {
    walk = model.model_walk(world, person)
    sections: List<List<Text>> = [
      model_title(world, person),
      model_steps(world, person, walk),
      model_categories(world, person, category_names),
      model_leave(person, drawn.rows_of(:leave)),
      model_rates(world, person, walk),
      model_periods(person, walk),
      model_back_pay(person),
      model_balance(person, walk),
    ]

    report = statement(drawn.program, drawn.records_of(person), drawn.today)
    expected = sections.filter(lines => not lines.is_empty()).map(lines => lines.join("\n"))
    expect model.plain_lines(report).join("\n") == expected.join("\n\n")
  }
}
