// The report on one apprentice, which shows how each date and amount came about.
import printf
import unicode { format_table }
import ./apprentice { Apprentice }
import ./months { days_in_months }
import ./pay { Balance, Ledger }
import ./program { Category, Program }
import ./progress
import ./runs { Run }
import ./standing { Standing }
import ./units { Day, date_text, figure }

pub fn statement(program: Program, apprentice: Apprentice, today: Day) -> Text {
  assessed = standing.assess(program, apprentice, today)
  sections = [
    title(program, apprentice, today),
    steps_table(assessed, program.categories, apprentice, today),
    categories_table(program.categories, apprentice, today),
    leave_table(apprentice),
    runs_table(assessed.runs, program),
    periods_table(assessed.ledger),
    back_pay_table(apprentice),
    balance_table(assessed.balance, assessed.ledger),
  ]

  sections.filter(section => not section.is_empty()).join("\n")
}

fn title(program: Program, apprentice: Apprentice, today: Day) -> Text {
  name = printf.replace_control_chars(apprentice.name)
  first_line = "{name}, started {date_text(apprentice.start)}, as of {date_text(today)}\n"
  effective = program.table_on(apprentice.start).effective else return first_line
  "{first_line}Requirements from the wage table of {date_text(effective)}\n"
}

// Each requirement shows the day that it was met, or how much of it is left.
fn steps_table(
  assessed: Standing,
  categories: [Category],
  apprentice: Apprentice,
  today: Day,
) -> Text {
  worked = progress.counted_hours(categories, apprentice.work, today)
  attended = progress.class_hours(apprentice.classes, today)
  served = progress.days_served(apprentice, today)

  var rows: List<List<Text>> = [
    ["Step", "Rate", "From", "Work hours met", "Class hours met", "Months met"],
  ]
  for (step, milestones) in assessed.steps {
    days_left = days_in_months(apprentice.start, step.months).map(needed => needed - served)
    rows.push([
      step.name,
      figure(step.rate),
      date_or(milestones.reached(), "not yet"),
      date_or(milestones.work_hours, "{figure(step.work_hours - worked)} to go"),
      date_or(milestones.class_hours, "{figure(step.class_hours - attended)} to go"),
      date_or(
        milestones.months,
        days_left.map(days => "{days.with_noun("day", "days")} to go") else "never",
      ),
    ])
  }

  format_table(rows, [:left, :right])
}

fn date_or(day: Day?, otherwise: Str) -> Text { day.map(known => date_text(known)) else otherwise }

fn categories_table(categories: [Category], apprentice: Apprentice, today: Day) -> Text {
  var rows: List<List<Text>> = [["Category", "Worked", "Cap", "Counted"]]
  for at, category in categories {
    worked = progress.hours_in_category(apprentice.work, at, today)
    rows.push([
      category.name,
      figure(worked),
      figure(category.cap),
      figure(min(worked, category.cap)),
    ])
  }

  format_table(rows, [:left, :right, :right, :right])
}

fn leave_table(apprentice: Apprentice) -> Text {
  if apprentice.leave.is_empty() { return "" }

  var rows: List<List<Text>> = [["Leave from", "To"]]
  for leave in apprentice.leave.sorted_by(period => period.from) {
    rows.push([date_text(leave.from), date_or(leave.to, "no end yet")])
  }

  format_table(rows, [])
}

fn runs_table(runs: [Run], program: Program) -> Text {
  if runs.is_empty() or not program.is_dated() { return "" }

  var rows: List<List<Text>> = [["Rate from", "To", "Step", "Rate", "Hours"]]
  for run in runs {
    rows.push([
      date_text(run.from),
      date_text(run.to),
      program.step_name(run.step),
      figure(run.rate),
      figure(run.hours),
    ])
  }

  format_table(rows, [:left, :left, :left, :right, :right])
}

// Days between paychecks are listed only if there was work in them.
fn periods_table(ledger: Ledger) -> Text {
  if ledger.periods.is_empty() { return "" }

  var rows: List<List<Text>> = [["Pay from", "To", "Hours", "Earned", "Paid", "Difference"]]
  for period in ledger.periods {
    if period.paid is none and period.hours == 0 { continue }
    rows.push([
      date_text(period.from),
      date_text(period.to),
      figure(period.hours),
      figure(period.earned),
      period.paid.map(paid => figure(paid)) else "no paycheck",
      figure(period.earned - (period.paid else 0)),
    ])
  }

  format_table(rows, [:left, :left, :right, :right, :right, :right])
}

fn back_pay_table(apprentice: Apprentice) -> Text {
  if apprentice.back_pay.is_empty() { return "" }

  var rows: List<List<Text>> = [["Back pay on", "Amount"]]
  for payment in apprentice.back_pay.sorted_by(issued => issued.day) {
    rows.push([date_text(payment.day), figure(payment.amount)])
  }

  format_table(rows, [:left, :right])
}

fn balance_table(balance: Balance, ledger: Ledger) -> Text {
  var rows: List<List<Text>> = [
    ["Earned", figure(balance.earned)],
    ["Wages paid", figure(balance.wages_paid)],
    ["Back pay issued", figure(balance.back_pay_issued)],
    ["Back pay owed", figure(balance.owed)],
  ]

  if balance.overpaid > 0 { rows.push(["Overpaid", figure(balance.overpaid)]) }
  if ledger.awaiting is some(period) and period.hours > 0 {
    rows.push([
      "Awaiting payroll",
      figure(period.earned),
      "for {figure(period.hours)} hours since {date_text(period.from)}",
    ])
  }

  format_table(rows, [:left, :right])
}
