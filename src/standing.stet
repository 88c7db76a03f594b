// Works out where one apprentice stands. Nothing is kept from one run to the next, so the answer
// depends only on what the records say now.
import ./apprentice { Apprentice, BackPay }
import ./earnings { lifted, rate_due }
import ./pay { Balance, Ledger, Period, is_divided, spans }
import ./program { Program, Step, in_force }
import ./progress { hours_worked }
import ./raises { Milestones, is_dated }
import ./runs { Run, are_runs, rate_runs }
import ./units { Day }

// `steps` has every step, whether it's been reached or not, with the apprentice's own requirements
// and the rate to list for it.
pub data Standing {
  steps: List<(Step, Milestones)>,
  runs: List<Run>,
  ledger: Ledger,
  balance: Balance,
}

// What the hours from `from` through `to` earned, in hundredths of a cent.
pub spec fn exact_wages(program: Program, apprentice: Apprentice, from: Int, to: Int) -> Int {
  apprentice.work.sum(entry => if from <= entry.day <= to {
    entry.hours.units * rate_due(program, apprentice, entry.day)
  } else {
    0
  })
}

// The same to the nearest cent, a half going up.
pub spec fn cents_earned(program: Program, apprentice: Apprentice, from: Int, to: Int) -> Int {
  (exact_wages(program, apprentice, from, to) + 50).floor_div(100)
}

pub spec fn is_priced(period: Period, program: Program, apprentice: Apprentice) -> Bool {
  period.hours.units == hours_worked(apprentice, period.from, period.to)
    and period.earned.units == cents_earned(program, apprentice, period.from, period.to)
}

// Whether the amounts are the ones that follow from the records.
pub spec fn is_balanced(balance: Balance, program: Program, apprentice: Apprentice) -> Bool {
  earned = spans(apprentice.paychecks, apprentice.start)
    .sum(span => cents_earned(program, apprentice, span.from, span.to))
  wages_paid = apprentice.paychecks.sum(paycheck => paycheck.amount.units)
  issued = apprentice.back_pay.sum(payment => payment.amount.units)
  balance.earned.units == earned
    and balance.wages_paid.units == wages_paid
    and balance.back_pay_issued.units == issued
    and balance.owed.units == max(earned - wages_paid - issued, 0)
    and balance.overpaid.units == max(wages_paid + issued - earned, 0)
}

// The step at `at` as it's listed for an apprentice who reached it on `reached`, or hasn't yet.
pub spec fn as_listed(
  program: Program,
  at: Int,
  apprentice: Apprentice,
  reached: Day?,
  today: Int,
) -> Step? {
  start = apprentice.start
  required = try in_force(program, start).steps.get(at)
  priced_on = if reached is some(day) { day } else if start > today { start } else { today }
  Step {
    ..required,
    name: program.tables[0].steps[at].name,
    rate: lifted(in_force(program, priced_on).steps[at].rate, apprentice),
  }
}

pub spec fn are_dated_and_priced(
  steps: [(Step, Milestones)],
  program: Program,
  apprentice: Apprentice,
  today: Int,
) -> Bool {
  required = in_force(program, apprentice.start).steps
  steps.size == required.size and every at, step in required {
    (listed, dates) = steps[at]
    as_listed(program, at, apprentice, dates.reached(), today) == listed
      and is_dated(dates, program.categories, step, apprentice, today)
  }
}

// Whether every date and amount is the one that follows from the records.
pub spec fn is_assessed(
  assessed: Standing,
  program: Program,
  apprentice: Apprentice,
  today: Int,
) -> Bool {
  are_dated_and_priced(assessed.steps, program, apprentice, today)
    and are_runs(assessed.runs, program, apprentice, today)
    and is_divided(assessed.ledger, apprentice.paychecks, apprentice.start, today)
    and (every period in assessed.ledger.periods { is_priced(period, program, apprentice) })
    and (assessed.ledger.awaiting is not some(rest) or is_priced(rest, program, apprentice))
    and is_balanced(assessed.balance, program, apprentice)
}

pub fn assess(program: Program, apprentice: Apprentice, today: Day) -> Standing {
  claim is_assessed(result, program, apprentice, today)

  // Every hour on the timesheet is in just one period, or awaits payroll.
  claim result.ledger.periods.sum(period => period.hours.units)
      + (result.ledger.awaiting?.hours else 0).units
    == apprentice.work.sum(entry => entry.hours.units)

  steps = list_steps(program, apprentice, today)
  reached = steps.map(((_, dates)) => dates.reached())
  runs = rate_runs(program, apprentice, reached, today)
  shifts = earnings.shifts(program, apprentice, reached, today)
  ledger = pay.ledger(shifts, apprentice.paychecks, apprentice.start, today)
  balance = pay.balance(ledger.periods, apprentice.back_pay)
  Standing { steps, runs, ledger, balance }
}

fn list_steps(program: Program, apprentice: Apprentice, today: Day) -> List<(Step, Milestones)> {
  claim are_dated_and_priced(result, program, apprentice, today)

  var steps = List<(Step, Milestones)>()
  for at, step in program.table_on(apprentice.start).steps {
    dates = raises.milestones(program.categories, step, apprentice, today)
    priced_on = dates.reached() else max(today, apprentice.start)
    rate = earnings.own_rate(program, apprentice, at, priced_on)
    steps.push((Step { ..step, name: program.step_name(at), rate }, dates))
  }

  steps
}

// Once what a report shows as owed has been issued, the next one shows nothing owed, and no new
// overpayment.
pub proof fn issuing_what_is_owed_settles_it(
  program: Program,
  before: Apprentice,
  after: Apprentice,
  payment: BackPay,
  today: Day,
) {
  require after.back_pay == before.back_pay + [payment]
  require after == Apprentice { ..before, back_pay: after.back_pay }

  claim if assess(program, before, today) returns was {
    if assess(program, after, today) returns now {
      if payment.amount == was.balance.owed {
        now.balance.owed == 0 and now.balance.overpaid == was.balance.overpaid
      }
    }
  }
}
