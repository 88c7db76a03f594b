// Sets what an apprentice earned against what they were paid.
import ./apprentice { BackPay, Paycheck }
import ./earnings { Shift }
import ./units { Amount, Day, Hours, Usd }

// `paid` is none for days that no paycheck covers.
pub data Period { from: Day, to: Day, hours: Hours, earned: Usd, paid: Amount? }

// `periods` runs through the end of the last paycheck, gaps included. `awaiting` is the time since,
// whose work the next paycheck will cover, so it isn't back pay.
pub data Ledger { periods: List<Period>, awaiting: Period? }

// In hundredths of an hour.
pub spec fn hours_between(shifts: [Shift], from: Int, to: Int) -> Int {
  shifts.sum(shift => if from <= shift.day <= to { shift.hours.units } else { 0 })
}

// In hundredths of a cent, so nothing is rounded.
pub spec fn wages_between(shifts: [Shift], from: Int, to: Int) -> Int {
  shifts.sum(shift => if from <= shift.day <= to {
    shift.hours.units * shift.rate.units
  } else {
    0
  })
}

// Whether the period has the hours of its days, and their wages to the nearest cent, a half going
// up.
pub spec fn is_totaled(period: Period, shifts: [Shift]) -> Bool {
  period.hours.units == hours_between(shifts, period.from, period.to)
    and -50 < period.earned.units * 100 - wages_between(shifts, period.from, period.to) <= 50
}

// Wages are rounded once for each period, as payroll rounds them. Rounding each shift, or only the
// grand total, would find stray cents in paychecks that were right.
fn total_period(shifts: [Shift], from: Day, to: Day, paid: Amount?) -> Period {
  claim result.from == from and result.to == to and result.paid == paid
  claim is_totaled(result, shifts)

  var hours: Hours = 0, cent_hundredths = 0
  for shift in shifts {
    if from <= shift.day <= to {
      hours += shift.hours
      cent_hundredths += shift.hours.units * shift.rate.units
    }
  }

  Period { from, to, hours, earned: Usd.units((cent_hundredths + 50) / 100), paid }
}

// A period's dates, and the cents that were paid for it.
pub spec data Span { from: Int, to: Int, paid: Int? }

pub spec fn span_of(period: Period) -> Span {
  Span { from: period.from, to: period.to, paid: period.paid?.units }
}

pub spec fn day_after(paychecks: [Paycheck], start: Int) -> Int {
  if paychecks.last() is some(last) { last.to + 1 } else { start }
}

// Each paycheck has a span, and so does each whole gap before one.
pub spec fn spans(paychecks: [Paycheck], start: Int) -> [Span] {
  last = paychecks.last() else return []
  earlier = paychecks[..paychecks.size - 1]
  gap = Span { from: day_after(earlier, start), to: last.from - 1, paid: none }
  before = if gap.from <= gap.to { spans(earlier, start) + [gap] } else { spans(earlier, start) }
  before + [Span { from: last.from, to: last.to, paid: last.amount.units }]
}

// Whether the periods follow the paychecks, and the days since then await payroll.
pub spec fn is_divided(ledger: Ledger, paychecks: [Paycheck], start: Int, today: Int) -> Bool {
  rest = Span { from: day_after(paychecks, start), to: today, paid: none }
  ledger.periods.map(period => span_of(period)) == spans(paychecks, start)
    and if ledger.awaiting is some(period) {
      span_of(period) == rest and rest.from <= today
    } else {
      rest.from > today
    }
}

spec fn covers(period: Period, day: Int) -> Bool { period.from <= day <= period.to }

spec fn is_for(period: Period, paycheck: Paycheck) -> Bool {
  period.from == paycheck.from and period.to == paycheck.to and period.paid == paycheck.amount
}

pub fn ledger(shifts: [Shift], paychecks: [Paycheck], start: Day, today: Day) -> Ledger {
  require every shift in shifts { start <= shift.day <= today }
  require every paycheck in paychecks { start <= paycheck.to }
  require every at in 1..paychecks.size { paychecks[at - 1].to < paychecks[at].from }

  claim is_divided(result, paychecks, start, today)
  claim every period in result.periods { is_totaled(period, shifts) }
  claim if result.awaiting is some(period) { is_totaled(period, shifts) }

  // No hour and no paycheck is lost, or counted twice.
  claim result.periods.sum(period => period.hours.units) + (result.awaiting?.hours else 0).units
    == shifts.sum(shift => shift.hours.units)
  claim result.periods.sum(period => (period.paid else 0).units)
    == paychecks.sum(paycheck => paycheck.amount.units)

  // Each paycheck is set against the work of its own days, and no other period has been paid.
  claim every paycheck in paychecks {
    any period in result.periods { is_for(period, paycheck) }
  }

  claim result.periods.count(period => period.paid is not none) == paychecks.size

  // Periods never overlap, and no day falls between them.
  claim every day: Int { result.periods.count(period => covers(period, day)) <= 1 }

  claim every day in start..=today {
    (result.periods.count(period => covers(period, day)) == 1)
      != (result.awaiting is some(period) and covers(period, day))
  }

  // Only work since the last paycheck is held back.
  claim if result.awaiting is some(period) {
    every paycheck in paychecks { paycheck.to < period.from }
  }

  var periods = List<Period>(), next: Int = start
  for at, paycheck in paychecks {
    invariant next == if at == 0 { start } else { paychecks[at - 1].to + 1 }
    invariant every done in paychecks[..at] { done.to < next }
    invariant periods.sum(period => period.hours.units) == hours_between(shifts, start, next - 1)
    invariant periods.count(period => period.paid is not none) == at
    invariant periods.sum(period => (period.paid else 0).units)
      == paychecks[..at].sum(done => done.amount.units)
    invariant every day: Int {
      periods.count(period => covers(period, day))
        == if at > 0 and min(start, paychecks[0].from) <= day < next { 1 } else { 0 }
    }

    prove hours_between(shifts, start, paycheck.to)
      == hours_between(shifts, start, next - 1)
        + hours_between(shifts, next, paycheck.from - 1)
        + hours_between(shifts, paycheck.from, paycheck.to)

    if next < paycheck.from {
      periods.push(total_period(shifts, next, paycheck.from - 1, none))
    }

    periods.push(total_period(shifts, paycheck.from, paycheck.to, paycheck.amount))
    next = paycheck.to + 1
  }

  awaiting = if next <= today { some(total_period(shifts, next, today, none)) } else { none }
  Ledger { periods, awaiting }
}

pub data Balance { earned: Usd, wages_paid: Usd, back_pay_issued: Usd, owed: Usd, overpaid: Usd }

pub fn balance(periods: [Period], back_pay: [BackPay]) -> Balance {
  claim result.earned.units == periods.sum(period => period.earned.units)
  claim result.wages_paid.units == periods.sum(period => (period.paid else 0).units)
  claim result.back_pay_issued.units == back_pay.sum(payment => payment.amount.units)
  claim result.owed - result.overpaid == result.earned - result.wages_paid - result.back_pay_issued
  claim min(result.owed, result.overpaid) == 0

  earned = periods.sum(period => period.earned)
  wages_paid = periods.sum(period => period.paid else 0)
  back_pay_issued = back_pay.sum(payment => payment.amount)
  short = earned - wages_paid - back_pay_issued
  Balance { earned, wages_paid, back_pay_issued, owed: max(short, 0), overpaid: max(-short, 0) }
}

// Issuing back pay takes just that much off what's owed, so issuing all of it leaves nothing owed.
pub proof fn back_pay_is_never_owed_again(
  periods: [Period],
  before: [BackPay],
  after: [BackPay],
  payment: BackPay,
) {
  require after == before + [payment], payment.amount >= 0

  claim balance(periods, after).owed == max(balance(periods, before).owed - payment.amount, 0)
}
