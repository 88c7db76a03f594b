// One apprentice's records, after corrections. Only the paychecks have to be in order.
import ./doubts { Doubt }
import ./units { Amount, DailyHours, Day, Rate }

// `category` is a position in the program's list of categories.
pub data Work { day: Day, category: Size, hours: DailyHours }

pub data Class { day: Day, hours: DailyHours }

// Both ends are days of leave. `to` is none until the apprentice's return is known. `line` is its
// line of leave.csv.
pub data Leave { from: Day, to: Day?, line: Int }

pub fn Leave.covers(self, day: Int) -> Bool { @from <= day <= (@to else day) }

// The regular wages for the work done on the days from `from` through `to`.
pub data Paycheck { from: Day, to: Day, amount: Amount } where from <= to

// A negative amount is an overpayment that was recovered.
pub data BackPay { day: Day, amount: Amount }

pub data Apprentice {
  name: Text,
  start: Day,
  starting_rate: Rate? = none,
  work: List<Work> = [],
  classes: List<Class> = [],
  leave: List<Leave> = [],
  paychecks: List<Paycheck> = [],
  back_pay: List<BackPay> = [],
  doubts: List<Doubt> = [],
}

// The work may be in any order, since a correction moves its entry to the end of the list.
pub spec fn have_same_records(a: Apprentice, b: Apprentice) -> Bool {
  is_permutation(a.work, b.work)
    and a.start == b.start
    and a.starting_rate == b.starting_rate
    and a.classes == b.classes
    and a.leave == b.leave
    and a.paychecks == b.paychecks
    and a.back_pay == b.back_pay
}
