// Turns a step's months into the number of days that have to be served.
part proofs/months

import time { Date }
import ./units { Day, Months }

const last_day = 2_932_896  // December 31, 9999

// Months are numbered from January of the year 0.
spec fn length_of(month: Int) -> Int { time.month_length(month / 12, month % 12 + 1) }

spec fn month_of(date: Date) -> Int { date.year * 12 + date.month - 1 }

spec fn whole_months(first: Int, months: Int) -> Int {
  range_list(first, first + months).sum(month => length_of(month))
}

// The days from `start` to the same date `months` later, or to the last day of a month that's too
// short to have that date.
pub spec fn days_to_serve(start: Int, months: Int) -> Int {
  date = time.date_of_epoch_day(start)
  shortfall = max(date.day - length_of(month_of(date) + months), 0)
  whole_months(month_of(date), months) - shortfall
}

// Returns none if those days would run past the end of the calendar, so they can never be served.
pub fn days_in_months(start: Day, months: Months) -> Int? {
  claim if result is some(days) { days == days_to_serve(start, months) }
  claim (result is none) == (start + days_to_serve(start, months) > last_day)

  proof months_add_up(Date.from_day_number(start), months)
  anniversary = try Date.from_day_number(start).plus_months(months)
  anniversary.day_number() - start
}

// However the calendar falls, no month is served in less than 28 days, and none takes over 31.
pub proof fn each_month_takes_28_to_31_days(start: Day, months: Months) {
  claim days_to_serve(start, 0) == 0
  claim 28 <= days_to_serve(start, months + 1) - days_to_serve(start, months) <= 31
}
