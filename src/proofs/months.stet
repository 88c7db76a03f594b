// Shows that adding up the lengths of months agrees with how the library numbers its days.
part of months

const month_count = 120_000  // in the years 0 to 9999

spec fn first_day_of(month: Int) -> Int {
  if 0 <= month < month_count {
    time.epoch_day(Date { year: month / 12, month: month % 12 + 1, day: 1 })
  } else {
    last_day + 1
  }
}

proof fn next_month(month: Int) {
  require 0 <= month < month_count
  claim first_day_of(month + 1) == first_day_of(month) + length_of(month)
}

proof fn later_month(first: Int, months: Int) {
  require 0 <= first, 0 <= months, first + months <= month_count
  claim first_day_of(first + months) == first_day_of(first) + whole_months(first, months)

  if months > 0 {
    later_month(first, months - 1)
    next_month(first + months - 1)
  }
}

proof fn into_month(date: Date) {
  claim time.epoch_day(date) == first_day_of(month_of(date)) + date.day - 1
}

proof fn months_add_up(date: Date, months: Months) {
  claim every later: Date {
    if month_of(later) == month_of(date) + months {
      time.epoch_day(later) - time.epoch_day(date)
        == whole_months(month_of(date), months) + later.day - date.day
    }
  } by {
    // Each date is some days into its month.
    into_month(date)
    into_month(later)

    // The months' first days are whole months apart.
    later_month(month_of(date), months)
  }

  claim if month_of(date) + months >= month_count {
    time.epoch_day(date) + whole_months(month_of(date), months) >= last_day + date.day
  } by {
    later_month(month_of(date), month_count - month_of(date))
    prove whole_months(month_of(date), months)
      >= whole_months(month_of(date), month_count - month_of(date))
  }
}
