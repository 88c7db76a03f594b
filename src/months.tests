import ./helpers { day }

test "a month that's too short for the start date ends on its last day" {
  expect days_in_months(day("2026-01-31"), 1) == 28
  expect days_in_months(day("2028-01-31"), 1) == 29
  expect days_in_months(day("2026-01-31"), 2) == 59
  expect days_in_months(day("2028-02-29"), 12) == 365
  expect days_in_months(day("2026-01-31"), 0) == 0
  expect days_in_months(day("2026-01-31"), 1_000_000) is none
}

test "a century's year has a leap day only once in 400 years" {
  expect days_in_months(day("2000-02-01"), 1) == 29
  expect days_in_months(day("2100-02-01"), 1) == 28
}

test "months can run to the last day of the calendar, and no further" {
  expect day("9999-12-31") == last_day
  expect days_in_months(day("9999-10-31"), 2) == 61
  expect days_in_months(day("9999-12-01"), 1) is none
  expect days_in_months(day("2026-01-31"), Int.max_value()) is none
}
