const three_shifts: List<Shift> = [
  Shift { day: 1, hours: 8, rate: 20 },
  Shift { day: 8, hours: 8, rate: 22 },
  Shift { day: 15, hours: 4, rate: 22 },
]

test "work between paychecks is owed, and work since the last one awaits payroll" {
  result = ledger(three_shifts, [Paycheck { from: 8, to: 14, amount: 160 }], 1, 20)
  expect result.periods == [
    Period { from: 1, to: 7, hours: 8, earned: 160, paid: none },
    Period { from: 8, to: 14, hours: 8, earned: 176, paid: 160 },
  ]

  expect result.awaiting == Period { from: 15, to: 20, hours: 4, earned: 88, paid: none }
  expect balance(result.periods, []).owed == 176
}

test "a paycheck may begin before the start or end today, and a gap may be one day" {
  paychecks = [Paycheck { from: -5, to: 7, amount: 160 }, Paycheck { from: 9, to: 15, amount: 88 }]
  expect ledger(three_shifts, paychecks, 1, 15) == Ledger {
    periods: [
      Period { from: -5, to: 7, hours: 8, earned: 160, paid: 160 },
      Period { from: 8, to: 8, hours: 8, earned: 176, paid: none },
      Period { from: 9, to: 15, hours: 4, earned: 88, paid: 88 },
    ],
    awaiting: none,
  }
}

test "with no paycheck yet, all work awaits payroll" {
  result = ledger(three_shifts, [], 1, 20)
  expect result.periods.is_empty()
  expect result.awaiting?.earned == 424
}

test "a paycheck that was rounded once leaves no stray cent" {
  // Each shift earns 5.005, so a period's three earn 15.015.
  shifts = List.filled_by(6, day => Shift { day, hours: 0.25, rate: 20.02 })
  paychecks = [
    Paycheck { from: 0, to: 2, amount: 15.02 },
    Paycheck { from: 3, to: 5, amount: 15.02 },
  ]
  expect owed_and_overpaid(ledger(shifts, paychecks, 0, 5).periods, []) == (0, 0)
}

fn owed_and_overpaid(periods: [Period], issued: [Amount]) -> (Usd, Usd) {
  result = balance(periods, issued.map(amount => BackPay { day: 30, amount }))
  (result.owed, result.overpaid)
}

test "back pay that was issued comes off what's owed" {
  periods = [Period { from: 1, to: 7, hours: 8, earned: 176, paid: 160 }]
  expect owed_and_overpaid(periods, []) == (16, 0)
  expect owed_and_overpaid(periods, [10]) == (6, 0)
  expect owed_and_overpaid(periods, [10, 6]) == (0, 0)
  expect owed_and_overpaid(periods, [20]) == (0, 4)
  expect owed_and_overpaid(periods, [20, -4]) == (0, 0)
}
