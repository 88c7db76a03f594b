# Notes

## Open questions about the spec
- **Is there overtime?** The spec gives one rate for each step, so every hour earns that rate. An
  overtime premium that's left in the pay records would look like an overpayment, and could hide
  back pay.
- **Are classroom hours paid?** Here they count toward raises and earn nothing. A program that pays
  for them can also put them on the timesheet, in a category whose cap is 0.
- **Is work that payroll hasn't reached yet back pay?** Here it isn't, since the next paycheck would
  pay it a second time. It's shown beside the back pay, as awaiting payroll.
- **May an overpayment in one pay period offset a shortfall in another?** Here it does, because the
  spec defines back pay as what was earned less what was paid. Local wage law may say otherwise.
- **Does the wage table change over the years?** Here one table covers all dates, so editing a rate
  changes what was earned in the past too.

## Rules that must always hold
1. I get each raise on the first day that I have its work hours, its classroom hours and its months,
   and not a day earlier or later.
2. My time on leave never counts toward my months served, and no day of it is taken off twice.
3. My hours beyond a category's cap bring no raise closer.
4. Every hour that I worked earns pay once, cap or no cap, at the rate that I had earned by that day.
5. Once my timesheet is corrected, my dates and amounts are what they'd be had it always been right.
6. My back pay is what I earned less what I was paid, and back pay that was issued is never owed again.
7. A record that can't be understood stops the report. It's never skipped or guessed at.
