# Notes

## Open questions about the spec
Each of these is accepted without a word today, and can give a wrong amount. Each can also be right.
1. Should a repeated row of back_pay.csv be refused or pointed out? Both count, so a row that's pasted
   twice hides pay that's owed.
2. Should a correction that adds an entry be pointed out? If it was meant to replace one, and has the
   wrong date or category, both are paid.
3. Should a `corrected_on` after today be refused? One typed as 2062 overrides every later correction.
4. Should editing a timesheet entry that has a correction be noticed? The correction still stands, and
   the program can't tell which is newer.
5. Should leave that ends before the apprentice's start be refused? It changes nothing, so a wrong year
   lets the real leave count as served.
6. Should a pay period that begins before the start be pointed out? All of its wages count, so pay from
   an earlier job with the same employer hides back pay.

## Rules that must always hold
1. I get each raise on the first day that I have its work hours, its classroom hours and its months,
   and not a day earlier or later.
2. My time on leave never counts toward my months served, and no day of it is taken off twice.
3. My hours beyond a category's cap bring no raise closer.
4. Every hour that I worked earns pay once, cap or no cap, at the rate that I had earned by that day.
5. Once my timesheet is corrected, my dates and amounts are what they'd be had it always been right.
6. My back pay is what I earned less what I was paid, and back pay that was issued is never owed again.
7. A record that can't be understood stops the report. It's never skipped or guessed at.
8. A correction of 0 hours that has nothing to remove always stops the report or is pointed out.
9. No quote, wherever it's typed, makes a row vanish without a word.

## Other rules
- There's no overtime, so every hour earns its step's rate. An overtime premium that's left in the pay
  records looks like an overpayment, and can hide back pay.
- Classroom hours count toward raises and earn nothing. A program that pays for them can also put them
  on the timesheet, in a category whose cap is 0.
- An apprentice's overpayment in one pay period offsets their own shortfall in another.
- One wage table covers all dates, so editing a rate changes what was earned in the past too.
- Headings may be in any order or case, and extra columns are ignored, but two columns with the same
  heading are refused. Files are UTF-8.
- A CR by itself counts as a line break, so a cell can't have one.
- The headings are refused if one is a number or has a date in it, and no row follows them, since a row
  has probably been added to the end of their line.
- The rule on thousands commas also takes in a number with a plus sign, or with spaces around its
  comma. It leaves out an extra column that happens to be headed `amount` or `cap`.
- Names of apprentices, categories and steps match whatever their case.
- Only the wage table's rows have to be in order. No step may pay or require less than the one before,
  or require more work hours than the caps add up to.
- A second timesheet row for an apprentice, date and category is refused, as is a second class row for
  an apprentice and date, and a second correction of one entry with the same `corrected_on`.
- Work, a class or the end of a pay period is refused if it's before the apprentice's start or after
  today. So `--today` can't look back to a date before the latest record.
- More than 24 hours of work, or of class, in a day is refused.
- Timesheets are checked after corrections, so a correction also mends an entry that would be refused,
  as long as its cells can be read. A timesheet row of 0 hours is ignored, except as something for a
  correction to remove.
- A correction of 0 hours with nothing to remove is refused or pointed out even if a later correction
  replaces it. Its date is never refused, even if it's before the apprentice's start or after today.
- The lines about such corrections follow all those about work during leave, in the order of
  corrections.csv. One apprentice's report shows only their own.
- Corrections and back pay count whatever their dates, even future ones.
- One apprentice's pay periods can't overlap, and wages can't be negative. Work before or between pay
  periods is owed in full, and each such gap is rounded like a period.
- Leave may overlap other leave, or lie in the future. Work and classes during leave still count, so a
  raise can fall during leave. The report points out such work under "To check".
- A rate, a cap or a required number of hours can be up to 1,000,000, and a payment up to 10,000,000.
