# Notes

## Open questions about the spec
None.

## Rules that must always hold
1. I get each raise on the first day that I have its work hours, its classroom hours and its months,
   and not a day earlier or later.
2. My time on leave never counts toward my months served, and no day of it is taken off twice.
3. My hours beyond a category's cap bring no raise closer.
4. Every hour that I worked earns pay once, cap or no cap, at my step's rate in the table in force on
   that day, or my starting rate if that's higher. My step is the highest that I had reached by then.
5. Once my timesheet is corrected, my dates and amounts are what they'd be had it always been right.
6. My back pay is what I earned less what I was paid, and back pay that was issued is never owed again.
7. A record that can't be understood stops the report. It's never skipped or guessed at.
8. A correction of 0 hours that has nothing to remove always stops the report or is pointed out.
9. No quote, wherever it's typed, makes a row vanish without a word.
10. A correction that adds hours with no timesheet row behind them always stops the report or is
    pointed out, unless a later correction replaces it.
11. Adding a table that's dated after my start never moves the day that I reach a step, and never
    changes what I earned before its date.
12. My rate never falls.
13. My starting rate never moves the day that I reach a step.
14. No hour of mine earns less than my step's rate in the table in force on that day.
15. Every leave of mine that has work in it is pointed out.
16. A correction that stands never replaces several of my timesheet rows with hours without a word.
17. No correction is ever overruled because it's dated before the work that it corrects.

## Other rules
- There's no overtime, so every hour earns its day's rate. An overtime premium that's left in the pay
  records looks like an overpayment, and can hide back pay.
- Classroom hours count toward raises and earn nothing. A program that pays for them can also put them
  on the timesheet, in a category whose cap is 0.
- An apprentice's overpayment in one pay period offsets their own shortfall in another.
- Without an `effective` column, one wage table covers all dates. With one, rows with the same date are
  a table, in force until the day before the next. Editing a rate changes what was earned under it.
- An apprentice keeps the requirements of the table in force on their start. One who starts before the
  first table is refused, even if they haven't started yet.
- Every table lists just the first table's steps, in the same order, and no step pays less than it did
  in the table before. A table that stops short is refused at its last row. Reports spell a step as the
  first table does.
- A starting rate is refused if it's below the first step's rate in the table in force on the start, even
  if the apprentice hasn't started yet. It's never refused for being above a later step's.
- A listed step shows its rate on the day that it was reached. One that isn't reached yet shows today's
  rate, or the rate on the start if that's later. Either shows the starting rate if that's higher.
- "Rate changes from new wage tables" has each day through today on which a table changes the apprentice's
  own rate, even on leave. A day on which a step is reached has no row, and the start is such a day.
- With dated tables, one apprentice's report names the table of their requirements, and lists each run
  of days with the same step and rate. A table that leaves their rate alone doesn't end a run.
- Headings may be in any order. In matching one to a column, tabs and Unicode's other spaces count as
  spaces, and its hyphen and non-breaking hyphen as hyphens. Files are UTF-8.
- Two extra columns are refused if their headings differ only in case or in the spaces around them, but
  `job no` may stand beside `job_no`.
- A CR by itself counts as a line break, so a cell can't have one.
- The headings are refused if one is a number or has a date in it, and no row follows them, since a row
  has probably been added to the end of their line.
- The rule on thousands commas also takes in a number with a plus sign, or with spaces around its
  comma. It leaves out an extra column that happens to be headed `amount` or `cap`.
- Names of apprentices, categories and steps match whatever their case.
- Only the rows of wage_table.csv have to be in order, by date and then by step. In each table, even a
  past or a future one, no step may pay or require less than the one before, or require more work hours
  than the caps add up to.
- A second timesheet row for an apprentice, date and category is refused, as is a second class row for
  an apprentice and date, and a second correction of one entry with the same `corrected_on`.
- Work, a class or the end of a pay period is refused if it's before the apprentice's start or after
  today. So `--today` can't look back to a date before the latest record.
- More than 24 hours of work, or of class, in a day is refused.
- Timesheets are checked after corrections, so a correction also mends an entry that would be refused,
  as long as its cells can be read. A timesheet row of 0 hours is ignored, except as something for a
  correction to remove or replace.
- A correction of 0 hours with nothing to remove is refused or pointed out even if a later correction
  replaces it. Its `date` may be before the apprentice's start or, if the correction stands, after today.
- A correction that adds an entry counts. It's pointed out even if it replaces an earlier correction.
- A correction of 0 hours that removes several rows is pointed out even if their category isn't listed,
  or their date would be refused. Rows of negative hours aren't in its count.
- The lines about corrections that have nothing to remove, add an entry or replace several rows follow
  all those about work during leave, together in the order of corrections.csv. One apprentice's report
  shows only their own lines under "To check".
- A `corrected_on` after today is refused, whatever the correction's hours. Back pay counts whatever its
  date, even a future one.
- A row of back_pay.csv with the same apprentice, date and amount as an earlier one is refused, whatever
  their extra columns say.
- One apprentice's pay periods can't overlap, and wages can't be negative. Work before or between pay
  periods is owed in full, and each such gap is rounded like a period.
- Leave that ends before the apprentice's start is refused. Leave that only begins before it is accepted.
- Leave may overlap other leave, or lie in the future. Work and classes during leave still count, so a
  raise can fall during leave. A class during leave isn't pointed out.
- A rate, a cap or a required number of hours can be up to 1,000,000, and a payment up to 10,000,000.
