# Notes

## Open questions about the spec
None.

## Rules that must always hold
1. I get each raise on the first day that I have its work hours, its classroom hours and its months,
   and not a day earlier or later. My starting rate never moves that day.
2. My time on leave never counts toward my months served, and no day of it is taken off twice.
3. My hours beyond a category's cap bring no raise closer.
4. Every hour that I worked earns pay once, cap or no cap, and never less than my step's rate in the
   table in force on that day. It earns that rate, or my starting rate if that's higher. My step is the
   highest that I had reached by then.
5. My rate never falls.
6. Adding a table that's dated after my start never moves the day that I reach a step, and never
   changes what I earned before its date.
7. Once my timesheet is corrected, my dates and amounts are what they'd be had it always been right.
8. No correction is ever overruled because it's dated before the work that it corrects.
9. My back pay is what I earned less what I was paid, and back pay that was issued is never owed again.
10. A record that can't be understood stops the report. It's never skipped or guessed at, and no quote,
    wherever it's typed, makes a row vanish without a word.
11. A correction always stops the report or is pointed out if it has 0 hours and nothing to remove, if
    it stands and adds hours with no timesheet row behind them, or if it stands and replaces several of
    my timesheet rows with hours.
12. Every leave of mine that has work in it is pointed out.

## Other rules
These are the ones that neither SPEC.md nor README.md gives.

### Pay
- There's no overtime, so every hour earns its day's rate. An overtime premium that's left in the pay
  records looks like an overpayment, and can hide back pay.
- Classroom hours earn nothing. A program that pays for them can also put them on the timesheet, in a
  category whose cap is 0.
- One apprentice's pay periods can't overlap, and wages can't be negative. Work before or between pay
  periods is owed in full, and each such gap is rounded like a period.
- Back pay counts whatever its date, even a future one.

### Wage tables
- Editing a rate changes what was earned under it.
- In each table, even a past or a future one, no step may require less than the one before, or more work
  hours than the caps add up to. A table that stops short is refused at its last row.

### Work, classes and leave
- A class or the end of a pay period is refused, as work is, if it's before the apprentice's start or
  after today. So `--today` can't look back to a date before the latest record.
- A second class row for an apprentice and date is refused, as is more than 24 hours of class in a day.
- Leave may lie in the future. Work and classes during leave still count, so a raise can fall during
  leave. A class during leave isn't pointed out.

### Corrections
- A second correction of one entry with the same `corrected_on` is refused.
- A correction can mend a timesheet row that would be refused only if its cells can be read. A timesheet
  row of 0 hours is ignored, except as something for a correction to remove or replace.
- A correction of 0 hours with nothing to remove is refused or pointed out even if a later correction
  replaces it. Its `date` may be before the apprentice's start or, if the correction stands, after today.
- A correction of 0 hours that removes several rows is pointed out even if their category isn't listed,
  or their date would be refused.

### Reading the files
- Files are UTF-8. A CR by itself counts as a line break, so a cell can't have one.
- Headings may be in any order, and so may the rows of every file but wage_table.csv.
- In matching a heading to a column, tabs and Unicode's other spaces count as spaces, and its hyphen and
  non-breaking hyphen as hyphens.
- Two extra columns are refused if their headings differ only in case or in the spaces around them, but
  `job no` may stand beside `job_no`.
- The headings are refused if one is a number or has a date in it, and no row follows them, since a row
  has probably been added to the end of their line.
- The rule on thousands commas also takes in a number with a plus sign, or with spaces around its
  comma. It leaves out an extra column that happens to be headed `amount` or `cap`.
- Names of apprentices, categories and steps match whatever their case.
- A rate, a cap or a required number of hours can be up to 1,000,000, and a payment up to 10,000,000.

### The reports
- Reports spell a step as the first table does.
- "Rate changes from new wage tables" includes a change that falls during leave.
- Under "To check", the lines about corrections are together in the order of corrections.csv, whatever
  their kind. One apprentice's report shows only their own lines.
