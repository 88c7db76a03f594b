# wagestep

wagestep is for the coordinator of an apprenticeship program. It reads a folder of CSV files that hold
your wage table, timesheets, classes, leave and pay. It tells you the day on which each apprentice earned
each raise, and how much back pay they're owed. It changes no file and remembers nothing, so after you
correct a record, you just run it again.

This page starts with [issuing back pay](#issuing-back-pay). After that, you can look up
[how it counts](#how-it-counts), [the files and their rules](#the-files-and-their-rules),
[more examples](#more-examples), [its limits](#limits) and
[what's proved and what's tested](#whats-proved-and-whats-tested).

## Issuing back pay
Build the program once, in this folder:

    stet release -o out/wagestep

Then follow these steps in one terminal. They work on a fresh copy of the records in example/, and give
the date as April 3, 2026, so you'll see the same figures on any day.

### 1. Read the report
```sh
records=$(mktemp -d)
cp example/*.csv "$records"
out/wagestep "$records" --today 2026-04-03
```
```text
Steps reached by 2026-04-03
Apprentice  Step   Rate  From
Ana         1     20.00  2026-01-05
Ana         2     22.00  2026-02-10
Ben         1     20.00  2026-01-05
Ben         2     22.00  2026-02-10
Cy          1     20.00  2026-02-02

Back pay
Apprentice    Earned  Wages paid  Back pay issued   Owed  Overpaid  Awaiting payroll
Ana         1,840.00    1,792.00             0.00  48.00      0.00             88.00
Ben         1,112.00    1,080.00            32.00   0.00      0.00              0.00
Cy            320.00      352.00             0.00   0.00     32.00              0.00
Total       3,272.00    3,224.00            32.00  48.00     32.00             88.00
```

Ana and Ben each earned a raise to 22.00 on February 10. The Owed column is the back pay to issue. Ana is
owed 48.00, Ben has already had his 32.00, and Cy was paid 32.00 too much. Ana's other 88.00 is for work
since her last pay period, so leave that for her next paycheck.

If a report ends with lines under "To check", look into [those](#lines-under-to-check) before you pay.

### 2. Correct a timesheet
Ben's timesheet gives 4 hours of wiring on February 3, but he really worked 8. Add a row to corrections.csv
with his name, the day, the category, the true hours and the day on which you make the correction.

```sh
echo 'Ben,2026-02-03,wiring,8,2026-04-03' >> "$records/corrections.csv"
out/wagestep "$records" --today 2026-04-03
```
```text
Steps reached by 2026-04-03
Apprentice  Step   Rate  From
Ana         1     20.00  2026-01-05
Ana         2     22.00  2026-02-10
Ben         1     20.00  2026-01-05
Ben         2     22.00  2026-02-05
Cy          1     20.00  2026-02-02

Back pay
Apprentice    Earned  Wages paid  Back pay issued    Owed  Overpaid  Awaiting payroll
Ana         1,840.00    1,792.00             0.00   48.00      0.00             88.00
Ben         1,196.00    1,080.00            32.00   84.00      0.00              0.00
Cy            320.00      352.00             0.00    0.00     32.00              0.00
Total       3,356.00    3,224.00            32.00  132.00     32.00             88.00
```

Ben's raise has moved to February 5, and he's owed 84.00 beyond the 32.00 that he's had.

### 3. Issue the back pay and record it
The program pays nobody, so have payroll issue 48.00 to Ana and 84.00 to Ben. Then add each payment to
back_pay.csv. Record it there alone, and not in pay.csv, even if it went out with a paycheck.

```sh
echo 'Ana,2026-04-03,48.00' >> "$records/back_pay.csv"
echo 'Ben,2026-04-03,84.00' >> "$records/back_pay.csv"
out/wagestep "$records" --today 2026-04-03
```

The report now ends with nothing owed:

```text
Back pay
Apprentice    Earned  Wages paid  Back pay issued  Owed  Overpaid  Awaiting payroll
Ana         1,840.00    1,792.00            48.00  0.00      0.00             88.00
Ben         1,196.00    1,080.00           116.00  0.00      0.00              0.00
Cy            320.00      352.00             0.00  0.00     32.00              0.00
Total       3,356.00    3,224.00           164.00  0.00     32.00             88.00
```

### Explaining a figure
Name one apprentice to see when they met each requirement, what their next step still needs, their hours
against each cap, and the difference in each pay period.

```sh
out/wagestep "$records" --today 2026-04-03 --apprentice Ben
```

### Using your own records
Copy example/ to a folder that you'll keep, and replace its rows with yours, in a spreadsheet or a text
editor. Leave out `--today`, and the program uses the computer's date.

If it refuses a record, it names the file and the line, prints no report for anyone and exits with 1. It
exits with 2 for a wrong option or a file that can't be read, and with 3 if the report couldn't be written.

## How it counts
- **A raise** falls on the first day that a step's work hours, classroom hours and months are all met. A
  day's hours count on that day, and all of it earns the new rate. Hours beyond a category's cap are paid,
  but bring no raise closer.
- **Requirements follow the start.** An apprentice keeps those of the table in force on their start.
- **Rates follow the calendar.** A day's hours earn the rate, in that day's table, of the highest step
  reached by that day, or the apprentice's starting rate if that's higher.
- **Only whole months count.** Six months from January 15 are met on July 15, and each calendar day of
  leave before then puts that off by a day. A month from January 31 is met on the last day of February.
- **Earnings are rounded once for each pay period,** even one that spans two tables, to the nearest cent.
  A half goes up.
- **Owed** is what was earned through the end of the apprentice's last pay period, less wages paid and
  back pay issued, so too much in one period offsets too little in another. If it's negative, it's shown
  as **Overpaid**, and never comes off anyone else's.
- **Awaiting payroll** is what's been earned since the last pay period. If payroll missed that work,
  add its period to pay.csv with an amount of 0, and it becomes owed.
- **A step is listed** at its rate on the day that it was reached. One that isn't reached yet has today's
  rate, or the rate on the start if that's later. Either has the starting rate if that's higher.

## The files and their rules
All nine files have to be there, even if one has only its headings.

| File | Columns | A row is |
|-|-|-|
| wage_table.csv | step, rate, work_hours, class_hours, months, and optionally effective | a step, lowest first. Requirements are totals since the start, and the first step's are all 0 |
| categories.csv | category, cap | a kind of work, and the most hours of it that count over the whole apprenticeship |
| apprentices.csv | apprentice, start, and optionally starting_rate | a name or an id, the first day, and the hourly wage of someone hired above scale |
| timesheets.csv | apprentice, date, category, hours | a day's work in one category |
| corrections.csv | apprentice, date, category, hours, corrected_on | what those hours should have been |
| classes.csv | apprentice, date, hours | a day's classroom hours |
| leave.csv | apprentice, from, to | the first and last days of leave. `to` is blank until it's known |
| pay.csv | apprentice, from, to, amount | a pay period's first and last days, and its gross wages, less any overtime premium or back pay |
| back_pay.csv | apprentice, date, amount | back pay that was issued or, if negative, an overpayment that was recovered |

### In every file
- **Dates** are written as 2026-01-05, and **hours and money** as plain numbers with up to two decimal
  places.
- **A heading** matches a column whatever its case, spaces, hyphens and underscores, so `starting-rate`,
  `StartingRate` and `Work Hours` are all read. Two headings for the same column are refused.
- **Any other heading is an extra column,** such as one for notes, and is ignored without a word. So rates
  under `start_rate`, or dates under `effective date`, aren't read.
- **A row is one line.** A cell or heading with a line break in it is refused, at the line where its row
  begins. Quoted commas and quotes within a line work, as in `"Elm St, 2"" pipe"`.
- **Write numbers without thousands commas,** since an extra column could swallow the end of `1,032.00`.
  An `amount` or a `cap` of one to three digits with no decimal point, negative or not, is refused when the
  next cell is in an extra column and is three digits, with or without decimals. Drop the comma, or else
  write the number with decimals: `48.00,101` is accepted. The rule goes no further, so `8,101` on a
  timesheet is still 8 hours on job 101.

### wage_table.csv
- No step can pay less than the step below it.
- Without an `effective` column, one table covers all dates. With it, every row needs a date. Rows with the
  same date are one table, in force from that day until the day before the next.
- Date your first table no later than the earliest start. An apprentice who starts before it is refused,
  even if they haven't started yet.
- Add each new table below the last, with a later date and just the same steps, in the same order. A step
  can't pay less than it did before, but its requirements may go up or down.
- A table may be dated in the future, and one set of caps serves them all.
- A table that's added late can move raises. If it's dated on or before someone's start, it can become
  their table of requirements. One that's dated after their start never moves their raises.

### apprentices.csv
- A `starting_rate` is written like a rate in the wage table. Leave it blank for those who start at the
  first step's rate.
- Steps are reached on the same days as without it, and both reports show the apprentice's own rates.
- Reaching a step is never a pay cut. Someone hired at 23.00 keeps that on a second step that pays 22.00,
  until a later step or a new table pays more.
- A starting rate is refused if it's below the first step's rate in the table in force on the start, even
  if the apprentice hasn't started yet. If a late table puts it below that, blank it.

### timesheets.csv
- An entry is the hours for one apprentice, date and category. A second row for the same entry is refused.
- A row is also refused for an unlisted apprentice or category, a date before the start or after today,
  negative hours, or more than 24 hours in a day.
- Those checks come after corrections are applied, and leave out rows of 0 hours.

### corrections.csv
- To correct a timesheet, you can edit it, or keep the original and add a row here. That row replaces the
  entry's hours, or adds them if there were none, and 0 removes them.
- A correction replaces all of its entry's timesheet rows, even one that's added or edited later.
- If an entry is corrected more than once, the correction with the latest `corrected_on` stands.
- A `corrected_on` is refused if it's after today, or before its own row's `date`. That holds even if
  another correction replaces the row, so mend or delete the row itself. The same day is accepted.
- There's one exception, so that you can remove a timesheet row that was typed with a future date: a
  correction of 0 hours that stands may be dated before its `date`.

### leave.csv
- Enter an absence as one row, weekends included, or those days count as served.
- Leave may overlap other leave. It may begin before the apprentice's start, but can't end before it.

### pay.csv
- If a pay period begins before the apprentice's start, enter only its wages for the apprenticeship, since
  all of its amount counts as paid.

### back_pay.csv
- A row with the same apprentice, date and amount as an earlier one is refused, whatever their extra
  columns say. Enter two equal payments on one day as their sum.

## Lines under "To check"
These name records that were accepted and counted, but may well be a mistake.

**"… has work during the leave on line 2 of leave.csv, first on 2026-02-09."** The work is paid, but leave
with a wrong or blank end holds up raises. Each row of leave.csv that has work in it, after corrections,
gets its own line, even where rows overlap. These lines come first, in the order of leave.csv.

**"… has nothing to remove."** A correction has 0 hours, but its entry has no timesheet row, and no
correction with an earlier `corrected_on`. If its date is wrong, the old hours are still being paid. Mend
that row, or delete it if you've already mended the timesheet. If its apprentice or category isn't listed,
it stops the report instead.

**"… adds an entry that isn't on the timesheet."** A correction stands and has more than 0 hours, but its
entry has no timesheet row, whatever earlier corrections there are. If its date or category is wrong, both
the old hours and the new are being paid. If it's right, add a timesheet row of 0 hours for it, which
confirms the entry and ends the reminder.

**"… replaces 2 timesheet rows."** A correction stands, whatever its hours, and two or more of its entry's
timesheet rows have more than 0 hours. Merge those rows into one, and correct the entry to the true total.
Merging alone ends the reminder, but the old correction's hours would still stand. There's no such line for
an apprentice who isn't listed.

## More examples

### Moving hours to another category
Correct the old entry to 0, and correct the new one to the day's whole total in the new category. That
includes any hours that were there already, since the correction replaces them.

Here Ben has 4 hours of wiring and 4 of blueprint reading on February 3, but all 8 were really blueprint
reading. So its correction gives 8, and he's owed 84.00. One that gave just the 4 that moved would leave
him 4 hours for the day, and owed nothing.

```sh
moved=$(mktemp -d)
cp example/*.csv "$moved"
echo 'Ben,2026-02-03,blueprint reading,4' >> "$moved/timesheets.csv"
echo 'Ben,2026-02-03,wiring,0,2026-03-20' >> "$moved/corrections.csv"
echo 'Ben,2026-02-03,blueprint reading,8,2026-03-20' >> "$moved/corrections.csv"
out/wagestep "$moved" --today 2026-04-03
```

### When rates change
Give wage_table.csv an `effective` column, and add the new table below the old one. Here a table of
February 16 is added after that month and the next were paid:

```sh
dated=$(mktemp -d)
cp example/*.csv "$dated"
cat > "$dated/wage_table.csv" <<END
effective,step,rate,work_hours,class_hours,months
2025-06-01,1,20.00,0,0,0
2025-06-01,2,22.00,40,6,1
2025-06-01,3,25.00,80,12,4
2026-02-16,1,21.00,0,0,0
2026-02-16,2,23.50,48,6,1
2026-02-16,3,26.00,88,12,4
END
out/wagestep "$dated" --today 2026-04-03
```

Nobody's raise moves, Ana is owed 96.00 in place of 48.00, and the report has a section for payroll:

```text
Rate changes from new wage tables
Apprentice  Step    Was    Now  From
Ana         2     22.00  23.50  2026-02-16
Ben         2     22.00  23.50  2026-02-16
Cy          1     20.00  21.00  2026-02-16
```

It has each day through today on which a table changes an apprentice's own rate. It leaves out their start,
and any other day on which they reach a step, since that's under "Steps reached", with that day's rate.

One apprentice's report now names the table that their requirements come from, and lists their hours for
each run of days with the same step and rate:

```sh
out/wagestep "$dated" --today 2026-04-03 --apprentice Ana
```
```text
Rate from   To          Step   Rate  Hours
2026-01-05  2026-02-09  1     20.00  48.00
2026-02-10  2026-02-15  2     22.00   8.00
2026-02-16  2026-04-03  2     23.50  36.00
```

### Hired above scale
Give apprentices.csv a `starting_rate` column. Here Cy was hired at 22.00, so the 32.00 is no longer an
overpayment:

```sh
hired=$(mktemp -d)
cp example/*.csv "$hired"
cat > "$hired/apprentices.csv" <<END
apprentice,start,starting_rate
Ana,2026-01-05,
Ben,2026-01-05,
Cy,2026-02-02,22.00
END
out/wagestep "$hired" --today 2026-04-03
```

If a new table lifts the first step from 20.00 to 21.00, someone who started at 20.50 has a rate change
to 21.00, and someone who started at 21.00 has none.

## Limits
- A wrong year on a start, on leave, on back pay or on a future table can go unnoticed.
- A starting rate far above the top step's is accepted, so `220.0` for `22.00` goes unnoticed.
- Zeros past two decimal places are accepted, so `1.000` is 1.
- A file that's cut short inside its last number can go unnoticed.
- A file can't be a link to one outside the folder.
- A wrong `corrected_on` that falls from the day of the work through today goes unnoticed.
- In a file with extra columns, a stray comma can go unnoticed. That's so for a decimal comma, as in
  `48,50`, for a thousands comma outside an `amount` or a `cap`, such as in the wage table's hours, and for
  one whose next column isn't an extra one.

## What's proved and what's tested
"Proved" means that a computer has checked that the statement holds for all possible records. "Tested"
means that it has been tried on examples, so a case that nobody tried could still go wrong.

The proofs cover the middle of the job. They begin once the files' cells have been read as names, dates
and numbers, and end with each apprentice's dates and amounts, before those are printed. They don't promise
that you get a report, and they can't tell whether your records are true.

### Proved, about raises
- An apprentice reaches a step on the first day that their capped work hours, classroom hours and months
  all meet the table in force on their start. The date for each of the three is the first day it was met.
- Months are counted as "How it counts" says, and each takes from 28 to 31 days of service.
- No day of leave counts as served or is taken off twice.
- Work in a category that's already full brings no raise closer.
- Adding, changing or removing a starting rate never moves the day that a step is reached.
- Adding a table that's dated after an apprentice's start never moves the day that they reach a step,
  and never changes what they earned before its date.

### Proved, about pay
- Each timesheet entry earns pay once and in full, at the rate that "How it counts" gives. So no hour earns
  less than the starting rate, or than that day's rate for any step reached. An apprentice's rate never
  falls.
- Each paycheck is set against the work of its own dates. Periods never overlap, and every day from the
  start through today is in one period or awaits payroll. Each period's earnings are right to the
  nearest cent.
- What's owed or overpaid is what was earned through the last pay period, less the paychecks and the back
  pay issued.
- Recording back pay lowers what's owed by just that amount, down to 0. Issuing all that's owed overpays
  nobody.
- Each step is given the rate that "How it counts" says it's listed at.
- The rows for "Rate from" cover each day from the start through today once. Each lasts as long as its
  step and rate do, and has all the hours of its days.
- Through today, a rate change is found whenever an apprentice's rate changes while they stay on the same
  step, and at no other time. It has the right day, step, old rate and new rate.

### Proved, about corrections
- A faulty timesheet with its corrections gives everyone the same dates and amounts as the true timesheet
  would, in any order, provided that both are accepted.
- A corrected entry counts once with its latest hours, or is gone if those are 0. No other entry with hours
  is lost or doubled.
- No correction with a `corrected_on` after today is accepted. Nor is one that's dated before its work,
  unless it has 0 hours and stands. So none that's dated before its work is ever overruled.
- A correction that has nothing to remove, adds an entry or replaces several of a listed apprentice's rows
  either stops the report or is marked for that apprentice's "To check", with the right reason and count of
  rows. No other correction is marked. One with nothing to remove and an unlisted name always stops it.

### Proved, about the other records
- Every step and category is kept as it's listed, and each step is in the table of its own date.
- Everyone has the starting rate on their own row, if any. Nobody is accepted who starts before the first
  table, or whose starting rate is below the first step's rate on their start.
- Every entry of the corrected timesheet, and every class, leave, paycheck and payment of back pay, goes
  once to the apprentice that it names and to nobody else, or it stops the report.
- The corrected timesheet is refused for just the reasons that are listed under "timesheets.csv".
- Every leave with work in it, after corrections, is found with its line and its first day of work, and no
  other leave is.

### Checked on every run
The program checks that no sum is too large for it, and that the records it calculates from are in the
range and order that it needs. That includes the tables' dates rising, and no step paying less than the
step below or than it did in the table before. The proof that a rate never falls relies on these checks.
If one fails, there's no report.

### Only tested
- **Reading the files** is only tested. That includes matching headings to columns, the optional columns
  too, reading each kind of record from its own file, and which spellings count as the same name. The tests
  try unreadable cells, respelled headings, stray quotes, short rows, missing line breaks and thousands
  commas.
- **The refusals that aren't listed as proved** are only tested, such as those of repeated back pay, leave
  that ends before the start, and a wage table that's out of order, lists other steps or lowers a rate. So
  are the wording of every refusal, and which mistake is named when there are several.
- **That good records are accepted** is only tested, except for the corrected timesheet.
- **Printing the reports** is only tested. That includes the totals, what's "to go", the table of categories,
  the date of the requirements' table, and listing the rate changes and the lines under "To check" once
  each and in order.
- **The command itself** is only tested: its options, its exit codes, and handing the records that were
  read to the calculation.

Some tests make up faulty, shuffled timesheets with their corrections, and compare both reports with a
separate day-by-day calculation from the true ones. Another runs four years of full-time records for 200
apprentices, which takes a few seconds. The examples on this page are run as tests too.
