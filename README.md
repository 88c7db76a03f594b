# wagestep

Works out when apprentices earned each raise and how much back pay they're owed, from a folder of
CSV files. It changes no file and remembers nothing, so every run starts afresh from the records.

    stet release -o out/wagestep
    out/wagestep example --today 2026-04-03

```
Steps reached by 2026-04-03
Apprentice  Step   Rate  From
Ana         1     20.00  2026-01-05
Ana         2     22.00  2026-02-10
Ben         1     20.00  2026-01-05
Ben         2     22.00  2026-02-10
Cy          1     20.00  2026-02-02

Back pay
Apprentice    Earned  Wages paid  Back pay issued   Owed  Overpaid  Awaiting payroll
Ana         1,840.00    1,792.00             0.00  48.00      0.00             88.00
Ben         1,112.00    1,080.00            32.00   0.00      0.00              0.00
Cy            320.00      352.00             0.00   0.00     32.00              0.00
Total       3,272.00    3,224.00            32.00  48.00     32.00             88.00
```

Without `--today`, it uses the computer's date. To see when each requirement was met, what the next
step still needs, the hours against each cap, and each pay period's difference, name one apprentice:

    out/wagestep example --today 2026-04-03 --apprentice Ana

It exits with 1 for a mistake in the records, naming the file and line, with 2 for a wrong option or
a file that can't be read, and with 3 if the report couldn't be written.

## The files
Copy example/ to begin. All nine files have to be there, even if one has only its headings. Dates
are written as 2026-01-05, and hours and money as plain numbers with up to two decimal places.

| File | Columns | A row is |
|-|-|-|
| wage_table.csv | step, rate, work_hours, class_hours, months, and optionally effective | a step, lowest first. Requirements are totals since the start, and the first step's are all 0 |
| categories.csv | category, cap | a kind of work, and the most hours of it that count over the whole apprenticeship |
| apprentices.csv | apprentice, start, and optionally starting_rate | a name or an id, the first day, and the hourly wage of someone hired above scale |
| timesheets.csv | apprentice, date, category, hours | a day's work in one category |
| corrections.csv | apprentice, date, category, hours, corrected_on | what those hours should have been |
| classes.csv | apprentice, date, hours | a day's classroom hours |
| leave.csv | apprentice, from, to | the first and last days of leave. `to` is blank until it's known |
| pay.csv | apprentice, from, to, amount | a pay period's first and last days, and its gross wages, less any overtime premium or back pay |
| back_pay.csv | apprentice, date, amount | back pay that was issued or, if negative, an overpayment that was recovered |

**A heading matches a column whatever its case, spaces, hyphens and underscores,** so `starting-rate`,
`StartingRate` and `Work Hours` are all read. Two headings for the same column are refused. Any other
heading is an extra column, which is ignored without a word. That matters for the optional columns: rates
under `start_rate`, or dates under `effective date`, aren't read.

**A row is one line.** In every file, a cell or heading with a line break in it is refused, at the line
where its row begins. Quoted commas and quotes within a line work, as in `"Elm St, 2"" pipe"`.

**Write numbers without thousands commas.** Extra columns, such as notes, are allowed and ignored, so
one could swallow the end of `1,032.00`. An `amount` or a `cap` of one to three digits with no decimal
point, negative or not, is therefore refused when the next cell is in an extra column and is three
digits, with or without decimals. Drop the comma, or else write the number with decimals: `48.00,101`
is accepted. The rule goes no further. `8,101` is still 8 hours on job 101, and in a file with extra
columns these can go unnoticed: a thousands comma in any other column, such as the wage table's hours,
one whose next column isn't an extra one, and a decimal comma, as in `48,50`.

**If a pay period begins before the apprentice's start,** enter only its wages for the apprenticeship,
since all of its amount counts as paid. Leave may begin before the start too, but can't end before it.

**Work during leave is paid, and pointed out,** since leave with a wrong or blank end holds up raises. Each
row of leave.csv that has work in it, after corrections, gets its own line under "To check", even where rows
overlap. These lines come first, in the order of leave.csv:

    Ana has work during the leave on line 2 of leave.csv, first on 2026-02-09.

**Once you issue back pay,** add it to back_pay.csv alone, even if it went out with a paycheck. A row
with the same apprentice, date and amount as an earlier one is refused, so enter two equal payments on
one day as their sum.

**To correct a timesheet,** edit it, or keep the original and add a row to corrections.csv. That row
replaces the hours for its apprentice, date and category, or adds them if there were none, and 0
removes them. If an entry is corrected more than once, the latest `corrected_on` stands, and editing
the timesheet doesn't override it.

A `corrected_on` is refused if it's after today, or before its own row's `date`, even if another correction
replaces that row, so mend or delete the row itself. The same day is accepted. A correction of 0 hours that
stands may be dated before its `date`, so that you can remove a timesheet row that was typed with a future
date. A wrong `corrected_on` that falls from the day of the work through today goes unnoticed.

A correction of 0 hours has nothing to remove if no timesheet row, and no correction with an earlier
`corrected_on`, has its apprentice, date and category. If its apprentice or category isn't listed, it
stops the report. Otherwise the report names its line under "To check", since a wrong date would leave
the old hours in place. Mend that row, or delete it if you've already mended the timesheet.

A correction adds an entry if it stands, has more than 0 hours, and no timesheet row has its
apprentice, date and category. It counts, but the report names its line under "To check", since with a
wrong date or category both the old hours and the new are paid. If it's right, add a timesheet row of
0 hours for it, which confirms the entry and ends the reminder.

A correction replaces all the timesheet rows for its apprentice, date and category, even one that's added
later. If it stands, whatever its hours, and two or more of those rows have more than 0 hours, the report
says so under "To check", unless the apprentice isn't listed:

    Ben's correction on line 2 of corrections.csv replaces 2 timesheet rows.

To mend that, merge the timesheet rows into one, and correct the entry to the true total. Merging alone
ends the reminder, but the old correction's hours would still stand.

Here a correction moves Ben's raise to February 5. He's owed 84.00 beyond the 32.00 that he's had,
and nothing once that's issued:

    cp -R example /tmp/records
    echo 'Ben,2026-02-03,wiring,8,2026-03-20' >> /tmp/records/corrections.csv
    out/wagestep /tmp/records
    echo 'Ben,2026-04-10,84.00' >> /tmp/records/back_pay.csv
    out/wagestep /tmp/records

**To move hours,** correct the old entry to 0, and correct the new one to the day's whole total in the
new category. That includes any hours that were there already, since the correction replaces them.

Here Ben has 4 hours of wiring and 4 of blueprint reading on February 3, but all 8 were really blueprint
reading. So its correction gives 8, and he's owed 84.00. One that gave just the 4 that moved would leave
him 4 hours for the day, and owed nothing.

    cp -R example /tmp/moved
    echo 'Ben,2026-02-03,blueprint reading,4' >> /tmp/moved/timesheets.csv
    echo 'Ben,2026-02-03,wiring,0,2026-03-20' >> /tmp/moved/corrections.csv
    echo 'Ben,2026-02-03,blueprint reading,8,2026-03-20' >> /tmp/moved/corrections.csv
    out/wagestep /tmp/moved --today 2026-04-03

## When rates change
Give wage_table.csv an `effective` column. Rows with the same date are one table, in force from that day
until the day before the next. Date your first table no later than the earliest apprentice's start, and
add each new one below the last, with every step, in the same order. A step can't pay less than it did
before, but its requirements may go up or down. A table may be dated in the future, and one set of caps
serves them all. Without the column, one table covers all dates.

Here a table of February 16 is added after that month and the next were paid:

    cp -R example /tmp/dated
    cat > /tmp/dated/wage_table.csv <<END
    effective,step,rate,work_hours,class_hours,months
    2025-06-01,1,20.00,0,0,0
    2025-06-01,2,22.00,40,6,1
    2025-06-01,3,25.00,80,12,4
    2026-02-16,1,21.00,0,0,0
    2026-02-16,2,23.50,48,6,1
    2026-02-16,3,26.00,88,12,4
    END
    out/wagestep /tmp/dated --today 2026-04-03

Nobody's raise moves, Ana is owed 96.00 in place of 48.00, and the report has a section for payroll:

```
Rate changes from new wage tables
Apprentice  Step    Was    Now  From
Ana         2     22.00  23.50  2026-02-16
Ben         2     22.00  23.50  2026-02-16
Cy          1     20.00  21.00  2026-02-16
```

It leaves out a day on which a step is reached, since that's under "Steps reached", with that day's
rate. With `--apprentice Ana`, the report names the table that her requirements come from, gives
today's rate for the step that she hasn't reached, and lists her hours at each rate:

```
Rate from   To          Step   Rate  Hours
2026-01-05  2026-02-09  1     20.00  48.00
2026-02-10  2026-02-15  2     22.00   8.00
2026-02-16  2026-04-03  2     23.50  36.00
```

**A table that's added late can move raises.** If it's dated on or before someone's start, it can become
their table of requirements, and their raises are then worked out from it. One that's dated after their
start never moves them.

## Hired above scale
Give apprentices.csv a `starting_rate` column, and leave it blank for those who start at the first step's
rate. A day's hours earn the starting rate, or the step's rate in that day's table if that's higher. Steps
are reached on the same days as without it, and both reports show the apprentice's own rates.

Here Cy was hired at 22.00, so the 32.00 is no longer an overpayment:

    cp -R example /tmp/hired
    cat > /tmp/hired/apprentices.csv <<END
    apprentice,start,starting_rate
    Ana,2026-01-05,
    Ben,2026-01-05,
    Cy,2026-02-02,22.00
    END
    out/wagestep /tmp/hired --today 2026-04-03

If a new table lifts the first step from 20.00 to 21.00, someone who started at 20.50 has a rate change
to 21.00, and someone who started at 21.00 has none.

**Reaching a step is never a pay cut.** Someone hired at 23.00 keeps that on a second step that pays
22.00, until a later step or a new table pays more.

A starting rate is written like a rate in the wage table. It's refused if it's below the first step's
rate in the table in force on the apprentice's start. If a late table puts it below that, blank it.

## How it counts
- **Requirements follow the start.** An apprentice keeps those of the table in force on their start.
- **Rates follow the calendar.** A day's hours earn the rate, in that day's table, of the highest step
  reached by that day, or the apprentice's starting rate if that's higher.
- **Months.** Only whole months count. Six months from January 15 are met on July 15, and each
  calendar day of leave before then puts that off by a day. A month from January 31 is met on the last
  day of February.
- **The day of a raise.** A day's hours count on that day, and all of it earns the new rate.
- **Rounding.** Earnings are rounded once for each pay period, even one that spans two tables, to the
  nearest cent. A half goes up.
- **Owed** is what was earned through the end of the apprentice's last pay period, less wages paid and
  back pay issued. If that's negative, it's shown as **Overpaid**, and never comes off anyone else's.
- **Awaiting payroll** is what's been earned since the last pay period. If payroll missed that work,
  add its period to pay.csv with an amount of 0, and it becomes owed.

## What's proved and what's tested
The proofs begin with the files' rows, once their cells have been read as names, dates and numbers.
They end with each apprentice's dates and amounts, before those are printed. They hold for any records,
but don't promise that the command gives a report.

**Proved, about the records:**
- Every step and category is kept as it's listed, and each step is in the table of its own date. Nobody
  who starts before the first table is accepted.
- Everyone has the starting rate on their own row, if any. None is accepted that's below the first step's
  rate in the table in force on their start.
- Every class, leave, paycheck and payment of back pay goes once to the apprentice that it names and to
  nobody else, or it stops the report.
- After corrections, a corrected entry is there once with its latest hours, or is gone if those are 0.
  No other entry with hours is lost or doubled, and each goes once to its own apprentice.
- The corrected timesheet is refused exactly when it has an unlisted name, a date before the start or
  after today, hours outside 0 to 24, a repeated entry or more than 24 hours in a day. Timesheet rows
  of 0 hours are left out of those checks.
- Every correction of 0 hours that has nothing to remove is refused if its apprentice or category isn't
  listed, and is otherwise marked for "To check". That none is marked by mistake is only tested.
- Every correction that adds an entry stops the report or is marked for its apprentice's "To check", and
  no other is marked as adding one.
- Every correction that stands and replaces two or more timesheet rows of more than 0 hours is marked, with
  their count, for the "To check" of its apprentice, if they're listed. No other is marked as doing that.
- Every leave with corrected work in it is found for "To check", with its line and its first day of work,
  and no other leave is. Gathering those for everyone, in order, and printing them is only tested.
- No correction with a `corrected_on` after today is accepted. Nor is one with a `corrected_on` before its
  `date`, unless it has 0 hours and stands. So none that's dated before its work is ever overruled.

**Proved, about the dates and amounts:**
- An apprentice reaches a step on the first day that their capped work hours, classroom hours and months
  all meet the table in force on their start. The date for each of the three is the first day it was met.
- Months are counted as "How it counts" says, and each takes from 28 to 31 days of service.
- A step is listed at its rate on the day that it was reached. One that isn't reached yet has today's
  rate, or the rate on the start if that's later. Either has the starting rate if that's higher.
- Adding, changing or removing a starting rate never moves the day that a step is reached.
- No day of leave counts as served or is taken off twice, and work in a category that's already full
  brings no raise closer.
- Each timesheet entry is priced once and in full, at the rate of the highest step reached by its day,
  in the table in force on that day, or at the starting rate if that's higher. So no hour earns less than
  the starting rate, or than that day's rate for any step reached. An apprentice's rate never falls.
- Adding a table that's dated after an apprentice's start never moves the day that they reach a step,
  and never changes what they earned before its date.
- The rows under "Rate from" cover each day from the start through today once. Each lasts as long as its
  step and rate do, and has all the hours of its days.
- Through today, a rate change is found whenever an apprentice's rate changes while they stay on the same
  step, and at no other time. It has the right day, step, old rate and new rate.
- Each paycheck is set against the work of its own dates. Periods never overlap, and every day from the
  start through today is in one period or awaits payroll. Each period's earnings are right to the
  nearest cent.
- What's owed or overpaid is what was earned through the last pay period, less the paychecks and the back
  pay issued. Work that awaits payroll is left out.
- Recording back pay lowers what's owed by just that amount, down to 0. Issuing all that's owed overpays
  nobody.
- A folder with a faulty timesheet and its corrections gives everyone the same dates and amounts as one
  with the true timesheet, in any order, and no corrections, provided that both are accepted.

**Only tested:**
- Reading CSV text into rows and cells, reading each kind of record from its own file, and which
  spellings count as the same name. One test puts unreadable cells in every column of every file.
  Others draw files with stray quotes, short rows or a missing line break, and check that no record is
  lost, or draw amounts and caps with thousands commas, and check that no digit is.
- Matching headings to columns, including the optional `effective` and `starting_rate`. Tests draw
  spellings of every heading in every file, and check that each is read, and that a second is refused.
- The refusals that aren't listed above. They include repeated back pay, leave that ends before the
  start, and a wage table that's out of order, lists other steps or lowers a rate.
- That valid records are accepted, such as a starting rate equal to the first step's, or a correction made
  on the day of its work. That's proved only for the corrected timesheet.
- The command's options and exit codes, and handing the records that were read to the calculation.
- Printing the reports. That includes the totals, what's "to go", the table of categories, the date of
  the requirements' table, the lines under "To check", and listing each rate change once and in order.

Two tests give the program faulty, shuffled timesheets with their corrections, and compare the report
on everyone, and each apprentice's own, with a day-by-day model of the true ones, both with dated tables
and without. A third does that for the lines about work during leave. Another draws corrections with
wrong names and dates, and over repeated timesheet rows, and checks the whole report or refusal.
A script runs four years of full-time records for 200 apprentices, with one table, then
with a new one every June, then with starting rates too, and then with 83,200 lines to check. Each run
takes a few seconds.

**Checked on every run:** that no sum overflows, and that the records handed to the calculation are in
the range and order that it needs. That includes the tables' dates rising, and no step paying less than
the step below or than it did in the table before. The proof that a rate never falls relies on these
checks. If one fails, there's no report.
