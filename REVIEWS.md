# Reviews

The owner has since settled gaps 1, 2, 3, 10, 11 and 13, as README.md now describes. The others stay as
they are.

## 2027-01-06, at 2083bc4: no bug found

### What I tried, on the built program
- The owner's 31 cases, which all pass.
- 1,500 random folders against a day-by-day model of my own. They mixed dated and future tables, starting
  rates at and above later steps, caps, overlapping and open leave, starts on January 31, February 29 and
  a table's date, repeated corrections, gaps in pay and shuffled rows. Both reports agreed with it on
  every raise, rate change and amount.
- 27 ways to write a starting rate, odd and accented names, huge numbers, and the years 0000 and 9999.
- Each file empty, cut short and pasted twice. A BOM, CRLF, CR alone, UTF-16 and blank columns. 768
  back-pay files with stray quotes, none of which lost a row without a word.
- A linked folder, a linked file, a folder inside another, wrong options and time zones.
- Four years of full-time records for 1,000 apprentices, which take about 4 seconds.

### For the owner to decide
None of these breaks a written rule, except as the second says, but each could hurt someone. The likeliest
come first. Figures are for example/ as of 2026-04-03, where Ana is owed 48.00. In 1 to 7 the program
exits with 0 and gives no warning.

1. **A heading that's nearly `starting_rate` is ignored.** With Cy at 24.00, Cy is owed 32.00. Under the
   heading `Starting Rate` or `starting-rate`, Cy is overpaid 32.00, since it's an extra column. Should
   such a heading be read or refused?
2. **A starting rate has no ceiling, and outlasts the first step** (the open question in NOTES.md). Hired
   at 23.00, Ana keeps that on step 2, which pays 22.00, and is owed 232.00. The ticket gives the rate
   only on the first step, but a cut would break "My rate never falls". A slip of `220.0` for `22.00` is
   accepted too, though the top step pays 25.00, and she's owed 17,568.00. Should a rate above the second
   step's, or the top step's, be refused or pointed out?
3. **A correction can be dated before the work that it corrects.** `Ben,2026-02-03,wiring,8,2026-03-20`
   is taken back by `Ben,2026-02-03,wiring,4,2026-03-25`, and he's owed nothing. With 2025 typed in that
   last date, the first correction stands, and he's owed 84.00. Should that `corrected_on` be refused?
4. **Leave that's typed a year late counts as served.** With Ana's leave in 2027, her raise moves from
   February 10 to February 5, and she's owed 64.00. Should future leave be pointed out?
5. **A file that's cut inside its last number is accepted.** If back_pay.csv ends `Ben,2026-03-13,3`, with
   no line break, 29.00 of his 32.00 is owed again. If pay.csv ends with `35` for `352.00`, Cy is owed
   285.00. Good files may lack a last line break too. Should it be pointed out?
6. **Anything but regular wages in pay.csv hides back pay,** as README.md warns. An overtime premium of
   48.00 in Ana's January leaves her owed nothing, and 160.00 of helper's wages from before her start
   shows 112.00 overpaid. You settled both before, but helpers who become apprentices make the second
   likelier. Should a pay period that begins before the start be pointed out for them?
7. **Some commas still lose digits into an extra column,** as README.md warns, and as you've accepted.
   Under `apprentice,date,amount,note`, `Ana,2026-03-20,47,50` counts as 47.00. In a wage table that ends
   with `note`, `2,22,1,000,0,1` needs 1 hour and no months, so Ana, Ben and Cy are raised on their first
   day of work.
8. **A late table can stop everyone's report,** as README.md says. Cy was hired at 20.50 on February 2,
   and a table of February 1 pays 21.00. Even `--apprentice Ana` is refused until Cy's cell is blanked.
9. **A file that's a link to one outside the folder is refused** with exit 2 and "access is denied", though
   the user can read it. README.md doesn't mention that. A link to the whole folder works.

## 2027-01-06, at 64bf959: a second review, and no bug found

### What I tried, on the built program
- 100 histories of eight rounds: correct an entry, issue what's owed or recover what's overpaid, and
  correct again. Both reports always matched those of an edited timesheet, "To check" named just the right
  corrections, and each round settled at 0.
- 4,000 folders with one or two mistyped characters. None panicked, and each refusal named a file and line.
- Odd forms of hours, months, amounts and dates, such as `7:30`, `(32.00)` and dates with times. Unicode
  line breaks, rows that run together, and the report added to one of its own files.
- One apprentice's report before their start, with leave still to come, and with large negative amounts.
- Odd folder names, `..`, links within the folder, and a full or closed output, which exits with 3.
- Five years for 200 apprentices, with 100 categories, 12 steps, daily pay and 250 leaves each. That takes
  22 seconds, and 33 with all 780,000 entries added by corrections. A start in the year 0021 costs a few
  seconds, and `--today 9999-12-31` takes 69 for 50 apprentices.

### For the owner to decide
These go on from the nine above, with the same example and date, likeliest first. None breaks a written
rule, except as 17 says. In each the program exits with 0, and only in 13 does it give a warning.

10. **Moving hours into a category that has some that day loses those.** Add
    `Ben,2026-02-03,blueprint reading,4` to the timesheet, and he's owed 84.00. To move that day's 4 hours of
    wiring there, README.md says to "set the old entry to 0 and add the new one". Corrections of `wiring,0`
    and `blueprint reading,4` leave him 4 hours of his 8, and owed nothing. The second has to give the
    total, 8, since it replaces. Should README.md say so there?
11. **One correction replaces both rows of a repeated entry.** Beside `Ben,2026-02-03,wiring,4`, a second
    job's `Ben,2026-02-03,wiring,3` is refused. But if the first was already corrected to 8, the new row is
    accepted and earns nothing. He's owed 84.00, where 11 hours give 144.00. NOTES.md lets a correction mend
    what would be refused. Should one that replaces several rows be pointed out?
12. **Back pay for work after the last pay period shows as overpaid.** Ben's pay ends with February. Add
    `Ben,2026-03-02,wiring,8`, and 176.00 awaits payroll, though Ana's March has been paid. Issue that as back
    pay, and he's overpaid 176.00 while the same 176.00 still awaits payroll. A pay period of 0 mends it, as
    README.md says, but nothing prompts it. With no rows in pay.csv, nobody is owed anything even a year on.
    Should work that has long awaited payroll be pointed out?
13. **One day's work during leave hides any later one,** since only the first is named. With leave on
    January 12, a day that Ana worked, she's owed 32.00 and "To check" names that day. Leave the end of her
    next leave blank too, and she loses her raise and is overpaid 32.00, while "To check" doesn't change.
    Should each leave with work in it have a line?
14. **Back pay can be dated before the start.** `Ana,2019-03-01,48` leaves her owed nothing, and someone who
    hasn't started can be overpaid. NOTES.md says that it counts whatever its date, but your ticket spoke
    only of future ones. Should it be refused, as work and classes are?
15. **A table with a mistyped year goes unmentioned.** Date README.md's second table 2062-02-16, and Ana is
    owed 48.00 in place of 96.00. Should the report name tables that aren't in force yet?
16. **Leave that's entered by the working week leaves its weekends served.** Ana's leave from January 28
    to February 6 puts her raise on February 15. As two rows that skip the weekend, it's February 13. Should
    README.md say to enter an absence as one row?
17. **A thousands point is read as a decimal point.** README.md allows two decimal places, but more are
    accepted if they're zeros. With a wiring cap of 2000 and step 2 at `1.000` work hours, Ana and Ben are
    raised, and at `1000` neither is. `1.032` is refused. Should `1.000` be?
