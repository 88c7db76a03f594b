#!/usr/bin/env python3
"""Runs the built program, $PROGRAM, on four years of full-time records for many apprentices.

An argument sets how many. Each has the same history, whose dates and amounts follow from the
constants below, and payroll has paid them all the first step's rate throughout. A second run has a new
wage table every June, and wages that were paid correctly. In a third, they were hired above scale. In a
fourth, every week has a leave and a correction to check.
"""
import os
import subprocess
import sys
from datetime import date, timedelta

COUNT = int(sys.argv[1]) if len(sys.argv) > 1 else 200
START = date(2022, 1, 3)  # a Monday
WEEKS = 208
STEPS = 8  # Each takes 25 more weeks of work, and pays 2.00 more.

names = [f"A{number}" for number in range(COUNT)]
mondays = [START + timedelta(weeks=week) for week in range(WEEKS)]
workdays = [monday + timedelta(days=day) for monday in mondays for day in range(5)]


def write(name, heading, rows):
    with open(f"{name}.csv", "w") as file:
        file.write(heading + "\n")
        file.writelines(row + "\n" for row in rows)


write("wage_table", "step,rate,work_hours,class_hours,months",
      (f"{step + 1},{20 + 2 * step},{1000 * step},{50 * step},{5 * step}" for step in range(STEPS)))
write("categories", "category,cap", (f"c{category},1000" for category in range(10)))
write("apprentices", "apprentice,start", (f"{name},{START}" for name in names))

# Mondays are entered an hour short in one category, and corrected.
write("timesheets", "apprentice,date,category,hours",
      (f"{name},{day},c{day.weekday() * 2 + half},{3 if day.weekday() == half == 0 else 4}"
       for day in workdays for name in names for half in range(2)))
write("corrections", "apprentice,date,category,hours,corrected_on",
      (f"{name},{monday},c0,4,2026-01-02" for monday in mondays for name in names))
write("classes", "apprentice,date,hours",
      (f"{name},{monday},3" for monday in mondays for name in names))
write("leave", "apprentice,from,to", (f"{name},2022-01-08,2022-01-09" for name in names))
write("pay", "apprentice,from,to,amount",
      (f"{name},{monday},{monday + timedelta(days=6)},800" for monday in mondays for name in names))
write("back_pay", "apprentice,date,amount", (f"{name},2025-01-01,1000" for name in names))


def report():
    text = subprocess.run([os.environ["PROGRAM"], ".", "--today", "2026-01-05"],
                          check=True, capture_output=True, text=True).stdout
    return [line.split() for line in text.replace(",", "").splitlines()]


lines = report()

# Each 1,000 hours are complete on a 125th workday, and the other requirements come sooner.
raises = [workdays[125 * step - 1] for step in range(1, STEPS)]
earned = sum(8 * (20 + 2 * sum(day >= raised for raised in raises)) for day in workdays)
amounts = [earned, 800 * WEEKS, 1000, earned - 800 * WEEKS - 1000, 0, 0]

assert lines[2:2 + COUNT * STEPS] == [
    [name, str(step + 1), f"{20 + 2 * step}.00", str(day)]
    for name in names for step, day in enumerate([START] + raises)]
assert lines[-1] == ["Total"] + [f"{amount * COUNT}.00" for amount in amounts], lines[-1]

# Rates rise by 3% every June. The later tables are easier, which is no help to those who've started.
junes = [date(year, 6, 1) for year in range(2021, 2027)]


def step_on(day):
    return sum(day >= raised for raised in raises)


def cents(step, day):
    return round((2000 + 200 * step) * 1.03 ** sum(day >= june for june in junes[1:]))


def money(amount):
    return f"{amount // 100}.{amount % 100:02}"


write("wage_table", "effective,step,rate,work_hours,class_hours,months",
      (f"{june},{step + 1},{money(cents(step, june))},{(1000 - 100 * at) * step},{50 * step},{5 * step}"
       for at, june in enumerate(junes) for step in range(STEPS)))
wages = [sum(8 * cents(step_on(day), day) for day in workdays[5 * week:5 * week + 5])
         for week in range(WEEKS)]
write("pay", "apprentice,from,to,amount",
      (f"{name},{monday},{monday + timedelta(days=6)},{money(paid)}"
       for monday, paid in zip(mondays, wages) for name in names))
write("back_pay", "apprentice,date,amount", [])

lines = report()
assert lines[5 + COUNT * STEPS:-4 - COUNT] == [
    [name, str(step_on(june) + 1), money(cents(step_on(june), june - timedelta(days=1))),
     money(cents(step_on(june), june)), str(june)]
    for name in names for june in junes[1:-1]]
assert lines[-1] == ["Total"] + [money(sum(wages) * COUNT)] * 2 + ["0.00"] * 4, lines[-1]

# Hired at 23.00, above the first two steps, they're owed what those fell short of it.
write("apprentices", "apprentice,start,starting_rate", (f"{name},{START},23.00" for name in names))
short = sum(8 * max(2300 - cents(step_on(day), day), 0) for day in workdays)
amounts = [sum(wages) + short, sum(wages), 0, short, 0, 0]

lines = report()
assert lines[2:2 + COUNT * STEPS] == [
    [name, str(step + 1), money(max(2300, cents(step, day))), str(day)]
    for name in names for step, day in enumerate([START] + raises)]
assert lines[-1] == ["Total"] + [money(amount * COUNT) for amount in amounts], lines[-1]

# Each Monday's correction replaces a second row too, and each Friday was worked during leave.
with open("timesheets.csv", "a") as file:
    file.writelines(f"{name},{monday},c0,1\n" for monday in mondays for name in names)
fridays = [(name, friday) for friday in workdays[4::5] for name in names]
write("leave", "apprentice,from,to", (f"{name},{friday},{friday}" for name, friday in fridays))

lines = [" ".join(words) for words in report()]
assert lines[lines.index("To check") + 1:] == [
    f"{name} has work during the leave on line {line} of leave.csv first on {friday}."
    for line, (name, friday) in enumerate(fridays, 2)] + [
    f"{name}'s correction on line {line} of corrections.csv replaces 2 timesheet rows."
    for line, name in enumerate(names * WEEKS, 2)]
