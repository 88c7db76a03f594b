// Divides an apprentice's days into runs, each at one step and one rate.
part proofs/runs

import ./apprentice { Apprentice }
import ./earnings { are_first_days, rate_due, step_and_rate, step_held }
import ./program { Program }
import ./progress { hours_worked }
import ./units { Day, Hours, Rate }

// `step` is a position in the wage tables. `hours` are all those worked, cap or no cap.
pub data Run { from: Day, to: Day, step: Size, rate: Rate, hours: Hours }

spec fn is_like(run: Run, program: Program, apprentice: Apprentice, day: Int) -> Bool {
  run.step == step_held(program, apprentice, day)
    and run.rate.units == rate_due(program, apprentice, day)
}

// Whether the run has its days' step, rate and hours, and goes on for as long as those two last.
pub spec fn is_run(run: Run, program: Program, apprentice: Apprentice, today: Int) -> Bool {
  apprentice.start <= run.from <= run.to <= today
    and (every day in run.from..=run.to { is_like(run, program, apprentice, day) })
    and (run.to == today or not is_like(run, program, apprentice, run.to + 1))
    and run.hours.units == hours_worked(apprentice, run.from, run.to)
}

// The day after the first `count` runs.
pub spec fn day_after(runs: [Run], count: Int, start: Int) -> Int {
  if runs.get(count - 1) is some(last) { last.to + 1 } else { start }
}

// Whether the runs follow one another from the start through today.
pub spec fn are_runs(runs: [Run], program: Program, apprentice: Apprentice, today: Int) -> Bool {
  day_after(runs, runs.size, apprentice.start) == max(today + 1, apprentice.start)
    and every at, run in runs {
      run.from == day_after(runs, at, apprentice.start) and is_run(run, program, apprentice, today)
    }
}

// Returns the runs from the start through today. `reached` has the day on which each step was
// reached.
pub fn rate_runs(
  program: Program,
  apprentice: Apprentice,
  reached: [Day?],
  today: Day,
) -> List<Run> {
  proved require are_first_days(reached, program, apprentice, today)
  claim are_runs(result, program, apprentice, today)

  var runs = List<Run>(), from: Int = apprentice.start
  for to in apprentice.start..today + 1 {
    invariant from == day_after(runs, runs.size, apprentice.start)
    invariant apprentice.start <= from <= to and (to <= today or from == to)
    invariant every at, run in runs {
      run.from == day_after(runs, at, apprentice.start) and is_run(run, program, apprentice, today)
    }

    invariant every day in from..to {
      step_held(program, apprentice, day) == step_held(program, apprentice, to)
        and rate_due(program, apprentice, day) == rate_due(program, apprentice, to)
    }

    proof earnings.last_reached_is_held(program, apprentice, reached, today, to)
    proof earnings.last_reached_is_held(program, apprentice, reached, today, min(to + 1, today))
    (step, rate) = step_and_rate(program, apprentice, reached, to)
    if to < today and step_and_rate(program, apprentice, reached, to + 1) == (step, rate) {
      continue
    }

    runs.push(Run { from, to, step, rate, hours: total_hours(apprentice, from, to) })
    from = to + 1
  }

  runs
}

pub data RateChange { step: Size, was: Rate, now: Rate, from: Day }

spec fn is_between(change: RateChange, before: Run, run: Run) -> Bool {
  before.step == run.step
    and change == RateChange { step: run.step, was: before.rate, now: run.rate, from: run.from }
}

// A run that has the same step as the one before it can only have begun with a new table.
pub fn rate_changes(runs: [Run]) -> List<RateChange> {
  claim every change: RateChange {
    result.has(change) == any at in 1..runs.size { is_between(change, runs[at - 1], runs[at]) }
  }

  var changes = List<RateChange>()
  for at in 1..runs.size {
    (before, run) = (runs[at - 1], runs[at])
    if run.step == before.step {
      changes.push(RateChange { step: run.step, was: before.rate, now: run.rate, from: run.from })
    }
  }

  changes
}

fn total_hours(apprentice: Apprentice, from: Day, to: Day) -> Hours {
  claim result.units == hours_worked(apprentice, from, to)

  var total: Hours = 0
  for entry in apprentice.work {
    if from <= entry.day <= to { total += entry.hours }
  }

  total
}
