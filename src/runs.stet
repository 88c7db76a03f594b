// Divides an apprentice's days into runs, each at one step and one rate.
import ./apprentice { Apprentice }
import ./earnings { step_and_rate }
import ./program { Program }
import ./units { Day, Hours, Rate }

// `step` is a position in the wage tables. `hours` are all those worked, cap or no cap.
pub data Run { from: Day, to: Day, step: Size, rate: Rate, hours: Hours }

// Returns the runs from the start through today. `reached` has the day on which each step was
// reached.
pub fn rate_runs(
  program: Program,
  apprentice: Apprentice,
  reached: [Day?],
  today: Day,
) -> List<Run> {
  var runs = List<Run>(), from: Int = apprentice.start
  for to in apprentice.start..today + 1 {
    (step, rate) = step_and_rate(program, reached, to)
    if to < today and step_and_rate(program, reached, to + 1) == (step, rate) { continue }
    runs.push(Run { from, to, step, rate, hours: total_hours(apprentice, from, to) })
    from = to + 1
  }

  runs
}

pub data RateChange { step: Size, was: Rate, now: Rate, from: Day }

// A run that has the same step as the one before it can only have begun with a new table.
pub fn rate_changes(runs: [Run]) -> List<RateChange> {
  var changes = List<RateChange>()
  for at in 1..runs.size {
    (before, run) = (runs[at - 1], runs[at])
    if run.step == before.step {
      changes.push(RateChange { step: run.step, was: before.rate, now: run.rate, from: run.from })
    }
  }

  changes
}

fn total_hours(apprentice: Apprentice, from: Day, to: Day) -> Hours {
  var total: Hours = 0
  for entry in apprentice.work {
    if from <= entry.day <= to { total += entry.hours }
  }

  total
}
