// Divides an apprentice's days into runs, each at one step and one rate.
import ./apprentice { Apprentice }
import ./earnings { step_and_rate }
import ./program { Program }
import ./units { Day, Hours, Rate }

// `step` is a position in the wage tables. `hours` are all those worked, cap or no cap.
pub data Run { from: Day, to: Day, step: Size, rate: Rate, hours: Hours }

// Returns the runs from the start through today. `reached` has the day on which each step was
// reached.
pub fn rate_runs(
  program: Program,
  apprentice: Apprentice,
  reached: [Day?],
  today: Day,
) -> List<Run> {
  var runs = List<Run>(), from: Int = apprentice.start
  for to in apprentice.start..today + 1 {
    (step, rate) = step_and_rate(program, reached, to)
    if to < today and step_and_rate(program, reached, to + 1) == (step, rate) { continue }
    runs.push(Run { from, to, step, rate, hours: total_hours(apprentice, from, to) })
    from = to + 1
  }

  runs
}

fn total_hours(apprentice: Apprentice, from: Day, to: Day) -> Hours {
  var total: Hours = 0
  for entry in apprentice.work {
    if from <= entry.day <= to { total += entry.hours }
  }

  total
}
