// Proves that payroll is told of just the right rate changes. None of this is built.
part of runs

// Whether a table changed the rate of the step held, on a day when no step was reached.
spec fn is_due(change: RateChange, program: Program, apprentice: Apprentice, today: Int) -> Bool {
  apprentice.start < change.from <= today
    and change.step == step_held(program, apprentice, change.from - 1)
    and change.step == step_held(program, apprentice, change.from)
    and change.was.units == rate_due(program, apprentice, change.from - 1)
    and change.now.units == rate_due(program, apprentice, change.from)
    and change.was != change.now
}

pub proof fn just_the_rate_changes_are_found(
  runs: [Run],
  program: Program,
  apprentice: Apprentice,
  today: Day,
  change: RateChange,
) {
  require are_runs(runs, program, apprentice, today)
  claim rate_changes(runs).has(change) == is_due(change, program, apprentice, today)

  // A run has one rate, so a day whose rate isn't the day before's has to begin one.
  if is_due(change, program, apprentice, today) {
    at = run_of(runs, runs.size, apprentice.start, change.from)
    prove runs[at].from == change.from and at > 0
  }
}

// The position of the run that `day` is in, among the first `count`.
spec fn run_of(runs: [Run], count: Int, start: Int, day: Int) -> Int {
  claim if count > 0 and start <= day < day_after(runs, count, start) {
    0 <= result < count
      and day_after(runs, result, start) <= day < day_after(runs, result + 1, start)
  }

  if count <= 1 { return 0 }
  if day >= day_after(runs, count - 1, start) {
    count - 1
  } else {
    run_of(runs, count - 1, start, day)
  }
}
