// Proves that a starting rate has no bearing on any date. None of this is built.
import ../apprentice { Apprentice }
import ../program { Program, in_force }
import ../raises { milestones_are_unique }
import ../standing { Standing, is_assessed }
import ../units { Day }

// `was` and `now` are what `assess` gives before and after the rate is added, changed or removed.
pub proof fn a_starting_rate_moves_no_step(
  program: Program,
  before: Apprentice,
  after: Apprentice,
  today: Day,
  was: Standing,
  now: Standing,
) {
  require after == Apprentice { ..before, starting_rate: after.starting_rate }
  require is_assessed(was, program, before, today), is_assessed(now, program, after, today)

  claim now.steps.size == was.steps.size
  claim every step in 0..was.steps.size { now.steps[step].1 == was.steps[step].1 }

  required = in_force(program, before.start).steps
  prove every step in 0..required.size { now.steps[step].1 == was.steps[step].1 } by {
    milestones_are_unique(
      program.categories,
      required[step],
      before,
      today,
      now.steps[step].1,
      was.steps[step].1,
    )
  }
}
