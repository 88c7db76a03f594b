// Proves that a table that's dated after an apprentice's start takes nothing from their past. None
// of this is built.
import ../apprentice { Apprentice }
import ../earnings { rate_due }
import ../program { Program, a_table_leaves_earlier_days_alone, has_added_table, in_force }
import ../raises { milestones_are_unique }
import ../standing { Standing, cents_earned, exact_wages, is_assessed }
import ../units { Day }

// `was` and `now` are what `assess` gives before and after the table is added.
pub proof fn a_new_table_moves_no_step(
  before: Program,
  after: Program,
  at: Int,
  effective: Day,
  apprentice: Apprentice,
  today: Day,
  was: Standing,
  now: Standing,
) {
  require has_added_table(before, after, at, effective)
  require before.tables[0].has_begun(apprentice.start), apprentice.start < effective
  require is_assessed(was, before, apprentice, today), is_assessed(now, after, apprentice, today)

  claim now.steps.size == was.steps.size
  claim every step in 0..was.steps.size { now.steps[step].1 == was.steps[step].1 }

  a_table_leaves_earlier_days_alone(before, after, at, effective, apprentice.start)
  required = in_force(before, apprentice.start).steps
  prove every step in 0..required.size { now.steps[step].1 == was.steps[step].1 } by {
    milestones_are_unique(
      before.categories,
      required[step],
      apprentice,
      today,
      now.steps[step].1,
      was.steps[step].1,
    )
  }
}

// `assess` prices every pay period by `cents_earned`.
pub proof fn a_new_table_changes_no_earlier_wages(
  before: Program,
  after: Program,
  at: Int,
  effective: Day,
  apprentice: Apprentice,
  from: Int,
  to: Int,
) {
  require has_added_table(before, after, at, effective)
  require before.tables[0].has_begun(apprentice.start), apprentice.start < effective
  require every entry in apprentice.work { apprentice.start <= entry.day }
  require to < effective

  claim exact_wages(after, apprentice, from, to) == exact_wages(before, apprentice, from, to)
  claim cents_earned(after, apprentice, from, to) == cents_earned(before, apprentice, from, to)

  a_table_leaves_earlier_days_alone(before, after, at, effective, apprentice.start)
  prove every day in apprentice.start..effective {
    rate_due(after, apprentice, day) == rate_due(before, apprentice, day)
  }
}
