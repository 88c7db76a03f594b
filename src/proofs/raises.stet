// Shows that the records leave only one answer for a step's dates. None of this is built.
part of raises

pub proof fn milestones_are_unique(
  categories: [Category],
  step: Step,
  apprentice: Apprentice,
  today: Day,
  one: Milestones,
  other: Milestones,
) {
  require is_dated(one, categories, step, apprentice, today),
    is_dated(other, categories, step, apprentice, today)
  claim one == other

  only_one_first_day(
    one.work_hours,
    other.work_hours,
    apprentice.start,
    today,
    day => counted_by(categories, apprentice.work, day) >= step.work_hours.units,
  )
  only_one_first_day(
    one.class_hours,
    other.class_hours,
    apprentice.start,
    today,
    day => attended_by(apprentice.classes, day) >= step.class_hours.units,
  )
  only_one_first_day(
    one.months,
    other.months,
    apprentice.start,
    today,
    day => served_before(apprentice.start, apprentice.leave, day)
      >= days_to_serve(apprentice.start, step.months),
  )
}

proof fn only_one_first_day(
  one: Day?,
  other: Day?,
  start: Int,
  today: Int,
  holds: fn(Int) -> Bool,
) {
  require is_first_day(one, start, today, holds), is_first_day(other, start, today, holds)
  claim one == other
}
