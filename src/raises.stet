// Finds the day on which an apprentice reached a step.
import ./apprentice { Apprentice }
import ./months { days_in_months, days_to_serve }
import ./program { Category, Step }
import ./progress { attended_by, counted_by, served_before }
import ./units { Day }

// The first day on which each of a step's requirements was met, or none if it hasn't been yet.
pub data Milestones { work_hours: Day?, class_hours: Day?, months: Day? }

// A step is reached on the day that the last of its requirements is met.
pub fn Milestones.reached(self) -> Day? { max(try @work_hours, max(try @class_hours, try @months)) }

// Whether all three of the step's requirements are met on `day`.
pub spec fn qualifies(
  categories: [Category],
  step: Step,
  apprentice: Apprentice,
  day: Int,
) -> Bool {
  counted_by(categories, apprentice.work, day) >= step.work_hours.units
    and attended_by(apprentice.classes, day) >= step.class_hours.units
    and served_before(apprentice.start, apprentice.leave, day)
      >= days_to_serve(apprentice.start, step.months)
}

pub fn milestones(
  categories: [Category],
  step: Step,
  apprentice: Apprentice,
  today: Day,
) -> Milestones {
  // The step is reached on the first day that qualifies, and not at all if none does.
  claim if result.reached() is some(reached) { apprentice.start <= reached <= today }
  claim every day in apprentice.start..=today {
    qualifies(categories, step, apprentice, day)
      == (result.reached() is some(reached) and reached <= day)
  }

  Milestones {
    work_hours: work_hours_met(categories, step, apprentice, today),
    class_hours: class_hours_met(step, apprentice, today),
    months: months_met(step, apprentice, today),
  }
}

fn work_hours_met(categories: [Category], step: Step, apprentice: Apprentice, today: Day) -> Day? {
  claim if result is some(met) { apprentice.start <= met <= today }
  claim every day in apprentice.start..=today {
    (counted_by(categories, apprentice.work, day) >= step.work_hours.units)
      == (result is some(met) and met <= day)
  }

  // Hours that are enough on one day are enough on every later day, as `first_day` needs.
  proof progress.counted_hours_never_fall(categories, apprentice.work)
  first_day(apprentice.start, today, day => {
    progress.counted_hours(categories, apprentice.work, day) >= step.work_hours
  })
}

fn class_hours_met(step: Step, apprentice: Apprentice, today: Day) -> Day? {
  claim if result is some(met) { apprentice.start <= met <= today }
  claim every day in apprentice.start..=today {
    (attended_by(apprentice.classes, day) >= step.class_hours.units)
      == (result is some(met) and met <= day)
  }

  // The search relies on classroom hours only adding up.
  proof progress.class_hours_never_fall(apprentice.classes)
  first_day(apprentice.start, today, day => {
    progress.class_hours(apprentice.classes, day) >= step.class_hours
  })
}

fn months_met(step: Step, apprentice: Apprentice, today: Day) -> Day? {
  claim if result is some(met) { apprentice.start <= met <= today }
  claim every day in apprentice.start..=today {
    (served_before(apprentice.start, apprentice.leave, day)
        >= days_to_serve(apprentice.start, step.months))
      == (result is some(met) and met <= day)
  }

  // The search relies on leave only pausing the count of days, and never taking any back.
  proof progress.days_served_never_fall(apprentice.start, apprentice.leave)
  needed = try days_in_months(apprentice.start, step.months)
  first_day(apprentice.start, today, day => progress.days_served(apprentice, day) >= needed)
}

// This is a binary search, so a requirement that's met on one day has to stay met.
inline fn first_day(start: Day, today: Day, is_met: fn(Day) -> Bool) -> Day? {
  if start > today { return none }
  first = start + (today - start + 1).partition_point(offset => not is_met(start + offset))
  if first <= today { first } else { none }
}
