// Finds the day on which an apprentice reached a step.
part proofs/raises

import ./apprentice { Apprentice }
import ./months { days_in_months, days_to_serve }
import ./program { Category, Step }
import ./progress { attended_by, counted_by, served_before }
import ./units { Day }

// The first day on which each of a step's requirements was met, or none if it hasn't been yet.
pub data Milestones { work_hours: Day?, class_hours: Day?, months: Day? }

// A step is reached on the day that the last of its requirements is met.
pub fn Milestones.reached(self) -> Day? { max(try @work_hours, max(try @class_hours, try @months)) }

// Whether all three of the step's requirements are met on `day`.
pub spec fn qualifies(
  categories: [Category],
  step: Step,
  apprentice: Apprentice,
  day: Int,
) -> Bool {
  counted_by(categories, apprentice.work, day) >= step.work_hours.units
    and attended_by(apprentice.classes, day) >= step.class_hours.units
    and served_before(apprentice.start, apprentice.leave, day)
      >= days_to_serve(apprentice.start, step.months)
}

// Whether `met` is the first day from `start` through `today` on which a requirement holds, or none
// if there's no such day.
pub spec fn is_first_day(met: Day?, start: Int, today: Int, holds: fn(Int) -> Bool) -> Bool {
  (met is not some(first) or start <= first <= today)
    and every day in start..=today { holds(day) == (met is some(first) and first <= day) }
}

// Whether the step, and each of its requirements, has the first day on which it was met.
pub spec fn is_dated(
  dates: Milestones,
  categories: [Category],
  step: Step,
  apprentice: Apprentice,
  today: Int,
) -> Bool {
  start = apprentice.start
  is_first_day(dates.reached(), start, today, day => qualifies(categories, step, apprentice, day))
    and is_first_day(dates.work_hours, start, today, day => {
      counted_by(categories, apprentice.work, day) >= step.work_hours.units
    })
    and is_first_day(dates.class_hours, start, today, day => {
      attended_by(apprentice.classes, day) >= step.class_hours.units
    })
    and is_first_day(dates.months, start, today, day => {
      served_before(start, apprentice.leave, day) >= days_to_serve(start, step.months)
    })
}

pub fn milestones(
  categories: [Category],
  step: Step,
  apprentice: Apprentice,
  today: Day,
) -> Milestones {
  claim is_dated(result, categories, step, apprentice, today)

  Milestones {
    work_hours: work_hours_met(categories, step, apprentice, today),
    class_hours: class_hours_met(step, apprentice, today),
    months: months_met(step, apprentice, today),
  }
}

fn work_hours_met(categories: [Category], step: Step, apprentice: Apprentice, today: Day) -> Day? {
  claim is_first_day(result, apprentice.start, today, day => {
    counted_by(categories, apprentice.work, day) >= step.work_hours.units
  })

  // Hours that are enough on one day are enough on every later day, as `first_day` needs.
  proof progress.counted_hours_never_fall(categories, apprentice.work)
  first_day(apprentice.start, today, day => {
    progress.counted_hours(categories, apprentice.work, day) >= step.work_hours
  })
}

fn class_hours_met(step: Step, apprentice: Apprentice, today: Day) -> Day? {
  claim is_first_day(result, apprentice.start, today, day => {
    attended_by(apprentice.classes, day) >= step.class_hours.units
  })

  // The search relies on classroom hours only adding up.
  proof progress.class_hours_never_fall(apprentice.classes)
  first_day(apprentice.start, today, day => {
    progress.class_hours(apprentice.classes, day) >= step.class_hours
  })
}

fn months_met(step: Step, apprentice: Apprentice, today: Day) -> Day? {
  claim is_first_day(result, apprentice.start, today, day => {
    served_before(apprentice.start, apprentice.leave, day)
      >= days_to_serve(apprentice.start, step.months)
  })

  // The search relies on leave only pausing the count of days, and never taking any back.
  proof progress.days_served_never_fall(apprentice.start, apprentice.leave)
  needed = try days_in_months(apprentice.start, step.months)
  first_day(apprentice.start, today, day => progress.days_served(apprentice, day) >= needed)
}

// This is a binary search, so a requirement that's met on one day has to stay met.
inline fn first_day(start: Day, today: Day, is_met: fn(Day) -> Bool) -> Day? {
  if start > today { return none }
  first = start + (today - start + 1).partition_point(offset => not is_met(start + offset))
  if first <= today { first } else { none }
}
