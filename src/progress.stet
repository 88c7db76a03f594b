// How far an apprentice has come by a given day, in each of the three things that a step requires.
// Each `spec fn` says what one of them means, and is never built.
import ./apprentice { Apprentice, Class, Leave, Work }
import ./program { Category }
import ./units { Day, Hours }

// In hundredths of an hour, as are the next two.
pub spec fn worked_by(work: [Work], category: Int, day: Int) -> Int {
  work.sum(entry => if entry.category == category and entry.day <= day {
    entry.hours.units
  } else {
    0
  })
}

pub spec fn counted_by(categories: [Category], work: [Work], day: Int) -> Int {
  range_list(0, categories.size).sum(at => min(worked_by(work, at, day), categories[at].cap.units))
}

pub spec fn attended_by(classes: [Class], day: Int) -> Int {
  classes.sum(class => if class.day <= day { class.hours.units } else { 0 })
}

// The hundredths of an hour on the timesheet from `from` through `to`, whatever their category.
pub spec fn hours_worked(apprentice: Apprentice, from: Int, to: Int) -> Int {
  apprentice.work.sum(entry => if from <= entry.day <= to { entry.hours.units } else { 0 })
}

pub spec fn is_leave(leave: [Leave], day: Int) -> Bool {
  any period in leave {
    period.from <= day and (period.to is not some(to) or day <= to)
  }
}

pub spec fn served_before(start: Int, leave: [Leave], day: Int) -> Int {
  range_list(start, day).count(earlier => not is_leave(leave, earlier))
}

// Returns the hours worked in one category through the end of `day`, whatever its cap.
pub fn hours_in_category(work: [Work], category: Int, day: Day) -> Hours {
  claim result.units == worked_by(work, category, day)

  var total: Hours = 0
  for entry in work {
    if entry.category == category and entry.day <= day { total += entry.hours }
  }

  total
}

// Returns the work hours that count toward a raise, through the end of `day`.
pub fn counted_hours(categories: [Category], work: [Work], day: Day) -> Hours {
  claim result.units == counted_by(categories, work, day)

  var total: Hours = 0
  for at, category in categories { total += min(hours_in_category(work, at, day), category.cap) }
  total
}

pub fn class_hours(classes: [Class], day: Day) -> Hours {
  claim result.units == attended_by(classes, day)

  var total: Hours = 0
  for class in classes {
    if class.day <= day { total += class.hours }
  }

  total
}

fn is_on_leave(leave: [Leave], day: Int) -> Bool {
  claim result == is_leave(leave, day)

  leave.any(period => period.covers(day))
}

// Returns the days served before `day` begins. Asking about each day in turn means that leave
// which overlaps other leave is taken off only once.
pub fn days_served(apprentice: Apprentice, day: Day) -> Int {
  claim result == served_before(apprentice.start, apprentice.leave, day)

  var served = 0
  for earlier in apprentice.start..day {
    if not is_on_leave(apprentice.leave, earlier) { served += 1 }
  }

  served
}

// Progress is never lost as the days go by, which lets a raise be found by binary search.
pub proof fn counted_hours_never_fall(categories: [Category], work: [Work]) {
  claim every early: Int, late: Int {
    if early <= late {
      counted_by(categories, work, early) <= counted_by(categories, work, late)
    }
  }
}

pub proof fn class_hours_never_fall(classes: [Class]) {
  claim every early: Int, late: Int {
    if early <= late { attended_by(classes, early) <= attended_by(classes, late) }
  }
}

pub proof fn days_served_never_fall(start: Int, leave: [Leave]) {
  claim every early: Int, late: Int {
    if early <= late {
      served_before(start, leave, early) <= served_before(start, leave, late)
    }
  }
}

// Once a category is full, more work in it changes nothing on any day.
pub proof fn work_beyond_a_cap_never_counts(
  categories: [Category],
  work: [Work],
  extra: Work,
  day: Int,
) {
  require extra.category < categories.size
  require worked_by(work, extra.category, extra.day) >= categories[extra.category].cap.units

  claim counted_by(categories, work + [extra], day) == counted_by(categories, work, day)
}

// However the leave overlaps other leave, no time is served from its first day through its last.
pub proof fn leave_is_never_served(start: Int, leave: [Leave], period: Leave, day: Int) {
  require leave.has(period), period.from <= day, period.to is not some(to) or day <= to

  claim served_before(start, leave, day + 1) == served_before(start, leave, period.from)
}

// Leave on days that are already leave holds nobody up any further.
pub proof fn no_leave_is_taken_off_twice(start: Int, leave: [Leave], more: [Leave], day: Int) {
  require every each_day: Int { not is_leave(more, each_day) or is_leave(leave, each_day) }

  claim served_before(start, leave + more, day) == served_before(start, leave, day)
}
