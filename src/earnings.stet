// Gives each timesheet entry its rate. The step comes from the requirements in force on the
// apprentice's start, and that step's rate from the table in force on the day of the work. A
// starting rate takes its place for as long as it's higher.
import ./apprentice { Apprentice }
import ./program { Program, in_force, no_step_pays_less_later }
import ./progress
import ./raises { is_first_day, qualifies }
import ./units { DailyHours, Day, Rate }

// It has no category, since caps have no bearing on what's paid.
pub data Shift { day: Day, hours: DailyHours, rate: Rate }

// The position of the highest step whose requirements are met on `day`.
pub spec fn step_held(program: Program, apprentice: Apprentice, day: Int) -> Int {
  claim 0 <= result < program.tables[0].steps.size

  in_force(program, apprentice.start).steps
      .find_last_where(step => qualifies(program.categories, step, apprentice, day))
    else 0
}

// What the apprentice earns on a step whose rate in the table is `scale`.
pub spec fn lifted(scale: Rate, apprentice: Apprentice) -> Rate {
  if apprentice.starting_rate is some(hired_at) and hired_at > scale { hired_at } else { scale }
}

// The held step's rate in the day's table, or the starting rate if that's higher, in cents.
pub spec fn rate_due(program: Program, apprentice: Apprentice, day: Int) -> Int {
  claim every rate: Rate {
    if is_rate_due(program, apprentice, day, rate) { result == rate.units }
  }

  lifted(in_force(program, day).steps[step_held(program, apprentice, day)].rate, apprentice).units
}

// Whether `rate` is the apprentice's best rate for the steps whose requirements are met on `day`.
spec fn is_rate_due(program: Program, apprentice: Apprentice, day: Int, rate: Rate) -> Bool {
  (required, paid) = (in_force(program, apprentice.start), in_force(program, day))
  (every at, step in required.steps {
    if qualifies(program.categories, step, apprentice, day) {
      lifted(paid.steps[at].rate, apprentice) <= rate
    }
  })
    and (any at, step in required.steps {
      qualifies(program.categories, step, apprentice, day)
        and lifted(paid.steps[at].rate, apprentice) == rate
    })
}

// Whether `reached` has the first day on which each step's requirements were met.
pub spec fn are_first_days(
  reached: [Day?],
  program: Program,
  apprentice: Apprentice,
  today: Int,
) -> Bool {
  required = in_force(program, apprentice.start).steps
  reached.size == required.size and every at, step in required {
    is_first_day(
      reached[at],
      apprentice.start,
      today,
      day => qualifies(program.categories, step, apprentice, day),
    )
  }
}

pub fn shifts(
  program: Program,
  apprentice: Apprentice,
  reached: [Day?],
  today: Day,
) -> List<Shift> {
  proved require are_first_days(reached, program, apprentice, today)
  require every entry in apprentice.work { apprentice.start <= entry.day <= today }

  // Every entry is there once, with all of its hours, at the rate that's due.
  claim result.size == apprentice.work.size
  claim every at, entry in apprentice.work {
    result[at].day == entry.day
      and result[at].hours == entry.hours
      and is_rate_due(program, apprentice, entry.day, result[at].rate)
      and result[at].rate.units == rate_due(program, apprentice, entry.day)
  }

  // No hour earns less than its step's rate in that day's table, or than the starting rate.
  claim every shift in result {
    shift.rate >= in_force(program, shift.day).steps[step_held(program, apprentice, shift.day)].rate
      and shift.rate >= (apprentice.starting_rate else 0)
  }

  apprentice.work.map(entry => Shift {
    day: entry.day,
    hours: entry.hours,
    rate: step_and_rate(program, apprentice, reached, entry.day).1,
  })
}

// The last step that's been reached is the highest whose requirements are met.
pub proof fn last_reached_is_held(
  program: Program,
  apprentice: Apprentice,
  reached: [Day?],
  today: Day,
  day: Day,
) {
  require are_first_days(reached, program, apprentice, today), apprentice.start <= day <= today
  claim reached.find_last_where(first => first is some(since) and since <= day) is some(step)
    and step == step_held(program, apprentice, day)
}

// Returns the position of the step held on `day`, and the apprentice's rate on that day. `reached`
// has the day on which each step was reached.
pub fn step_and_rate(
  program: Program,
  apprentice: Apprentice,
  reached: [Day?],
  day: Day,
) -> (Size, Rate) {
  step = reached.find_last_where(first => first is some(since) and since <= day)
    else panic("the first step is reached on the first day")
  (step, own_rate(program, apprentice, step, day))
}

// What `step` pays this apprentice on `day`. A starting rate holds beyond the first step, or else
// reaching a step that pays less would be a pay cut.
pub fn own_rate(program: Program, apprentice: Apprentice, step: Size, day: Day) -> Rate {
  claim result == lifted(in_force(program, day).steps[step].rate, apprentice)

  scale = program.table_on(day).steps[step].rate
  max(scale, apprentice.starting_rate else scale)
}

// Nobody works for less than the first step's rate, and no leave, cap, new table or new step
// lowers anyone's.
pub proof fn a_rate_never_falls(program: Program, apprentice: Apprentice, early: Day, late: Day) {
  require apprentice.start <= early <= late

  claim in_force(program, early).steps[0].rate.units <= rate_due(program, apprentice, early)
  claim rate_due(program, apprentice, early) <= rate_due(program, apprentice, late)

  // All three kinds of progress only grow, so a step that's been reached stays reached.
  progress.counted_hours_never_fall(program.categories, apprentice.work)
  progress.class_hours_never_fall(apprentice.classes)  // No class has negative hours.
  progress.days_served_never_fall(apprentice.start, apprentice.leave)  // Leave only pauses them.

  // So the step held never falls.
  prove step_held(program, apprentice, early) <= step_held(program, apprentice, late)

  // That step pays no less in the later table, where a higher step pays no less than it.
  no_step_pays_less_later(program, step_held(program, apprentice, early), early, late)
}
