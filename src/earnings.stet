// Gives each timesheet entry the rate that the apprentice had earned by its day.
import ./apprentice { Apprentice }
import ./program { Program }
import ./progress
import ./raises { qualifies }
import ./units { DailyHours, Day, Rate }

// It has no category, since caps have no bearing on what's paid.
pub data Shift { day: Day, hours: DailyHours, rate: Rate }

// Whether `rate` is the best rate of the steps whose requirements are met on `day`.
spec fn is_rate_due(program: Program, apprentice: Apprentice, day: Int, rate: Rate) -> Bool {
  (every step in program.steps {
    if qualifies(program.categories, step, apprentice, day) { step.rate <= rate }
  })
    and (any step in program.steps {
      qualifies(program.categories, step, apprentice, day) and step.rate == rate
    })
}

// That rate, in cents.
pub spec fn rate_due(program: Program, apprentice: Apprentice, day: Int) -> Int {
  claim every rate: Rate {
    if is_rate_due(program, apprentice, day, rate) { result == rate.units }
  }

  rates = program.steps.map(step => {
    if qualifies(program.categories, step, apprentice, day) { step.rate.units } else { 0 }
  })

  rates.max() else 0
}

pub fn shifts(program: Program, apprentice: Apprentice, today: Day) -> List<Shift> {
  require every entry in apprentice.work { apprentice.start <= entry.day <= today }

  // Every entry is there once, with all of its hours, at the rate that's due.
  claim result.size == apprentice.work.size
  claim every at, entry in apprentice.work {
    result[at].day == entry.day
      and result[at].hours == entry.hours
      and is_rate_due(program, apprentice, entry.day, result[at].rate)
      and result[at].rate.units == rate_due(program, apprentice, entry.day)
  }

  reached = program.steps.map(
    step => raises.milestones(program.categories, step, apprentice, today).reached()
  )

  apprentice.work.map(entry => Shift {
    day: entry.day,
    hours: entry.hours,
    rate: rate_on(program, reached, entry.day),
  })
}

// `reached` has the day on which each step was reached.
fn rate_on(program: Program, reached: [Day?], day: Day) -> Rate {
  require reached.size == program.steps.size
  claim every at, step in program.steps {
    if reached[at] is some(since) and since <= day { step.rate <= result }
  }

  claim any at, step in program.steps {
    reached[at] is some(since) and since <= day and step.rate == result
  }

  var best: Rate? = none
  for at, step in program.steps {
    invariant every done in 0..at {
      if reached[done] is some(since) and since <= day {
        best is some(rate) and program.steps[done].rate <= rate
      }
    }

    if reached[at] is some(since) and since <= day { best = max(best else step.rate, step.rate) }
  }

  best else panic("the first step is reached on the first day")
}

// Nobody works for less than the starting wage, and no leave or cap ever takes a raise back.
pub proof fn a_rate_never_falls(program: Program, apprentice: Apprentice, early: Day, late: Day) {
  require apprentice.start <= early <= late

  claim program.steps[0].rate.units <= rate_due(program, apprentice, early)
  claim rate_due(program, apprentice, early) <= rate_due(program, apprentice, late)

  // All three kinds of progress only grow, so a step that's been reached stays reached.
  progress.counted_hours_never_fall(program.categories, apprentice.work)
  progress.class_hours_never_fall(apprentice.classes)  // No class has negative hours.
  progress.days_served_never_fall(apprentice.start, apprentice.leave)  // Leave only pauses them.
  prove qualifies(program.categories, program.steps[0], apprentice, early)
}
