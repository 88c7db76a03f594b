// Proves that once a timesheet is corrected, every date and amount is what it would have been had
// the timesheet always been right. None of this is built.
import ../apprentice { Apprentice, have_same_records }
import ../corrections_file { read_corrections }
import ../earnings { rate_due, step_held }
import ../months { days_to_serve }
import ../pay { spans }
import ../program { Program, Step, in_force }
import ../progress { attended_by, counted_by, hours_worked, served_before }
import ../raises { Milestones, is_dated, milestones_are_unique, qualifies }
import ../roster { differ_only_in_work, read_roster }
import ../runs { Run, are_runs }
import ../sheets { Sheets }
import ../standing { Standing, assess, cents_earned, is_assessed }
import ../timesheets { is_true_timesheet, read_timesheets }
import ../timesheets_file { read_entries }
import ../units { Day }

// `faulty` has a timesheet and its corrections. `right` has the true timesheet, and no corrections.
pub proof fn corrected_is_as_if_always_right(
  faulty: Sheets,
  right: Sheets,
  program: Program,
  today: Day,
  key: Text,
) {
  require differ_only_in_work(faulty, right)
  require read_roster(faulty, program, today) returns _
  require read_roster(right, program, today) returns _
  require is_true_timesheet(
    read_entries(right),
    read_entries(faulty),
    read_corrections(faulty, today).all,
  )
  require read_corrections(right, today).all.is_empty()

  spec corrected = read_roster(faulty, program, today).apprentices.get(key)
  spec always_right = read_roster(right, program, today).apprentices.get(key)
  claim (corrected is none) == (always_right is none)
  claim if corrected is some(a) and always_right is some(b) {
    if assess(program, a, today) returns one {
      if assess(program, b, today) returns other { one == other }
    }
  }

  timesheets.true_timesheets_agree(
    read_timesheets(faulty, today).entries,
    read_timesheets(right, today).entries,
    read_entries(right),
    read_entries(faulty),
    read_corrections(faulty, today).all,
  )
  roster.same_entries_give_same_records(faulty, right, program, today)
  if corrected is some(a) and always_right is some(b) {
    same_records_give_same_standing(program, a, b, today)
  }
}

// `assess` claims `is_assessed`, which leaves only one answer for given records.
pub proof fn same_records_give_same_standing(
  program: Program,
  a: Apprentice,
  b: Apprentice,
  today: Day,
) {
  require have_same_records(a, b)

  claim every one: Standing, other: Standing {
    if is_assessed(one, program, a, today) and is_assessed(other, program, b, today) {
      one == other
    }
  } by {
    one_standing(program, a, b, today, one, other)
  }
}

proof fn same_hours_count(program: Program, a: Apprentice, b: Apprentice, day: Int) {
  require have_same_records(a, b)
  claim counted_by(program.categories, a.work, day) == counted_by(program.categories, b.work, day)
}

proof fn same_dates(
  program: Program,
  step: Step,
  a: Apprentice,
  b: Apprentice,
  today: Day,
  one: Milestones,
  other: Milestones,
) {
  require have_same_records(a, b)
  require is_dated(one, program.categories, step, a, today),
    is_dated(other, program.categories, step, b, today)
  claim one == other

  prove every day: Int {
    counted_by(program.categories, a.work, day) == counted_by(program.categories, b.work, day)
  }

  milestones_are_unique(program.categories, step, a, today, one, other)
}

proof fn same_rate(program: Program, a: Apprentice, b: Apprentice, day: Int) {
  require have_same_records(a, b)
  claim step_held(program, a, day) == step_held(program, b, day)
  claim rate_due(program, a, day) == rate_due(program, b, day)

  same_hours_count(program, a, b, day)
}

proof fn same_wages(program: Program, a: Apprentice, b: Apprentice, from: Int, to: Int) {
  require have_same_records(a, b)
  claim hours_worked(a, from, to) == hours_worked(b, from, to)
  claim cents_earned(program, a, from, to) == cents_earned(program, b, from, to)

  prove every day: Int { rate_due(program, a, day) == rate_due(program, b, day) } by {
    same_rate(program, a, b, day)
  }

  permutation_sum(a.work, b.work, entry => if from <= entry.day <= to {
    entry.hours.units * rate_due(program, a, entry.day)
  } else {
    0
  })
}

proof fn same_runs(
  program: Program,
  a: Apprentice,
  b: Apprentice,
  today: Day,
  one: [Run],
  other: [Run],
) {
  require have_same_records(a, b)
  require are_runs(one, program, a, today), are_runs(other, program, b, today)
  claim one == other

  prove every day: Int {
    step_held(program, a, day) == step_held(program, b, day)
      and rate_due(program, a, day) == rate_due(program, b, day)
  } by {
    same_rate(program, a, b, day)
  }

  prove every from: Int, to: Int { hours_worked(a, from, to) == hours_worked(b, from, to) }

  same_first_runs(program, a, today, one, other, min(one.size, other.size))
}

proof fn same_first_runs(
  program: Program,
  a: Apprentice,
  today: Day,
  one: [Run],
  other: [Run],
  count: Int,
) {
  require are_runs(one, program, a, today), are_runs(other, program, a, today)
  require 0 <= count <= min(one.size, other.size)
  claim every at in 0..count { one[at] == other[at] }

  if count > 0 {
    same_first_runs(program, a, today, one, other, count - 1)
    prove one[count - 1].from == other[count - 1].from
    prove one[count - 1].to == other[count - 1].to
  }
}

proof fn one_standing(
  program: Program,
  a: Apprentice,
  b: Apprentice,
  today: Day,
  one: Standing,
  other: Standing,
) {
  require have_same_records(a, b)
  require is_assessed(one, program, a, today), is_assessed(other, program, b, today)
  claim one == other

  required = in_force(program, a.start).steps
  prove every at in 0..required.size { one.steps[at] == other.steps[at] } by {
    same_dates(program, required[at], a, b, today, one.steps[at].1, other.steps[at].1)
  }

  same_runs(program, a, b, today, one.runs, other.runs)
  prove every from: Int, to: Int {
    hours_worked(a, from, to) == hours_worked(b, from, to)
      and cents_earned(program, a, from, to) == cents_earned(program, b, from, to)
  } by {
    same_wages(program, a, b, from, to)
  }

  sum_same(
    spans(a.paychecks, a.start),
    span => cents_earned(program, a, span.from, span.to),
    span => cents_earned(program, b, span.from, span.to),
  )
}
