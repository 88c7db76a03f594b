// Lemmas about the wage tables. None of this is built.
part of program

// What holds of neighboring tables holds of any two.
proof fn tables_are_in_order(program: Program) {
  claim every late in 0..program.tables.size {
    every early in 0..late { program.tables[late].can_follow(program.tables[early]) }
  }
}

pub proof fn no_step_pays_less_later(program: Program, step: Int, early: Int, late: Int) {
  require 0 <= step < program.tables[0].steps.size, early <= late
  claim in_force(program, early).steps[step].rate <= in_force(program, late).steps[step].rate

  tables_are_in_order(program)
}

// Whether `after` is `before` with one more table, at position `at` and dated `effective`.
pub spec fn has_added_table(before: Program, after: Program, at: Int, effective: Int) -> Bool {
  0 <= at < after.tables.size
    and after.tables[at].effective is some(day)
    and day == effective
    and after.tables.without(at) == before.tables
    and after.categories == before.categories
}

pub proof fn a_table_leaves_earlier_days_alone(
  before: Program,
  after: Program,
  at: Int,
  effective: Int,
  day: Int,
) {
  require has_added_table(before, after, at, effective), day < effective
  require (before.tables[0].effective else day) <= day
  claim in_force(after, day) == in_force(before, day)
}
