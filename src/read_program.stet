// Reads wage_table.csv and categories.csv.
import csv
import format { Flat }
import time { Date }
import unicode
import ./program { Category, Program, Step, WageTable }
import ./sheets { Place, Row, Sheets }
import ./units { Day, date_text }

// The day on which a row's table takes effect, which is none if the file has no such column. Its
// cell is read as a Date, since a `Date?` would take a blank one for a missing column.
data Effective { day: Day? }

Effective is StandIn {
  fn stand_in(self) -> Date { panic("wage_table.csv is never written") }

  fn from_stand_in(take date: Date) -> Effective? {
    claim result is some(effective) and effective.day == time.epoch_day(date)

    Effective { day: date.day_number() }
  }
}

data WageCells is csv.Csv { step: Flat<Step>, effective: Effective = Effective { day: none } }

data WageRow { effective: Day?, step: Step, place: Place }

pub fn read_program(files: Sheets) -> Program {
  // No row is skipped, changed or moved, and each is in the table of its own date.
  claim if succeeds {
    result.tables.flat_map(wages => wages.steps)
        == wage_cells(files).map(row => row.value.step.value)
      and result.categories == sheets.rows<Category>(files, :categories).map(row => row.value)
  }

  claim if succeeds {
    result.tables.flat_map(wages => wages.steps.map(_ => wages.effective))
      == wage_rows(files).map(row => row.effective)
  }

  categories = read_categories(files)
  listed = wage_rows(files)
  groups = listed.chunks_by(row => row.effective)
  var tables = List<WageTable>()
  for done, rows in groups {
    invariant tables.flat_map(wages => wages.steps)
      == groups[..done].flat_map(group => group).map(row => row.step)
    invariant tables.flat_map(wages => wages.steps.map(_ => wages.effective))
      == groups[..done].flat_map(group => group).map(row => row.effective)

    tables.push(read_table(rows, tables, categories))
  }

  if tables.is_empty() {
    fail Place { sheet: :wage_table, line: 1 }.problem("there are no steps")
  }

  Program { tables, categories }
}

fn wage_cells(files: Sheets) -> List<Row<WageCells>> {
  claim if succeeds {
    result == sheets.rows<WageCells>(files, :wage_table, optional: ["effective"])
  }

  sheets.rows<WageCells>(files, :wage_table, optional: ["effective"]) catch problem {
    // A mistake in `effective` is named only if the rest of the file can be read.
    _ = sheets.rows<Step>(files, :wage_table)
    fail problem
  }
}

fn wage_rows(files: Sheets) -> List<WageRow> {
  claim if succeeds {
    result.map(row => row.step) == wage_cells(files).map(row => row.value.step.value)
  }

  claim if succeeds {
    result.map(row => row.effective) == wage_cells(files).map(row => row.value.effective.day)
  }

  rows = wage_cells(files).map(row => WageRow {
    effective: row.value.effective.day,
    step: row.value.step.value,
    place: row.place,
  })

  for at in 1..rows.size {
    if rows[at].effective is some(day) and rows[at - 1].effective is some(above) and day < above {
      fail rows[at].place.problem("effective: {date_text(day)} is earlier than the row above")
    }
  }

  rows
}

// `rows` all have the same date, and follow those of the `earlier` tables.
fn read_table(rows: [WageRow], earlier: [WageTable], categories: [Category]) -> WageTable {
  claim if succeeds {
    result.steps == rows.map(row => row.step) and result.effective == rows[0].effective
  }

  var steps = List<Step>()
  for at, row in rows {
    complaint = fault_across_tables(row.step, at, earlier)
      else fault_within_table(row.step, steps, categories)
    if complaint is some(message) { fail row.place.problem(message) }
    steps.push(row.step)
  }

  if earlier.first() is some(first) and first.steps.get(steps.size) is some(missing) {
    fail rows[rows.size - 1].place.problem(
      "this table ends without step {missing.name}, which the first table has"
    )
  }

  WageTable { effective: rows[0].effective, steps }
}

// Says why `step` can't be at position `at` of a table that follows the `earlier` ones, if it
// can't.
fn fault_across_tables(step: Step, at: Size, earlier: [WageTable]) -> Text? {
  first = try earlier.first()
  expected =
    first.steps.get(at) else return "step {step.name} is past the end of the first table's steps"
  if not is_same_name(step.name, expected.name) {
    return "step {step.name} is where the first table has step {expected.name}"
  }

  if step.rate < earlier[earlier.size - 1].steps[at].rate {
    return "step {step.name} pays less than it did in the table before"
  }

  none
}

// Says why `step` can't follow the `earlier` steps of its own table, if it can't.
fn fault_within_table(step: Step, earlier: [Step], categories: [Category]) -> Text? {
  if earlier.any(other => is_same_name(other.name, step.name)) {
    return "step {step.name} is listed twice"
  }

  previous = earlier.last() else {
    if step.requires_nothing() { return none }
    return "the first step is the starting wage, so its hours and months have to be 0"
  }

  if step.rate < previous.rate {
    return "step {step.name} pays less than step {previous.name}"
  }

  if step.work_hours < previous.work_hours
      or step.class_hours < previous.class_hours
      or step.months < previous.months {
    return "step {step.name} requires less than step {previous.name}, but requirements are totals since the start"
  }

  all_caps = categories.sum(category => category.cap)
  if step.work_hours > all_caps {
    return "nobody can reach step {step.name}, since the caps add up to only {all_caps} hours"
  }

  none
}

fn read_categories(files: Sheets) -> List<Category> {
  claim if succeeds {
    result == sheets.rows<Category>(files, :categories).map(row => row.value)
  }

  var categories = List<Category>()
  for row in sheets.rows<Category>(files, :categories) {
    if categories.any(other => is_same_name(other.name, row.value.name)) {
      fail row.place.problem("{row.value.name} is listed twice")
    }

    categories.push(row.value)
  }

  categories
}

fn is_same_name(a: Str, b: Str) -> Bool { unicode.name_key(a) == unicode.name_key(b) }
