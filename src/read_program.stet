// Reads wage_table.csv and categories.csv.
import unicode
import ./program { Category, Program, Step, WageTable }
import ./sheets { Place, Sheets }

pub fn read_program(files: Sheets) -> Program {
  // No row is skipped, changed or moved.
  claim if succeeds {
    result.tables.flat_map(wages => wages.steps)
        == sheets.rows<Step>(files, :wage_table).map(row => row.value)
      and result.categories == sheets.rows<Category>(files, :categories).map(row => row.value)
  }

  categories = read_categories(files)
  var steps = List<Step>()
  for row in sheets.rows<Step>(files, :wage_table) {
    if objection(row.value, steps, categories) is some(message) { fail row.place.problem(message) }
    steps.push(row.value)
  }

  if steps.is_empty() {
    fail Place { sheet: :wage_table, line: 1 }.problem("there are no steps")
  }

  Program { tables: [WageTable { effective: none, steps }], categories }
}

// Says why `step` can't follow the `earlier` ones, if it can't.
fn objection(step: Step, earlier: [Step], categories: [Category]) -> Text? {
  if earlier.any(other => is_same_name(other.name, step.name)) {
    return "step {step.name} is listed twice"
  }

  previous = earlier.last() else {
    if step.requires_nothing() { return none }
    return "the first step is the starting wage, so its hours and months have to be 0"
  }

  if step.rate < previous.rate {
    return "step {step.name} pays less than step {previous.name}"
  }

  if step.work_hours < previous.work_hours
      or step.class_hours < previous.class_hours
      or step.months < previous.months {
    return "step {step.name} requires less than step {previous.name}, but requirements are totals since the start"
  }

  all_caps = categories.sum(category => category.cap)
  if step.work_hours > all_caps {
    return "nobody can reach step {step.name}, since the caps add up to only {all_caps} hours"
  }

  none
}

fn read_categories(files: Sheets) -> List<Category> {
  claim if succeeds {
    result == sheets.rows<Category>(files, :categories).map(row => row.value)
  }

  var categories = List<Category>()
  for row in sheets.rows<Category>(files, :categories) {
    if categories.any(other => is_same_name(other.name, row.value.name)) {
      fail row.place.problem("{row.value.name} is listed twice")
    }

    categories.push(row.value)
  }

  categories
}

fn is_same_name(a: Str, b: Str) -> Bool { unicode.name_key(a) == unicode.name_key(b) }
