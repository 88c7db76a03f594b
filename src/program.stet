// What the apprenticeship program sets for everyone: its wage tables, and its categories of work.
part proofs/program

import csv
import ./units { Day, Months, Name, Rate, TotalHours }

pub data Category { name: Name, cap: TotalHours }
pub Category is csv.Csv { name as "category" }

// The requirements are totals since the apprenticeship began, and not since the step before.
pub data Step {
  name: Name,
  rate: Rate,
  work_hours: TotalHours,
  class_hours: TotalHours,
  months: Months,
}

pub Step is csv.Csv { name as "step" }

pub fn Step.requires_nothing(self) -> Bool {
  @work_hours == 0 and @class_hours == 0 and @months == 0
}

// The first step is the starting wage. A table with no date covers all dates.
pub data WageTable { effective: Day?, steps: List<Step> }
  where @steps.size > 0 and @steps[0].requires_nothing(),
    every high in 0..@steps.size {
      every low in 0..high { @steps[low].rate <= @steps[high].rate }
    }

pub fn WageTable.has_begun(self, day: Day) -> Bool { (@effective else day) <= day }

// Whether this table is the later of the two, and has as many steps, none of which pays less.
fn WageTable.can_follow(self, before: WageTable) -> Bool {
  before.effective is some(earlier)
    and @effective is some(later)
    and earlier < later
    and @steps.size == before.steps.size
    and every at in 0..@steps.size { before.steps[at].rate <= @steps[at].rate }
}

// A step is known by its position, which is the same in every table.
pub data Program { tables: List<WageTable>, categories: List<Category> }
  where @tables.size > 0, every at in 1..@tables.size { @tables[at].can_follow(@tables[at - 1]) }

// The last table that's dated on or before `day`. The program never asks about a day before the
// first.
pub spec fn in_force(program: Program, day: Int) -> WageTable {
  claim result.steps.size == program.tables[0].steps.size

  at = program.tables.find_last_where(wages => (wages.effective else day) <= day) else 0
  program.tables[at]
}

pub fn Program.table_on(self, day: Day) -> read WageTable {
  require @tables[0].has_begun(day)
  claim result == in_force(self, day)

  // No table is used before its date, or once a later one's date has come.
  claim @tables.has(result) and (result.effective is not some(since) or since <= day)
  claim every other in @tables {
    if other.effective is some(since) and since <= day {
      result.effective is some(latest) and since <= latest
    }
  }

  // The search relies on the dates only rising.
  proof tables_are_in_order(self)
  @tables[@tables.partition_point(wages => wages.has_begun(day)) - 1]
}

pub fn Program.is_dated(self) -> Bool { @tables[0].effective is not none }

// Later tables may spell it in another case.
pub fn Program.step_name(self, step: Size) -> Str { @tables[0].steps[step].name }
