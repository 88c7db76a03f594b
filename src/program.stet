// What the apprenticeship program sets for everyone: its wage table, and its categories of work.
import csv
import ./units { Months, Name, Rate, TotalHours }

pub data Category { name: Name, cap: TotalHours }
pub Category is csv.Csv { name as "category" }

// The requirements are totals since the apprenticeship began, and not since the step before.
pub data Step {
  name: Name,
  rate: Rate,
  work_hours: TotalHours,
  class_hours: TotalHours,
  months: Months,
}

pub Step is csv.Csv { name as "step" }

pub fn Step.requires_nothing(self) -> Bool {
  @work_hours == 0 and @class_hours == 0 and @months == 0
}

// The first step is the starting wage.
pub data Program { steps: List<Step>, categories: List<Category> }
  where @steps.size > 0 and @steps[0].requires_nothing()
