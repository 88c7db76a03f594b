// What the apprenticeship program sets for everyone: its wage table, and its categories of work.
import ./units { Rate, TotalHours }

pub data Category { name: Text, cap: TotalHours }

// The requirements are totals since the apprenticeship began, and not since the step before.
pub data Step {
  name: Text,
  rate: Rate,
  work_hours: TotalHours,
  class_hours: TotalHours,
  months: Size,
}

pub data Program { steps: List<Step>, categories: List<Category> }
