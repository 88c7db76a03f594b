// What the apprenticeship program sets for everyone: its wage table, and its categories of work.
import ./units { Rate, TotalHours }

pub data Category { name: Text, cap: TotalHours }

// The requirements are totals since the apprenticeship began, and not since the step before.
pub data Step {
  name: Text,
  rate: Rate,
  work_hours: TotalHours,
  class_hours: TotalHours,
  months: Size,
}

pub fn Step.requires_nothing(self) -> Bool {
  @work_hours == 0 and @class_hours == 0 and @months == 0
}

// The first step is the starting wage.
pub data Program { steps: List<Step>, categories: List<Category> }
  where @steps.size > 0 and @steps[0].requires_nothing()
