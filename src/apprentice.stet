// One apprentice's records, after corrections. The lists may be in any order.
import ./units { DailyHours, Day }

// `category` is a position in the program's list of categories.
pub data Work { day: Day, category: Size, hours: DailyHours }

pub data Class { day: Day, hours: DailyHours }

// Both ends are days of leave. `to` is none until the apprentice's return is known.
pub data Leave { from: Day, to: Day? }

pub data Apprentice {
  name: Text,
  start: Day,
  work: List<Work> = [],
  classes: List<Class> = [],
  leave: List<Leave> = [],
}
