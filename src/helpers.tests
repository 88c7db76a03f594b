import time { Date }
import ./units { Day }

pub fn day(text: Str) -> Day {
  date = Date.parse(text) else panic("a test's dates are valid")
  date.day_number()
}
