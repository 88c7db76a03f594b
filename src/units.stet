// The quantities that every other module shares. The upper limits are far above any real value, and
// are there to keep sums and products within an Int.
import time

// The rules count days by number, and dates are only for reading and printing.
pub type Day = time.DayNumber

pub type Months = Int where it >= 0, "can't be negative"
pub type Name = Text where not it.is_blank(), "can't be blank"

pub type Hours = Decimal(2)
pub type DailyHours = Hours where 0 <= it <= 24, "has to be from 0 to 24"
pub type TotalHours = Hours where 0 <= it <= 1_000_000, "has to be from 0 to 1,000,000"

pub type Usd = Decimal(2)
pub type Rate = Usd where 0 <= it <= 1_000_000, "has to be from 0 to 1,000,000"
pub type Amount = Usd where -10_000_000 <= it <= 10_000_000, "has to be within 10,000,000 of 0"

pub fn date_text(day: Day) -> Text { "{time.Date.from_day_number(day)}" }

// Writes hours or money, as in 1,234.50.
pub fn figure<D: Decimal>(value: D) -> Text { value.text().with_commas() }
