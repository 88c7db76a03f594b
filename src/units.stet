// The quantities that every other module shares.
import time

// The rules count days by number, and dates are only for reading and printing.
pub type Day = time.DayNumber

pub type Hours = Decimal(2)
pub type DailyHours = Hours where 0 <= it <= 24
pub type TotalHours = Hours where it >= 0

// The limits on money are far above any wage. They keep sums and products exact in an Int.
pub type Usd = Decimal(2)
pub type Rate = Usd where 0 <= it <= 1_000_000
pub type Amount = Usd where -10_000_000 <= it <= 10_000_000
