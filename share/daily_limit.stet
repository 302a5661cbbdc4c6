// How many submissions an agency may have recorded in a day.

pub type DailyLimit = Int where 1 <= it <= 100_000, "Enter from 1 to 100,000 submissions."

pub const first_daily_limit: DailyLimit = 50
