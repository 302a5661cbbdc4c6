// The dates in tests. A scene starts on March 1, 2027.
import time { Date }
import /share/period { Period }

// Days are numbered from March 1, which is day 1.
pub fn march(day: Int) -> Date {
  (Date.of(2027, 3, 1)?.plus_days(day - 1)) else panic("that's a date")
}

pub fn days(first: Int, last: Int) -> Period { Period { first: march(first), last: march(last) } }
