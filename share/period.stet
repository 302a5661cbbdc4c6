// A run of whole days.
import time { Date }

// It includes its first day and its last.
pub data Period { first: Date, last: Date } where first <= last

pub fn Period.lasting(first: Date, days: Int) -> Period {
  claim result.first == first and time.days_between(first, result.last) == days - 1

  Period { first, last: first.plus_days(days - 1) else panic("that's after the year 9999") }
}

pub fn Period.covers(self, day: Date) -> Bool { @first <= day and day <= @last }

pub fn Period.overlaps(self, other: Period) -> Bool {
  @first <= other.last and other.first <= @last
}

pub fn Period.days(self) -> Int { time.days_between(@first, @last) + 1 }

// This counts today, so it's 1 on the last day.
pub fn Period.days_left(self, today: Date) -> Int { time.days_between(today, @last) + 1 }

pub fn Period.ends_soon(self, today: Date) -> Bool { 1 <= @days_left(today) <= 7 }
