// The employer's terms, which are the same for every agency.
import calls
import time { Date }
import tzdata

pub type Days = Int where 1 <= it <= 730, "Enter from 1 to 730 days."

pub type Currency = Text
  where it.size == 3 and it.bytes.all(c => c is 'A'..='Z'), "Enter a code such as USD or EUR."

pub data Terms {
  introduction_days: Days = 180,
  application_days: Days = 180,
  currency: Currency = "USD",
  zone: Text = "UTC",
}

// Everyone goes by the employer's calendar, so a period ends at one moment for all of them.
pub fn Terms.day_at(self, moment: Moment) -> Date {
  zone = tzdata.load(@zone) else panic("a zone is checked before it's saved")
  zone.to_local(moment).date
}

pub fn check_not_future(day: Date, today: Date) {
  if day > today {
    fail calls.invalid("That day hasn't come yet.", field: "day")
  }
}
