// The timeline's scale, which places days along its width.
import time { Date }
import ../../share/period { Period }

const most_ticks = 7
const longest_in_weeks = 84

pub type Axis { span: Period }

// The axis that shows all of these days, with a margin at each end.
pub fn Axis.around(days: [Date]) -> Axis? {
  (first, last) = (try days.min(), try days.max())
  margin = 1 + time.days_between(first, last) / 25
  Axis { span: Period { first: try first.plus_days(-margin), last: try last.plus_days(margin) } }
}

// These three are percentages of the whole width.
pub fn Axis.start_of(self, day: Date) -> F64 { @share(time.days_between(@span.first, day)) }
pub fn Axis.middle_of(self, day: Date) -> F64 { @start_of(day) + @share(1) / 2.0 }
pub fn Axis.width_of(self, period: Period) -> F64 { @share(period.days()) }

fn Axis.share(self, days: Int) -> F64 { F64(days) * 100.0 / F64(@span.days()) }

pub fn Axis.is_in_weeks(self) -> Bool { @span.days() <= longest_in_weeks }

// Evenly spaced Mondays on a short axis, and firsts of the month on a long one.
pub fn Axis.ticks(self) -> List<Date> {
  starts = @span.first.through(@span.last).filter(day => {
    if @is_in_weeks() { day.weekday() == 1 } else { day.day == 1 }
  })

  var spaced = List<Date>()
  for i in 0..starts.size by max(1, starts.size.ceil_div(most_ticks)) { spaced.push(starts[i]) }
  spaced
}

test "an axis has ticks to suit its length" {
  (last, expected) = each(
    ("2027-03-20", "2027-03-01 2027-03-08 2027-03-15"),
    ("2027-06-15", "2027-03-01 2027-04-01 2027-05-01 2027-06-01"),
    ("2027-11-15", "2027-03-01 2027-05-01 2027-07-01 2027-09-01 2027-11-01"),
  )
  axis = Axis.around(["2027-03-01", last].filter_map(text => Date.parse(text)))
  expect axis?.ticks().map(day => "{day}").join(" ") == expected
}
