// A period in a table's cell: when it ends, and how much of it is left.
import locale
import time { Date }
import ../../share/period { Period }
import ./words

pub view PeriodBar(period: Period, today: Date) {
  if period.last < today {
    <span class="muted">"Ended {locale.date(period.last)}"</span>
  } else {
    left = min(period.days_left(today), period.days())
    <div class="period" class.soon={period.ends_soon(today)}>
      <span>"Through {locale.date(period.last)}"</span>
      <small>
        if left == 1 { "Last day" } else { "{words.days(left)} left" }
      </small>
      <div class="gauge"><div style.width="{left * 100 / period.days()}%"></div></div>
    </div>
  }
}
