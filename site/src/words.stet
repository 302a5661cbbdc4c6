// How figures are written, so that every screen writes them alike.
import locale
import ../../share/money { Money, Percent }
import ../../share/period { Period }

pub fn percent(rate: Percent) -> Text { "{rate.text().without_trailing_zeros()}%" }

pub fn days(count: Int) -> Text { count.with_noun("day", "days") }

pub fn period(span: Period) -> Text {
  "from {locale.date(span.first)} through {locale.date(span.last)}"
}

pub fn amount(sum: Money, currency: Str) -> Text { locale.money(sum, currency, decimals: 2) }
