// How figures are written, so that every screen writes them alike.
import ../../share/money { Percent }

pub fn percent(rate: Percent) -> Text { "{rate.text().without_trailing_zeros()}%" }

pub fn days(count: Int) -> Text { count.with_noun("day", "days") }
