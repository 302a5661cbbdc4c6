// What the employer's list of fees shares with an agency's.
import locale
import time { Date }
import ../../share/money { Money, Rate }
import ./words

// Each of `fees` is an amount, and the day that it was paid if it has been.
pub view FeeTotals(fees: List<(Money, Date?)>, currency: Str) {
  live total = fees.sum(((amount, _)) => amount)
  live owed = fees.filter(((_, paid_on)) => paid_on is none).sum(((amount, _)) => amount)

  <dl class="stats">
    <div><dt>"Owed"</dt><dd>{words.amount(@owed, currency)}</dd></div>
    <div><dt>"Paid"</dt><dd>{words.amount(@total - @owed, currency)}</dd></div>
    <div><dt>"Hires"</dt><dd>"{fees.size}"</dd></div>
  </dl>
}

pub view FeeAmount(amount: Money, rate: Rate, salary: Money, currency: Str) {
  <div class="two-lines figures">
    <strong>{words.amount(amount, currency)}</strong>
    <small>"{words.percent(rate)} of {words.amount(salary, currency)}"</small>
  </div>
}

pub view PaymentStatus(paid_on: Date?) {
  if paid_on is some(day) {
    <span class="status success">"Paid {locale.date(day)}"</span>
  } else {
    <span class="status warning">"Owed"</span>
  }
}

pub view StatementLink(address: Str, name: Str) {
  <a href="/statements/{address}" aria-label="Statement for {name}">"Statement"</a>
}
