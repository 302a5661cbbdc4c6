// The answer to "who introduced this candidate?", in a sentence.
import icons { Icon }
import locale
import ../../src/account { Me }
import ../../src/settlement { Settlement }
import ../../src/standing { Standing }
import ./words

// For a candidate who hasn't been hired.
pub view StandingVerdict(standing: Standing, me: Me) {
  live last_day = standing.period.map(period => locale.date(period.last)) else ""
  live days_left = words.days(standing.period?.days_left(me.today) else 0)

  <div class="verdict tint-{standing.agency?.tint else 0}">
    if standing.agency is some(agency) {
      <Icon name={icons.shield_check}/>
      <strong>"Introduced by {agency.name}"</strong>
      <p>
        "A hire on or before {@last_day} would owe them a fee. That's {@days_left}, counting today."
      </p>
    } else if standing.status is :direct {
      <Icon name={icons.inbox}/>
      <strong>"Applied directly"</strong>
      <p>"No agency can earn a fee for a hire between now and {@last_day}."</p>
    } else {
      <Icon name={icons.circle_dashed}/>
      <strong>"Open to anyone"</strong>
      <p>"A hire today would owe no fee. The next agency to submit them will be protected."</p>
    }
  </div>
}

// For a hire, whether it has been recorded or is about to be.
pub view FeeVerdict(settlement: Settlement, currency: Str, is_paid: Bool = false) {
  live verb = if is_paid { "was paid" } else { "is owed" }
  live day = locale.date(settlement.day)

  <div class="verdict tint-{settlement.credit?.agency.tint else 0}">
    if settlement.credit is some(credit) {
      <Icon name={icons.receipt_text}/>
      <strong>"{credit.agency.name} {@verb} {words.amount(credit.amount, currency)}"</strong>
      <p>
        "Its introduction was in force on {@day}, and earns {words.percent(credit.rate)} of {words.amount(settlement.salary, currency)}."
      </p>
    } else {
      <Icon name={icons.badge_check}/>
      <strong>"No agency is owed a fee"</strong>
      if settlement.was_direct {
        <p>"A direct application was in force on {@day}."</p>
      } else {
        <p>"No introduction was in force on {@day}."</p>
      }
    }
  </div>
}
