// The answer to "who introduced this candidate?", in a sentence.
import icons { Icon }
import locale
import ../../src/account { Me }
import ../../src/standing { Standing }
import ./words

pub view Verdict(standing: Standing, me: Me) {
  live agency = Text(standing.agency?.name else "")
  live last_day = standing.period.map(period => locale.date(period.last)) else ""
  live days_left = words.days(standing.period?.days_left(me.today) else 0)

  <div class="verdict tint-{standing.agency?.tint else 0}">
    match standing.status {
      :introduced => {
        <Icon name={icons.shield_check}/>
        <strong>"Introduced by {@agency}"</strong>
        <p>
          "A hire on or before {@last_day} would owe them a fee. That's {@days_left}, counting today."
        </p>
      }
      :direct => {
        <Icon name={icons.inbox}/>
        <strong>"Applied directly"</strong>
        <p>"No agency can earn a fee for a hire on or before {@last_day}."</p>
      }
      :open => {
        <Icon name={icons.circle_dashed}/>
        <strong>"Open to anyone"</strong>
        <p>"A hire today would owe no fee. The next agency to submit them will be protected."</p>
      }
    }
  </div>
}
