// One fee's statement, to go with its invoice.
import locale
import ../../src/account
import ../../src/register/statement { Occurrence }
import ../../src/statements
import ./fee_parts { PaymentStatus }
import ./layout { Shell }
import ./words

view StatementScreen(address: Text) at "/statements/{address}" in Shell {
  live me = await Server.account.me()
  live shown = await Server.statements.get(address)
  live earning = @shown.earning

  <title>"Statement for {@earning.name}"</title>
  <article class="statement">
    <hgroup>
      <h1>"Statement"</h1>
      if @me.is_staff {
        <p>"This is the hiring team's copy, and isn't for an agency, which has its own."</p>
      }
    </hgroup>
    <dl>
      <dt>"Agency"</dt><dd>{@shown.agency}</dd>
      <dt>"Candidate"</dt><dd>{@earning.name}</dd>
      <dt>"Address"</dt><dd>{@earning.email}</dd>
      <dt>"Position"</dt><dd>{@earning.position}</dd>
      <dt>"Hired"</dt><dd>{locale.date(@earning.day)}</dd>
      <dt>"Salary"</dt><dd>{words.amount(@earning.salary, @me.currency)}</dd>
      <dt>"Rate"</dt><dd>{words.percent(@earning.rate)}</dd>
      <dt>"Fee"</dt><dd><strong>{words.amount(@earning.amount, @me.currency)}</strong></dd>
      <dt>"Payment"</dt><dd><PaymentStatus paid_on={@earning.paid_on}/></dd>
    </dl>
    <section>
      <h2>"How the fee came about"</h2>
      <ol>
        for i, step in @shown.steps key i {
          <li>
            <time datetime="{step.day}">{locale.date(step.day)}</time>
            <div><Telling what={step.what}/></div>
          </li>
        }
      </ol>
    </section>
  </article>
}

view Telling(what: Occurrence) {
  match what {
    :introduction(sender, period, earned_fee) => {
      <strong>"{sender} introduced them"</strong>
      <p>"Protected {words.period(period)}."</p>
      if earned_fee { <span class="badge success">"Earned the fee"</span> }
    }
    :overturned_introduction(sender, period) => {
      <strong>"{sender} submitted them"</strong>
      <p>"Overturned, so it lost its period {words.period(period)}."</p>
    }
    :refused_submission(sender) => {
      <strong>"{sender} submitted them"</strong>
      <p>"Refused, since they were already known."</p>
    }
    :application => <strong>"Applied directly"</strong>
    :interview => <strong>"Interviewed"</strong>
    :hire => <strong>"Hired"</strong>
  }
}
