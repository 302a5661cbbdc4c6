// One fee's statement, to go with its invoice.
import locale
import ../../src/account
import ../../src/statements
import ./fee_parts { PaymentStatus }
import ./layout { Shell }
import ./words

view StatementScreen(address: Text) at "/statements/{address}" in Shell {
  live me = await Server.account.me()
  live statement = await Server.statements.get(address)
  live earning = @statement.earning

  <title>"Statement for {@earning.name}"</title>
  <article class="statement">
    <h1>"Statement"</h1>
    <dl>
      <dt>"Agency"</dt><dd>{@statement.agency}</dd>
      <dt>"Candidate"</dt><dd>{@earning.name}</dd>
      <dt>"Address"</dt><dd>{@earning.email}</dd>
      <dt>"Position"</dt><dd>{@earning.position}</dd>
      <dt>"Hired"</dt><dd>{locale.date(@earning.day)}</dd>
      <dt>"Salary"</dt><dd>{words.amount(@earning.salary, @me.currency)}</dd>
      <dt>"Rate"</dt><dd>{words.percent(@earning.rate)}</dd>
      <dt>"Fee"</dt><dd><strong>{words.amount(@earning.amount, @me.currency)}</strong></dd>
      <dt>"Payment"</dt><dd><PaymentStatus paid_on={@earning.paid_on}/></dd>
    </dl>
  </article>
}
