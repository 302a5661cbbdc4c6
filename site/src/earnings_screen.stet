// The fees that a recruiter's agency has earned.
import locale
import extra/data_table { column }
import ../../src/account
import ../../src/submissions
import ./fee_parts { FeeAmount, FeeTotals, PaymentStatus, StatementLink }
import ./layout { Shell }

view EarningsScreen() at "/earnings" in Shell {
  live me = await Server.account.me()
  live earned = await Server.submissions.earnings()
  live columns = [
    column("name", "Candidate", also_shows: ["position"]),
    column("day", "Hired"),
    column("amount", "Fee"),
    column("paid_on", "Payment"),
    data_table.actions_column("Statement", width: 112),
  ]
  live table = data_table.table(@earned, it => it.email, @columns)

  <title>"Earnings"</title>
  <header>
    <hgroup><h1>"Earnings"</h1><p>"Each hire that your introduction was in force for."</p></hgroup>
  </header>
  <FeeTotals fees={@earned.map(it => (it.amount, it.paid_on))} currency={@me.currency}/>
  <data_table.DataTable
    table={@table}
    label="Earnings"
    empty="None of your candidates has been hired yet."
  >
    view cell(row, field) {
      match field {
        "name" => <div class="two-lines">
          <strong>{row.name}</strong><small>{row.position}</small>
        </div>
        "day" => "{locale.date(row.day)}"
        "amount" => <FeeAmount
          amount={row.amount}
          rate={row.rate}
          salary={row.salary}
          currency={@me.currency}
        />
        "actions" => <StatementLink address={row.email} name={row.name}/>
        else => <PaymentStatus paid_on={row.paid_on}/>
      }
    }
  </data_table.DataTable>
}
