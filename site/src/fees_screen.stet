// What the employer owes each agency.
import calls
import locale
import extra/data_table { column }
import widgets/dialog
import ../../src/account { Me }
import ../../src/fees { Placement }
import ./fee_parts { FeeAmount, FeeTotals, PaymentStatus, StatementLink }
import ./forms { DayField, DialogButtons, Field }
import ./labels { AgencyLabel }
import ./layout { Shell }
import ./words

view FeesScreen() at "/fees" in Shell {
  live me = await Server.account.me()
  live placements = await Server.fees.list()
  live columns = [
    column("name", "Candidate", also_shows: ["position"]),
    column("credit.agency.name", "Agency", filter: true),
    column("day", "Hired"),
    column("credit.amount", "Fee"),
    column("paid_on", "Payment"),
    data_table.actions_column("Statement", width: 112),
  ]
  live table = data_table.table(@placements, it => it.id, @columns)

  <title>"Fees"</title>
  <header>
    <hgroup>
      <h1>"Fees"</h1><p>"Each hire that an agency's introduction was in force for."</p>
    </hgroup>
  </header>
  <FeeTotals fees={@placements.map(it => (it.credit.amount, it.paid_on))} currency={@me.currency}/>
  <data_table.DataTable
    table={@table}
    label="Fees"
    empty="Nobody has been hired through an agency yet."
  >
    view cell(row, field) {
      match field {
        "name" => <div class="two-lines">
          <a href="/candidates/{row.id}">{row.name}</a><small>{row.position}</small>
        </div>
        "credit.agency.name" => <AgencyLabel agency={row.credit.agency}/>
        "day" => "{locale.date(row.day)}"
        "credit.amount" => <FeeAmount
          amount={row.credit.amount}
          rate={row.credit.rate}
          salary={row.salary}
          currency={@me.currency}
        />
        "actions" => <StatementLink address={row.address} name={row.name}/>
        else => <Payment placement={row} me={@me}/>
      }
    }
  </data_table.DataTable>
}

view Payment(placement: Placement, me: Me) {
  live decision = calls.deciding_on(placement)
  live credit = placement.credit
  var is_paying = false

  <div class="row">
    <PaymentStatus paid_on={placement.paid_on}/>
    if me.is_admin and placement.paid_on is none {
      <button
        class="small"
        aria-label="Record payment for {placement.name}"
        on.click={@is_paying = true}
      >
        "Record payment"
      </button>
    }
  </div>
  if @is_paying {
    <dialog.Dialog aria-label="New payment" on.close={@is_paying = false}>
      <form
        on.submit={
          // allow(unchecked-edit): this adds an entry, and only suggests today's date.
          await Server.fees.pay(@decision.seen, form)
          @is_paying = false
        }
      >
        <hgroup>
          <h2>"New payment"</h2>
          <p>
            "{words.amount(@credit.amount, me.currency)} to {@credit.agency.name}, for {placement.name}."
          </p>
        </hgroup>
        <DayField label="Paid on" today={me.today}/>
        <Field label="Invoice number or note (optional)" name="note" autocomplete="off"/>
        <DialogButtons submit="Save" on.cancel={@is_paying = false}/>
      </form>
    </dialog.Dialog>
  }
}
