// Recording a hire, with the fee that it would owe shown before it's saved.
import calls { Seen }
import time { Date }
import widgets/dialog
import ../../share/money { Salary }
import ../../src/account { Me }
import ../../src/hires
import ../../src/history { History }
import ../../src/state { Position }
import ./forms { Field }
import ./overturning_form { OverturningForm, Warning }
import ./senders { sender_of }
import ./verdict { FeeVerdict }

pub view HireDialog(person: History, me: Me, on.close) {
  var day: Date? = me.today
  var salary: Salary? = none
  var warning = Warning()

  // This isn't live, or a submission could change the field after it had been read.
  var suggested_position =
    Text(person.lines.filter_map(line => sender_of(line.what)).last()?.position else "")

  // A query needs all of its arguments, so it has stand-ins until both fields are filled in. The
  // last quote stays up while the next is on its way, but can't be accepted.
  live latest = Server.hires.quote(person.id, @day else me.today, @salary else 1)
  live kept = calls.keep_previous(@latest)
  live quoted = if @day is not none and @salary is not none { @kept.value } else { none }

  fn record(position: Position) {
    settlement =
      @quoted else fail calls.invalid("Enter the day, and a yearly salary such as 65000.")

    // allow(unchecked-edit): the quote is meant to keep changing as they watch.
    await Server.hires.add(person.id, Seen.of(settlement), position, @warning.text) catch error {
      return @warning.show_or_fail(error)
    }

    await on.close()
  }

  <dialog.Dialog aria-label="New hire" on.close={on.close()}>
    // allow(unchecked-edit): this adds an entry, and only suggests a position.
    <OverturningForm
      warning={edit @warning}
      submit="Record the hire"
      submit_anyway="Record and overturn"
      is_ready={not @kept.is_stale}
      on.submit={await record(form)}
      on.cancel={on.close()}
    >
      <hgroup>
        <h2>"Hire {person.name}"</h2><p>"This settles who is owed a fee, and closes their file."</p>
      </hgroup>
      <Field label="Position" name="position" value={@suggested_position} required/>
      <div class="field-row">
        <Field label="Offer accepted on" type="date" value={edit @day} required/>
        <Field
          label="Yearly salary ({me.currency})"
          inputmode="decimal"
          value={edit @salary}
          required
        />
      </div>
      <div role="status">
        if @quoted is some(settlement) {
          <FeeVerdict settlement={settlement} currency={me.currency}/>
        } else {
          <p class="muted">
            "Enter the day and a salary, such as 65000, to see who would be owed a fee."
          </p>
        }
      </div>
    </OverturningForm>
  </dialog.Dialog>
}
