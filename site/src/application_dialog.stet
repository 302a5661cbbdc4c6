// Recording that someone applied without an agency.
import email { Email }
import router
import time { Date }
import widgets/dialog
import ../../src/entries
import ../../src/state { Name, Note }
import ./forms { DayField, Field }
import ./overturning_form { OverturningForm, Warning }

pub view ApplicationDialog(today: Date, known_name: Str = "", known_email: Str = "", on.close) {
  var warning = Warning()

  fn record(address: Email, name: Name, day: Date, note: Note) {
    id = await Server.entries.add_application(address, name, day, note, @warning.text) catch error {
      return @warning.show_or_fail(error)
    }

    router.push("/candidates/{id}")
    await on.close()
  }

  <dialog.Dialog aria-label="Direct application" on.close={on.close()}>
    // allow(unchecked-edit): this adds an entry, and the saved address only says whose it is.
    <OverturningForm
      warning={edit @warning}
      submit="Save"
      submit_anyway="Save and overturn"
      on.submit={await record(form)}
      on.cancel={on.close()}
    >
      <hgroup>
        <h2>"Direct application"</h2><p>"No agency can introduce them while it's in force."</p>
      </hgroup>
      <Field
        label="Email address"
        name="address"
        type="email"
        value={known_email}
        readonly={known_email != ""}
        required
        autocomplete="off"
      />
      <Field
        label="Full name"
        name="name"
        value={known_name}
        readonly={known_name != ""}
        required
        autocomplete="off"
      />
      <DayField label="Applied on" today={today}/>
      <Field
        label="Note (optional)"
        hint="Agencies never see your notes."
        name="note"
        autocomplete="off"
      />
    </OverturningForm>
  </dialog.Dialog>
}
