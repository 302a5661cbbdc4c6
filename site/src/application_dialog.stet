// Recording that someone applied without an agency.
import email { Email }
import router
import time { Date }
import widgets/dialog
import ../../src/entries
import ../../src/state { Name, Note }
import ./forms { DayField, DialogButtons, Field, OverturnWarning }

pub view ApplicationDialog(today: Date, known_name: Str = "", known_email: Str = "", on.close) {
  // The server's warning that this would overturn an introduction. Sending it again accepts that.
  var warning: Text? = none

  fn record(address: Email, name: Name, day: Date, note: Note) {
    id = await Server.entries.add_application(address, name, day, note, @warning) catch error {
      if error.kind is :invalid { @warning = none }  // The last one no longer applies.
      if error.code != "would_overturn" { fail error }
      @warning = error.message
      return
    }

    router.push("/candidates/{id}")
    await on.close()
  }

  <dialog.Dialog aria-label="Direct application" on.close={on.close()}>
    // allow(unchecked-edit): this adds an entry, and the saved address only says whose it is.
    <form on.submit={await record(form)} on.input={@warning = none}>
      <hgroup>
        <h2>"Direct application"</h2><p>"No agency can introduce them while it's in force."</p>
      </hgroup>
      <Field
        label="Email address"
        name="address"
        type="email"
        value={known_email}
        readonly={known_email != ""}
        required
        autocomplete="off"
      />
      <Field
        label="Full name"
        name="name"
        value={known_name}
        readonly={known_name != ""}
        required
        autocomplete="off"
      />
      <DayField label="Applied on" today={today}/>
      <Field
        label="Note (optional)"
        hint="Agencies never see your notes."
        name="note"
        autocomplete="off"
      />
      if @warning is some(warning) { <OverturnWarning warning={warning}/> }
      <DialogButtons
        submit={if @warning is none { "Save" } else { "Save and overturn" }}
        on.cancel={on.close()}
      />
    </form>
  </dialog.Dialog>
}
