// Recording an interview that has been held.
import time { Date }
import widgets/dialog
import ../../src/entries
import ./forms { DayField, DialogButtons, Field }

pub view InterviewDialog(id: Text, today: Date, on.close) {
  <dialog.Dialog aria-label="New interview" on.close={on.close()}>
    <form
      on.submit={
        // allow(unchecked-edit): this adds an entry, and only suggests today's date.
        await Server.entries.add_interview(id, form)
        on.close()
      }
    >
      <hgroup>
        <h2>"New interview"</h2>
        <p>
          "An agency that held them on that day will see the date. It doesn't extend anyone's period."
        </p>
      </hgroup>
      <DayField label="Held on" today={today}/>
      <Field
        label="Note (optional)"
        hint="Agencies never see your notes."
        name="note"
        autocomplete="off"
      />
      <DialogButtons submit="Save" on.cancel={on.close()}/>
    </form>
  </dialog.Dialog>
}
