// Striking out an entry that was a mistake.
import widgets/dialog
import ../../src/entries
import ./forms { DialogButtons, Field }

pub view StrikeDialog(id: Text, number: Int, subject: Str, on.close) {
  <dialog.Dialog aria-label="Strike out this entry?" on.close={on.close()}>
    <form
      on.submit={
        await Server.entries.strike_out(id, number, form)
        on.close()
      }
    >
      <hgroup>
        <h2>"Strike out this entry?"</h2>
        <p>
          "“{subject}” will stop counting, and stay in the history with your reason. This can't be undone."
        </p>
      </hgroup>
      <Field label="Reason" name="reason" required autocomplete="off"/>
      <DialogButtons submit="Strike it out" on.cancel={on.close()}/>
    </form>
  </dialog.Dialog>
}
