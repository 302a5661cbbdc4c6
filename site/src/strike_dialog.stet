// Striking out an entry that was a mistake.
import widgets/dialog
import ../../src/entries
import ./forms { DialogButtons, Field }

// `refused` names the agencies that the entry may have kept out.
pub view StrikeDialog(
  id: Text,
  number: Int,
  subject: Str,
  refused: List<Text>,
  is_merge: Bool,
  on.close,
) {
  <dialog.Dialog aria-label="Strike out this entry?" on.close={on.close()}>
    <form
      on.submit={
        await Server.entries.strike_out(id, number, form)
        on.close()
      }
    >
      <hgroup>
        <h2>"Strike out this entry?"</h2>
        <p>
          "“{subject}” will stop counting, and stay in the history with your reason. This can't be undone."
        </p>
      </hgroup>
      if is_merge {
        <p class="alert warning">
          "They'll be two candidates again, and what the merge overturned will be restored. Submissions and applications since then go with the address that was typed, and other entries stay here."
        </p>
      }
      if not refused.is_empty() {
        <div class="alert warning">
          <div>
            <p>
              "These agencies were refused during its period. That won't be undone, so ask them to submit again."
            </p>
            <ul>
              for name in refused { <li>{name}</li> }
            </ul>
          </div>
        </div>
      }
      <Field label="Reason" name="reason" required autocomplete="off"/>
      <DialogButtons submit="Strike it out" on.cancel={on.close()}/>
    </form>
  </dialog.Dialog>
}
