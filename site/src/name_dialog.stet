// Correcting a candidate's name.
import editing { Draft }
import widgets/dialog
import ../../src/entries
import ../../src/history { History }
import ../../src/state { Name }
import ./forms { DialogButtons, Field }

pub view NameDialog(person: History, on.close) {
  var draft = Draft<Name>.of(person.name)

  <dialog.Dialog aria-label="Name correction" on.close={on.close()}>
    <form
      edits={edit @draft}
      key={person.id}
      on.submit={
        await Server.entries.correct_name(person.id, form)
        on.close()
      }
    >
      <hgroup>
        <h2>"Name correction"</h2>
        <p>"The history will show both names. Each agency still sees the name that it gave."</p>
      </hgroup>
      <Field label="Full name" value={edit @draft} required autocomplete="off"/>
      <DialogButtons submit="Save" on.cancel={on.close()}/>
    </form>
  </dialog.Dialog>
}
