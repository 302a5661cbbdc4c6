// Merging another candidate into this one, with what that would do shown before it's saved.
import calls
import locale
import extra/data_table { Query }
import widgets/combobox
import widgets/dialog
import ../../src/account { Me }
import ../../src/candidates
import ../../src/history { History }
import ../../src/identity { Identity }
import ../../src/merges { Preview, Refusal }
import ../../src/settlement { Settlement }
import ../../src/standing { Standing }
import ./forms { DialogButtons, Field }
import ./words

pub view MergeDialog(person: History, me: Me, on.close) {
  var other_id: Text? = none

  <dialog.Dialog aria-label="Merge" on.close={on.close()}>
    <div class="stack">
      <hgroup>
        <h2>"Merge into {person.name}"</h2>
        <p>"For two candidates who are one person. No agency is told of the merge."</p>
      </hgroup>
      <Picker person={person} picked={edit @other_id}/>
      if @other_id is some(id) {
        <Review id={person.id} other_id={id} me={me} on.close={on.close()}/>
      } else {
        <footer class="dismiss">
          <button type="button" on.click={on.close()}>"Cancel"</button>
        </footer>
      }
    </div>
  </dialog.Dialog>
}

data Choice { key id: Text, name: Text, email: Text }

// Offers the namesakes until something is typed. Typing again takes back a pick.
view Picker(person: History, edit picked: Text?) {
  var search = ""
  live latest = Server.candidates.list(Query { search: @search, sort: "name" })
  live found = calls.keep_previous(@latest)
  live choices = if @picked is not none {
    []
  } else if @search.is_blank() {
    person.namesakes.listed.map(it => Choice { id: it.id, name: it.name, email: it.email })
  } else {
    rows = @found.value?.page.rows else []
    rows
      .filter(it => it.id != person.id)
      .map(it => Choice { id: it.id, name: it.name, email: it.email })
  }

  <div class="field">
    <label for="other-candidate">"The other candidate's name or address"</label>
    <combobox.Combobox
      id="other-candidate"
      mode={:always_open}
      text={@search}
      options={@choices}
      autofocus
      no_options={if @picked is none { "No matches" } else { "" }}
      on.input={(@search, @picked) = (value, none)}
      on.pick={(@search, @picked) = (value.email, value.id)}
    >
      view row(choice) {
        <span class="two-lines"><strong>{choice.name}</strong><small>{choice.email}</small></span>
      }
    </combobox.Combobox>
  </div>
}

view Review(id: Text, other_id: Text, me: Me, on.close) {
  live preview = Server.merges.preview(id, other_id)

  if @preview is some(shown) {
    <Decision preview={shown} me={me} on.close={on.close()}/>
  } else {
    if @preview.failure is some(error) { <p class="alert warning">{error.message}</p> }
    <footer class="dismiss"><button type="button" on.click={on.close()}>"Cancel"</button></footer>
  }
}

view Decision(preview: Preview, me: Me, on.close) {
  live decision = calls.deciding_on(preview)

  <form
    on.submit={
      await Server.merges.add(@decision.seen, form)
      await on.close()
    }
  >
    <dl>
      <dt>"Kept"</dt><dd><Party person={preview.kept}/></dd>
      <dt>"Merged in"</dt><dd><Party person={preview.absorbed}/></dd>
    </dl>
    if preview.refusal is some(refusal) {
      <p class="alert danger" role="alert">{explanation(refusal, me.currency)}</p>
    } else {
      <Outcome preview={preview}/>
      <Field label="Reason" name="reason" required autofocus autocomplete="off"/>
    }
    <DialogButtons
      submit={if preview.losers.is_empty() { "Merge them" } else { "Merge and overturn" }}
      is_ready={preview.refusal is none}
      on.cancel={on.close()}
    />
  </form>
}

view Party(person: Identity) {
  <div class="two-lines">
    <strong>{person.name}</strong><small>{person.emails.join(", ")}</small>
  </div>
}

view Outcome(preview: Preview) {
  if preview.losers.is_empty() {
    <p>"No introduction would be overturned."</p>
  } else {
    <div class="alert warning">
      <div>
        <p>"These would be overturned, and each agency will see that."</p>
        <ul>
          for i, loser in preview.losers key i {
            <li>"{loser.agency.name}'s introduction of {locale.date(loser.day)}"</li>
          }
        </ul>
      </div>
    </div>
  }
  <p>{holder(preview.standing)}</p>
}

fn holder(standing: Standing) -> Text {
  last_day = standing.period.map(period => locale.date(period.last)) else ""
  match standing.status {
    :introduced => "{standing.agency?.name else ""} would hold them today, and through {last_day}."
    :direct => "No agency would hold them today. Their direct application runs through {last_day}."
    :open => "Nobody would hold them today."
    :hired =>
      "They've been hired, and that stays credited to {standing.agency?.name else "no agency"}."
  }
}

fn explanation(refusal: Refusal, currency: Str) -> Text {
  match refusal {
    :both_hired =>
      "They can't be merged, since both have been hired. Strike out one of the hires first."
    :changed_fee(as_it_is, as_it_would_be) => "They can't be merged, since the hire's fee would change. It's {fee(as_it_is, currency)}, and would be {fee(as_it_would_be, currency)}. Strike out the hire first."
    :stuck_hire => "They can't be merged, since striking out the hire afterward would make two introductions share a day. Strike out the hire first."
  }
}

fn fee(settlement: Settlement, currency: Str) -> Text {
  credit = settlement.credit else return "no fee"
  "{words.amount(credit.amount, currency)} to {credit.agency.name} at {words.percent(credit.rate)}"
}
