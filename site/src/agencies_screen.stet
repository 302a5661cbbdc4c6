// The agencies and their rates.
import editing { Draft }
import icons { Icon }
import extra/data_table { column }
import widgets/dialog
import ../../share/daily_limit { first_daily_limit }
import ../../src/account
import ../../src/agencies { ListedAgency }
import ./forms { DialogButtons, Field }
import ./layout { Shell }
import ./words

view AgenciesScreen() at "/agencies" in Shell {
  live me = await Server.account.me()
  live listed = await Server.agencies.list()
  live columns = [
    column("details.name", "Agency"),
    column("details.rate", "Rate"),
    column("details.daily_limit", "Daily limit"),
    column("score.sent", "Candidates sent"),
    column("score.introduced", "Introduced"),
    column("score.hired", "Hired"),
    column("score.owed", "Owed"),
    data_table.actions_column("Actions"),
  ]
  live table =
    data_table.table(@listed, agency => agency.id, @columns, default_sort: "details.name")
  var is_adding = false
  var edited_id: Text? = none

  <title>"Agencies"</title>
  <header>
    <hgroup>
      <h1>"Agencies"</h1>
      <p>
        "Who sends you candidates, and on what terms. Invite their recruiters under "
        <a href="/people">"People"</a> "."
      </p>
    </hgroup>
    if @me.is_admin {
      <button class="primary" on.click={@is_adding = true}>
        <Icon name={icons.plus}/>"Add an agency"
      </button>
    }
  </header>
  <data_table.Table table={@table} label="Agencies" empty="There are no agencies yet.">
    view cell(agency, field) {
      match field {
        "details.name" => {
          <strong>{agency.details.name}</strong>
          if agency.details.is_paused { " " <span class="badge">"Paused"</span> }
        }
        "details.rate" => "{words.percent(agency.details.rate)}"
        "details.daily_limit" => "{agency.details.daily_limit.with_commas()}"
        "score.owed" => "{words.amount(agency.score.owed, @me.currency)}"
        "actions" => if @me.is_admin {
          <button
            class="ghost icon small"
            aria-label="Edit {agency.details.name}"
            on.click={@edited_id = agency.id}
          >
            <Icon name={icons.pencil}/>
          </button>
        }
        else => "{@table.cell_text(agency, field)}"
      }
    }
  </data_table.Table>
  if @table.page_count > 1 { <data_table.Footer table={@table}/> }
  if @is_adding { <NewAgencyDialog on.close={@is_adding = false}/> }
  if @listed.first_where(agency => agency.id == @edited_id) is some(agency) {
    <EditAgencyDialog agency={agency} on.close={@edited_id = none}/>
  }
}

view NewAgencyDialog(on.close) {
  <dialog.Dialog aria-label="New agency" on.close={on.close()}>
    <form
      on.submit={
        // allow(undrawn-field): a new agency isn't paused.
        _ = await Server.agencies.add(form)
        on.close()
      }
    >
      <h2>"New agency"</h2>
      <Field label="Name" name="name" required autocomplete="off"/>
      <Field
        label="Rate (%)"
        hint="Its share of a hire's first-year salary."
        name="rate"
        inputmode="decimal"
        required
      />
      <Field
        label="Daily limit"
        hint="How many submissions its recruiters may make in a day, between them."
        name="daily_limit"
        value="{first_daily_limit}"
        inputmode="numeric"
        required
      />
      <DialogButtons submit="Add agency" on.cancel={on.close()}/>
    </form>
  </dialog.Dialog>
}

view EditAgencyDialog(agency: ListedAgency, on.close) {
  var draft = Draft.of(agency.details)

  <dialog.Dialog aria-label="Edit agency" on.close={on.close()}>
    <form
      edits={edit @draft}
      key={agency.id}
      on.submit={
        await Server.agencies.update(agency.id, form)
        on.close()
      }
    >
      <h2>"Edit agency"</h2>
      <Field label="Name" value={edit @draft.name} required/>
      <Field
        label="Rate (%)"
        hint="Introductions that it has already made keep their rate."
        value={edit @draft.rate}
        inputmode="decimal"
        required
      />
      <Field
        label="Daily limit"
        hint="How many submissions it may make in a day. Lowering this undoes none."
        value={edit @draft.daily_limit}
        inputmode="numeric"
        required
      />
      <label>
        <input type="checkbox" role="switch" checked={edit @draft.is_paused}/>
        "Pause new submissions"
      </label>
      <DialogButtons submit="Save" on.cancel={on.close()}/>
    </form>
  </dialog.Dialog>
}
