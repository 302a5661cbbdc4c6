// How long protection lasts, and the calendar and currency that the register goes by.
import editing { Draft }
import text_search
import widgets/combobox { Option }
import widgets/toasts
import ../../src/account
import ../../src/employer
import ./forms { Field }
import ./layout { Shell }

const most_zones_offered = 50

fn zone_option(zone: Str) -> Option { Option { value: zone, label: zone.replace("_", " ") } }

fn zone_options(zones: [Text], typed: Str) -> List<Option> {
  var options = zones.map(zone => zone_option(zone))
  options.retain(option => text_search.contains(option.label, typed))
  options.truncate(min(options.size, most_zones_offered))
  options
}

view TermsScreen() at "/terms" in Shell {
  live me = await Server.account.me()
  live saved = await Server.employer.current_terms()
  live zones = await Server.employer.zones()
  var draft = Draft.of(@saved)
  var zone_search = ""

  <title>"Terms"</title>
  <header>
    <hgroup>
      <h1>"Terms"</h1>
      <p>"How long being first counts for. Periods that have already begun keep their dates."</p>
    </hgroup>
  </header>
  <div class="columns">
    <form
      class="card"
      edits={edit @draft}
      key={1}
      on.submit={
        await Server.employer.set_terms(form)
        toasts.show("The terms are saved.", kind: :success)
      }
    >
      <fieldset class="contents" disabled={not @me.is_admin}>
        <Field
          label="Days that an introduction is protected"
          inputmode="numeric"
          value={edit @draft.introduction_days}
        />
        <Field
          label="Days that a direct application is in force"
          inputmode="numeric"
          value={edit @draft.application_days}
        />
        <label>
          "Time zone"
          <combobox.SelectField
            value={edit @draft.zone}
            options={zone_options(@zones, @zone_search)}
            saved={@saved.zone.map(zone => zone_option(zone))}
            on.search={@zone_search = value}
          />
        </label>
        <Field
          label="Currency"
          hint="This can't be changed after your first hire."
          value={edit @draft.currency}
        />
      </fieldset>
      if @me.is_admin {
        <footer><button class="primary">"Save"</button></footer>
      } else {
        <p class="muted">"Only an admin can change these."</p>
      }
    </form>
    <HowItWorks/>
  </div>
}

view HowItWorks() {
  <section>
    <h2>"How a fee is settled"</h2>
    <ul class="list explainer">
      <li>
        <div>
          "The first introduction holds"
          <small>
            "It's protected through the last day of its period. Submissions in that time earn nothing, then or later."
          </small>
        </div>
      </li>
      <li>
        <div>
          "A direct application keeps agencies out"
          <small>
            "If an agency was there first, the application waits until that period ends."
          </small>
        </div>
      </li>
      <li>
        <div>
          "The day of the hire decides"
          <small>
            "The agency in force on that day is owed its rate of the first year's salary."
          </small>
        </div>
      </li>
      <li>
        <div>
          "Agencies never see each other"
          <small>"One that's refused is told only that you already know the candidate."</small>
        </div>
      </li>
    </ul>
  </section>
}
