// A form may suggest values as it opens. From then on, only the person who is filling it in changes
// them, so that what they've read is what's saved.
import test_tabs { BrowserTab, css }
import server/scenarios
import ./entries
import ./main { play }
import ./merges
import ./office {
  Office, accepting, candidate_id_of, correcting, hire_on, open_office, pass_days, submitting,
}
import ./register/dates { march }

table Form        | screen: Str?        | opener: Str {
  hire            | none                | "Record a hire"
  interview       | none                | "Record an interview"
  application     | none                | "Record an application"
  new_application | some("/candidates") | "Record a direct application"
  payment         | some("/fees")       | "Record payment for Omar"
}

type Meanwhile = refusal | introduction | interview | correction | merge | midnight

// What's in each field that the person can change.
fn fields(tab: BrowserTab) -> List<(Text, Text)> {
  labels = tab.texts(css("dialog label:has(input:not([readonly]))"))
  labels.map(label => (copy label, tab.value(label)))
}

test "nothing that happens elsewhere changes a field of an open form" with scenarios, test_tabs {
  (opened, meanwhile) = (each(Form.all), each(Meanwhile.all))
  play(() => {
    // North's introduction of Jane ends today, unless another is to follow it.
    Office { admin, hal, nora, wes } = open_office()
    _ = (nora.send(submitting("Jane")), nora.send(submitting("Omar")))
    hire_on(hal, candidate_id_of(hal, "Omar"), 1)
    pass_days(if meanwhile is :introduction { 10 } else { 9 })
    id = candidate_id_of(hal, "Jane")
    tab = admin.open_tab(opened.screen else "/candidates/{id}")
    tab.click(opened.opener)
    suggested = fields(tab)

    as_cook = submitting("Janet", at: "jane@example.org", position: "Cook")
    match meanwhile {
      :refusal => expect wes.send(as_cook).outcome is :refused
      :introduction => expect wes.send(as_cook).outcome is :protected
      :interview => hal.send(Server.entries.add_interview(id, march(2), "Keen"))
      :correction => _ = hal.send(correcting(id, "Jane", "Joan"))
      :merge => {
        _ = wes.send(submitting("Pia", position: "Cook"))
        admin.send(accepting(admin.send(Server.merges.preview(id, candidate_id_of(hal, "Pia")))))
      }
      :midnight => {
        pass_days(1)
        _ = wes.send(submitting("Pia"))  // Any change refreshes the screen.
      }
    }

    scenarios.wait(5s)
    expect not suggested.is_empty() and fields(tab) == suggested
  })
}
