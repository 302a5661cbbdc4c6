// The hiring team corrects a candidate's name.
import test_tabs { BrowserTab, css }
import server/scenarios
import ./entries
import ./history
import ./main { play }
import ./office { Office, applying, candidate_id_of, correcting, hire_on, open_office, submitting }
import ./register/dates { march }
import ./screens { rows }

with scenarios

fn correct_by_form(tab: BrowserTab, name: Str) {
  tab.click("Correct the name")
  tab.type("Full name", name)
  tab.click("Save")
}

test "the employer goes by a corrected name, and the agency by its own" with test_tabs {
  play(() => {
    Office { hal, nora, wes, .. } = open_office()
    _ = nora.send(submitting("Candidate 17", at: "jd@example.org"))
    _ = wes.send(submitting("Jane Doe", at: "doe@example.org"))
    id = candidate_id_of(hal, "Candidate 17")
    hire_on(hal, id, 1)
    tab = hal.open_tab("/candidates/{id}")
    correct_by_form(tab, "Jane Doe")
    expect tab.texts(css("h1")) == ["Jane Doe"]
    expect tab.texts(css(".history > li"))[0]
      == "Mar 1, 2027 Name corrected From “Candidate 17” to “Jane Doe”. Recorded by hal on Mar 1, 2027, 9:00 AM"

    tab.click("doe@example.org")
    expect tab.texts(css(".alert a")) == ["jd@example.org"]
    tab.visit("/candidates?search=Jane%20Doe")
    expect tab.texts(css("tbody strong")) == ["Jane Doe", "Jane Doe"]
    tab.visit("/candidates?search=Candidate%2017")
    expect tab.count(css(".row-link")) == 0

    fee = "Mar 1, 2027 | $10,000.00 20% of $50,000.00 | Owed | Statement"
    expect rows(hal.open_tab("/fees")) == ["Jane Doe Welder | North | {fee}"]
    expect rows(nora.open_tab("/earnings")) == ["Candidate 17 Welder | {fee}"]
    expect nora.open_tab("/submissions").texts(css("tbody strong")) == ["Candidate 17"]
  })
}

test "a name that's blank or too long is refused, and so is a recruiter's" with test_tabs {
  name = each(" ".repeat(3), "W".repeat(101))
  play(() => {
    Office { hal, nora, .. } = open_office()
    _ = nora.send(submitting("Jane"))
    id = candidate_id_of(hal, "Jane")
    tab = hal.open_tab("/candidates/{id}")
    correct_by_form(tab, name)
    expect tab.is_visible("Enter a name of up to 100 characters.")
    expect nora.send(correcting(id, "Jane", "Joan")) fails e and e.kind is :forbidden
    expect hal.send(Server.history.get(id)).name == "Jane"
  })
}

test "the same name records nothing, and only another correction undoes one" {
  play(() => {
    admin = open_office().admin
    id = admin.send(applying("Jane", 1))
    expect admin.send(correcting(id, "Jane", each("Jane", " Jane "))) == "Jane"
    expect admin.send(correcting(id, "Jane", "JANE")) == "JANE"
    expect admin.send(Server.history.get(id)).lines.map(it => it.may_strike) == [true, false]
    expect admin.send(Server.entries.strike_out(id, 1, "A slip")) fails e
      and e.message.starts_with("A correction can't be struck out.")

    _ = admin.send(correcting(id, "JANE", "Jane"))
    shown = admin.send(Server.history.get(id))
    expect shown.name == "Jane" and shown.lines[2].what == :renaming("JANE", "Jane")
  })
}

test "a later submission or application leaves a corrected name alone" {
  play(() => {
    Office { hal, nora, .. } = open_office()
    id = hal.send(applying("Jane", -20))
    _ = hal.send(correcting(id, "Jane", "Joan"))
    _ = (nora.send(submitting("Jane")), hal.send(applying("Jane", 1)))
    expect hal.send(Server.history.get(id)).name == "Joan"
  })
}

test "a correction allows no interview or hire of someone who wasn't otherwise known" {
  play(() => {
    admin = open_office().admin
    id = admin.send(applying("Jane", 1))
    admin.send(Server.entries.strike_out(id, 0, "A slip"))
    _ = admin.send(correcting(id, "Jane", "Joan"))
    expect hire_on(admin, id, 1) fails e and e.field == "day"
    expect admin.send(Server.entries.add_interview(id, march(1), "")) fails e and e.field == "day"
  })
}
