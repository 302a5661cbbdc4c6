import test_tabs { css }
import server/scenarios
import ./main { play }
import ./office {
  Office, add_agency, candidate_id_of, hire_on, invited, open_office, set_limit, signed_in,
  submitting,
}
import ./screens { rows, verdict }

test "an admin adds an agency, changes its rate and pauses it" with scenarios, test_tabs {
  play(() => {
    tab = signed_in("admin").open_tab("/agencies")
    expect tab.is_visible("There are no agencies yet.")
    tab.click("Add an agency")
    tab.type("Name", "North")
    tab.type("Rate (%)", "120")
    tab.click("Add agency")
    expect tab.is_visible("Enter a percentage above 0, and up to 100.")
    tab.type("Rate (%)", "20")
    tab.click("Add agency")
    expect rows(tab) == ["North | 20% | 50 | 0 | 0 | 0 | $0.00"]

    tab.click("Edit North")
    tab.type("Rate (%)", "17.5")
    tab.click("Pause new submissions")
    tab.click("Save")
    expect rows(tab) == ["North Paused | 17.5% | 50 | 0 | 0 | 0 | $0.00"]
  })
}

test "an admin sets a daily limit from 1 to 100,000" with scenarios, test_tabs {
  play(() => {
    admin = signed_in("admin")
    tab = admin.open_tab("/agencies")
    tab.click("Add an agency")
    tab.type("Name", "North")
    tab.type("Rate (%)", "20")
    tab.type("Daily limit", "1")
    tab.click("Add agency")
    expect rows(tab) == ["North | 20% | 1 | 0 | 0 | 0 | $0.00"]

    tab.click("Edit North")
    for limit in [0, 100_001, 100_000] {
      is_valid = limit == 100_000
      tab.type("Daily limit", "{limit}")
      tab.click("Save")
      expect tab.is_visible("Enter from 1 to 100,000 submissions.") != is_valid

      // The server decides the same without the form.
      body = `{"details": {"name": "West", "rate": 20, "daily_limit": ` + "{limit}}}"
      expect admin.post("/_calls/agencies/add", body).status() == if is_valid { 200 } else { 400 }
    }

    expect rows(tab)[0] == "North | 20% | 100,000 | 0 | 0 | 0 | $0.00"
  })
}

test "two agencies can't have the same name" with scenarios {
  play(() => {
    admin = signed_in("admin")
    _ = add_agency(admin, "North")
    expect add_agency(admin, " NORTH ") fails e and e.message.contains("already an agency")
  })
}

test "an agency's new name is used for what it did under its old one" with scenarios, test_tabs {
  play(() => {
    Office { admin, nora, .. } = open_office()
    _ = nora.send(submitting("Jane"))
    id = candidate_id_of(admin, "Jane")
    hire_on(admin, id, 1)
    tab = admin.open_tab("/agencies")
    tab.click("Edit North")
    tab.type("Name", "west")
    tab.click("Save")
    expect tab.is_visible("There's already an agency with that name.")
    tab.type("Name", "Polar")
    tab.click("Save")

    tab.visit("/candidates/{id}")
    expect verdict(tab).starts_with("Polar is owed $10,000.00")
    expect tab.texts(css(".owner")) == ["Polar"]
    expect tab.is_visible("Polar introduced them for Welder")
    expect tab.is_visible("On $50,000.00 a year, credited to Polar.")
    tab.visit("/fees")
    expect rows(tab)[0].starts_with("Jane Welder | Polar | Mar 1, 2027 | $10,000.00")
    for reader in [admin, nora] {
      facts = reader.open_tab("/statements/jane@example.org").texts(css(".statement dd"))
      expect facts[0] == "Polar" and facts.has("$10,000.00")
    }
  })
}

test "the hiring team can't add or edit an agency" with scenarios, test_tabs {
  play(() => {
    (id, (hal, _)) = (add_agency(signed_in("admin"), "North"), invited("hal", :staff))
    tab = hal.open_tab("/agencies")
    expect not tab.is_visible("Add an agency") and not tab.is_visible("Edit North")
    expect add_agency(hal, "West") fails e and e.message == "Only an admin can do that."
    change = Edit.of(Details { name: "North", rate: 20 }, Details { name: "North", rate: 1 })
    expect hal.send(Server.agencies.update(id, change)) fails e and e.kind is :forbidden
    expect set_limit(hal, "North", 51) fails e and e.kind is :forbidden
  })
}
