import test_tabs
import server/scenarios { TestClient }
import ../share/money { Rate }
import ./account { signed_in }
import ./main { play, rows }
import ./people { invited }

// Returns the new agency's id.
pub fn add_agency(admin: TestClient, name: Str, rate: Rate = 20) -> Text {
  admin.send(Server.agencies.add(Details { name, rate }))
}

test "an admin adds an agency, changes its rate and pauses it" with scenarios, test_tabs {
  play(() => {
    tab = signed_in("admin").open_tab("/agencies")
    expect tab.is_visible("There are no agencies yet.")
    tab.click("Add an agency")
    tab.type("Name", "North")
    tab.type("Rate (%)", "120")
    tab.click("Add agency")
    expect tab.is_visible("Enter a percentage above 0, and up to 100.")
    tab.type("Rate (%)", "20")
    tab.click("Add agency")
    expect rows(tab) == ["North | 20% | 0 | 0 | 0 | $0.00"]

    tab.click("Edit North")
    tab.type("Rate (%)", "17.5")
    tab.click("Pause new submissions")
    tab.click("Save")
    expect rows(tab) == ["North Paused | 17.5% | 0 | 0 | 0 | $0.00"]
  })
}

test "two agencies can't have the same name" with scenarios {
  play(() => {
    admin = signed_in("admin")
    _ = add_agency(admin, "North")
    expect add_agency(admin, " NORTH ") fails e and e.message.contains("already an agency")
  })
}

test "the hiring team can't add or edit an agency" with scenarios, test_tabs {
  play(() => {
    (id, (hal, _)) = (add_agency(signed_in("admin"), "North"), invited("hal", :staff))
    tab = hal.open_tab("/agencies")
    expect not tab.is_visible("Add an agency") and not tab.is_visible("Edit North")
    expect add_agency(hal, "West") fails e and e.message == "Only an admin can do that."
    change = Edit.of(Details { name: "North", rate: 20 }, Details { name: "North", rate: 1 })
    expect hal.send(Server.agencies.update(id, change)) fails e and e.kind is :forbidden
  })
}
