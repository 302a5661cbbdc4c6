// Every text that someone can type is one word here, as long and as wide as it may be.
import test_tabs { BrowserTab, css }
import server/scenarios
import ./entries
import ./main { play }
import ./office { add_agency, as_email, invited, new_recruiter, signed_in }
import ./people
import ./register/dates { march }
import ./submissions

test "no screen or dialog is made too wide by what's typed" with scenarios, test_tabs {
  set_time_limit(120s)
  width = each(1280, 390)
  play(() => {
    (admin, word) = (signed_in("admin"), "W".repeat(100))
    recruiter = new_recruiter("w".repeat(50), add_agency(admin, word))
    addresses = ["w", "m"].map(it => as_email("{it.repeat(64)}@{it.repeat(63)}.org"))
    for address in addresses {
      _ = recruiter.send(Server.submissions.submit(address, word, word, word.repeat(10)))
    }

    rival = new_recruiter("rival", add_agency(admin, "M".repeat(100)))
    _ = rival.send(Server.submissions.submit(addresses[0], word, word, ""))
    id = admin.send(Server.entries.add_application(addresses[0], word, march(1), word.repeat(10)))
    tab = admin.open_tab("/candidates/{id}")
    tab.resize(width, 800)
    var spills = spill(tab, "a candidate")

    tab.click("Record an application")
    tab.type("Applied on", "2027-02-28")
    tab.click("Save")
    spills += spill(tab, "a warning")
    tab.click("Cancel")

    tab.click("Strike out: Applied directly on Mar 1, 2027")
    spills += spill(tab, "the refused agencies")
    tab.click("Cancel")

    tab.click("Merge with another")
    spills += spill(tab, "the namesakes")
    tab.click(css("[role=option]"))
    spills += spill(tab, "a merge")
    tab.type("Reason", word.repeat(2))
    tab.click("Merge and overturn")
    spills += spill(tab, "a merged candidate")

    tab.click("Correct the name")
    spills += spill(tab, "a correction")
    tab.type("Full name", "M".repeat(100))
    tab.click("Save")

    tab.click("Record a hire")
    tab.type("Yearly salary (USD)", "50000")
    spills += spill(tab, "a hire")
    tab.click("Record the hire")

    tab.click("Strike out: Hired as {word} on Mar 1, 2027")
    spills += spill(tab, "a strike")
    for path in ["/candidates", "/agencies", "/people", "/statements/{addresses[0]}", "/fees"] {
      tab.visit(path)
      spills += spill(tab, path)
    }

    tab.click("Record payment for {"M".repeat(100)}")
    spills += spill(tab, "a payment")

    inviter = invited("m".repeat(50), :admin).0
    inviter.send(Server.people.invite(word, "{addresses[1]}", :admin, none))
    tab.visit("/people")
    tab.click("Change {"m".repeat(50)}@example.com")
    spills += spill(tab, "an invitation's inviter")

    agency_tab = recruiter.open_tab("/")
    agency_tab.resize(width, 800)
    for path in ["/submissions", "/earnings", "/statements/{addresses[0]}"] {
      agency_tab.visit(path)
      spills += spill(agency_tab, path)
    }

    expect agency_tab.count(css(".statement")) == 1 and spills == []
  })
}

// Names the parts that hold something wider than themselves. Only a table may, since it scrolls.
fn spill(tab: BrowserTab, place: Str) -> List<Text> {
  parts = ["html", "h1", "dialog", ".alert", "[role=option]", ".statement"].filter(
    it => tab.count(css(it)) > 0
  )
  parts.filter(it => tab.overflows_horizontally(css(it))).map(it => "{place}: {it}")
}
