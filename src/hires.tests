import tasks
import test_tabs { BrowserTab, css }
import server/scenarios
import ./fees
import ./history
import ./janes { contested_jane }
import ./main { play }
import ./office {
  Office, applying, candidate_id_of, change_terms, hire_on, hiring, insisting_on_hire, open_office,
  outcomes, warning_of, pass_days, submitting,
}
import ./register/dates { march }
import ./screens { drawn, rows, verdict }
import ./statements
import ./entries

with scenarios

test "only the agency that's credited learns of a hire" {
  play(() => {
    (Office { hal, nora, wes, .. }, id) = contested_jane()
    pass_days(6)
    _ = wes.send(submitting("Jane"))
    hire_on(hal, id, 14)
    expect outcomes(nora) == [:ended] and outcomes(wes) == [:hired, :refused]
    expect nora.send(submitting("Jane")).outcome is :refused
  })
}

test "a hire that's recorded late goes by its own day" with test_tabs {
  play(() => {
    (Office { admin, nora, wes, .. }, id) = contested_jane()
    pass_days(6)
    _ = wes.send(submitting("Jane"))
    hire_by_form(admin, id, 10).click("Record and overturn")
    expect outcomes(nora) == [:hired] and outcomes(wes) == [:overturned, :refused]
  })
}

test "a hire can't be dated tomorrow, or before the candidate was known" {
  play(() => {
    (cast, id) = contested_jane()
    expect hire_on(cast.hal, id, each(0, 9)) fails e and e.field == "day"
    expect hire_on(cast.nora, id, 8) fails e and e.kind is :forbidden
  })
}

test "a hire is refused if an agency has got in since it was quoted as free" {
  play(() => {
    Office { hal, nora, .. } = open_office()
    id = hal.send(applying("Jane", -20))
    quoted = hal.send(Server.hires.quote(id, march(1), 50_000))
    expect quoted.credit is none
    _ = nora.send(submitting("Jane"))
    expect hal.send(Server.hires.add(id, Seen.of(quoted), "Welder")) fails e
      and e.message.contains("has just changed")
  })
}

test "of two people who record a hire at once, one is told that it's done" {
  delays = [each(0..4), each(0..4)]  // Each pair of head starts gets its own ten or so orders.
  play(() => {
    (Office { admin, hal, .. }, id) = contested_jane()
    same_hire = hiring(hal, id, 8)
    both = [admin, hal]
    simulate(only: [], () => {
      replies = tasks.map_index(2, i => {
        scenarios.wait(1ms * delays[i])
        both[i].post_call(same_hire)
      })

      expect replies.count(reply => reply.status() == 200) == 1
      expect replies.any(reply => reply.contains("Jane has already been hired."))
    })
  })
}

test "the currency can't change after a hire" {
  play(() => {
    (cast, id) = contested_jane()
    hire_on(cast.hal, id, 8)
    expect change_terms(cast.admin, form => { form.currency = "EUR" }) fails e
      and e.message.contains("recorded in USD")
  })
}

test "the currency can change once the hire is struck out, and relabels it" with test_tabs {
  play(() => {
    Office { admin, nora, .. } = open_office()
    _ = nora.send(submitting("Jane"))
    id = candidate_id_of(admin, "Jane")
    hire_on(admin, id, 1)
    admin.send(Server.entries.strike_out(id, 1, "The wrong Jane"))
    change_terms(admin, form => { form.currency = "EUR" })
    expect admin.open_tab("/candidates/{id}").texts(css(".struck .detail"))
      == ["On €50,000.00 a year, credited to North."]
  })
}

// ## Through the page

test "the form shows who each day would credit, and the hire is saved as shown" with test_tabs {
  play(() => {
    (Office { hal, wes, .. }, id) = contested_jane()
    pass_days(6)
    _ = wes.send(submitting("Jane"))
    pass_days(10)
    tab = hal.open_tab("/candidates/{id}")
    tab.click("Record a hire")
    tab.type("Yearly salary (USD)", "65000")
    for (day, quoted) in [
      (24, "No agency is owed a fee No introduction was in force on Mar 24, 2027."),
      (11, "No agency is owed a fee A direct application was in force on Mar 11, 2027."),
      (10, "North is owed $13,000.00"),
      (20, "West is owed $11,375.00"),
    ] {
      tab.type("Offer accepted on", "{march(day)}")
      expect tab.texts(css("dialog .verdict"))[0].starts_with(quoted)
    }

    tab.click("Record the hire")
    expect verdict(tab)
      == "West is owed $11,375.00: Its introduction was in force on Mar 20, 2027, and earns 17.5% of $65,000.00."
    expect tab.texts(css(".history > li"))[0]
      .starts_with("Mar 20, 2027 Hired as Welder On $65,000.00 a year, credited to West.")
    expect drawn(tab, ".marked") == "Hired, left: 82%;" and not tab.is_visible("Record a hire")
    tab.visit("/candidates")
    expect rows(tab) == ["Jane jane@example.org | Hired through West | 2 agencies | Mar 24, 2027"]
  })
}

test "a refused submission doesn't change the position in an open form" with test_tabs {
  position = each("Welder", "Fitter")
  play(() => {
    Office { hal, nora, wes, .. } = open_office()
    _ = nora.send(submitting("Jane"))
    pass_days(2)
    tab = hal.open_tab("/candidates/{candidate_id_of(hal, "Jane")}")
    tab.click("Record a hire")
    if position != "Welder" { tab.type("Position", position) }
    tab.type("Yearly salary (USD)", "50000")
    _ = wes.send(submitting("Jane", position: "Cook"))
    scenarios.wait(5s)
    expect tab.has_text(css(".history"), "West submitted them for Cook")
    expect tab.value("Position") == position

    tab.click("Record the hire")
    expect tab.texts(css(".history strong"))[0] == "Hired as {position}"
    expect verdict(tab).starts_with("North is owed $10,000.00")
    expect hal.send(Server.fees.list()).map(it => it.position) == [position]

    // An agency's copy always has the position that it typed.
    reading = Server.statements.get("jane@example.org")
    expect hal.send(reading).earning.position == position
    expect nora.send(reading).earning.position == "Welder"
  })
}

test "the fee in an open form follows the history, while its position stays" with test_tabs {
  play(() => {
    Office { hal, wes, .. } = open_office()
    tab = hal.open_tab("/candidates/{hal.send(applying("Jane", -20))}")
    tab.click("Record a hire")
    tab.type("Yearly salary (USD)", "50000")
    expect tab.has_text(css("dialog .verdict"), "No agency is owed a fee")
    _ = wes.send(submitting("Jane"))
    scenarios.wait(5s)
    expect tab.has_text(css("dialog .verdict"), "West is owed $8,750.00")
    expect tab.value("Position") == ""

    tab.click("Cancel")
    tab.click("Record a hire")
    expect tab.value("Position") == "Welder"
  })
}

test "the employer sees an introduction as overturned if a hire came before it" with test_tabs {
  play(() => {
    Office { admin, hal, nora, .. } = open_office()
    id = hal.send(applying("Jane", -20))
    _ = nora.send(submitting("Jane"))
    expect hal.send(insisting_on_hire(hal, id)) fails e and e.kind is :forbidden
    admin.send(insisting_on_hire(admin, id))
    tab = hal.open_tab("/candidates/{id}")
    expect tab.count(css(".plot .protected")) == 0 and tab.count(css(".plot .overturned")) == 1
    expect tab.texts(css(".history .detail"))[0].starts_with("Overturned")
    expect rows(hal.open_tab("/agencies"))[0] == "North | 20% | 50 | 1 | 0 | 0 | $0.00"

    admin.send(Server.entries.strike_out(id, 2, "The wrong Jane"))
    tab.reload()
    expect tab.count(css(".plot .protected")) == 1 and outcomes(nora) == [:protected]
  })
}

test "a salary that can't be read is explained, and nothing is saved" with test_tabs {
  play(() => {
    (cast, id) = contested_jane()
    tab = cast.hal.open_tab("/candidates/{id}")
    tab.click("Record a hire")
    tab.type("Yearly salary (USD)", "65")
    tab.type("Yearly salary (USD)", each("65k", "0", "-5"))
    tab.click("Record the hire")
    expect tab.count(css(".field-error, .form-error")) == 1 and outcomes(cast.nora) == [:protected]
  })
}

test "a hire whose reply is lost is recorded once, and outlasts a restart" with test_tabs {
  play(() => {
    (cast, id) = contested_jane()
    tab = cast.hal.open_tab("/candidates/{id}")
    tab.click("Record a hire")
    tab.type("Yearly salary (USD)", "50,000")
    tab.set_network(:lost_reply(1))
    tab.click("Record the hire")
    scenarios.kill()
    scenarios.start([])
    scenarios.wait(45s)
    expect tab.count(css("dialog")) == 0 and tab.count(css(".history > li")) == 4
    expect verdict(tab).starts_with("North is owed $10,000.00")
  })
}

test "a hire while a direct application is in force owes nobody" with test_tabs {
  play(() => {
    (Office { hal, nora, .. }, id) = contested_jane()
    pass_days(3)
    hire_on(hal, id, 11)
    tab = hal.open_tab("/candidates/{id}")
    expect verdict(tab)
      == "No agency is owed a fee: A direct application was in force on Mar 11, 2027."
    tab.visit("/candidates")
    expect rows(tab)[0].contains("| Hired with no fee |") and outcomes(nora) == [:ended]
  })
}

// ## A hire that's dated before an introduction

// North submits Jane on March 1, and West on the 13th. This also returns her id.
fn twice_introduced_jane(today: Int) -> (Office, Text) {
  cast = open_office()
  _ = cast.nora.send(submitting("Jane"))
  pass_days(12)
  _ = cast.wes.send(submitting("Jane"))
  pass_days(today - 13)
  id = candidate_id_of(cast.hal, "Jane")
  (cast, id)
}

fn hire_by_form(staff: scenarios.TestClient, id: Str, day: Int) -> BrowserTab {
  tab = staff.open_tab("/candidates/{id}")
  tab.click("Record a hire")
  tab.type("Offer accepted on", "{march(day)}")
  tab.type("Yearly salary (USD)", "50000")
  tab.click("Record the hire")
  tab
}

fn west_warning() -> Text { warning_of("hire", [("West", 13)]) }

test "the hiring team is shown who a hire would overturn, and told to ask an admin" with test_tabs {
  play(() => {
    (Office { hal, wes, .. }, id) = twice_introduced_jane(15)
    tab = hire_by_form(hal, id, 12)
    expect outcomes(wes) == [:protected] and hal.send(Server.history.get(id)).lines.size == 2
    expect tab.has_text(css("dialog"), "{west_warning()} Ask an admin to record it.")
  })
}

test "an admin's hire overturns an introduction once its warning is accepted" with test_tabs {
  (day, settled) = each((12, "No agency is owed a fee"), (10, "North is owed $10,000.00"))
  play(() => {
    (Office { admin, wes, .. }, id) = twice_introduced_jane(15)
    tab = hire_by_form(admin, id, day)
    expect warning(tab).starts_with(west_warning()) and not warning(tab).contains("North")
    expect outcomes(wes) == [:protected]
    tab.click("Record and overturn")
    expect verdict(tab).starts_with(settled) and outcomes(wes) == [:overturned]
  })
}

fn warning(tab: BrowserTab) -> Text { tab.texts(css("dialog .alert")).join("") }

test "a hire on the day of an introduction needs no warning" with test_tabs {
  play(() => {
    (cast, id) = twice_introduced_jane(15)
    tab = hire_by_form(cast.hal, id, 13)
    expect verdict(tab).starts_with("West is owed $8,750.00") and outcomes(cast.wes) == [:hired]
  })
}

test "a double click doesn't accept a warning unread" with test_tabs {
  play(() => {
    (cast, id) = twice_introduced_jane(15)
    tab = hire_by_form(cast.admin, id, 12)
    tab.type("Offer accepted on", "2027-03-11")
    tab.double_click("Record the hire")
    expect warning(tab).starts_with(west_warning()) and outcomes(cast.wes) == [:protected]
  })
}

test "changing the hire's day takes its warning away" with test_tabs {
  play(() => {
    (cast, id) = twice_introduced_jane(15)
    tab = hire_by_form(cast.admin, id, 12)
    tab.type("Offer accepted on", "2027-03-13")
    expect warning(tab) == "" and tab.is_visible("Record the hire")
  })
}

test "an admin is warned of an ended introduction, and again if another gets in" with test_tabs {
  play(() => {
    (Office { admin, nora, wes, .. }, id) = twice_introduced_jane(23)
    tab = hire_by_form(admin, id, 12)
    expect warning(tab).starts_with(west_warning())
    expect nora.send(submitting("Jane")).outcome is :protected
    scenarios.wait(5s)

    tab.click("Record and overturn")
    expect outcomes(nora) == [:protected, :ended] and outcomes(wes) == [:ended]
    expect warning(tab).starts_with(warning_of("hire", [("West", 13), ("North", 23)]))
    tab.click("Record and overturn")
    expect outcomes(nora) == [:overturned, :ended] and outcomes(wes) == [:overturned]
  })
}
