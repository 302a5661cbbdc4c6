import test_tabs { BrowserTab, css }
import server/scenarios
import ./history
import ./janes { contested_jane }
import ./main { play }
import ./office {
  Office, add_agency, applying, candidate_id_of, change_terms, email_of, hire_on, insisting,
  new_recruiter, open_office, outcomes, warning_of, pass_days, submitting,
}
import ./register/dates { march }
import ./screens { drawn, rows, stats, verdict }
import ./submissions

with scenarios

fn apply_by_form(tab: BrowserTab, day: Str, name: Str = "Jane") {
  tab.click("Record a direct application")
  tab.type("Email address", "{email_of(name)}")
  tab.type("Full name", name)
  tab.type("Applied on", day)
  tab.click("Save")
}

test "a direct application keeps agencies out for its own number of days" with test_tabs {
  play(() => {
    Office { hal, nora, .. } = open_office()
    tab = hal.open_tab("/candidates")
    apply_by_form(tab, "2027-02-27")
    tab.visit("/candidates")
    expect rows(tab) == [
      "Jane jane@example.org | Applied directly | Through Mar 4, 2027 4 days left | Mar 1, 2027",
    ]
    expect stats(tab) == [
      "Held by an agency 0",
      "Of those, ending within a week 0",
      "Applied directly 1",
      "Open to anyone 0",
    ]
    pass_days(3)
    expect nora.send(submitting("Jane")).outcome is :refused
    pass_days(1)
    expect nora.send(submitting("Jane")).outcome is :protected
  })
}

test "an application can't be dated tomorrow or long ago, or come from a recruiter" {
  play(() => {
    Office { hal, nora, .. } = open_office()
    expect hal.send(applying("Jane", 2)) fails e and e.message == "That day hasn't come yet."
    expect hal.send(applying("Jane", -800)) fails e and e.message.contains("last two years")
    expect nora.send(applying("Jane", 1)) fails e and e.kind is :forbidden
  })
}

test "an application can be two years old to the day, and no older" with test_tabs {
  play(() => {
    tab = open_office().hal.open_tab("/candidates")
    apply_by_form(tab, "2025-03-01")
    expect verdict(tab).starts_with("Open to anyone")
    tab.visit("/candidates")
    apply_by_form(tab, "2025-02-28", "Omar")
    expect tab.is_visible("Enter a day in the last two years.")
    tab.reload()
    expect tab.texts(css("tbody strong")) == ["Jane"]
  })
}

test "an application on the day of an introduction, or after it, leaves it standing" {
  play(() => {
    Office { hal, nora, .. } = open_office()
    _ = nora.send(submitting("Jane"))
    pass_days(1)
    _ = hal.send(applying("Jane", each(1, 2)))
    expect outcomes(nora) == [:protected]
  })
}

test "only an admin can overturn an introduction, and only after a warning" with test_tabs {
  play(() => {
    Office { admin, hal, nora, .. } = open_office()
    _ = nora.send(submitting("Jane"))
    expect hal.send(insisting()) fails e and e.message.contains("Ask an admin to record it.")

    tab = admin.open_tab("/candidates")
    apply_by_form(tab, "2027-02-28")
    expect tab.has_text(css("dialog"), warning_of("application", [("North", 1)]))
    expect outcomes(nora) == [:protected]
    tab.click("Save and overturn")
    expect verdict(tab).starts_with("Applied directly") and tab.count(css(".plot .protected")) == 0
    expect drawn(tab, ".overturned").starts_with("Overturned from Mar 1, 2027 through Mar 10, 2027")
    expect drawn(tab, ".direct").contains("from Feb 28, 2027 through Mar 5, 2027")
    expect rows(nora.open_tab("/submissions")) == [
      "Jane jane@example.org | Welder | Mar 1, 2027 | Overturned | The employer already knew them",
    ]
  })
}

test "changing an application's day takes its warning away" with test_tabs {
  play(() => {
    Office { admin, nora, .. } = open_office()
    _ = nora.send(submitting("Jane"))
    tab = admin.open_tab("/candidates/{candidate_id_of(admin, "Jane")}")
    tab.click("Record an application")
    tab.type("Applied on", "2027-02-28")
    tab.click("Save")
    expect tab.has_text(css("dialog .alert"), warning_of("application", [("North", 1)]))
    expect tab.texts(css("dialog .primary")) == ["Save and overturn"]

    tab.type("Applied on", "2027-03-01")
    expect messages(tab) == [] and tab.texts(css("dialog .primary")) == ["Save"]
    tab.click("Save")
    expect tab.texts(css(".history .detail")) == [
      "Never in force, since an agency's earlier introduction outlasts it.",
      "Protected through Mar 10, 2027, at 20%.",
    ]
    expect outcomes(nora) == [:protected]
  })
}

test "the warning names every agency that would lose, even one that has just got in"
    with test_tabs {
  is_west_late = each(false, true)
  play(() => {
    Office { admin, nora, wes, .. } = open_office()
    change_terms(admin, form => { form.application_days = 30 })
    _ = nora.send(submitting("Jane"))
    pass_days(10)
    if not is_west_late { _ = wes.send(submitting("Jane")) }
    tab = admin.open_tab("/candidates")
    apply_by_form(tab, "2027-02-28")
    if is_west_late {
      _ = wes.send(submitting("Jane"))
      scenarios.wait(5s)
      tab.click("Save and overturn")
    }

    expect outcomes(wes) == [:protected]
    for agency in ["North", "West"] { expect tab.has_text(css("dialog"), "{agency} was told") }
    tab.click("Save and overturn")
    expect outcomes(nora) == [:overturned] and outcomes(wes) == [:overturned]
  })
}

test "nobody is warned of an application for someone who has been hired" with test_tabs {
  play(() => {
    Office { admin, hal, nora, .. } = open_office()
    _ = nora.send(submitting("Omar"))
    id = candidate_id_of(hal, "Omar")
    hire_on(hal, id, 1)
    tabs = [hal.open_tab("/candidates"), admin.open_tab("/candidates")]
    for tab in tabs {
      apply_by_form(tab, "2027-02-28", "Omar")
      expect messages(tab) == ["Omar has already been hired."]
      expect not tab.is_visible("Save and overturn")
    }

    expect hal.send(Server.history.get(id)).lines.size == 2
    admin.send(Server.entries.strike_out(id, 1, "The wrong Omar"))
    for tab in tabs { tab.click("Save") }
    north_warning = warning_of("application", [("North", 1)])
    expect messages(tabs[0]) == ["{north_warning} Ask an admin to record it."]
    expect messages(tabs[1]) == ["{north_warning} The agency will see that it was overturned."]
    expect tabs[1].is_visible("Save and overturn") and outcomes(nora) == [:protected]
  })
}

fn messages(tab: BrowserTab) -> List<Text> { tab.texts(css("dialog :is(.alert, .form-error)")) }

test "a warning is taken back once the entry is refused for a hire made meanwhile" with test_tabs {
  is_application = each(true, false)
  play(() => {
    Office { admin, hal, nora, .. } = open_office()
    id = hal.send(applying("Jane", -20))
    _ = nora.send(submitting("Jane"))
    tab = admin.open_tab("/candidates/{id}")
    (opener, day_field, first_try, second_try) = if is_application {
      ("Record an application", "Applied on", "Save", "Save and overturn")
    } else {
      ("Record a hire", "Offer accepted on", "Record the hire", "Record and overturn")
    }

    tab.click(opener)
    tab.type(day_field, "2027-02-28")
    if not is_application { tab.type("Yearly salary (USD)", "50000") }
    tab.click(first_try)
    hire_on(hal, id, 1)
    scenarios.wait(5s)
    tab.click(second_try)
    expect messages(tab) == ["Jane has already been hired."] and not tab.is_visible(second_try)
  })
}

test "an interview is shown only to the agency whose period it falls in" with test_tabs {
  play(() => {
    (Office { hal, nora, wes, .. }, id) = contested_jane()
    tab = hal.open_tab("/candidates/{id}")
    tab.click("Record an interview")
    tab.type("Held on", "2027-03-06")
    tab.type("Note (optional)", "A bit nervous")
    tab.click("Save")
    expect drawn(tab, ".interview").starts_with("Interview on Mar 6, 2027")
    expect tab.texts(css(".history > li"))[1].starts_with("Mar 6, 2027 Interviewed A bit nervous")

    pass_days(3)
    for day in [2, 11] { hal.send(Server.entries.add_interview(id, march(day), "")) }
    agency_tab = nora.open_tab("/submissions")
    expect agency_tab.is_visible("Interviewed Mar 6, 2027") and outcomes(nora) == [:ended]
    expect not agency_tab.received_text().contains("nervous")
    expect wes.send(Server.submissions.list())[0].last_interview is none
  })
}

test "an interview can't be dated tomorrow, or before the candidate was known" {
  play(() => {
    (cast, id) = contested_jane()
    expect cast.hal.send(Server.entries.add_interview(id, march(each(0, 9)), "")) fails e
      and e.field == "day"
  })
}

test "an admin strikes out a mistaken hire, which stays visible and owes nothing" with test_tabs {
  play(() => {
    (Office { admin, hal, nora, .. }, id) = contested_jane()
    hire_on(hal, id, 8)
    expect not hal.open_tab("/candidates/{id}").has_text(css(".history"), "Strike out")
    expect hal.send(Server.entries.strike_out(id, 3, "Oops")) fails e and e.kind is :forbidden
    expect admin.send(Server.entries.strike_out(id, 0, "Too dear")) fails e
      and e.message == "An agency's submission can't be struck out."

    tab = admin.open_tab("/candidates/{id}")
    expect tab.count(css(".history button")) == 1
    tab.click("Strike out: Hired as Welder on Mar 8, 2027")
    tab.type("Reason", "The wrong Jane")
    tab.click("Strike it out")
    expect tab.is_visible("Struck out by Admin on Mar 8, 2027, 9:00 AM: The wrong Jane")
    expect verdict(tab).starts_with("Introduced by North") and outcomes(nora) == [:protected]
    expect nora.send(Server.submissions.earnings()).is_empty()

    admin.send(Server.entries.strike_out(id, 2, "The wrong Jane"))
    tab.reload()
    expect tab.texts(css(".owner")) == ["North", "West"]
  })
}

test "striking out an application names the agencies that were refused, and leaves them so"
    with test_tabs {
  play(() => {
    Office { admin, hal, nora, .. } = open_office()
    id = hal.send(applying("Jane", 1))
    for _ in 2..=3 {
      pass_days(1)
      _ = nora.send(submitting("Jane"))
    }

    pass_days(1)
    tab = admin.open_tab("/candidates/{id}")
    tab.click("Strike out: Applied directly on Mar 1, 2027")
    expect tab.texts(css("dialog li")) == ["North"] and not tab.has_text(css("dialog"), "West")
    tab.type("Reason", "The wrong Jane")
    tab.click("Strike it out")
    expect outcomes(nora) == [:refused, :refused]
    expect nora.send(submitting("Jane")).period == Period { first: march(4), last: march(13) }
  })
}

test "a refusal is named if it's on any day of the application's period, and no other"
    with test_tabs {
  day = each(2, 3, 8, 9)
  play(() => {
    // North holds Jane through March 10, so her application of the 3rd to the 8th is never in
    // force.
    Office { admin, nora, wes, .. } = open_office()
    eve = new_recruiter("eve", add_agency(admin, "East"))
    _ = nora.send(submitting("Jane"))
    pass_days(day - 1)
    _ = (wes.send(submitting("Jane")), eve.send(submitting("Jane")))
    pass_days(1)
    tab = admin.open_tab("/candidates/{admin.send(applying("Jane", 3))}")
    tab.click("Strike out: Applied directly on Mar 3, 2027")
    expect tab.texts(css("dialog li")).join(" ") == if 3 <= day <= 8 { "West East" } else { "" }
  })
}
