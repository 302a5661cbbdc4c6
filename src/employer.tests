import test_tabs
import server/scenarios
import ./account
import ./main { play }
import ./office { Office, change_terms, invited, open_office, signed_in, submitting }

test "an admin sets the terms, and the employer's zone decides what day it is"
    with scenarios, test_tabs {
  play(() => {
    admin = signed_in("admin")
    tab = admin.open_tab("/terms")
    tab.type("Days that an introduction is protected", "0")
    tab.click("Save")
    expect tab.is_visible("Enter from 1 to 730 days.")

    tab.type("Days that an introduction is protected", "90")
    tab.type("Currency", "EUR")
    tab.type("Time zone", "Pacific/Honolulu")
    tab.press("tab")
    tab.click("Save")
    expect admin.send(Server.employer.current_terms()) == TermsForm {
      introduction_days: 90,
      application_days: 180,
      currency: "EUR",
      zone: "Pacific/Honolulu",
    }

    expect "{admin.send(Server.account.me()).today}" == "2027-02-28"
  })
}

test "the hiring team can read the terms, but not change them" with scenarios, test_tabs {
  play(() => {
    (hal, _) = invited("hal", :staff)
    tab = hal.open_tab("/terms")
    expect tab.value("Days that an introduction is protected") == "180"
      and not tab.is_visible("Save")
    expect change_terms(hal, form => { form.introduction_days = 1 }) fails e
      and e.kind is :forbidden
  })
}

test "a zone that doesn't exist is refused" with scenarios {
  play(() => {
    expect change_terms(signed_in("admin"), form => { form.zone = "Mars/Olympus" }) fails e
      and e.message == "Choose a time zone from the list."
  })
}

test "a new zone has to wait while it would put an introduction in the future" with scenarios {
  play(() => {
    Office { admin, nora, .. } = open_office()
    _ = nora.send(submitting("Jane"))
    expect change_terms(admin, form => { form.zone = "Pacific/Honolulu" }) fails e
      and e.message.contains("still 2027-02-28")
    scenarios.move_clock(1h)  // to just after midnight there
    change_terms(admin, form => { form.zone = "Pacific/Honolulu" })
  })
}
