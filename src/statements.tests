// The statement that goes with a fee. Jane is at her work address, unless a test says otherwise.
import calls { Edit }
import test_tabs { BrowserTab, css, open_tab }
import server/scenarios { TestClient }
import ./agencies { Details }
import ./entries
import ./history
import ./janes { apply_at, id_at, janes_with_backdated_hire, merge, submit_at }
import ./main { play }
import ./office {
  Office, applying, candidate_id_of, correcting, east, hire_on, open_office, pass_days,
  pay_newest_fee, submitting,
}
import ./register/dates { march }
import ./screens { sign_in_by_form }

with scenarios

// North submits Jane on March 1. It's now the 8th, and Hal has recorded two interviews and her
// hire.
fn jane_is_hired() -> Office {
  cast = open_office()
  _ = submit_at(cast.nora, :work)
  pass_days(7)
  id = id_at(cast.hal, :work)
  for day in [6, 3] {
    cast.hal.send(Server.entries.add_interview(id, march(day), ""))
  }

  hire_on(cast.hal, id, 8)
  cast
}

fn change_north(admin: TestClient, typed: Details) {
  saved = copy admin.send(Server.agencies.list())[0]
  _ = admin.send(Server.agencies.update(saved.id, Edit.of(saved.details, typed)))
}

// Follows the link in the only row of that list.
fn follow(reader: TestClient, list: Str) -> BrowserTab {
  tab = reader.open_tab(list)
  tab.click(css("a", text: "Statement"))
  tab
}

// The hiring team's copy and North's.
fn both_copies(cast: Office) -> List<BrowserTab> {
  [follow(cast.hal, "/fees"), follow(cast.nora, "/earnings")]
}

fn facts(tab: BrowserTab) -> Text { tab.texts(css(".statement dd")).join(" | ") }

// The year is left out.
fn steps(tab: BrowserTab) -> List<Text> {
  tab.texts(css(".statement li")).map(it => it.replace(", 2027", ""))
}

fn has_no_fee(tab: BrowserTab) -> Bool { tab.texts(css("h1")) == ["There's no such fee."] }

const jane = "North | Jane Doe | jane@work.example | Welder"

const north_earns =
  "Mar 1 North introduced them Protected from Mar 1 through Mar 10. Earned the fee"

test "both sides open a statement at one address, and that records nothing" with test_tabs {
  play(() => {
    cast = jane_is_hired()
    reading = Server.history.get(id_at(cast.hal, :work))
    before = cast.hal.send(reading)
    for tab in both_copies(cast) {
      expect tab.address() == "/statements/jane%40work.example"
      expect facts(tab) == "{jane} | Mar 8, 2027 | $50,000.00 | 20% | $10,000.00 | Owed"
      expect steps(tab) == [north_earns, "Mar 3 Interviewed", "Mar 6 Interviewed", "Mar 8 Hired"]
    }

    expect cast.hal.send(reading) == before
  })
}

test "a statement follows its payment and its hire" with test_tabs {
  is_reloaded = each(false, true)
  play(() => {
    cast = jane_is_hired()
    (tabs, id) = (both_copies(cast), id_at(cast.hal, :work))
    pass_days(1)
    pay_newest_fee(cast.admin, 9)
    expect all_show(tabs, is_reloaded, tab => facts(tab).ends_with("$10,000.00 | Paid Mar 9, 2027"))
    cast.admin.send(Server.entries.strike_out(id, 4, "It bounced"))
    expect all_show(tabs, is_reloaded, tab => facts(tab).ends_with("$10,000.00 | Owed"))
    cast.admin.send(Server.entries.strike_out(id, 3, "The wrong salary"))
    expect all_show(tabs, is_reloaded, has_no_fee)
    hire_on(cast.hal, id, 8, 60_000)
    rehired = "{jane} | Mar 8, 2027 | $60,000.00 | 20% | $12,000.00 | Owed"
    expect all_show(tabs, is_reloaded, tab => facts(tab) == rehired)
    expect tabs.all(tab => steps(tab)[3..] == ["Mar 8 Hired"])
  })
}

fn all_show(tabs: [BrowserTab], is_reloaded: Bool, is_right: fn(BrowserTab) -> Bool) -> Bool {
  scenarios.wait(1m)
  for tab in tabs {
    if is_reloaded { tab.reload() }
  }

  tabs.all(is_right)
}

test "a paused agency opens its statement, and a visitor is asked to sign in" with test_tabs {
  play(() => {
    Office { admin, nora, .. } = jane_is_hired()
    change_north(admin, Details { name: "North", rate: 20, is_paused: true })
    tab = follow(nora, "/earnings")
    expect facts(tab).starts_with(jane)

    visitor = open_tab(tab.address(), browser: "visitor")
    expect visitor.is_visible("Sign in") and not visitor.screen().contains("Jane")
    sign_in_by_form(visitor, "hal", "a-password")
    expect facts(visitor).starts_with(jane)
  })
}

test "there's no statement for a hire with no fee, a stranger, or another agency" with test_tabs {
  play(() => {
    Office { hal, nora, wes, .. } = jane_is_hired()
    hire_on(hal, hal.send(applying("Omar", 8)), 8)
    expect hal.open_tab("/fees").count(css("a", text: "Statement")) == 1
    for reader in [hal, nora] {
      for address in ["omar@example.org", "nobody@example.org", "nonsense"] {
        expect has_no_fee(reader.open_tab("/statements/{address}"))
      }
    }

    expect submit_at(wes, :work).outcome is :refused
    expect has_no_fee(wes.open_tab("/statements/jane@work.example"))
  })
}

test "each side reads its own words, and a link has only the credited agency's" with test_tabs {
  play(() => {
    cast = open_office()
    for (recruiter, tag, position) in [(cast.wes, "west", "Cook"), (cast.nora, "n#&'=", "Smith")] {
      _ = recruiter.send(submitting("J. Doe", at: "jane+{tag}@work.example", position: position))
      pass_days(10)
    }

    id = candidate_id_of(cast.hal, "Doe")
    _ = cast.hal.send(correcting(id, "J. Doe", "Jane Doe"))
    hire_on(cast.hal, id, 11)
    [whole, own] = both_copies(cast) else never
    expect facts(whole).starts_with("North | Jane Doe | jane+west@work.example | Welder | Mar 11")
    expect facts(own).starts_with("North | J. Doe | jane+n#&'=@work.example | Smith | Mar 11")
    expect whole.address() == own.address()
    expect whole.screen().contains("hiring team's copy") and not own.screen().contains("copy")
  })
}

test "only the introduction that earned the fee is marked, and it keeps its rate" with test_tabs {
  play(() => {
    cast = open_office()
    _ = submit_at(cast.nora, :work)
    pass_days(11)
    change_north(cast.admin, Details { name: "North", rate: 25 })
    _ = submit_at(cast.nora, :work)
    pass_days(1)
    hire_on(cast.hal, id_at(cast.hal, :work), 13)
    change_north(cast.admin, Details { name: "North", rate: 30 })
    for tab in both_copies(cast) {
      expect facts(tab) == "{jane} | Mar 13, 2027 | $50,000.00 | 25% | $12,500.00 | Owed"
      expect steps(tab) == [
        "Mar 1 North introduced them Protected from Mar 1 through Mar 10.",
        "Mar 12 North introduced them Protected from Mar 12 through Mar 21. Earned the fee",
        "Mar 13 Hired",
      ]
    }
  })
}

test "notes, struck-out entries and days after the hire are left out" with test_tabs {
  play(() => {
    cast = open_office()
    _ = submit_at(cast.nora, :work)
    pass_days(8)
    id = id_at(cast.hal, :work)
    for day in [3, 4, 9] {
      cast.hal.send(Server.entries.add_interview(id, march(day), "Strong"))
    }

    cast.admin.send(Server.entries.strike_out(id, 2, "A slip"))
    hire_on(cast.hal, id, 8)
    for tab in both_copies(cast) {
      expect steps(tab) == [north_earns, "Mar 3 Interviewed", "Mar 8 Hired"]
      expect not tab.received_text().contains("Strong")
    }
  })
}

test "the hiring team reads the whole story, and an agency only its own part" with test_tabs {
  play(() => {
    cast = open_office()
    Office { admin, hal, nora, wes } = copy cast
    _ = (submit_at(wes, :work), submit_at(nora, :work))
    id = id_at(hal, :work)
    pass_days(10)
    _ = submit_at(nora, :work)
    apply_at(hal, :work, 11)
    for day in [11, 10] { hal.send(Server.entries.add_interview(id, march(day), "")) }
    hire_on(hal, id, 11)
    scenarios.move_clock(-1h)  // The order on one date doesn't go by the clock.
    _ = submit_at(east(admin), :work)
    hal.send(Server.entries.add_interview(id, march(11), ""))

    [whole, own] = both_copies(cast).map(steps) else never
    expect whole == [
      "Mar 1 West introduced them Protected from Mar 1 through Mar 10.",
      "Mar 1 North submitted them Refused, since they were already known.",
      "Mar 10 Interviewed",
      "Mar 11 North introduced them Protected from Mar 11 through Mar 20. Earned the fee",
      "Mar 11 Applied directly",
      "Mar 11 Interviewed",
      "Mar 11 Hired",
      "Mar 11 East submitted them Refused, since they were already known.",
      "Mar 11 Interviewed",
    ]
    expect own == [1, 3, 5, 6, 8].map(i => copy whole[i])
  })
}

test "after a merge, an agency's statement keeps to the address that earned the fee"
    with test_tabs {
  play(() => {
    cast = janes_with_backdated_hire()
    [old_whole, old_own] = both_copies(cast) else never
    cast.admin.send(Server.entries.strike_out(id_at(cast.hal, :work), 2, "To merge them"))
    _ = merge(cast.admin)
    hire_on(cast.hal, id_at(cast.hal, :work), 3)

    [whole, own] = both_copies(cast) else never
    expect facts(whole) == "{jane} | Mar 3, 2027 | $50,000.00 | 20% | $10,000.00 | Owed"
    expect steps(whole) == [
      north_earns,
      "Mar 2 North submitted them Overturned, so it lost its period from Mar 2 through Mar 4.",
      "Mar 3 Hired",
    ]
    expect facts(own).starts_with("North | J. Doe | jane@home.example | Welder | Mar 3")
    expect steps(own) == [north_earns, "Mar 3 Hired"] and own.address() == whole.address()

    for tab in [old_whole, old_own] { tab.reload() }
    expect steps(old_whole) == steps(whole) and has_no_fee(old_own)
  })
}

test "a statement prints without menus, buttons or links" with test_tabs {
  width = each(1280, 390)
  play(() => {
    for tab in both_copies(jane_is_hired()) {
      tab.resize(width, 800)
      expect ["nav", "button", "a"].all(it => tab.is_visible(css(it)))
      tab.set_printing(true)
      expect not ["nav", "button", "a"].any(it => tab.is_visible(css(it)))
      expect facts(tab).starts_with(jane) and steps(tab).size == 4
    }
  })
}
