// The statement that goes with a fee. Jane is at her work address, unless a test says otherwise.
import calls { Edit }
import test_tabs { BrowserTab, css, open_tab }
import server/scenarios { TestClient }
import ./account { sign_in_by_form }
import ./agencies { Details }
import ./entries
import ./fees { pay_newest_fee }
import ./history
import ./main { play }
import ./merges { id_at, submit_at }
import ./office { Office, applying, as_email, correcting, hire_on, open_office, pass_days }
import ./register/candidate { march }
import ./submissions

with scenarios

// North submits Jane on March 1. It's now the 8th, and Hal has recorded two interviews and her
// hire.
fn jane_is_hired() -> Office {
  cast = open_office()
  _ = submit_at(cast.nora, :work)
  pass_days(7)
  id = id_at(cast.hal, :work)
  for day in [6, 3] {
    cast.hal.send(Server.entries.add_interview(id, march(day), ""))
  }

  hire_on(cast.hal, id, 8)
  cast
}

fn change_north(admin: TestClient, typed: Details) {
  saved = copy admin.send(Server.agencies.list())[0]
  _ = admin.send(Server.agencies.update(saved.id, Edit.of(saved.details, typed)))
}

// Follows the link in the only row of that list.
fn follow(reader: TestClient, list: Str) -> BrowserTab {
  tab = reader.open_tab(list)
  tab.click(css("a", text: "Statement"))
  tab
}

// The hiring team's copy and North's.
fn both_copies(cast: Office) -> List<BrowserTab> {
  [follow(cast.hal, "/fees"), follow(cast.nora, "/earnings")]
}

fn facts(tab: BrowserTab) -> Text { tab.texts(css(".statement dd")).join(" | ") }

fn has_no_fee(tab: BrowserTab) -> Bool { tab.texts(css("h1")) == ["There's no such fee."] }

const jane = "North | Jane Doe | jane@work.example | Welder"

test "both sides open a statement at one address, and that records nothing" with test_tabs {
  play(() => {
    cast = jane_is_hired()
    reading = Server.history.get(id_at(cast.hal, :work))
    before = cast.hal.send(reading)
    for tab in both_copies(cast) {
      expect tab.address() == "/statements/jane%40work.example"
      expect facts(tab) == "{jane} | Mar 8, 2027 | $50,000.00 | 20% | $10,000.00 | Owed"
    }

    expect cast.hal.send(reading) == before
  })
}

test "a statement follows its payment and its hire" with test_tabs {
  is_reloaded = each(false, true)
  play(() => {
    cast = jane_is_hired()
    (tabs, id) = (both_copies(cast), id_at(cast.hal, :work))
    pass_days(1)
    pay_newest_fee(cast.admin, 9)
    expect all_show(tabs, is_reloaded, tab => facts(tab).ends_with("$10,000.00 | Paid Mar 9, 2027"))
    cast.admin.send(Server.entries.strike_out(id, 4, "It bounced"))
    expect all_show(tabs, is_reloaded, tab => facts(tab).ends_with("$10,000.00 | Owed"))
    cast.admin.send(Server.entries.strike_out(id, 3, "The wrong salary"))
    expect all_show(tabs, is_reloaded, has_no_fee)
    hire_on(cast.hal, id, 8, 60_000)
    rehired = "{jane} | Mar 8, 2027 | $60,000.00 | 20% | $12,000.00 | Owed"
    expect all_show(tabs, is_reloaded, tab => facts(tab) == rehired)
  })
}

fn all_show(tabs: [BrowserTab], is_reloaded: Bool, is_right: fn(BrowserTab) -> Bool) -> Bool {
  scenarios.wait(1m)
  for tab in tabs {
    if is_reloaded { tab.reload() }
  }

  tabs.all(is_right)
}

test "a paused agency opens its statement, and a visitor is asked to sign in" with test_tabs {
  play(() => {
    Office { admin, nora, .. } = jane_is_hired()
    change_north(admin, Details { name: "North", rate: 20, is_paused: true })
    tab = follow(nora, "/earnings")
    expect facts(tab).starts_with(jane)

    visitor = open_tab(tab.address(), browser: "visitor")
    expect visitor.is_visible("Sign in") and not visitor.screen().contains("Jane")
    sign_in_by_form(visitor, "hal", "a-password")
    expect facts(visitor).starts_with(jane)
  })
}

test "there's no statement for a hire with no fee, a stranger, or another agency" with test_tabs {
  play(() => {
    Office { hal, nora, wes, .. } = jane_is_hired()
    hire_on(hal, hal.send(applying("Omar", 8)), 8)
    expect hal.open_tab("/fees").count(css("a", text: "Statement")) == 1
    for reader in [hal, nora] {
      for address in ["omar@example.org", "nobody@example.org", "nonsense"] {
        expect has_no_fee(reader.open_tab("/statements/{address}"))
      }
    }

    expect submit_at(wes, :work).outcome is :refused
    expect has_no_fee(wes.open_tab("/statements/jane@work.example"))
  })
}

test "each side reads its own words, and a link has only the credited agency's" with test_tabs {
  play(() => {
    cast = open_office()
    for (recruiter, tag, position) in [(cast.wes, "west", "Cook"), (cast.nora, "n#&'=", "Smith")] {
      address = as_email("jane+{tag}@work.example")
      _ = recruiter.send(Server.submissions.submit(address, "J. Doe", position, ""))
      pass_days(10)
    }

    id = office.id_of(cast.hal, "Doe")
    _ = cast.hal.send(correcting(id, "J. Doe", "Jane Doe"))
    hire_on(cast.hal, id, 11)
    [whole, own] = both_copies(cast) else never
    expect facts(whole).starts_with("North | Jane Doe | jane+west@work.example | Welder | Mar 11")
    expect facts(own).starts_with("North | J. Doe | jane+n#&'=@work.example | Smith | Mar 11")
    expect whole.address() == own.address()
  })
}
