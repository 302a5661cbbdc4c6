// A recruiter searches their agency's submissions.
import test_tabs { BrowserTab, css }
import server/scenarios { TestClient }
import ./main { play, rows }
import ./merges { Address, merge, submit_at }
import ./office { Office, as_email, open_office, pass_days }
import ./register/agency_view { Outcome }
import ./submissions

with scenarios, test_tabs

fn submit(recruiter: TestClient, address: Str, name: Str, position: Str = "Welder") -> Outcome {
  recruiter.send(Server.submissions.submit(as_email(address), name, position, "")).outcome
}

// The names in the rows that a search finds.
fn found(tab: BrowserTab, typed: Str) -> Text {
  tab.type(css("input[type=search]"), typed)
  scenarios.wait(1s)
  tab.texts(css("tbody .two-lines > strong")).sorted().join(", ")
}

test "a search finds the agency's own row by any spelling of its address" {
  play(() => {
    Office { nora, wes, .. } = open_office()
    _ = (submit(nora, "jane.doe@gmail.com", "Jane"), submit(nora, "omar+cv@work.example", "Omar"))
    _ = submit(wes, "pia@example.org", "Pia")
    (north, west) = (nora.open_tab("/submissions"), wes.open_tab("/submissions"))
    for (typed, names) in [
      ("janedoe@gmail.com", "Jane"),
      ("J.ANE.DOE+x@googlemail.com", "Jane"),
      ("jane.doe", "Jane"),
      ("omar@work.example", "Omar"),
      ("omar+new@work.example", "Omar"),
      ("o.mar@work.example", ""),
    ] {
      expect (typed, found(north, typed), found(west, typed)) == (typed, names, "")
    }
  })
}

test "a search doesn't find a row by another address of a merged candidate" {
  (kept, other) = each((Address.home, Address.work), (Address.work, Address.home))
  play(() => {
    Office { admin, nora, wes, .. } = open_office()
    _ = (submit_at(nora, :home), submit_at(wes, :work))
    _ = merge(admin, kept, other)
    tab = nora.open_tab("/submissions")
    expect found(tab, "jane@work.example") == "" and found(tab, "jane+x@home.example") == "J. Doe"

    pass_days(11)
    expect submit_at(nora, :work).outcome is :protected
    scenarios.wait(5s)
    expect found(tab, "jane@work.example") == "Jane Doe"
    expect found(tab, "jane+x@home.example") == "J. Doe"
  })
}
