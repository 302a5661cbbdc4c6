import test_tabs { css }
import server/scenarios
import ./main { play }
import ./office { Office, as_email, open_office, pass_days, submitting }
import ./screens { rows, stats }
import ./submissions

with scenarios

// On March 12, Jane's period is over, Omar's has 4 days left, and Pia's has just begun.
fn busy_office() -> Office {
  cast = open_office()
  _ = cast.nora.send(submitting("Jane"))
  pass_days(5)
  _ = cast.wes.send(submitting("Omar"))
  pass_days(6)
  _ = cast.nora.send(submitting("Pia"))
  scenarios.wait(1s)
  _ = cast.nora.send(submitting("Omar"))
  cast
}

test "the register says who holds each candidate, and for how long" with test_tabs {
  play(() => {
    tab = busy_office().hal.open_tab("/")
    expect stats(tab) == [
      "Held by an agency 2",
      "Of those, ending within a week 1",
      "Applied directly 0",
      "Open to anyone 1",
    ]
    expect rows(tab) == [
      "Omar omar@example.org | West | Through Mar 15, 2027 4 days left | 2 agencies | Mar 12, 2027",
      "Pia pia@example.org | North | Through Mar 21, 2027 10 days left | 1 agency | Mar 12, 2027",
      "Jane jane@example.org | Open to anyone | 1 agency | Mar 1, 2027",
    ]
  })
}

test "the register can be searched, filtered and sorted" with test_tabs {
  play(() => {
    tab = busy_office().hal.open_tab("/candidates")
    for (query, names) in [
      ("search=JANE@", "Jane"),
      ("search=west", "Omar"),
      ("filter=status:introduced", "Omar Pia"),
      ("sort=-name", "Pia Omar Jane"),
      ("sort=period", "Omar Pia Jane"),
      ("sort=status", "Pia Omar Jane"),
      ("sort=agencies", "Jane Pia Omar"),
    ] {
      tab.visit("/candidates?{query}")
      expect tab.texts(css("tbody strong")).join(" ") == names
    }
  })
}

test "a candidate who was submitted with a tag is found by their plain address" with test_tabs {
  play(() => {
    Office { hal, nora, .. } = open_office()
    _ = nora.send(submitting("Jane", at: "jane+north@example.org", position: "Cook"))
    tab = hal.open_tab("/candidates?search=jane@example.org")
    expect tab.texts(css("tbody strong")) == ["Jane"]
  })
}

test "a search finds an address exactly when a submission of it is refused" {
  spellings = ["jane.doe", "Jane.Doe+north", "janedoe", "j.anedoe+", "joan.doe"]
  play(() => {
    Office { hal, nora, wes, .. } = open_office()
    var number = 100
    for domain in ["example.org", "gmail.com"] {
      for first in spellings {
        for second in spellings {
          number += 1
          saved = as_email("{first.replace("oe", "oe{number}")}@{domain}")
          typed = "{second.replace("oe", "oe{number}")}@{domain}"
          _ = nora.send(Server.submissions.submit(saved, "Jane", "Cook", ""))
          found = hal.send(Server.candidates.list(Query { search: typed })).page.total
          answer = wes.send(submitting("Jane", at: typed, position: "Cook"))
          expect (typed, found) == (typed, if answer.outcome is :refused { 1 } else { 0 })
        }
      }
    }
  })
}

test "the pages of a list add up to the whole of it, even where rows tie" {
  play(() => {
    Office { hal, nora, wes, .. } = busy_office()
    for number in 0..20 {
      _ = [nora, wes][number % 2].send(submitting("Person {number * 7 % 20}"))
    }

    for sort in ["", "name", "-name", "status", "-status", "period", "-agencies"] {
      whole = hal.send(Server.candidates.list(Query { sort })).page.rows
      expect whole.size == 23

      // A page that's past the end gives the last one, which is the fifth.
      for page in 1..=6 {
        shown = hal.send(Server.candidates.list(Query { sort, page, page_size: 5 })).page
        start = (min(page, 5) - 1) * 5
        expect shown.total == 23 and shown.rows == whole[start..min(start + 5, 23)]
      }
    }
  })
}

test "a submission appears in a register that's already open" with test_tabs {
  play(() => {
    Office { hal, nora, .. } = open_office()
    tab = hal.open_tab("/candidates")
    expect tab.has_text(css("main"), "Nobody is in the register yet.")
    _ = nora.send(submitting("Jane"))
    expect scenarios.becomes_true(15s, () => tab.is_visible("Jane"))
  })
}

test "a recruiter starts at their submissions, and can't open the register" with test_tabs {
  play(() => {
    tab = open_office().nora.open_tab("/")
    expect tab.address() == "/submissions"
    tab.visit("/candidates")
    expect tab.texts(css("h1")) == ["You don't have permission to do that."]
  })
}
