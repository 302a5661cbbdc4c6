// A recruiter searches their agency's submissions.
import test_tabs { BrowserTab, css }
import server/scenarios
import ./janes { Address, merge, submit_at }
import ./main { play }
import ./office { Office, change_terms, open_office, pass_days, submitting }

with scenarios, test_tabs

// The names in the rows that a search finds.
fn found(tab: BrowserTab, typed: Str) -> Text {
  tab.type(css("input[type=search]"), typed)
  scenarios.wait(1s)
  tab.texts(css("tbody .two-lines > strong")).sorted().join(", ")
}

test "a search finds the agency's own row by any spelling of its address" {
  play(() => {
    Office { nora, wes, .. } = open_office()
    _ = nora.send(submitting("Jane", at: "jane.doe@gmail.com"))
    _ = nora.send(submitting("Omar", at: "omar+cv@work.example"))
    _ = wes.send(submitting("Pia", at: "pia@example.org"))
    (north, west) = (nora.open_tab("/submissions"), wes.open_tab("/submissions"))
    for (typed, names) in [
      ("janedoe@gmail.com", "Jane"),
      ("J.ANE.DOE+x@googlemail.com", "Jane"),
      ("jane.doe", "Jane"),
      ("omar@work.example", "Omar"),
      ("omar+new@work.example", "Omar"),
      ("o.mar@work.example", ""),
    ] {
      expect (typed, found(north, typed), found(west, typed)) == (typed, names, "")
    }
  })
}

test "a search doesn't find a row by another address of a merged candidate" {
  (kept, other) = each((Address.home, Address.work), (Address.work, Address.home))
  play(() => {
    Office { admin, nora, wes, .. } = open_office()
    _ = (submit_at(nora, :home), submit_at(wes, :work))
    _ = merge(admin, kept, other)
    tab = nora.open_tab("/submissions")
    expect found(tab, "jane@work.example") == "" and found(tab, "jane+x@home.example") == "J. Doe"

    pass_days(11)
    expect submit_at(nora, :work).outcome is :protected
    scenarios.wait(5s)
    expect found(tab, "jane@work.example") == "Jane Doe"
    expect found(tab, "jane+x@home.example") == "J. Doe"
  })
}

data Spelling { before_tag: Text, tag: Text, domain: Text }

fn Spelling.typed(self) -> Text { "{@before_tag}{@tag}@{@domain}" }

// The rule for addresses, from NOTES.md. This doesn't share the code's own.
fn Spelling.reaches_same_mailbox(self, other: Spelling) -> Bool {
  (mine, theirs) = (@before_tag.lower_ascii(), other.before_tag.lower_ascii())
  if @domain.starts_with("g") and other.domain.starts_with("g") {
    mine.replace(".", "") == theirs.replace(".", "")
  } else {
    (mine, @domain) == (theirs, other.domain)
  }
}

fn spellings(tags: [Str]) -> List<Spelling> {
  var all = List<Spelling>()
  for before_tag in ["jo.ann", "JoAnn", "ann", "+ann"] {
    for domain in ["work.example", "gmail.com", "googlemail.com"] {
      for tag in tags { all.push(Spelling { before_tag, tag, domain }) }
    }
  }

  all
}

test "a search finds just the rows that have each of its words, or an address that matches it" {
  set_time_limit(120s)
  other_word = each("", "cook")
  play(() => {
    Office { admin, nora, .. } = open_office()
    change_terms(admin, form => { form.introduction_days = 1 })  // so that none is a repeat
    sent = spellings(["", "+cv"])
    for i, spelling in sent {
      position = if i % 3 == 0 { "Cook" } else { "Welder" }
      _ = nora.send(submitting("Row {i}", at: spelling.typed(), position: position))
      pass_days(1)
    }

    tab = nora.open_tab("/submissions")
    for asked in spellings(["", "+cv", "+a+b"]) {
      var wanted = List<Text>()
      for i, it in sent {
        is_part = it.typed().lower_ascii().contains(asked.typed().lower_ascii())
        has_other_word = other_word == "" or i % 3 == 0
        if (is_part or it.reaches_same_mailbox(asked)) and has_other_word { wanted.push("Row {i}") }
      }

      typed = "{other_word} {asked.typed()}"
      expect (typed, found(tab, typed)) == (typed, wanted.sorted().join(", "))
    }

    // Nothing else finds a row by a spelling that it doesn't have.
    expect found(tab, "joann@gmail") == "Row 8"
    expect found(tab, "").split(',').list().size == sent.size
  })
}

test "a search finds a row by each of its other columns" {
  play(() => {
    Office { nora, wes, .. } = open_office()
    _ = wes.send(submitting("Omar", at: "o@example.org"))
    _ = nora.send(submitting("Zoë", at: "j@example.org", position: "Cook"))
    pass_days(1)
    _ = nora.send(submitting("Omar", at: "o@example.org"))
    tab = nora.open_tab("/submissions")
    for typed in ["zoe", "COOK", "2027-03-01", "protected", "2027-03-10", "j@ex"] {
      expect (typed, found(tab, typed)) == (typed, "Zoë")
    }

    expect found(tab, "already known") == "Omar" and found(tab, "example") == "Omar, Zoë"
  })
}

test "the rows that a search finds can be sorted and paged" {
  play(() => {
    Office { nora, .. } = open_office()
    for number in 10..40 {
      _ = nora.send(submitting("No {number}", at: "no{number}@example.org"))
    }

    tab = nora.open_tab("/submissions")
    _ = found(tab, "no2")
    tab.click(css("th button", text: "Candidate"))
    expect tab.texts(css("tbody strong")) == List.filled_by(10, i => "No {20 + i}")
    _ = found(tab, "example")
    tab.click("Next page")
    expect tab.texts(css("tbody strong")) == List.filled_by(5, i => "No {35 + i}")
    expect found(tab, "no12+x@example.org") == "No 12"
  })
}
