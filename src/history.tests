import test_tabs { css }
import server/scenarios
import ./entries
import ./janes { contested_jane }
import ./main { play }
import ./office {
  Office, add_agency, applying, candidate_id_of, correcting, hire_on, new_recruiter, open_office,
  pass_days, submitting,
}
import ./register/dates { march }
import ./screens { drawn, verdict }

with scenarios

test "a candidate's screen tells their story, newest first" with test_tabs {
  play(() => {
    tab = contested_jane().0.hal.open_tab("/candidates")
    tab.click(css(".row-link"))
    expect tab.texts(css(".history > li")) == [
      "Mar 8, 2027 Applied directly In force from Mar 11, 2027 through Mar 13, 2027. Recorded by hal on Mar 8, 2027, 9:00 AM",
      "Mar 5, 2027 West submitted them for Cook Earns nothing, since they were already known. They gave the name Janet. Keen Recorded by wes on Mar 5, 2027, 9:00 AM",
      "Mar 1, 2027 North introduced them for Welder Protected through Mar 10, 2027, at 20%. Recorded by nora on Mar 1, 2027, 9:00 AM",
    ]
  })
}

test "the verdict passes from the agency to the application, and then to nobody" with test_tabs {
  play(() => {
    (cast, id) = contested_jane()
    tab = cast.hal.open_tab("/candidates/{id}")
    expect verdict(tab)
      == "Introduced by North: A hire on or before Mar 10, 2027 would owe them a fee. That's 3 days, counting today."
    pass_days(3)
    tab.reload()
    expect verdict(tab)
      == "Applied directly: No agency can earn a fee for a hire between now and Mar 13, 2027."
    pass_days(3)
    tab.reload()
    expect verdict(tab).starts_with("Open to anyone")
  })
}

// The axis runs from February 28 through March 24, so each of its 25 days takes 4%.
test "the timeline puts each period in its owner's lane, to scale" with test_tabs {
  play(() => {
    (cast, id) = contested_jane()
    pass_days(6)
    _ = cast.wes.send(submitting("Jane"))
    tab = cast.hal.open_tab("/candidates/{id}")
    expect tab.texts(css(".owner")) == ["North", "West", "Direct"]
    expect tab.count(css(".track > *")) == 5
    expect drawn(tab, ".tint-1 .protected")
      == "Protected from Mar 1, 2027 through Mar 10, 2027, left: 4%; width: 40%;"
    expect drawn(tab, ".tint-2 .refused") == "Refused submission on Mar 5, 2027, left: 22%;"
    expect drawn(tab, ".tint-2 .protected")
      == "Protected from Mar 14, 2027 through Mar 23, 2027, left: 56%; width: 40%;"
    expect drawn(tab, ".tint-0 .waiting").ends_with("through Mar 10, 2027, left: 32%; width: 12%;")
    expect drawn(tab, ".tint-0 .direct").ends_with("through Mar 13, 2027, left: 44%; width: 12%;")
    expect drawn(tab, ".marked") == "Today, left: 58%;"
    expect drawn(tab, ".tick:nth-child(2)") == "Mar 8, left: 32%;"
  })
}

test "seven agencies get seven lanes, though they have only six tints" with test_tabs {
  play(() => {
    Office { admin, nora, wes, .. } = open_office()
    others = ["East", "South", "Hill", "Dale", "Bay"]
    recruiters = others.map(it => new_recruiter(it.lower_ascii(), add_agency(admin, it)))
    for recruiter in [nora] + recruiters.reversed() + [wes] {
      _ = recruiter.send(submitting("Jane"))
    }

    id = candidate_id_of(admin, "Jane")
    hire_on(admin, id, 1)
    tab = admin.open_tab("/candidates/{id}")
    expect tab.texts(css(".owner")) == ["North", "Bay", "Dale", "Hill", "South", "East", "West"]
    expect tab.texts(css(".lane.tint-1 .owner")) == ["North", "Bay"]
    expect tab.count(css(".plot .protected")) == 1 and tab.count(css(".plot .refused")) == 6
  })
}

test "the employer's lanes are in the order of its entries, even one that isn't drawn"
    with test_tabs {
  is_corrected = each(false, true)
  play(() => {
    Office { hal, nora, .. } = open_office()
    _ = nora.send(submitting("Jane"))
    id = candidate_id_of(hal, "Jane")
    if is_corrected { _ = hal.send(correcting(id, "Jane", "Joan")) }
    hal.send(Server.entries.add_interview(id, march(1), ""))
    _ = hal.send(applying("Jane", 1))
    lanes = hal.open_tab("/candidates/{id}").texts(css(".owner")).join(", ")
    expect lanes
      == if is_corrected { "North, Direct, Interviews" } else { "North, Interviews, Direct" }
  })
}

test "the employer is warned of another candidate with the same name" with test_tabs {
  play(() => {
    Office { hal, nora, .. } = open_office()
    tab = hal.open_tab("/candidates/{hal.send(applying("Jane Doe", 1))}")
    expect tab.count(css(".alert")) == 0
    _ = nora.send(submitting("JANE  doe", at: "jd@example.net", position: "Cook"))
    tab.reload()
    tab.click("jd@example.net")
    expect verdict(tab).starts_with("Introduced by North")
  })
}

test "ten namesakes are listed, with a link to the rest" with test_tabs {
  play(() => {
    Office { hal, nora, .. } = open_office()
    for number in 0..12 {
      _ = nora.send(submitting("Jane Doe", at: "{number}@example.net", position: "Cook"))
    }

    tab = hal.open_tab("/candidates/{hal.send(applying("Jane Doe", 1))}")
    expect tab.count(css(".alert")) == 11 and tab.has_text(css("main"), "has 2 more with that name")
    tab.click("Search for them")
    expect tab.count(css(".row-link")) == 13
  })
}

test "a name of 100 Ws wraps on the candidate's screen" with test_tabs {
  play(() => {
    Office { hal, nora, .. } = open_office()
    name = "W".repeat(100)
    _ = nora.send(submitting(name, at: "w@example.org"))
    tab = hal.open_tab("/candidates/{candidate_id_of(hal, "w@")}")
    for width in [1280, 390] {
      tab.resize(width, 800)
      expect tab.texts(css("h1")) == [name]
      expect not tab.overflows_horizontally(css("html, h1"))
    }
  })
}

test "a recruiter can't read a history, even of their own candidate" {
  play(() => {
    (cast, id) = contested_jane()
    expect cast.nora.send(Server.history.get(id)) fails e and e.kind is :forbidden
    expect cast.hal.send(Server.history.get("nobody")) fails e and e.kind is :not_found
  })
}
