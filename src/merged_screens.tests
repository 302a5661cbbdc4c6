// What the employer's screens show of a merge.
import test_tabs { BrowserTab, css }
import server/scenarios
import ./entries
import ./history
import ./janes { Address, apply_at, id_at, janes_with_backdated_hire, merge, submit_at, two_janes }
import ./main { play }
import ./office {
  Office, applying, east, hire_on, open_office, outcomes, warning_of, pass_days, pay_newest_fee,
}
import ./screens { drawn, rows, verdict }

with scenarios

test "a merged candidate has one screen, with every address and every entry" with test_tabs {
  play(() => {
    Office { admin, hal, wes, .. } = two_janes()
    (work_id, home_id) = (id_at(hal, :work), id_at(hal, :home))
    _ = merge(admin)
    _ = hal.send(applying("Jo", 6, at: "jane+x@home.example"))
    tab = hal.open_tab("/candidates/{home_id}")
    expect tab.address() == "/candidates/{work_id}"
    expect tab.texts(css("hgroup > *"))
      == ["Jane Doe", "jane@work.example", "Also jane@home.example"]
    expect verdict(tab).starts_with("Introduced by North: A hire on or before Mar 10, 2027")
    expect tab.texts(css(".owner")) == ["North", "West", "Direct"]
    expect tab.texts(css(".history > li")) == [
      "Mar 6, 2027 Applied directly In force from Mar 11, 2027 through Mar 11, 2027. Came under jane+x@home.example. Recorded by hal on Mar 6, 2027, 9:00 AM",
      "Mar 6, 2027 Merged J. Doe (jane@home.example) into Jane Doe (jane@work.example). One person Recorded by Admin on Mar 6, 2027, 9:00 AM",
      "Mar 5, 2027 West submitted them for Welder Overturned by a merge, since they were already known under another address. Came under jane@work.example. Recorded by wes on Mar 5, 2027, 9:00 AM",
      "Mar 1, 2027 North introduced them for Welder Protected through Mar 10, 2027, at 20%. Came under jane@home.example. They gave the name J. Doe. Recorded by nora on Mar 1, 2027, 9:00 AM",
    ]

    tab.visit("/candidates?search=JANE%2Bx@home.example")
    expect rows(tab) == [
      "Jane Doe jane@work.example | North | Through Mar 10, 2027 5 days left | 2 agencies | Mar 6, 2027",
    ]
    expect rows(wes.open_tab("/submissions")) == [
      "Jane Doe jane@work.example | Welder | Mar 5, 2027 | Overturned | The employer already knew them",
    ]
  })
}

test "an introduction that lost to its own agency's is drawn in a second lane" with test_tabs {
  play(() => {
    Office { admin, nora, .. } = open_office()
    _ = submit_at(nora, :work)
    pass_days(4)
    _ = submit_at(nora, :home)
    _ = merge(admin)
    tab = admin.open_tab("/candidates/{id_at(admin, :work)}")
    expect tab.texts(css(".owner")) == ["North", "North"]
    expect tab.count(css(".protected.bar:only-child, .overturned.bar:only-child")) == 2
  })
}

test "an introduction that an application overturned isn't drawn over one that stands"
    with test_tabs {
  (kept, other) = each((Address.home, Address.work), (Address.work, Address.home))
  play(() => {
    Office { admin, nora, .. } = open_office()
    _ = submit_at(nora, :home)
    pass_days(1)
    _ = submit_at(nora, :work)
    warning = warning_of("application", [("North", 2)])
    _ = admin.send(applying("Jane", 1, at: "jane@work.example", warning: warning))
    _ = merge(admin, kept, other)
    pass_days(3)
    tab = admin.open_tab("/candidates/{id_at(admin, kept)}")
    expect verdict(tab).starts_with("Introduced by North")
    expect drawn(tab, ".protected").starts_with("Protected from Mar 1, 2027 through Mar 10, 2027")
    expect drawn(tab, ".overturned").starts_with("Overturned from Mar 2, 2027 through Mar 11, 2027")
    held = tab.bounding_box(css(".plot .protected"))
    expect not tab.bounding_boxes(css(".bar:not(.protected)")).any(it => it.overlaps(held))
  })
}

test "a strike from a screen that was loaded before a merge hits the entry that it showed" {
  target = each(Address.work, Address.home)
  play(() => {
    admin = open_office().admin
    apply_at(admin, :work, 1)
    apply_at(admin, :home, 1)
    [line] = admin.send(Server.history.get(id_at(admin, target))).lines else panic("there's one")
    _ = merge(admin)
    admin.send(Server.entries.strike_out(line.link, line.number, "A slip"))
    lines = admin.send(Server.history.get(line.link)).lines
    expect lines.filter(it => it.struck is not none).map(it => it.address)
      == [some(Text(target.email))]
  })
}

test "a dialog that's open during a merge still strikes out its own entry" with test_tabs {
  play(() => {
    Office { admin, nora, .. } = open_office()
    _ = submit_at(nora, :home)
    apply_at(admin, :work, 1)
    tab = admin.open_tab("/candidates/{id_at(admin, :work)}")
    tab.click("Strike out: Applied directly on Mar 1, 2027")
    _ = merge(admin)
    tab.type("Reason", "A slip")
    tab.click("Strike it out")
    expect tab.texts(css(".struck strong")) == ["Applied directly"]
  })
}

fn pick_home(tab: BrowserTab) {
  tab.click("Merge with another")
  tab.type("The other candidate's name or address", "j. doe")
  tab.click(css("[role=option]"))
}

fn preview(tab: BrowserTab) -> List<Text> { tab.texts(css("dialog form :is(dd, p, li)")) }

test "an admin finds the other candidate, sees what a merge would do, and accepts" with test_tabs {
  play(() => {
    Office { admin, hal, wes, .. } = two_janes()
    path = "/candidates/{id_at(hal, :work)}"
    expect not hal.open_tab(path).is_visible("Merge with another")
    tab = admin.open_tab(path)
    pick_home(tab)
    expect preview(tab) == [
      "Jane Doe jane@work.example",
      "J. Doe jane@home.example",
      "These would be overturned, and each agency will see that.",
      "West's introduction of Mar 5, 2027",
      "North would hold them today, and through Mar 10, 2027.",
    ]

    tab.type("Reason", "  ")
    tab.click("Merge and overturn")
    expect tab.is_visible("Give a reason of up to 200 characters.")
      and outcomes(wes) == [:protected]
    tab.type("Reason", "One person")
    tab.click("Merge and overturn")
    expect tab.count(css("dialog")) == 0 and verdict(tab).starts_with("Introduced by North")
    expect not tab.has_text(css("body"), "may not have been saved")
  })
}

test "the namesakes are offered first, and a search leaves out the candidate themselves"
    with test_tabs {
  play(() => {
    Office { admin, .. } = open_office()
    apply_at(admin, :work, 1)
    apply_at(admin, :home, 1)
    _ = admin.send(applying("DOE, Jane", 1, at: "jd@example.org"))
    tab = admin.open_tab("/candidates/{id_at(admin, :work)}")
    tab.click("Merge with another")
    expect tab.texts(css("[role=option]")) == ["DOE, Jane jd@example.org"]
    tab.type("The other candidate's name or address", "jane@")
    expect tab.texts(css("[role=option]")) == ["J. Doe jane@home.example"]
    tab.click(css("[role=option]"))
    expect preview(tab)[2..] == [
      "No introduction would be overturned.",
      "No agency would hold them today. Their direct application runs through Mar 6, 2027.",
    ]
  })
}

test "if the merge changes while it's shown, accepting records nothing and shows it again"
    with test_tabs {
  is_page_told = each(false, true)
  play(() => {
    Office { admin, nora, wes, .. } = open_office()
    eve = east(admin)
    _ = submit_at(nora, :work)
    pass_days(1)
    _ = submit_at(wes, :home)
    pass_days(10)
    tab = admin.open_tab("/candidates/{id_at(admin, :work)}")
    pick_home(tab)
    expect preview(tab)[3..]
      == ["West's introduction of Mar 2, 2027", "Nobody would hold them today."]
    tab.type("Reason", "One person")
    if not is_page_told {
      tab.set_network(:late_request(5s))
      tab.click("Merge and overturn")
    }

    _ = (submit_at(eve, :work), submit_at(nora, :home))
    tab.set_network(:ok)
    scenarios.wait(10s)
    if is_page_told { tab.click("Merge and overturn") }
    expect outcomes(wes) == [:ended]
    expect preview(tab)[3..6] == [
      "West's introduction of Mar 2, 2027",
      "North's introduction of Mar 12, 2027",
      "East would hold them today, and through Mar 21, 2027.",
    ]

    tab.click("Merge and overturn")
    expect outcomes(wes) == [:overturned] and verdict(tab).starts_with("Introduced by East")
  })
}

test "a merge that would move a fee shows both, and works once the hire is struck out"
    with test_tabs {
  play(() => {
    Office { admin, hal, .. } = two_janes()
    id = id_at(hal, :work)
    hire_on(hal, id, 6)
    pay_newest_fee(admin, 6)
    tab = admin.open_tab("/candidates/{id}")
    pick_home(tab)
    expect preview(tab)[2..] == [
      "They can't be merged, since the hire's fee would change. It's $8,750.00 to West at 17.5%, and would be $10,000.00 to North at 20%. Strike out the hire first.",
    ]
    expect tab.is_disabled("Merge and overturn")

    for number in [2, 1] {
      admin.send(Server.entries.strike_out(id, number, "North was first"))
    }

    _ = merge(admin)
    hire_on(hal, id, 6)
    tab.reload()
    expect verdict(tab).starts_with("North is owed $10,000.00")
  })
}

test "the preview says so if the hire couldn't be struck out after the merge" with test_tabs {
  play(() => {
    admin = janes_with_backdated_hire().admin
    tab = admin.open_tab("/candidates/{id_at(admin, :work)}")
    pick_home(tab)
    expect preview(tab)[2..] == [
      "They can't be merged, since striking out the hire afterward would make two introductions share a day. Strike out the hire first.",
    ]
    expect tab.is_disabled("Merge and overturn")
  })
}
