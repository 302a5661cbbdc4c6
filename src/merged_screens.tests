// What the employer's screens show of a merge.
import test_tabs { css }
import server/scenarios
import ./entries
import ./history
import ./main { play, rows, verdict }
import ./merges { apply_at, id_at, merge, submit_at, two_janes }
import ./office { Office, as_email, open_office }
import ./register/candidate { march }

with scenarios

test "a merged candidate has one screen, with every address and every entry" with test_tabs {
  play(() => {
    Office { admin, hal, wes, .. } = two_janes()
    (work_id, home_id) = (id_at(hal, :work), id_at(hal, :home))
    _ = merge(admin)
    _ = hal.send(
      Server.entries.add_application(as_email("jane+x@home.example"), "Jo", march(6), "")
    )
    tab = hal.open_tab("/candidates/{home_id}")
    expect tab.address() == "/candidates/{work_id}"
    expect tab.texts(css("hgroup > *"))
      == ["Jane Doe", "jane@work.example", "Also jane@home.example"]
    expect verdict(tab).starts_with("Introduced by North: A hire on or before Mar 10, 2027")
    expect tab.texts(css(".owner")) == ["North", "West", "Direct"]
    expect tab.texts(css(".history > li")) == [
      "Mar 6, 2027 Applied directly In force from Mar 11, 2027 through Mar 11, 2027. Came under jane+x@home.example. Recorded by hal on Mar 6, 2027, 9:00 AM",
      "Mar 6, 2027 Merged J. Doe (jane@home.example) into Jane Doe (jane@work.example). One person Recorded by Admin on Mar 6, 2027, 9:00 AM",
      "Mar 5, 2027 West submitted them for Welder Overturned by a merge, since they were already known under another address. Came under jane@work.example. Recorded by wes on Mar 5, 2027, 9:00 AM",
      "Mar 1, 2027 North introduced them for Welder Protected through Mar 10, 2027, at 20%. Came under jane@home.example. They gave the name J. Doe. Recorded by nora on Mar 1, 2027, 9:00 AM",
    ]

    tab.visit("/candidates?search=JANE%2Bx@home.example")
    expect rows(tab) == [
      "Jane Doe jane@work.example | North | Through Mar 10, 2027 5 days left | 2 agencies | Mar 6, 2027",
    ]
    expect rows(wes.open_tab("/submissions")) == [
      "Jane Doe jane@work.example | Welder | Mar 5, 2027 | Overturned | The employer already knew them",
    ]
  })
}

test "a strike from a screen that was loaded before a merge hits the entry that it showed" {
  target = each(merges.Address.work, merges.Address.home)
  play(() => {
    admin = open_office().admin
    apply_at(admin, :work, 1)
    apply_at(admin, :home, 1)
    [line] = admin.send(Server.history.get(id_at(admin, target))).lines else panic("there's one")
    _ = merge(admin)
    admin.send(Server.entries.strike_out(line.link, line.number, "A slip"))
    lines = admin.send(Server.history.get(line.link)).lines
    expect lines.filter(it => it.struck is not none).map(it => it.address)
      == [some(Text(target.email))]
  })
}

test "a dialog that's open during a merge still strikes out its own entry" with test_tabs {
  play(() => {
    Office { admin, nora, .. } = open_office()
    _ = submit_at(nora, :home)
    apply_at(admin, :work, 1)
    tab = admin.open_tab("/candidates/{id_at(admin, :work)}")
    tab.click("Strike out: Applied directly on Mar 1, 2027")
    _ = merge(admin)
    tab.type("Reason", "A slip")
    tab.click("Strike it out")
    expect tab.texts(css(".struck strong")) == ["Applied directly"]
  })
}
