// An admin strikes out a merge.
import test_tabs { css }
import server/scenarios { TestClient }
import ./entries
import ./history { Line }
import ./janes { Address, apply_at, id_at, merge, submit_at, two_janes }
import ./main { play }
import ./office { Office, correcting, east, hire_on, open_office, outcomes, pass_days }
import ./register/dates { days, march }
import ./screens { verdict }
import ./submissions

with scenarios

fn lines_at(staff: TestClient, address: Address) -> List<Line> {
  staff.send(Server.history.get(id_at(staff, address))).lines
}

fn strike(staff: TestClient, line: Line) {
  staff.send(Server.entries.strike_out(line.link, line.number, "A slip"))
}

// The oldest is first.
fn merges_at(staff: TestClient, address: Address) -> List<Line> {
  lines_at(staff, address).filter(it => it.what is :merge(_, _))
}

test "both candidates come back with their own entries, and show the struck-out merge"
    with test_tabs {
  play(() => {
    Office { admin, hal, nora, wes } = two_janes()
    (work_id, home_id) = (id_at(hal, :work), id_at(hal, :home))
    _ = merge(admin)
    pass_days(1)
    expect submit_at(east(admin), :home).outcome is :refused
    hal.send(Server.entries.add_interview(work_id, march(7), ""))
    expect nora.send(Server.submissions.list())[0].last_interview == march(7)
    expect strike(hal, merges_at(hal, :work)[0]) fails e and e.kind is :forbidden
    pass_days(1)

    tab = admin.open_tab("/candidates/{work_id}")
    tab.click("Strike out: Merged on Mar 6, 2027")
    tab.type("Reason", "Two people")
    tab.click("Strike it out")
    struck = "Mar 6, 2027 Merged J. Doe (jane@home.example) into Jane Doe (jane@work.example). One person Recorded by Admin on Mar 6, 2027, 9:00 AM Struck out by Admin on Mar 8, 2027, 9:00 AM: Two people"
    expect tab.texts(css("hgroup > *")) == ["Jane Doe", "jane@work.example"]
    expect tab.texts(css(".story > strong"))
      == ["Interviewed", "Merged", "West introduced them for Welder"]
    expect verdict(tab).starts_with("Introduced by West: A hire on or before Mar 14, 2027")
    expect tab.texts(css(".struck")) == [struck]

    tab.visit("/candidates/{home_id}")
    expect tab.texts(css("hgroup > *")) == ["J. Doe", "jane@home.example"]
    expect tab.texts(css(".story > strong"))
      == ["East submitted them for Welder", "Merged", "North introduced them for Welder"]
    expect verdict(tab).starts_with("Introduced by North: A hire on or before Mar 10, 2027")
    expect tab.texts(css(".struck")) == [struck]
    expect outcomes(wes) == [:protected]
      and nora.send(Server.submissions.list())[0].last_interview is none
  })
}

test "striking out another entry of a merged candidate leaves the merge" with test_tabs {
  play(() => {
    Office { admin, hal, nora, wes } = two_janes()
    hal.send(Server.entries.add_interview(id_at(hal, :home), march(6), ""))
    _ = merge(admin)
    tab = admin.open_tab("/candidates/{id_at(admin, :work)}")
    tab.click("Strike out: Merged on Mar 6, 2027")
    expect tab.has_text(css("dialog"), "They'll be two candidates again")
    tab.click("Cancel")

    tab.click("Strike out: Interviewed on Mar 6, 2027")
    expect tab.count(css("dialog .alert")) == 0
    tab.type("Reason", "A slip")
    tab.click("Strike it out")
    expect tab.texts(css(".struck strong")) == ["Interviewed"]
    expect outcomes(nora) == [:protected] and outcomes(wes) == [:overturned]
  })
}

test "a loser stays overturned until the merge is struck out" {
  play(() => {
    Office { admin, hal, nora, .. } = open_office()
    apply_at(hal, :home, 1)
    pass_days(2)
    _ = submit_at(nora, :work)
    pass_days(1)
    expect merge(admin) == ["North 3"]
    strike(admin, lines_at(admin, :work)[0])
    expect outcomes(nora) == [:overturned]
    strike(admin, merges_at(admin, :work)[0])
    expect nora.send(Server.submissions.list())[0].period == days(3, 12)
  })
}

test "a loser isn't restored if an application under its own address has overturned it since" {
  address = each(Address.work, Address.home)
  play(() => {
    Office { admin, hal, wes, .. } = two_janes()
    _ = merge(admin)
    apply_at(hal, address, 4)
    _ = hal.send(correcting(id_at(hal, :home), "Jane Doe", "Joan"))
    strike(admin, merges_at(admin, :work)[0])
    expect outcomes(wes) == if address is :work { [:overturned] } else { [:protected] }
    expect [Address.work, Address.home].map(it => hal.send(Server.history.get(id_at(hal, it))).name)
      == ["Joan", "J. Doe"]
  })
}

test "a merge isn't undone while a hire stands" {
  play(() => {
    Office { admin, hal, .. } = two_janes()
    hire_on(hal, id_at(hal, :home), 6)
    _ = merge(admin)
    [.., hire, merged] = lines_at(admin, :work) else panic("those are the last two")
    expect not merged.may_strike
      and strike(admin, merged) fails e
      and e.message == "Strike out the hire first."
    strike(admin, hire)
    strike(admin, merged)
  })
}

test "a merge isn't undone if two introductions would then share a day" {
  address = each(Address.work, Address.home)
  play(() => {
    Office { admin, wes, .. } = two_janes()
    _ = merge(admin)
    pass_days(5)
    expect submit_at(east(admin), address).outcome is :protected
    merged = merges_at(admin, :work)[0]
    if address is :work {
      expect strike(admin, merged) fails e and e.message.ends_with("days now belong to another.")
      expect outcomes(wes) == [:overturned]
    } else {
      strike(admin, merged)
      expect outcomes(wes) == [:protected]
    }
  })
}

test "the latest merge is undone first, and every link leads to its own candidate again" {
  (kept, other) = each((Address.work, Address.club), (Address.club, Address.work))
  play(() => {
    Office { admin, hal, wes, .. } = two_janes()
    apply_at(hal, :club, -20)
    links = Address.all.map(it => id_at(hal, it))
    _ = merge(admin)
    pass_days(1)
    _ = merge(admin, kept, other)
    expect links.all(it => hal.send(Server.history.get(it)).email == kept.email)
    expect submit_at(wes, :home).outcome is :refused

    [first, second] = merges_at(admin, :work) else panic("there are two")
    expect strike(admin, first) fails e and e.message == "Strike out the later merge first."
    strike(admin, second)
    expect outcomes(wes) == [:refused, :overturned]
    strike(admin, first)
    expect outcomes(wes) == [:refused, :protected]
    expect links.map(it => hal.send(Server.history.get(it)).email)
      == Address.all.map(it => Text(it.email))
    expect lines_at(hal, :home).any(it => it.what is :refused_submission(_))
  })
}

test "two who are merged again show the undone merge once" {
  play(() => {
    admin = two_janes().admin
    _ = merge(admin)
    strike(admin, merges_at(admin, :work)[0])
    expect merge(admin, :home, :work) == ["West 5"]
    expect merges_at(admin, :work).map(it => it.struck is none) == [false, true]
    strike(admin, merges_at(admin, :work)[1])
    expect [Address.work, Address.home].all(it => merges_at(admin, it).size == 2)
  })
}
