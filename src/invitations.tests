// An invitation works only while its inviter may still send it.
import random
import sim
import tasks
import test_tabs { BrowserTab, css }
import server/scenarios { TestClient, anonymous, checkpoint }
import ./account
import ./main { play }
import ./office { account_id_of, add_agency, invited, mailed_code, signed_in }
import ./people
import ./reset
import ./roles { Role }
import ./screens { rows }

with scenarios

// Ann and Bob are admins, and Hal is on the hiring team.
data Team { ann: TestClient, bob: TestClient, hal: TestClient, north: Text }

fn new_team() -> Team {
  Team {
    ann: invited("ann", :admin).0,
    bob: invited("bob", :admin).0,
    hal: invited("hal", :staff).0,
    north: add_agency(signed_in("admin"), "North"),
  }
}

// Returns the code in their link.
fn invite(inviter: TestClient, name: Str, role: Role, agency_id: Text? = none) -> Text {
  since = checkpoint()
  inviter.send(Server.people.invite(name, "{name}@example.com", role, agency_id))
  mailed_code(name, since)
}

// Follows a link, and returns whether it set a password.
fn accept(code: Str) -> Bool {
  anonymous().send(Server.reset.set_password(code, "a-password")) catch e {
    expect e.code == "bad-link"
    return false
  }

  true
}

fn menu_of(tab: BrowserTab, name: Str) -> List<Text> {
  tab.click("Change {name}@example.com")
  choices = tab.texts(css("[role=menuitem]"))
  tab.press("escape")
  choices
}

fn choose(tab: BrowserTab, name: Str, choice: Str) {
  tab.click("Change {name}@example.com")
  tab.click(css("[role=menuitem]", text: choice))
}

fn invitees(tab: BrowserTab) -> List<Text> { rows(tab).filter(it => it.contains("Invited")) }

test "disabling someone withdraws their invitations for good, apart from accepted ones"
    with test_tabs {
  play(() => {
    Team { ann, bob, north, .. } = new_team()
    codes = [invite(ann, "pat", :admin), invite(ann, "quinn", :recruiter, north)]
    expect accept(invite(ann, "ray", :staff))
    tab = bob.open_tab("/people")
    (listed, choices) = (invitees(tab), menu_of(tab, "ann"))
    choose(tab, "ann", choices[1])
    expect codes.count(code => accept(code)) == 0
    expect listed == [
      "pat pat@example.com | Admin | Invited by ann",
      "quinn quinn@example.com | Recruiter | North | Invited by ann",
    ]
    expect choices
      == ["Take away admin (1 invitation would end)", "Disable (2 invitations would end)"]
    expect tab.texts(css("tbody strong")) == ["Admin", "ann", "bob", "hal", "ray"]
    expect signed_in("ray").send(Server.account.me()).is_staff

    scenarios.wait(15m)  // Nobody is mailed twice in ten minutes.
    since = checkpoint()
    for name in ["pat", "quinn"] {
      anonymous().send(Server.reset.send_link("{name}@example.com"))
    }

    scenarios.wait(1m)
    expect since.outgoing_calls("MAIL").is_empty()

    choose(tab, "ann", "Enable")
    expect codes.count(code => accept(code)) == 0
    expect menu_of(tab, "ann") == ["Take away admin", "Disable"]
    expect accept(invite(bob, "pat", :admin))
  })
}

test "taking away admin leaves only the invitations to recruiters, even after a restart"
    with test_tabs {
  play(() => {
    Team { ann, bob, north, .. } = new_team()
    codes = [
      invite(ann, "pat", :admin),
      invite(ann, "ray", :staff),
      invite(ann, "quinn", :recruiter, north),
    ]

    scenarios.kill()
    scenarios.start([])
    tab = bob.open_tab("/people")
    choose(tab, "ann", menu_of(tab, "ann")[0])
    choose(tab, "ann", "Make admin")
    expect codes.map(code => accept(code)) == [false, false, true]
  })
}

test "an invitation is withdrawn even if its account has been disabled" with test_tabs {
  play(() => {
    Team { ann, bob, .. } = new_team()
    _ = invite(ann, "pat", :staff)
    tab = bob.open_tab("/people")
    choose(tab, "pat", "Disable")
    expect invitees(tab) == ["pat pat@example.com | Hiring team | Disabled Invited by ann"]
    choices = menu_of(tab, "ann")
    expect choices
      == ["Take away admin (1 invitation would end)", "Disable (1 invitation would end)"]
    choose(tab, "ann", choices[0])
    expect tab.texts(css("tbody strong")) == ["Admin", "ann", "bob", "hal"]
  })
}

test "an invitation belongs to whoever sent it last" with test_tabs {
  play(() => {
    Team { ann, bob, hal, north } = new_team()
    codes = [
      invite(hal, "quinn", :recruiter, north),
      invite(hal, "sam", :recruiter, north),
      invite(bob, "sam", :recruiter, north),
    ]

    tab = ann.open_tab("/people")
    choose(tab, "hal", menu_of(tab, "hal")[1])
    listed = invitees(tab)
    expect codes.map(code => accept(code)) == [false, false, true]
    expect listed == ["sam sam@example.com | Recruiter | North | Invited by bob"]
  })
}

test "an invitation that races its inviter's loss of access is refused or withdrawn" {
  (delays, is_disabling) = ([each(0..3), each(0..3)], each(false, true))
  play(() => {
    ((ann, ann_id), admin) = (invited("ann", :admin), signed_in("admin"))
    inviting = ann.new_call(Server.people.invite("pat", "pat@example.com", :admin, none))
    revoking = if is_disabling {
      admin.new_call(Server.people.set_disabled(ann_id, true))
    } else {
      admin.new_call(Server.people.set_role(ann_id, :staff))
    }

    writes = [inviting, revoking]
    statuses = simulate(only: [], () => {
      tasks.map_index(2, i => {
        scenarios.wait(1ms * delays[i])
        writes[i].send().status()
      })
    })

    expect statuses[0] is 200 | 401 | 403 and statuses[1] == 200
    expect admin.send(Server.people.list()).map(it => it.name).sorted() == ["Admin", "ann"]
  })
}

test "a link that races its inviter's disabling leaves an accepted account, or none" {
  delays = [each(0..3), each(0..3)]
  play(() => {
    ((ann, ann_id), admin) = (invited("ann", :admin), signed_in("admin"))
    writes = [
      anonymous().new_call(Server.reset.set_password(invite(ann, "pat", :admin), "a-password")),
      admin.new_call(Server.people.set_disabled(ann_id, true)),
    ]

    statuses = simulate(only: [], () => {
      tasks.map_index(2, i => {
        scenarios.wait(1ms * delays[i])
        writes[i].send().status()
      })
    })

    expect statuses[0] is 200 | 400 and statuses[1] == 200
    listed = admin.send(Server.people.list())
    expect listed.any(it => it.name == "pat") == (statuses[0] == 200)
    expect not listed.any(it => it.is_invited)
  })
}

// ## Drawn changes to accounts, against a plain model

data Account {
  role: Role,
  is_disabled: Bool = false,
  inviter: Text? = none,  // until they accept
  code: Text? = none,     // of their one link that works
}

// By name.
type Accounts = Map<Text, Account>

fn may_send(inviter: Account, role: Role) -> Bool {
  not inviter.is_disabled
    and (inviter.role is :admin or (inviter.role is :staff and role is :recruiter))
}

// What's left once every invitation that its inviter may no longer send is withdrawn.
fn settled(accounts: Accounts) -> Accounts {
  var left = copy accounts
  left.retain((_, it) => {
    inviter = it.inviter else return true
    may_send(accounts.get(inviter) else panic("an inviter has accepted"), it.role)
  })

  left
}

const cast: List<Text> = ["ann", "bob", "hal", "pat", "quinn", "ray"]

data Run { accounts: Accounts, north: Text, codes: List<Text> = [] }

// Someone who may make a change makes it, on the server and in the model.
fn Run.step(edit self, edit dice: random.Rng) {
  able = @accounts.keys().filter(name => {
    @accounts.get(name) is some(it) and it.inviter is none and may_send(it, :recruiter)
  })

  (actor, name) = (copy able[dice.below(able.size)], cast[dice.below(cast.size)])
  (client, is_admin) = (signed_in(actor), @accounts.get(actor)?.role == Role.admin)
  role = if is_admin { Role.all[dice.below(3)] } else { Role.recruiter }
  var account = copy @accounts.get(name) else return @invite(client, actor, name, role)
  if name == actor or not (is_admin or account.role is :recruiter) { return }

  id = account_id_of(client, name)
  is_pending = account.inviter is not none
  match dice.below(8) {
    0..=1 if is_pending and not account.is_disabled => return @invite(client, actor, name, role)
    2 if is_pending => {
      client.send(Server.people.withdraw(id))
      @accounts.retain((other, _) => other != name)
      return
    }
    3 => return @follow(copy @codes[dice.below(@codes.size)])
    4..=5 if account.role is not :recruiter => {
      account.role = if account.role is :admin { :staff } else { :admin }
      client.send(Server.people.set_role(id, account.role))
    }
    else => {
      (account.is_disabled, account.code) = (not account.is_disabled, none)
      client.send(Server.people.set_disabled(id, account.is_disabled))
    }
  }

  @accounts[name] = account
  @accounts = settled(@accounts)
}

fn Run.invite(edit self, client: TestClient, inviter: Str, name: Str, role: Role) {
  code = invite(client, name, role, @north)
  @accounts[name] = Account { role, inviter, code }
  @codes.push(code)
}

fn Run.follow(edit self, code: Str) {
  expect accept(code) == @accounts.any((_, it) => it.code == code)
  for name in @accounts.keys() {
    if edit @accounts.get(name) is some(it) and it.code == code {
      (it.inviter, it.code) = (none, none)
    }
  }
}

fn Run.withdrawn_if(self, name: Str, changed: Account) -> Int {
  if changed.inviter is not none { return 0 }
  var after = copy @accounts
  after[name] = changed
  after.size - settled(after).size
}

fn Run.expect_agreement(self, admin: TestClient) {
  listed = admin.send(Server.people.list()).filter(it => it.name != "Admin")
  expect listed.map(it => copy it.name).sorted()
    == @accounts.keys().filter(it => it != "admin").sorted()
  for person in listed {
    account = @accounts.get(person.name) else never
    expect (person.role, person.is_disabled) == (account.role, account.is_disabled)
    expect person.is_invited == (account.inviter is not none)
    expect person.invited_by.map(it => it.lower_ascii()) == account.inviter
    expect person.ended_by_disabling
      == @withdrawn_if(person.name, Account { ..account, is_disabled: true })
    expect person.ended_by_demoting
      == @withdrawn_if(person.name, Account { ..account, role: :staff })
  }
}

test "a link works only if its inviter could have sent it at every moment since" (seed: sim.Seed) {
  set_time_limit(120s)
  play(() => {
    admin = signed_in("admin")
    var run = Run { accounts: Accounts(), north: add_agency(admin, "North") }
    var dice = random.new(seed)
    run.accounts["admin"] = Account { role: :admin }
    for (name, role) in [("ann", Role.admin), ("bob", Role.admin), ("hal", Role.staff)] {
      run.invite(admin, "admin", name, role)
      run.follow(copy run.codes[run.codes.size - 1])
    }

    for _ in 0..30 {
      run.step(edit dice)
      run.expect_agreement(signed_in("admin"))
    }

    for code in copy run.codes { run.follow(code) }
  })
}
