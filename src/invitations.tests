// An invitation works only while its sender may still send it.
import test_tabs { BrowserTab, css }
import server/scenarios { TestClient, anonymous, checkpoint }
import ./account { mailed_code, signed_in }
import ./agencies { add_agency }
import ./main { play, rows }
import ./people { invited }
import ./reset
import ./roles { Role }

with scenarios

// Ann and Bob are admins, and Hal is on the hiring team.
data Team { ann: TestClient, bob: TestClient, hal: TestClient, north: Text }

fn new_team() -> Team {
  Team {
    ann: invited("ann", :admin).0,
    bob: invited("bob", :admin).0,
    hal: invited("hal", :staff).0,
    north: add_agency(signed_in("admin"), "North"),
  }
}

// Returns the code in their link.
fn invite(sender: TestClient, name: Str, role: Role, agency_id: Text? = none) -> Text {
  since = checkpoint()
  sender.send(Server.people.invite(name, "{name}@example.com", role, agency_id))
  mailed_code(name, since)
}

// Follows a link, and returns whether it set a password.
fn accept(code: Str) -> Bool {
  anonymous().send(Server.reset.set_password(code, "a-password")) catch e {
    expect e.code == "bad-link"
    return false
  }

  true
}

fn menu_of(tab: BrowserTab, name: Str) -> List<Text> {
  tab.click("Change {name}@example.com")
  choices = tab.texts(css("[role=menuitem]"))
  tab.press("escape")
  choices
}

fn choose(tab: BrowserTab, name: Str, choice: Str) {
  tab.click("Change {name}@example.com")
  tab.click(css("[role=menuitem]", text: choice))
}

fn invitees(tab: BrowserTab) -> List<Text> { rows(tab).filter(it => it.contains("Invited")) }

test "disabling someone withdraws their invitations for good, apart from accepted ones"
    with test_tabs {
  play(() => {
    Team { ann, bob, north, .. } = new_team()
    codes = [invite(ann, "pat", :admin), invite(ann, "quinn", :recruiter, north)]
    expect accept(invite(ann, "ray", :staff))
    tab = bob.open_tab("/people")
    (listed, choices) = (invitees(tab), menu_of(tab, "ann"))
    choose(tab, "ann", choices[1])
    expect codes.count(code => accept(code)) == 0
    expect listed == [
      "pat pat@example.com | Admin | Invited by ann",
      "quinn quinn@example.com | Recruiter | North | Invited by ann",
    ]
    expect choices
      == ["Take away admin (1 invitation would end)", "Disable (2 invitations would end)"]
    expect tab.texts(css("tbody strong")) == ["Admin", "ann", "bob", "hal", "ray"]
    expect signed_in("ray").send(Server.account.me()).is_staff

    scenarios.wait(15m)  // Nobody is mailed twice in ten minutes.
    since = checkpoint()
    for name in ["pat", "quinn"] {
      anonymous().send(Server.reset.send_link("{name}@example.com"))
    }

    scenarios.wait(1m)
    expect since.outgoing_calls("MAIL").is_empty()

    choose(tab, "ann", "Enable")
    expect codes.count(code => accept(code)) == 0
    expect menu_of(tab, "ann") == ["Take away admin", "Disable"]
    expect accept(invite(bob, "pat", :admin))
  })
}

test "taking away admin leaves only the invitations to recruiters, even after a restart"
    with test_tabs {
  play(() => {
    Team { ann, bob, north, .. } = new_team()
    codes = [
      invite(ann, "pat", :admin),
      invite(ann, "ray", :staff),
      invite(ann, "quinn", :recruiter, north),
    ]

    scenarios.kill()
    scenarios.start([])
    tab = bob.open_tab("/people")
    choose(tab, "ann", menu_of(tab, "ann")[0])
    choose(tab, "ann", "Make admin")
    expect codes.map(code => accept(code)) == [false, false, true]
  })
}

test "an invitation belongs to whoever sent it last" with test_tabs {
  play(() => {
    Team { ann, bob, hal, north } = new_team()
    codes = [
      invite(hal, "quinn", :recruiter, north),
      invite(hal, "sam", :recruiter, north),
      invite(bob, "sam", :recruiter, north),
    ]

    tab = ann.open_tab("/people")
    choose(tab, "hal", menu_of(tab, "hal")[1])
    listed = invitees(tab)
    expect codes.map(code => accept(code)) == [false, false, true]
    expect listed == ["sam sam@example.com | Recruiter | North | Invited by bob"]
  })
}
