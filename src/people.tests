import test_tabs
import server/scenarios { anonymous, checkpoint }
import ./account
import ./main { play }
import ./office { account_id_of, add_agency, invited, mailed_code, new_recruiter, signed_in }
import ./people
import ./reset
import ./screens { rows }

test "an admin invites another, demotes them, and disables them" with scenarios, test_tabs {
  play(() => {
    (office, since) = (signed_in("admin").open_tab("/people"), checkpoint())
    office.click("Invite someone")
    office.type("Their name", "ann")
    office.type("Their email", "ann@example.com")
    office.type("Their role", "admin")
    office.click("Invite")
    anonymous().send(Server.reset.set_password(mailed_code("ann", since), "a-password"))

    ann = signed_in("ann")
    expect ann.send(Server.people.list()).size == 2
    office.click("Change ann@example.com")
    office.click("Take away admin")
    expect add_agency(ann, "North") fails e and e.kind is :forbidden
    office.click("Change ann@example.com")
    office.click("Disable")
    expect ann.send(Server.people.list()) fails e and e.kind is :signed_out
  })
}

test "the hiring team invites a recruiter to an agency, and can withdraw that"
    with scenarios, test_tabs {
  play(() => {
    admin = signed_in("admin")
    (_, west) = (add_agency(admin, "North"), add_agency(admin, "West"))
    tab = invited("hal", :staff).0.open_tab("/people")
    tab.click("Invite someone")
    tab.type("Their name", "Wes")
    tab.type("Their email", "wes@example.com")
    tab.type("Their agency", west)
    tab.click("Invite")
    expect rows(tab)[2] == "Wes wes@example.com | Recruiter | West | Invited by hal"
    tab.click("Change wes@example.com")
    tab.click("Withdraw the invitation")
    expect rows(tab).size == 2
  })
}

test "a recruiter needs an agency, and nobody changes sides" with scenarios {
  play(() => {
    admin = signed_in("admin")
    expect invited("ned", :recruiter) fails e and e.message == "Choose their agency."
    expect invited("ned", :recruiter, "nowhere") fails e and e.kind is :not_found
    (_, nora_id) = invited("nora", :recruiter, add_agency(admin, "North"))
    (_, hal_id) = invited("hal", :staff)
    expect admin.send(Server.people.set_role(nora_id, :staff)) fails e and e.kind is :invalid
    expect admin.send(Server.people.set_role(hal_id, :recruiter)) fails e and e.kind is :invalid
  })
}

test "a second invitation can't move a recruiter to a rival, or to the hiring team" with scenarios {
  play(() => {
    admin = signed_in("admin")
    (nora, west) = (new_recruiter("nora", add_agency(admin, "North")), add_agency(admin, "West"))
    inviting = Server.people.invite("nora", "nora@example.com", each(:recruiter, :staff), west)
    expect admin.send(inviting) fails e and e.code == "taken"
    me = nora.send(Server.account.me())
    expect me.agency == "North" and not me.is_staff
  })
}

test "staff can't give a role, or change their equals or an admin" with scenarios {
  play(() => {
    ((ann, _), _) = (invited("ann", :staff), invited("bo", :staff))
    inviting = Server.people.invite("cy", "cy@example.com", :staff, none)
    expect ann.send(inviting) fails e and e.kind is :forbidden
    for person in ann.send(Server.people.list()) {
      expect ann.send(Server.people.set_disabled(person.id, true)) fails e and e.kind is :forbidden
    }
  })
}

test "People offers to change just those of a lower rank, and an admin's equals" with scenarios {
  play(() => {
    ((ann, _), (hal, _), _) =
      (invited("ann", :admin), invited("hal", :staff), invited("bo", :staff))
    _ = new_recruiter("nora", add_agency(ann, "North"))
    for (viewer, names) in [(ann, "Admin bo hal nora"), (hal, "nora")] {
      offered = viewer.send(Server.people.list()).filter(it => it.may_change)
      expect offered.map(it => copy it.name).sorted().join(" ") == names
    }
  })
}

test "an admin can disable another, even the first, but not themselves" with scenarios {
  play(() => {
    ((ann, ann_id), first) = (invited("ann", :admin), signed_in("admin"))
    ann.send(Server.people.set_disabled(account_id_of(ann, "admin"), true))
    expect first.send(Server.people.list()) fails e and e.kind is :signed_out
    expect ann.send(Server.people.set_disabled(ann_id, true)) fails e and e.kind is :forbidden
  })
}
