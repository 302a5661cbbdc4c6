// What staff and admins do to other people's accounts. Each can change those of a lower rank, and
// admins can also demote or disable each other. Nobody can change their own, so an admin is always
// left.
//
// Nothing here sets a password or an address, since whoever can do that can sign in as anyone, and
// read what's private to them. People choose their own passwords, by a link that's mailed to them.
import calls
import fields
import server/backend { After, Staff, Tx }
import server/members
import ./access
import ./account
import ./account_mail
import ./invitations { Invitation }
import ./roles { Role }
import ./state { database, Name, State }

// If the role went to whoever joined first, a stranger could take over a new server. If no admin
// can sign in, a new ADMIN_EMAIL adds another, who can then disable the old ones.
pub fn add_first_admin() {
  members.add_admin_from_env_with(
    "ADMIN_EMAIL",
    "ADMIN_PASSWORD",
    database,
    Role.admin.rank(),
    (draft, admin) => { draft.state.names.insert(admin.id, "Admin") },
  )
}

pub data Person {
  key id: Text,
  name: Text,
  email: Text,
  role: Role,
  agency: Text?,
  is_invited: Bool,
  invited_by: Text?,  // until they accept, if it's known
  is_disabled: Bool,
  may_change: Bool,

  // How many of their invitations would be withdrawn. The menu's word for that is "end".
  ended_by_disabling: Int,
  ended_by_demoting: Int,
}

pub Person is fields.Fields

export query list(staff: Staff) -> List<Person> {
  database.members().list().items.map(member => {
    inviter_id = database.state().inviters.get(member.id)
    at_stake = invitations.at_stake(database.state(), database.members(), member.id)
    Person {
      id: member.id,
      name: account.name_of(database.state(), member.id),
      email: member.name,
      role: roles.with_rank(member.role),
      agency: access.find_recruiter(database.state(), member.id)?.agency.name,
      is_invited: member.invited,
      invited_by: inviter_id.map(id => account.name_of(database.state(), id)),
      is_disabled: member.disabled,
      may_change: access.may_change_account(staff, member),
      ended_by_disabling: at_stake.if_disabled,
      ended_by_demoting: at_stake.if_demoted,
    }
  })
}

// Until someone has used their link, inviting them again sends a new one.
// Checking the mail settings needs a port, which a transaction can't use. So this returns `After`,
// and Invitation's `save` is the transaction.
export mutation invite(
  _: Staff,
  name: Name,
  email: Text,
  role: Role,
  agency_id: Text?,
) -> After<Invitation, ()> {
  account_mail.check_can_send()
  After(Invitation { name, email, role, agency_id })
}

export mutation withdraw(staff: Staff, edit db: State, edit tx: Tx, id: Text) {
  invitations.withdraw(staff, edit db, edit tx, id)
}

// Nobody changes sides, since one slip would show an agency all of its rivals' candidates.
export mutation set_role(staff: Staff, edit db: State, edit tx: Tx, id: Text, role: Role) {
  access.check_admin(tx.role)
  if role is :recruiter or db.recruiters.has(id) {
    fail calls.invalid("An account can't move between an agency and the hiring team.")
  }

  if role is :admin { invitations.check_none_void(db, tx.members, id) }
  members.set_role(edit tx, id, role.rank(), members.as_staff(staff), database)
  invitations.withdraw_void(staff, edit db, edit tx, id)
}

// For someone who has left. They're signed out and can't sign in, and their rows stay. Their
// invitations are withdrawn, so enabling them again revives none.
export mutation set_disabled(
  staff: Staff,
  edit db: State,
  edit tx: Tx,
  id: Text,
  is_disabled: Bool,
) {
  if is_disabled {
    members.disable(edit tx, id, members.as_staff(staff), database)
    invitations.withdraw_void(staff, edit db, edit tx, id)
  } else {
    invitations.check_none_void(db, tx.members, id)
    members.enable(edit tx, id, members.as_staff(staff), database)
  }
}
