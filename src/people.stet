// What staff and admins do to other people's accounts. Each can change those of a lower rank, and
// admins can also demote or disable each other. Nobody can change their own, so an admin is always
// left.
//
// Nothing here sets a password or an address, since whoever can do that can sign in as anyone, and
// read what's private to them. People choose their own passwords, by a link that's mailed to them.
import calls
import fields
import server/backend { After, Staff, Tx }
import server/members { Member, Members }
import server/password_reset
import ./access
import ./account
import ./account_mail
import ./roles
import ./roles { Role }
import ./state { database, Name, State }

// If the role went to whoever joined first, a stranger could take over a new server. If no admin
// can sign in, a new ADMIN_EMAIL adds another, who can then disable the old ones.
pub fn add_first_admin() {
  members.add_admin_from_env_with(
    "ADMIN_EMAIL",
    "ADMIN_PASSWORD",
    database,
    Role.admin.rank(),
    (draft, admin) => { draft.state.names.insert(admin.id, "Admin") },
  )
}

pub data Person {
  key id: Text,
  name: Text,
  email: Text,
  role: Role,
  agency: Text?,
  is_invited: Bool,
  invited_by: Text?,  // until they accept, if it's known
  is_disabled: Bool,
  may_change: Bool,

  // How many of the invitations that they've sent would end.
  ended_by_disabling: Int,
  ended_by_demoting: Int,
}

pub Person is fields.Fields

export query list(staff: Staff) -> List<Person> {
  database.members().list().items.map(member => {
    sender_id = if member.invited { database.state().inviters.get(member.id) } else { none }
    waiting = invitees_of(database.state(), database.members(), member.id)
    Person {
      id: member.id,
      name: account.name_of(database.state(), member.id),
      email: member.name,
      role: roles.with_rank(member.role),
      agency: access.find_recruiter(database.state(), member.id)?.agency.name,
      is_invited: member.invited,
      invited_by: sender_id.map(id => account.name_of(database.state(), id)),
      is_disabled: member.disabled,
      may_change: member.role < staff.role
        or (member.role == staff.role
          and staff.role >= Role.admin.rank()
          and member.id != staff.id),
      ended_by_disabling: waiting.size,
      ended_by_demoting: waiting.count(it => not access.may_invite(Role.staff.rank(), it.role)),
    }
  })
}

// Those whom this person was the last to invite, and who haven't accepted.
fn invitees_of(db: State, everyone: Members, sender_id: Str) -> List<Member> {
  ids = db.inviters.all_with_key(it => it.sender, sender_id).keys()
  ids.filter_map(id => everyone.get(id)).filter(it => it.invited)
}

// Adds a member, and mails them a link. Until they've used it, inviting them again sends a new one.
// Checking the mail settings needs a port, which a transaction can't use. So this returns `After`,
// and Invitation's `save` is the transaction.
export mutation invite(
  _: Staff,
  name: Name,
  email: Text,
  role: Role,
  agency_id: Text?,
) -> After<Invitation, ()> {
  account_mail.check_can_send()
  After(Invitation { name, email, role, agency_id })
}

data Invitation { name: Name, email: Text, role: Role, agency_id: Text? }

Invitation is backend.Change {
  fn save(self, staff: Staff, edit db: State, edit tx: Tx) {
    if not access.may_invite(tx.role, @role.rank()) {
      fail calls.forbidden("Only an admin can do that.")
    }

    member = password_reset.invite(edit tx, @email, members.as_staff(staff), database)
    members.set_role(edit tx, member.id, @role.rank(), members.as_staff(staff), database)
    db.names.put(member.id, @name)
    db.inviters.put(member.id, tx.user_id)
    db.recruiters.remove(member.id)
    if @role is :recruiter {
      agency_id = @agency_id else fail calls.invalid("Choose their agency.", field: "agency_id")
      _ = access.agency(db, staff, agency_id)
      db.recruiters.put(member.id, agency_id)
    }
  }
}

// Removes someone who hasn't accepted, which ends their link and frees their address.
export mutation withdraw(staff: Staff, edit db: State, edit tx: Tx, id: Text) {
  members.withdraw_invitation(edit tx, id, members.as_staff(staff), database)
  db.names.remove(id)
  db.recruiters.remove(id)
  db.inviters.remove(id)
}

// Nobody changes sides, since one slip would show an agency all of its rivals' candidates.
export mutation set_role(staff: Staff, edit db: State, edit tx: Tx, id: Text, role: Role) {
  access.check_admin(tx.role)
  if role is :recruiter or db.recruiters.has(id) {
    fail calls.invalid("An account can't move between an agency and the hiring team.")
  }

  members.set_role(edit tx, id, role.rank(), members.as_staff(staff), database)
  for invitee in invitees_of(db, tx.members, id) {
    if not access.may_invite(role.rank(), invitee.role) {
      withdraw(staff, edit db, edit tx, invitee.id)
    }
  }
}

// For someone who has left. They're signed out and can't sign in, and their rows stay. Their
// invitations are withdrawn, so enabling them again revives none.
export mutation set_disabled(
  staff: Staff,
  edit db: State,
  edit tx: Tx,
  id: Text,
  is_disabled: Bool,
) {
  if is_disabled {
    members.disable(edit tx, id, members.as_staff(staff), database)
    for invitee in invitees_of(db, tx.members, id) { withdraw(staff, edit db, edit tx, invitee.id) }
  } else {
    members.enable(edit tx, id, members.as_staff(staff), database)
  }
}
