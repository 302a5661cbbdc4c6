// What staff and admins do to other people's accounts. Each can change those of a lower rank, and
// admins can also demote or disable each other. Nobody can change their own, so an admin is always
// left.
//
// Nothing here sets a password or an address, since whoever can do that can sign in as anyone, and
// read what's private to them. People choose their own passwords, by a link that's mailed to them.
import calls
import error
import fields
import server/backend { After, Staff, Tx }
import server/members { Member, Members }
import server/password_reset
import ./access
import ./account
import ./account_mail
import ./roles
import ./roles { Role }
import ./state { database, Name, State }

// If the role went to whoever joined first, a stranger could take over a new server. If no admin
// can sign in, a new ADMIN_EMAIL adds another, who can then disable the old ones.
pub fn add_first_admin() {
  members.add_admin_from_env_with(
    "ADMIN_EMAIL",
    "ADMIN_PASSWORD",
    database,
    Role.admin.rank(),
    (draft, admin) => { draft.state.names.insert(admin.id, "Admin") },
  )
}

pub data Person {
  key id: Text,
  name: Text,
  email: Text,
  role: Role,
  agency: Text?,
  is_invited: Bool,
  invited_by: Text?,  // until they accept, if it's known
  is_disabled: Bool,
  may_change: Bool,

  // How many of the invitations that they've sent would end.
  ended_by_disabling: Int,
  ended_by_demoting: Int,
}

pub Person is fields.Fields

export query list(staff: Staff) -> List<Person> {
  database.members().list().items.map(member => {
    sender_id = database.state().inviters.get(member.id)
    waiting = invitees_of(database.state(), database.members(), member.id)
    Person {
      id: member.id,
      name: account.name_of(database.state(), member.id),
      email: member.name,
      role: roles.with_rank(member.role),
      agency: access.find_recruiter(database.state(), member.id)?.agency.name,
      is_invited: member.invited,
      invited_by: sender_id.map(id => account.name_of(database.state(), id)),
      is_disabled: member.disabled,
      may_change: member.role < staff.role
        or (member.role == staff.role
          and staff.role >= Role.admin.rank()
          and member.id != staff.id),
      ended_by_disabling: waiting.size,
      ended_by_demoting: waiting.count(it => not access.may_invite(Role.staff.rank(), it.role)),
    }
  })
}

// Those whom this person was the last to invite, and who haven't accepted.
fn invitees_of(db: State, everyone: Members, sender_id: Str) -> List<Member> {
  db.inviters.all_with_key(it => it.sender, sender_id).keys().filter_map(id => everyone.get(id))
}

// Adds a member, and mails them a link. Until they've used it, inviting them again sends a new one.
// Checking the mail settings needs a port, which a transaction can't use. So this returns `After`,
// and Invitation's `save` is the transaction.
export mutation invite(
  _: Staff,
  name: Name,
  email: Text,
  role: Role,
  agency_id: Text?,
) -> After<Invitation, ()> {
  account_mail.check_can_send()
  After(Invitation { name, email, role, agency_id })
}

data Invitation { name: Name, email: Text, role: Role, agency_id: Text? }

Invitation is backend.Change {
  fn save(self, staff: Staff, edit db: State, edit tx: Tx) {
    if not access.may_invite(tx.role, @role.rank()) {
      fail calls.forbidden("Only an admin can do that.")
    }

    member = password_reset.invite(edit tx, @email, members.as_staff(staff), database)
    members.set_role(edit tx, member.id, @role.rank(), members.as_staff(staff), database)
    db.names.put(member.id, @name)
    db.inviters.put(member.id, tx.user_id)
    db.recruiters.remove(member.id)
    if @role is :recruiter {
      agency_id = @agency_id else fail calls.invalid("Choose their agency.", field: "agency_id")
      _ = access.agency(db, staff, agency_id)
      db.recruiters.put(member.id, agency_id)
    }
  }
}

// Removes someone who hasn't accepted, which ends their link and frees their address.
export mutation withdraw(staff: Staff, edit db: State, edit tx: Tx, id: Text) {
  members.withdraw_invitation(edit tx, id, members.as_staff(staff), database)
  db.names.remove(id)
  db.recruiters.remove(id)
  db.inviters.remove(id)
}

// Nobody changes sides, since one slip would show an agency all of its rivals' candidates.
export mutation set_role(staff: Staff, edit db: State, edit tx: Tx, id: Text, role: Role) {
  access.check_admin(tx.role)
  if role is :recruiter or db.recruiters.has(id) {
    fail calls.invalid("An account can't move between an agency and the hiring team.")
  }

  if role is :admin { check_none_lapsed(db, tx.members, id) }
  members.set_role(edit tx, id, role.rank(), members.as_staff(staff), database)
  withdraw_lapsed(staff, edit db, edit tx, id)
}

// For someone who has left. They're signed out and can't sign in, and their rows stay. Their
// invitations are withdrawn, so enabling them again revives none.
export mutation set_disabled(
  staff: Staff,
  edit db: State,
  edit tx: Tx,
  id: Text,
  is_disabled: Bool,
) {
  if is_disabled {
    members.disable(edit tx, id, members.as_staff(staff), database)
    withdraw_lapsed(staff, edit db, edit tx, id)
  } else {
    check_none_lapsed(db, tx.members, id)
    members.enable(edit tx, id, members.as_staff(staff), database)
  }
}

// ## Invitations that have lapsed, since their sender may no longer send them

fn has_lapsed(everyone: Members, sender_id: Str, invitee_id: Str) -> Bool {
  sender = everyone.get(sender_id) else panic("only the invited are removed")
  invitee = everyone.get(invitee_id) else panic("an invitation goes with its account")
  sender.disabled or not access.may_invite(sender.role, invitee.role)
}

// A change has only so much memory, and a flood of invitations mustn't keep its sender from being
// disabled. Any beyond these wait for another press, and can't be accepted or revived meanwhile.
const most_withdrawn_at_once = 25_000

fn lapsed_ids(db: State, everyone: Members, sender_id: Str) -> List<Text> {
  var ids = List<Text>()
  for row in db.inviters.all_with_key(it => it.sender, sender_id) {
    if has_lapsed(everyone, sender_id, row.key()) { ids.push(row.key()) }
    if ids.size == most_withdrawn_at_once { break }
  }

  ids
}

fn withdraw_lapsed(staff: Staff, edit db: State, edit tx: Tx, sender_id: Str) {
  for id in lapsed_ids(db, tx.members, sender_id) { withdraw(staff, edit db, edit tx, id) }
}

fn check_none_lapsed(db: State, everyone: Members, sender_id: Str) {
  if not lapsed_ids(db, everyone, sender_id).is_empty() {
    fail calls.invalid("Withdraw the rest of their invitations first.")
  }
}

// For the change in which someone sets their password by a link, which may be an invitation's.
pub fn accept_any_invitation(edit db: State, everyone: Members, id: Str) {
  sender_id = db.inviters.get(id) else return
  if has_lapsed(everyone, sender_id, id) {
    fail error.forbidden("This invitation has been withdrawn.")
  }

  db.inviters.remove(id)
}
