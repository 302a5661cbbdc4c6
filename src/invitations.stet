// An invitation is sent, and then it's accepted or withdrawn. Its inviter is whoever last sent it.
// It's void once they may no longer send it, and can then only be withdrawn.
//
// The routes that lead here are in people.stet and reset.stet.
import calls
import error
import server/backend { Staff, Tx }
import server/members { Members }
import server/password_reset
import server/store
import ./access
import ./roles { Role }
import ./state { database, Name, State }

pub data Invitation { name: Name, email: Text, role: Role, agency_id: Text? }

// Saving one adds a member, and mails them a link.
pub Invitation is backend.Change {
  fn save(self, staff: Staff, edit db: State, edit tx: Tx) {
    if not access.may_invite(tx.role, @role.rank()) {
      fail calls.forbidden("Only an admin can do that.")
    }

    member = password_reset.invite(edit tx, @email, members.as_staff(staff), database)
    members.set_role(edit tx, member.id, @role.rank(), members.as_staff(staff), database)
    db.names.put(member.id, @name)
    db.inviters.put(member.id, tx.user_id)
    db.recruiters.remove(member.id)
    if @role is :recruiter {
      agency_id = @agency_id else fail calls.invalid("Choose their agency.", field: "agency_id")
      _ = access.agency(db, staff, agency_id)
      db.recruiters.put(member.id, agency_id)
    }
  }
}

// For the change in which someone sets their password by a link, which may be an invitation's.
pub fn accept_if_any(edit db: State, everyone: Members, invitee_id: Str) {
  inviter_id = db.inviters.get(invitee_id) else return
  if is_void(everyone, inviter_id, invitee_id) {
    fail error.forbidden("This invitation has been withdrawn.")
  }

  db.inviters.remove(invitee_id)
}

// Removes someone who hasn't accepted, so their link stops working and their address is free.
pub fn withdraw(staff: Staff, edit db: State, edit tx: Tx, invitee_id: Str) {
  members.withdraw_invitation(edit tx, invitee_id, members.as_staff(staff), database)
  db.names.remove(invitee_id)
  db.recruiters.remove(invitee_id)
  db.inviters.remove(invitee_id)
}

// ## When an inviter's access changes

// An inviter's waiting invitations. Each row's key is the invitee's id.
fn sent_by(
  db: State,
  inviter_id: Str,
) -> store.Iter<Text, Text, store.InMemory, store.ByIndex<Text>> {
  db.inviters.all_with_key(it => it.inviter, inviter_id)
}

fn is_void(everyone: Members, inviter_id: Str, invitee_id: Str) -> Bool {
  inviter = everyone.get(inviter_id) else panic("only the invited are removed")
  invitee = everyone.get(invitee_id) else panic("an invitation goes with its account")
  inviter.disabled or not access.may_invite(inviter.role, invitee.role)
}

// How many of an inviter's would be void if they were disabled, or if they weren't an admin.
pub data AtStake { if_disabled: Int = 0, if_demoted: Int = 0 }

pub fn at_stake(db: State, everyone: Members, inviter_id: Str) -> AtStake {
  var counts = AtStake {}
  for row in sent_by(db, inviter_id) {
    invitee = everyone.get(row.key()) else continue
    counts.if_disabled += 1
    if not access.may_invite(Role.staff.rank(), invitee.role) { counts.if_demoted += 1 }
  }

  counts
}

// A change has only so much memory, and a flood of invitations mustn't keep its inviter from being
// disabled. Any beyond these wait for another press, and can't be accepted or revived meanwhile.
const most_withdrawn_at_once = 25_000

// Call this after taking away someone's access.
pub fn withdraw_void(staff: Staff, edit db: State, edit tx: Tx, inviter_id: Str) {
  var ids = List<Text>()
  for row in sent_by(db, inviter_id) {
    if is_void(tx.members, inviter_id, row.key()) { ids.push(row.key()) }
    if ids.size == most_withdrawn_at_once { break }
  }

  for id in ids { withdraw(staff, edit db, edit tx, id) }
}

// Call this before giving it back, which would otherwise revive any that are left.
pub fn check_none_void(db: State, everyone: Members, inviter_id: Str) {
  for row in sent_by(db, inviter_id) {
    if is_void(everyone, inviter_id, row.key()) {
      fail calls.invalid("Withdraw the rest of their invitations first.")
    }
  }
}
