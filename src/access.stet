// Who may see and do what. Queries and mutations get their rows from these functions, and don't
// test the user themselves.
import calls
import time { Date }
import server/backend { Staff, Tx, User }
import server/members { Member }
import server/private_rows { Private }
import ../share/matching
import ./register/agency_view { Earning, Submission }
import ./register/candidate { Candidate }
import ./register/entry { Introduction, Stamp }
import ./register/rules { is_merge_of, is_sound, is_undoing_of, keeps_history, stays_sound }
import ./register/statement { Statement, whole_statement }
import ./roles { Role }
import ./state { Agency, State }

pub fn is_staff(rank: Int) -> Bool { rank >= Role.staff.rank() }

pub fn is_admin(rank: Int) -> Bool { rank >= Role.admin.rank() }

pub fn check_admin(rank: Int) {
  if not is_admin(rank) { fail calls.forbidden("Only an admin can do that.") }
}

// Taking a `Staff` already refuses anyone else, but the proof of `save` has to see it tested.
pub fn check_staff(rank: Int) {
  if not is_staff(rank) { fail calls.forbidden("Only the hiring team can do that.") }
}

// The hiring team invites recruiters, and an admin invites anyone.
pub fn may_invite(inviter_rank: Int, invitee_rank: Int) -> Bool {
  is_admin(inviter_rank) or (is_staff(inviter_rank) and not is_staff(invitee_rank))
}

// Staff change the accounts of a lower rank, and admins also each other's. This only says where
// People offers a menu, since server/members refuses the rest by itself.
pub fn may_change_account(staff: Staff, member: Member) -> Bool {
  is_fellow_admin = is_admin(staff.role) and member.role == staff.role and member.id != staff.id
  member.role < staff.role or is_fellow_admin
}

// ## Agencies

// Every agency, by id. Recruiters never get these, since an agency isn't told who its rivals are.
pub fn agencies(db: State, _: Staff) -> Map<Text, Agency> { db.agencies.all().to_map() }

pub fn agency(db: State, _: Staff, id: Str) -> Agency {
  db.agencies.get(id) else fail calls.not_found("There's no such agency.")
}

// Someone who works for an agency. Only this module can make one.
pub check Recruiter { pub readonly agency_id: Text, pub readonly agency: Agency }

pub fn find_recruiter(db: State, user_id: Str) -> Recruiter? {
  agency_id = try db.recruiters.get(user_id)
  Recruiter { agency: try db.agencies.get(agency_id), agency_id }
}

pub fn recruiter(db: State, user_id: Str) -> Recruiter {
  find_recruiter(db, user_id) else fail calls.forbidden("That's only for agencies' recruiters.")
}

// ## Candidates
// A whole Candidate names every agency that submitted them, so one only leaves this module for a
// caller who has a Staff. A Recruiter gets what agency_view makes of it.

fn unseal(stored: Private<Candidate>) -> read Candidate {
  from stored

  stored.read(private_rows.read_as(state.employer)) else panic("the employer owns every row")
}

// The id and the history of whoever `link` leads to. That's their own id, or the id of someone who
// has been merged into them.
pub fn candidate(db: State, _: Staff, link: Str) -> (Text, Candidate) {
  claim if succeeds {
    db.candidates.row(result.0) is some(row) and identical(result.1, unseal(row))
  }

  id = db.candidates.find(it => it.absorbed, link)?.0 else link
  stored = db.candidates.get(id) else fail calls.not_found("There's no such candidate.")
  (id, unseal(stored))
}

// An agency can add any number of candidates, so these three lend each in turn, with their id.
pub fn visit_all(db: State, _: Staff, visit: fn(Str, Candidate)) {
  for row in db.candidates.all() { visit(row.key(), unseal(row.value())) }
}

pub fn visit_named(db: State, _: Staff, name: Str, visit: fn(Str, Candidate)) {
  for row in db.candidates.all_with_key(it => it.name, matching.name_key(name)) {
    visit(row.key(), unseal(row.value()))
  }
}

pub fn visit_sent_by(db: State, _: Staff, agency_id: Str, visit: fn(Str, Candidate)) {
  for row in db.candidates.all_with_key(it => it.agency, agency_id) {
    visit(row.key(), unseal(row.value()))
  }
}

// Returns what `pick` makes of each candidate, leaving out those for whom it gives none.
pub fn find_candidates<T: Owned>(
  db: State,
  staff: Staff,
  pick: fn(Str, Candidate) -> T?,
) -> List<T> {
  var found = List<T>()
  visit_all(db, staff, (id, person) => {
    if pick(id, person) is some(picked) { found.push(picked) }
  })

  found
}

// The id and the history of whoever has this address, both new if they aren't in the register.
fn find_or_start(db: State, edit tx: Tx, email: Str, name: Str) -> (Text, Candidate) {
  claim (tx.user_id, tx.role, tx.now) == old (tx.user_id, tx.role, tx.now)
  claim match db.candidates.row(result.0) {
    some(row) => identical(result.1, unseal(row))
    none => result.1.entries.is_empty()
  }

  id = match db.candidates.find(it => it.mailbox, matching.mailbox_key(email)) {
    some((known_id, _)) => known_id
    none => tx.new_id()
  }

  stored = db.candidates.get(id) else return (id, Candidate { email, name })
  (id, unseal(stored))
}

pub fn candidate_at(db: State, _: Staff, edit tx: Tx, email: Str, name: Str) -> (Text, Candidate) {
  find_or_start(db, edit tx, email, name)
}

pub fn stamp(edit tx: Tx) -> Stamp {
  claim result.user_id == tx.user_id and result.at == tx.now
  claim (tx.user_id, tx.role, tx.now) == old (tx.user_id, tx.role, tx.now)

  serial = tx.new_id()
  Stamp { user_id: tx.user_id, at: tx.now, serial }
}

pub fn save(edit db: State, tx: Tx, id: Str, take person: Candidate) {
  // Every mutation keeps a history sound, and keeps all that was in it.
  proved require match db.candidates.row(id) {
    some(stored) => stays_sound(unseal(stored), person) and keeps_history(unseal(stored), person)
    none => is_sound(person)
  }

  // It adds at most one entry, which stands, and meets the rules in entry_rules.stet.
  spec was = saved_history(old db, id, old person)
  spec added = (old person).entries.get(was.entries.size)
  proved require person.entries.size <= was.entries.size + 1
  proved require if added is some(entry) { entry.strike is none }
  proved require if added is some(entry) { db.may_record(tx, was, entry) }
  proved require if added is some(entry) { db.follows_terms(was, entry) }
  proved require if added is some(entry) { db.keeps_to_limit(entry, unsaved: 1) }
  proved require state.strikes_fairly(tx, was, person)
  proved require state.overturns_fairly(tx, was, person)
  proved require if db.terms.day_at(tx.now) returns today {
    if added is some(entry) { state.is_truly_dated(tx, entry, today) }
  }

  db.candidates.put(id, Private(state.employer, person))
}

// Saves the history that takes the place of two.
pub fn save_merged(edit db: State, tx: Tx, id: Str, absorbed_id: Str, take whole: Candidate) {
  // It has all that was in both, and is sound if they were.
  proved require id != absorbed_id
    and db.candidates.row(id) is some(kept)
    and db.candidates.row(absorbed_id) is some(absorbed)
    and is_merge_of(unseal(kept), unseal(absorbed), whole)
    and if is_sound(unseal(kept)) and is_sound(unseal(absorbed)) { is_sound(whole) }

  proved require if db.terms.day_at(tx.now) returns today {
    state.merges_fairly(tx, id, absorbed_id, whole, today)
  }

  db.candidates.remove(absorbed_id)
  db.candidates.put(id, Private(state.employer, whole))
}

// Saves the two histories that take the place of a merged one.
pub fn save_apart(
  edit db: State,
  tx: Tx,
  id: Str,
  take kept: Candidate,
  absorbed_id: Str,
  take absorbed: Candidate,
) {
  // Between them they have all that was in it, and are sound if it was.
  proved require db.candidates.row(id) is some(whole)
    and (if is_undoing_of(unseal(whole), kept, absorbed) returns has_all { has_all })
    and if is_sound(unseal(whole)) { is_sound(kept) and is_sound(absorbed) }

  proved require state.undoes_fairly(tx, absorbed_id, absorbed)

  // The first gives up the addresses that the second takes.
  db.candidates.put(id, Private(state.employer, kept))
  db.candidates.insert(absorbed_id, Private(state.employer, absorbed))
}

pub spec fn is_saved_as(db: State, id: Str, person: Candidate) -> Bool {
  db.candidates.row(id) is some(row) and identical(person, unseal(row))
}

spec fn saved_history(db: State, id: Str, person: Candidate) -> Candidate {
  stored = db.candidates.row(id) else return Candidate { ..person, entries: [] }
  unseal(stored)
}

// The newest is first. The table's own order would tell when each candidate was first known.
pub fn own_submissions(db: State, viewer: Recruiter, today: Date) -> List<Submission> {
  var found = List<Submission>()
  for row in db.candidates.all_with_key(it => it.agency, viewer.agency_id) {
    found.append(agency_view.submissions(unseal(row.value()), viewer.agency_id, today))
  }

  found.sorted_by(it => (it.sent_at, it.email[..])).reversed()
}

pub fn own_earnings(db: State, viewer: Recruiter) -> List<Earning> {
  var found = List<Earning>()
  for row in db.candidates.all_with_key(it => it.agency, viewer.agency_id) {
    found.push(agency_view.earning(unseal(row.value()), viewer.agency_id) else continue)
  }

  found.sorted_by(it => (it.day, it.email[..])).reversed()
}

// The hiring team gets any fee's whole statement, and a recruiter their agency's own copy.
pub fn statement_at(db: State, user: User, address: Str) -> Statement? {
  claim if succeeds and user.role < Role.staff.rank() and result is some(shown) {
    db.recruiters.row(user.id) is some(agency_id)
      and db.agencies.row(agency_id) is some(own)
      and any id: Text {
        db.candidates.row(id) is some(row)
          and agency_view.own_statement(unseal(row), agency_id, own.name, address) == shown
      }
  }

  found = db.candidates.find(it => it.mailbox, matching.mailbox_key(address))
  if user.role >= Role.staff.rank() {
    (_, stored) = try found
    return whole_statement(unseal(stored), id => {
      db.agencies.get(id)?.name else panic("no agency is removed")
    })
  }

  viewer = recruiter(db, user.id)
  (_, stored) = try found
  agency_view.own_statement(unseal(stored), viewer.agency_id, viewer.agency.name, address)
}

// An admin can lower a limit to less than has been used.
pub fn submissions_left(db: State, sender: Recruiter, today: Date) -> Int {
  used = db.candidates.sum_by(it => it.sent, (sender.agency_id, today))
  max(0, sender.agency.daily_limit - used)
}

pub fn submit(
  edit db: State,
  edit tx: Tx,
  sender: Recruiter,
  asked: Introduction,
  note: Str,
) -> Submission {
  require asked.pitch.agency_id == sender.agency_id
  proved require db.recruiters.row(tx.user_id) == sender.agency_id
  proved require db.agencies.row(sender.agency_id) is some(it)
    and not it.is_paused
    and it.rate == asked.rate
  proved require asked.lost_in is none
  proved require asked.period.first == db.terms.day_at(tx.now)
  proved require state.lasts(asked.period, db.terms.introduction_days)

  // With none left, nobody is even looked up, or an agency could ask about addresses without end.
  proved require db.has_room_for(1, sender.agency_id, asked.period.first)

  var (id, person) = find_or_start(db, edit tx, asked.pitch.email, asked.pitch.name)
  earlier_count = person.entries.size
  index = person.submit(asked, note, stamp(edit tx))
  save(edit db, tx, id, person)
  answer = agency_view.answer(person, index, sender.agency_id, asked.period.first)
  Submission { ..answer, is_repeat: index < earlier_count }
}
