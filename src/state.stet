// What the server saves, and the rules that it follows. Rows are held in memory, and each change is
// synced to a log on disk before the reply is sent.
part entry_rules

import time { Date }
import server/members
import server/private_rows { Private, Reader }
import server/saved_state
import server/store
import ../share/daily_limit { DailyLimit, first_daily_limit }
import ../share/money { Rate }
import ../share/period { Period }
import ../share/matching
import ./register/candidate { Candidate }
import ./register/entry { Entry, Introduction, Stamp }
import ./register/rules { is_merge_of, is_sound, is_undoing_of, keeps_history }
import ./roles { Role }
import ./terms { Terms }

// A form shows the message that follows each `where`.
pub type Name = Text
  where not it.is_blank() and it.char_count() <= 100, "Enter a name of up to 100 characters."

pub type Position = Text
  where not it.is_blank() and it.char_count() <= 100, "Enter a position of up to 100 characters."

pub type Note = Text where it.char_count() <= 1_000, "Keep the note to 1,000 characters."

pub type Reason = Text
  where not it.is_blank() and it.char_count() <= 200, "Give a reason of up to 200 characters."

pub data Agency {
  name: Name,
  rate: Rate,
  is_paused: Bool = false,
  daily_limit: DailyLimit = first_daily_limit,
}

pub data CandidateIndexes {
  mailbox: store.Index<Text>,
  absorbed: store.Index<Text>,  // the ids of those who have been merged into them
  name: store.Index<Text>,
  agency: store.Index<Text>,
  sent: store.Index<(Text, Date)>,  // This totals the submissions, by agency id and day.
}

pub CandidateIndexes is store.Indexes<Text, Private<Candidate>> {
  fn add_keys(edit self, _id: Text, stored: Private<Candidate>) {
    person = stored.read_for_index(@mailbox)
    @mailbox.add_unique(matching.mailbox_key(person.email))
    for merge in person.merges() {
      @mailbox.add_unique(matching.mailbox_key(merge.absorbed.email))
      @absorbed.add_unique(merge.absorbed.id)
    }

    @name.add(matching.name_key(person.name))
    for agency_id in person.agency_ids() { @agency.add(agency_id) }
    for entry in person.entries {
      if entry.pitch() is some(pitch) { @sent.add_amount((pitch.agency_id, entry.day), 1) }
    }
  }
}

pub type Candidates = store.Table<Text, Private<Candidate>, store.InMemory, CandidateIndexes>

pub data InviterIndexes { inviter: store.Index<Text> }

pub InviterIndexes is store.Indexes<Text, Text> {
  fn add_keys(edit self, _id: Text, inviter_id: Text) { @inviter.add(inviter_id) }
}

pub type State {
  pub terms: Terms = Terms {},
  pub names: store.Table<Text, Name> = store.Table(),       // by user id
  pub agencies: store.Table<Text, Agency> = store.Table(),  // by id
  pub recruiters: store.Table<Text, Text> = store.Table(),  // their agency's id, by user id

  // The id of whoever last sent each unaccepted invitation, by user id. Older ones have no row.
  pub inviters: store.Table<Text, Text, store.InMemory, InviterIndexes> = store.Table(),

  // By id. Only access.stet can look inside one.
  pub candidates: Candidates = store.Table(),
}

pub State is store.Tables

// The owner of every candidate's row.
pub const employer = "employer"

pub const database = saved_state.Database<State>.new()

// Users sign in with an email address that they've shown is theirs. Their session is in a cookie.
pub const store_options: saved_state.Options = saved_state.Options {
  members: members.Options {
    token_transport: :cookie,
    names: :confirmed_emails,
    // So that an admin who leaves can be removed by another.
    top_role: Role.admin.rank(),
  },
  // This caps an account's writes in 24 hours, which may span two days at the highest daily limit.
  max_idempotency_keys_per_caller: 250_000,
}

pub State is saved_state.Stored {
  keeps_members = true
  keeps_jobs = true
  staff_role = Role.staff.rank()  // The lowest rank for an export that takes `Staff`.

  // This runs after every change, whichever mutation made it. If a rule is broken, nothing is
  // saved. Where there's a `proved require`, it's also proved that no mutation breaks it. That only
  // works in this function, so the tables' rules are here, and the histories' are further down.
  fn rules(before: State, after: State, edit tx: saved_state.Tx) {
    State { terms: new_terms, names, agencies, recruiters, inviters, candidates: _ } = after
    is_staff = tx.role >= Role.staff.rank()
    is_admin = tx.role >= Role.admin.rank()

    kept_terms =
      tx.keeps_rule("only an admin sets the terms", new_terms == before.terms or is_admin)
    proved require kept_terms

    only_own_name = names.all_changes(before.names, (member_id, _, _) => member_id == tx.user_id)
    kept_names = tx.keeps_rule("only staff can set someone else's name", only_own_name or is_staff)
    proved require kept_names

    admin_keeps_agencies =
      agencies.all_changes(before.agencies, (_, _, agency) => is_admin and agency is not none)
    kept_agencies = tx.keeps_rule(
      "only an admin adds or edits an agency, and none is removed",
      admin_keeps_agencies,
    )
    proved require kept_agencies

    staff_place_recruiters = recruiters.all_changes(before.recruiters, (_, _, _) => is_staff)
    kept_recruiters =
      tx.keeps_rule("only staff say which agency a recruiter works for", staff_place_recruiters)
    proved require kept_recruiters

    staff_sign_invitations = inviters.all_changes(before.inviters, (id, _, inviter_id) => {
      if inviter_id is none {
        is_staff or id == tx.user_id
      } else {
        is_staff and inviter_id == tx.user_id
      }
    })

    kept_inviters = tx.keeps_rule(
      "staff send an invitation in their own name, and only they or the invited remove it",
      staff_sign_invitations,
    )
    proved require kept_inviters

    // Only a merge or its undoing moves entries between histories. If it isn't fair, the rules for
    // every other change refuse it.
    reader = private_rows.read_as(employer)
    if not is_fair_regrouping(before, after, tx, reader) {
      guard_history_rules(before, after, edit tx, reader)
    }
  }

  // The proofs take a saved history to be sound. So besides each change, this tests every row when
  // a new build starts, in case it came from a backup or another release.
  fn invariants(before: State, after: State, edit checks: saved_state.Checks) {
    reader = private_rows.read_as(employer)
    all_sound = after.candidates.all_changes(before.candidates, (_, _, row) => {
      row is none or (row?.read(reader) is some(person) and is_sound(person))
    })

    checks.guard_rule("one agency holds a day, and only it is credited and paid", all_sound)
  }
}

// How each history may change. These are proved where one is saved, in `access.save`.
fn guard_history_rules(before: State, after: State, edit tx: saved_state.Tx, reader: Reader) {
  history_stays = all_histories(before.candidates, after.candidates, reader, keeps_history)
  tx.guard_rule("nothing in a history is edited or deleted", history_stays)

  all_allowed = all_added(
    before.candidates,
    after.candidates,
    reader,
    (was, entry) => before.may_record(tx, was, entry),
  )
  tx.guard_rule("people record only what they may", all_allowed)

  all_dated = all_added(
    before.candidates,
    after.candidates,
    reader,
    (_, entry) => is_truly_dated(tx, entry, before.terms.day_at(tx.now)),
  )
  tx.guard_rule("an entry is truly signed and dated", all_dated)

  all_on_terms = all_added(
    before.candidates,
    after.candidates,
    reader,
    (was, entry) => before.follows_terms(was, entry),
  )
  tx.guard_rule("an entry follows the terms, and the history so far", all_on_terms)

  // This counts after the change, so it also stops one that submits many candidates at once.
  all_in_limits = all_added(
    before.candidates,
    after.candidates,
    reader,
    (_, entry) => after.keeps_to_limit(entry),
  )
  tx.guard_rule("no submission is recorded beyond its agency's daily limit", all_in_limits)

  fair_strikes = all_histories(
    before.candidates,
    after.candidates,
    reader,
    (was, now) => strikes_fairly(tx, was, now),
  )
  tx.guard_rule("an admin signs each strike, of an entry that nothing rests on", fair_strikes)

  fair_overturns = all_histories(
    before.candidates,
    after.candidates,
    reader,
    (was, now) => overturns_fairly(tx, was, now),
  )
  tx.guard_rule("only an admin overturns an introduction", fair_overturns)
}

// Whether a change merges two candidates as it may, or undoes that, and touches no other.
fn is_fair_regrouping(before: State, after: State, tx: saved_state.Tx, reader: Reader) -> Bool {
  var ids = List<Text>()
  _ = after.candidates.all_changes(before.candidates, (id, _, _) => {
    ids.push(id)
    true
  })

  [one, other] = ids else return false
  today = before.terms.day_at(tx.now)
  [(one, other), (other, one)].any(((id, absorbed_id)) => {
    was = history_in(before, id, reader) else return false
    now = history_in(after, id, reader) else return false
    match (history_in(before, absorbed_id, reader), history_in(after, absorbed_id, reader)) {
      (some(absorbed), none) =>
        is_merge_of(was, absorbed, now) and merges_fairly(tx, id, absorbed_id, now, today)
      (none, some(absorbed)) =>
        is_undoing_of(was, now, absorbed) and undoes_fairly(tx, absorbed_id, absorbed)
      else => false
    }
  })
}

fn history_in(db: State, id: Str, reader: Reader) -> Candidate? {
  copy db.candidates.get(id)?.read(reader)
}

// Whether `rule` holds for each candidate that a change touches, given their history before and
// after it. A new candidate had an empty history, and none may be removed.
fn all_histories(
  before: Candidates,
  after: Candidates,
  reader: Reader,
  rule: fn(Candidate, Candidate) -> Bool,
) -> Bool {
  after.all_changes(before, (_, old_row, new_row) => {
    now = new_row?.read(reader) else return false
    was = old_row?.read(reader)
      else return rule(Candidate { email: now.email, name: now.name }, now)
    rule(was, now)
  })
}

// The same for each entry that's added, given the history before it. A change that adds to a
// history adds just one entry, which stands, and touches no other.
fn all_added(
  before: Candidates,
  after: Candidates,
  reader: Reader,
  rule: fn(Candidate, Entry) -> Bool,
) -> Bool {
  all_histories(before, after, reader, (was, now) => {
    last = now.entries.last() else return false
    if now.entries.size == was.entries.size { return true }
    now.entries[..now.entries.size - 1] == was.entries and last.strike is none and rule(was, last)
  })
}
