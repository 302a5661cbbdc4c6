// What the server saves, and the rules that it follows. Rows are held in memory, and each change is
// synced to a log on disk before the reply is sent.
import server/members
import server/private_rows { Private }
import server/saved_state
import server/store
import ../share/money { Rate }
import ./register/matching
import ./register/candidate { Candidate }
import ./register/entry { Entry }
import ./register/rules {
  hire_credits_holder, introductions_take_turns, is_hired_at_most_once, keeps_history,
  pays_each_fee_at_most_once,
}
import ./roles { Role }
import ./terms { Terms }

// A form shows the message that follows each `where`.
pub type Name = Text
  where not it.is_blank() and it.char_count() <= 100, "Enter a name of up to 100 characters."

pub type Position = Text
  where not it.is_blank() and it.char_count() <= 100, "Enter a position of up to 100 characters."

pub type Note = Text where it.char_count() <= 1_000, "Keep the note to 1,000 characters."

pub type Reason = Text
  where not it.is_blank() and it.char_count() <= 200, "Give a reason of up to 200 characters."

pub data Agency { name: Name, rate: Rate, is_paused: Bool = false }

pub data CandidateIndexes {
  mailbox: store.Index<Text>,
  name: store.Index<Text>,
  agency: store.Index<Text>,
}

pub CandidateIndexes is store.Indexes<Text, Private<Candidate>> {
  fn add_keys(edit self, _id: Text, stored: Private<Candidate>) {
    person = stored.read_for_index(@mailbox)
    @mailbox.add_unique(matching.mailbox_key(person.email))
    @name.add(matching.name_key(person.name))
    for agency_id in person.agency_ids() { @agency.add(agency_id) }
  }
}

pub type State {
  pub terms: Terms = Terms {},
  pub names: store.Table<Text, Name> = store.Table(),       // by user id
  pub agencies: store.Table<Text, Agency> = store.Table(),  // by id
  pub recruiters: store.Table<Text, Text> = store.Table(),  // their agency's id, by user id

  // By id. Only access.stet can look inside one.
  pub candidates: store.Table<Text, Private<Candidate>, store.InMemory, CandidateIndexes> =
    store.Table(),
}

pub State is store.Tables

// The owner of every candidate's row.
pub const employer = "employer"

pub const database = saved_state.Database<State>.new()

// Users sign in with an email address that they've shown is theirs. Their session is in a cookie.
pub const store_options: saved_state.Options = saved_state.Options {
  members: members.Options {
    token_transport: :cookie,
    names: :confirmed_emails,
    // So that an admin who leaves can be removed by another. Any admin can then demote or disable
    // the rest, so say that in your README.
    top_role: Role.admin.rank(),
  },
}

pub State is saved_state.Stored {
  keeps_members = true
  keeps_jobs = true
  staff_role = Role.staff.rank()  // The lowest rank for an export that takes `Staff`.

  // This runs after every change, whichever mutation made it. If a rule is broken, nothing is
  // saved, and `proved require` shows that no mutation ever breaks it.
  fn rules(before: State, after: State, edit tx: saved_state.Tx) {
    State { terms: new_terms, names, agencies, recruiters, candidates } = after
    is_staff = tx.role >= Role.staff.rank()
    is_admin = tx.role >= Role.admin.rank()

    tx.guard_rule("only an admin sets the terms", new_terms == before.terms or is_admin)

    only_own_name = names.all_changes(before.names, (member_id, _, _) => member_id == tx.user_id)
    tx.guard_rule("only staff can set someone else's name", only_own_name or is_staff)

    admin_keeps_agencies =
      agencies.all_changes(before.agencies, (_, _, agency) => is_admin and agency is not none)
    tx.guard_rule(
      "only an admin adds or edits an agency, and none is removed",
      admin_keeps_agencies,
    )

    staff_place_recruiters = recruiters.all_changes(before.recruiters, (_, _, _) => is_staff)
    tx.guard_rule("only staff say which agency a recruiter works for", staff_place_recruiters)

    reader = private_rows.read_as(employer)
    history_stays = candidates.all_changes(before.candidates, (_, old_row, new_row) => {
      was = old_row?.read(reader) else return true
      new_row?.read(reader) is some(person) and keeps_history(was, person, may_strike: is_admin)
    })

    tx.guard_rule("nothing in a history is edited or deleted", history_stays)

    entries_are_allowed = candidates.all_changes(before.candidates, (_, old_row, new_row) => {
      person = new_row?.read(reader) else return false
      known = min(old_row?.read(reader)?.entries.size else 0, person.entries.size)
      person.entries[known..].all(entry => before.may_record(tx, entry))
    })

    tx.guard_rule(
      "people record only what's theirs to record, and truly dated",
      entries_are_allowed,
    )

    first_holds = candidates.all_changes(before.candidates, (_, _, new_row) => {
      new_row?.read(reader) is some(person) and introductions_take_turns(person)
    })

    tx.guard_rule("the first introduction holds until its period ends", first_holds)

    credits_holder = candidates.all_changes(before.candidates, (_, _, new_row) => {
      new_row?.read(reader) is some(person)
        and is_hired_at_most_once(person)
        and hire_credits_holder(person)
    })

    tx.guard_rule("a hire credits just the agency that was in force", credits_holder)

    paid_once = candidates.all_changes(before.candidates, (_, _, new_row) => {
      new_row?.read(reader) is some(person) and pays_each_fee_at_most_once(person)
    })

    tx.guard_rule("no fee is paid twice", paid_once)
  }
}

// A recruiter submits for their own agency, today. The rest is the employer's, and may be earlier.
fn State.may_record(self, tx: saved_state.Tx, entry: Entry) -> Bool {
  if entry.stamp.user_id != tx.user_id or entry.stamp.at != tx.now { return false }
  today = @terms.day_at(tx.now)
  if entry.pitch() is some(pitch) {
    return @recruiters.get(tx.user_id) == pitch.agency_id and entry.day == today
  }

  needed = if entry.event is :payment { Role.admin } else { Role.staff }
  tx.role >= needed.rank() and entry.day <= today
}
