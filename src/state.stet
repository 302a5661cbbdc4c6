// What the server saves, and the rules that it follows. Rows are held in memory, and each change is
// synced to a log on disk before the reply is sent.
import server/members
import server/saved_state
import server/store
import ../share/money { Rate }
import ./roles { Role }
import ./terms { Terms }

// A form shows the message that follows each `where`.
pub type Name = Text
  where not it.is_blank() and it.char_count() <= 100, "Enter a name of up to 100 characters."

pub data Agency { name: Name, rate: Rate, is_paused: Bool = false }

pub type State {
  pub terms: Terms = Terms {},
  pub names: store.Table<Text, Name> = store.Table(),       // by user id
  pub agencies: store.Table<Text, Agency> = store.Table(),  // by id
  pub recruiters: store.Table<Text, Text> = store.Table(),  // their agency's id, by user id
}

pub State is store.Tables

pub const database = saved_state.Database<State>.new()

// Users sign in with an email address that they've shown is theirs. Their session is in a cookie.
pub const store_options: saved_state.Options = saved_state.Options {
  members: members.Options {
    token_transport: :cookie,
    names: :confirmed_emails,
    // So that an admin who leaves can be removed by another. Any admin can then demote or disable
    // the rest, so say that in your README.
    top_role: Role.admin.rank(),
  },
}

pub State is saved_state.Stored {
  keeps_members = true
  keeps_jobs = true
  staff_role = Role.staff.rank()  // The lowest rank for an export that takes `Staff`.

  // This runs after every change, whichever mutation made it. If a rule is broken, nothing is
  // saved, and `proved require` shows that no mutation ever breaks it.
  fn rules(before: State, after: State, edit tx: saved_state.Tx) {
    State { terms: new_terms, names, agencies, recruiters } = after
    is_staff = tx.role >= Role.staff.rank()
    is_admin = tx.role >= Role.admin.rank()

    tx.guard_rule("only an admin sets the terms", new_terms == before.terms or is_admin)

    only_own_name = names.all_changes(before.names, (member_id, _, _) => member_id == tx.user_id)
    tx.guard_rule("only staff can set someone else's name", only_own_name or is_staff)

    admin_keeps_agencies =
      agencies.all_changes(before.agencies, (_, _, agency) => is_admin and agency is not none)
    tx.guard_rule(
      "only an admin adds or edits an agency, and none is removed",
      admin_keeps_agencies,
    )

    staff_place_recruiters = recruiters.all_changes(before.recruiters, (_, _, _) => is_staff)
    tx.guard_rule("only staff say which agency a recruiter works for", staff_place_recruiters)
  }
}
