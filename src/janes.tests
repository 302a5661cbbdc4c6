// Jane's addresses, and the histories of hers that several files' scenes start from.
import server/scenarios { TestClient }
import ./merges { Preview }
import ./office {
  Office, accepting, applying, candidate_id_of, change_terms, hiring, open_office, warning_of,
  pass_days, submitting,
}
import ./register/agency_view { Submission }

pub table Address | email: Str          | typed_name: Str {
  work            | "jane@work.example" | "Jane Doe"
  home            | "jane@home.example" | "J. Doe"
  club            | "jane@club.example" | "Janie"
}

pub fn submit_at(recruiter: TestClient, address: Address) -> Submission {
  recruiter.send(submitting(address.typed_name, at: address.email))
}

pub fn apply_at(staff: TestClient, address: Address, day: Int) {
  _ = staff.send(applying(address.typed_name, day, at: address.email))
}

pub fn id_at(staff: TestClient, address: Address) -> Text { candidate_id_of(staff, address.email) }

pub fn preview_of(admin: TestClient, kept: Address = :work, other: Address = :home) -> Preview {
  admin.send(Server.merges.preview(id_at(admin, kept), id_at(admin, other)))
}

// Returns the losers that the admin was shown.
pub fn merge(admin: TestClient, kept: Address = :work, other: Address = :home) -> List<Text> {
  shown = preview_of(admin, kept, other)
  admin.send(accepting(shown))
  shown.losers.map(it => "{it.agency.name} {it.day.day}")
}

// ## Histories

// North holds Jane from March 1 to 10, and West tries on the 5th. She applies on the 8th, which is
// today. This also returns her id.
pub fn contested_jane() -> (Office, Text) {
  cast = open_office()
  _ = cast.nora.send(submitting("Jane"))
  pass_days(4)
  _ = cast.wes.send(submitting("Janet", at: "jane@example.org", position: "Cook", note: "Keen"))
  pass_days(3)
  id = cast.hal.send(applying("Jane", 8))
  (cast, id)
}

// North submits home on March 1, and West submits work on the 5th. It's now the 6th.
pub fn two_janes() -> Office {
  cast = open_office()
  _ = submit_at(cast.nora, :home)
  pass_days(4)
  _ = submit_at(cast.wes, :work)
  pass_days(1)
  cast
}

// North holds home from March 1 to 10, and work from the 2nd to the 4th. Work's hire on the 3rd has
// overturned West's introduction of the 6th, which is today.
pub fn janes_with_backdated_hire() -> Office {
  cast = open_office()
  Office { admin, nora, wes, .. } = cast
  _ = submit_at(nora, :home)
  change_terms(admin, form => { form.introduction_days = 3 })
  pass_days(1)
  _ = submit_at(nora, :work)
  pass_days(4)
  _ = submit_at(wes, :work)
  warning = warning_of("hire", [("West", 6)])
  admin.send(hiring(admin, id_at(admin, :work), 3, warning: warning))
  cast
}
