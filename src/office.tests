// The cast of most scenes, and the things that they often do. A scene starts on March 1, 2027.
import calls { Edit, ExportCall, Seen }
import email { Email }
import extra/data_table { Query }
import server/scenarios {
  Checkpoint, TestClient, anonymous, as_user, becomes_true, checkpoint, last_as_reply, move_clock,
}
import ../share/daily_limit { DailyLimit }
import ../share/money { Rate, Salary }
import ./account
import ./agencies { Details }
import ./badges { Badge }
import ./candidates
import ./employer { TermsForm }
import ./entries
import ./fees { Placement }
import ./hires
import ./identity { Identity }
import ./merges { Preview }
import ./people
import ./register/agency_view { Outcome, Submission }
import ./register/dates { march }
import ./reset
import ./roles { Role }
import ./settlement { Credit }
import ./standing { Standing }
import ./state { Name }
import ./submissions

// Hal is on the hiring team. Nora works for North, at 20%, and Wes for West, at 17.5%.
pub data Office { admin: TestClient, hal: TestClient, nora: TestClient, wes: TestClient }

// An introduction is protected for 10 days, and a direct application for 6.
pub fn open_office() -> Office {
  admin = signed_in("admin")
  change_terms(admin, form => { (form.introduction_days, form.application_days) = (10, 6) })
  Office {
    hal: invited("hal", :staff).0,
    nora: new_recruiter("nora", add_agency(admin, "North", 20)),
    wes: new_recruiter("wes", add_agency(admin, "West", 17.5)),
    admin,
  }
}

// Eve works for East, at 10%.
pub fn east(admin: TestClient) -> TestClient { new_recruiter("eve", add_agency(admin, "East", 10)) }

pub fn pass_days(count: Int) { move_clock(24h * count) }

// ## Accounts

// The settings in `play` add an admin, who is `signed_in("admin")`.
pub fn signed_in(name: Str) -> TestClient {
  signing_in = Server.account.sign_in("{name}@example.com", "a-password")
  as_user(name).with_login(anonymous().post_call(signing_in))
}

// Returns the code at the end of the link in the newest mail to them.
pub fn mailed_code(name: Str, since: Checkpoint) -> Text {
  to_them: Text = "MAIL {name.lower_ascii()}@example.com"
  expect becomes_true(20s, () => not since.outgoing_calls(to_them).is_empty())
  line = copy last_as_reply(since.outgoing_calls(to_them)).body.lines()[0]
  Text(line.cut('#').1 else line)
}

// Returns someone whom the admin has invited, and their account's id.
pub fn invited(name: Str, role: Role, agency_id: Text? = none) -> (TestClient, Text) {
  (admin, since) = (signed_in("admin"), checkpoint())
  admin.send(Server.people.invite(name, "{name}@example.com", role, agency_id))
  anonymous().send(Server.reset.set_password(mailed_code(name, since), "a-password"))
  (signed_in(name), account_id_of(admin, name))
}

pub fn new_recruiter(name: Str, agency_id: Text) -> TestClient {
  invited(name, :recruiter, agency_id).0
}

pub fn account_id_of(staff: TestClient, name: Str) -> Text {
  everyone = staff.send(Server.people.list())
  copy (everyone.first_where(it => it.email == "{name}@example.com") else panic("not listed")).id
}

// ## Agencies and terms

// Returns the new agency's id.
pub fn add_agency(admin: TestClient, name: Str, rate: Rate = 20) -> Text {
  admin.send(Server.agencies.add(Details { name, rate }))
}

pub fn set_limit(staff: TestClient, name: Str, daily_limit: DailyLimit) {
  listed = staff.send(Server.agencies.list())
  saved = listed.first_where(it => it.details.name == name) else panic("not listed")
  typed = Details { ..saved.details, daily_limit }
  _ = staff.send(Server.agencies.update(saved.id, Edit.of(saved.details, typed)))
}

pub fn change_terms(client: TestClient, make_edit: fn(edit TermsForm)) {
  saved = client.send(Server.employer.current_terms())
  var typed = copy saved
  make_edit(edit typed)
  _ = client.send(Server.employer.set_terms(Edit.of(saved, typed)))
}

// ## Candidates

pub fn as_email(text: Str) -> Email { Email.read(text) else panic("that's an address") }

pub fn email_of(name: Str) -> Email { as_email("{name.replace(" ", ".")}@example.org") }

pub fn candidate_id_of(staff: TestClient, name: Str) -> Text {
  staff.send(Server.candidates.list(Query { search: name })).page.rows[0].id
}

// In these two, the address is `email_of(name)` unless `at` gives another.
pub fn submitting(
  name: Str,
  at: Str? = none,
  position: Str = "Welder",
  note: Str = "",
) -> ExportCall<Submission> {
  Server.submissions.submit(address_or_own(at, name), name, position, note)
}

// `day` is a day of March.
pub fn applying(name: Str, day: Int, at: Str? = none, warning: Text? = none) -> ExportCall<Text> {
  Server.entries.add_application(address_or_own(at, name), name, march(day), "", warning)
}

fn address_or_own(at: Str?, name: Str) -> Email { at.map(it => as_email(it)) else email_of(name) }

// This is at the fee that the server quotes now.
pub fn hiring(
  staff: TestClient,
  id: Str,
  day: Int,
  salary: Salary = 50_000,
  warning: Text? = none,
) -> ExportCall<()> {
  quoted = staff.send(Server.hires.quote(id, march(day), salary))
  Server.hires.add(id, Seen.of(quoted), "Welder", warning)
}

pub fn hire_on(staff: TestClient, id: Str, day: Int, salary: Salary = 50_000) {
  staff.send(hiring(staff, id, day, salary))
}

// Each loser is an agency, and the day of its introduction. The model's warning, in stage.tests, is
// written apart from this one on purpose.
pub fn warning_of(cause: Str, losers: [(Str, Int)]) -> Text {
  promises = losers.map(((agency, day)) => {
    "On {march(day)}, {agency} was told that its introduction stands."
  })

  pronoun = if losers.size == 1 { "it" } else { "them" }
  "{promises.join(" ")} This earlier {cause} would overturn {pronoun}."
}

// Jane applied on February 28, and the sender accepts that this overturns North's of March 1.
pub fn insisting() -> ExportCall<Text> {
  applying("Jane", 0, warning: warning_of("application", [("North", 1)]))
}

// The same, for her hire on that day.
pub fn insisting_on_hire(staff: TestClient, id: Str, agency: Str = "North") -> ExportCall<()> {
  hiring(staff, id, 0, warning: warning_of("hire", [(agency, 1)]))
}

pub fn correcting(id: Str, old_name: Str, new_name: Str) -> ExportCall<Name> {
  Server.entries.correct_name(id, Edit.of(Name(old_name), Name(new_name)))
}

// What has become of an agency's submissions, newest first.
pub fn outcomes(recruiter: TestClient) -> List<Outcome> {
  recruiter.send(Server.submissions.list()).map(it => it.outcome)
}

// ## Fees and merges

pub fn pay_newest_fee(admin: TestClient, day: Int) {
  admin.send(Server.fees.pay(Seen.of(admin.send(Server.fees.list())[0]), march(day), ""))
}

// What someone might send who tries to pay a fee that isn't on their screen.
pub fn made_up_fee(id: Str) -> Placement {
  credit = Credit { agency: Badge { name: "North", tint: 1 }, rate: 20, amount: 10_000 }
  Placement {
    id,
    name: "Jane",
    address: "jane@example.org",
    position: "Welder",
    day: march(1),
    salary: 50_000,
    credit,
    paid_on: none,
  }
}

pub fn accepting(shown: Preview) -> ExportCall<()> {
  Server.merges.add(Seen.of(shown), "One person")
}

// What someone might send who tries a merge that isn't on their screen.
pub fn made_up_preview(id: Str, other_id: Str) -> Preview {
  Preview {
    kept: Identity { id, name: "Jane", emails: [] },
    absorbed: Identity { id: other_id, name: "Jane", emails: [] },
    losers: [],
    standing: Standing { status: :open },
    refusal: none,
  }
}
