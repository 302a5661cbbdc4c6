// The cast of most scenes, and the things that they often do. A scene starts on March 1, 2027.
import calls { Edit, ExportCall, Seen }
import email { Email }
import extra/data_table { Query }
import server/scenarios { TestClient, move_clock }
import ../share/money { Salary }
import ./account { signed_in }
import ./agencies { add_agency }
import ./candidates
import ./employer { change_terms }
import ./entries
import ./hires
import ./people { invited, new_recruiter }
import ./register/agency_view { Outcome, Submission }
import ./register/candidate { march }
import ./state { Name }
import ./submissions

// Hal is on the hiring team. Nora works for North, at 20%, and Wes for West, at 17.5%.
pub data Office { admin: TestClient, hal: TestClient, nora: TestClient, wes: TestClient }

// An introduction is protected for 10 days, and a direct application for 6.
pub fn open_office() -> Office {
  admin = signed_in("admin")
  change_terms(admin, form => { (form.introduction_days, form.application_days) = (10, 6) })
  Office {
    hal: invited("hal", :staff).0,
    nora: new_recruiter("nora", add_agency(admin, "North", 20)),
    wes: new_recruiter("wes", add_agency(admin, "West", 17.5)),
    admin,
  }
}

pub fn pass_days(count: Int) { move_clock(24h * count) }

pub fn as_email(text: Str) -> Email { Email.read(text) else panic("that's an address") }

pub fn email_of(name: Str) -> Email { as_email("{name.replace(" ", ".")}@example.org") }

pub fn submitting(name: Str) -> ExportCall<Submission> {
  Server.submissions.submit(email_of(name), name, "Welder", "")
}

// `day` is a day of March.
pub fn applying(name: Str, day: Int) -> ExportCall<Text> {
  Server.entries.add_application(email_of(name), name, march(day), "")
}

// Jane applied on February 28, and the sender accepts that this overturns North's of March 1.
pub fn insisting() -> ExportCall<Text> {
  Server.entries.add_application(
    email_of("Jane"),
    "Jane",
    march(0),
    "",
    warning("North", "application"),
  )
}

// The same, for her hire on that day.
pub fn insisting_on_hire(staff: TestClient, id: Str, agency: Str = "North") -> ExportCall<()> {
  quoted = staff.send(Server.hires.quote(id, march(0), 50_000))
  Server.hires.add(id, Seen.of(quoted), "Welder", warning(agency, "hire"))
}

fn warning(agency: Str, cause: Str) -> Text {
  "On 2027-03-01, {agency} was told that its introduction stands. This earlier {cause} would overturn it."
}

pub fn correcting(id: Str, old_name: Str, new_name: Str) -> ExportCall<Name> {
  Server.entries.correct_name(id, Edit.of(Name(old_name), Name(new_name)))
}

// What has become of an agency's submissions, newest first.
pub fn outcomes(recruiter: TestClient) -> List<Outcome> {
  recruiter.send(Server.submissions.list()).map(it => it.outcome)
}

pub fn hire_on(staff: TestClient, id: Str, day: Int, salary: Salary = 50_000) {
  quoted = staff.send(Server.hires.quote(id, march(day), salary))
  staff.send(Server.hires.add(id, Seen.of(quoted), "Welder"))
}

pub fn id_of(staff: TestClient, name: Str) -> Text {
  staff.send(Server.candidates.list(Query { search: name })).page.rows[0].id
}
