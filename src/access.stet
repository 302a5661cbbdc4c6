// Who may see and do what. Queries and mutations get their rows from these functions, and don't
// test the user themselves.
import calls
import server/backend { Staff }
import ./roles { Role }
import ./state { Agency, State }

pub fn check_admin(rank: Int) {
  if rank < Role.admin.rank() { fail calls.forbidden("Only an admin can do that.") }
}

// Every agency, by id. Recruiters never get these, since an agency isn't told who its rivals are.
pub fn agencies(db: State, _: Staff) -> Map<Text, Agency> { db.agencies.all().to_map() }

pub fn agency(db: State, _: Staff, id: Str) -> Agency {
  db.agencies.get(id) else fail calls.not_found("There's no such agency.")
}

// Someone who works for an agency. Only this module can make one.
pub check Recruiter { pub readonly agency_id: Text, pub readonly agency: Agency }

pub fn find_recruiter(db: State, user_id: Str) -> Recruiter? {
  agency_id = try db.recruiters.get(user_id)
  Recruiter { agency: try db.agencies.get(agency_id), agency_id }
}
