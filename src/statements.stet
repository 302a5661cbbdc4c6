// The statement that goes with a fee's invoice, for either side.
import calls
import server/backend { User }
import ./access
import ./register/statement { Statement }
import ./state { State }

// A statement goes by the candidate's address, since their id would tell an agency when they were
// first known. Another agency's fee gets the same answer as none at all.
export query get(user: User, db: State, address: Text) -> Statement {
  access.statement_at(db, user, address) else fail calls.not_found("There's no such fee.")
}
