// How each agency has done, over the whole register.
import server/backend { Staff }
import ../share/money { Money }
import ./access
import ./register/candidate { Candidate }
import ./state { State }

// The first two count candidates, however often each was submitted.
pub data Score { sent: Int, introduced: Int, hired: Int, owed: Money }

pub fn of(db: State, staff: Staff, agency_id: Str) -> Score {
  sent = access.candidates_sent_by(db, staff, agency_id)
  hired = sent.filter(person => person.hired()?.fee?.agency_id == agency_id)
  unpaid = hired.filter(person => person.paid_on() is none)
  Score {
    sent: sent.size,
    introduced: sent.count(person => was_introduced_by(person, agency_id)),
    hired: hired.size,
    owed: unpaid.filter_map(person => person.hired()?.fee).sum(fee => fee.amount),
  }
}

fn was_introduced_by(person: Candidate, agency_id: Str) -> Bool {
  person.entries.any(entry => person.standing(entry)?.pitch.agency_id == agency_id)
}
