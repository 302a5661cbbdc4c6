// How each agency has done, over the whole register.
import server/backend { Staff }
import ../share/money { Money }
import ./access
import ./register/candidate { Candidate }
import ./state { State }

// The first two count candidates, however often each was submitted.
pub data Score { sent: Int, introduced: Int, hired: Int, owed: Money }

pub fn of(db: State, staff: Staff, agency_id: Str) -> Score {
  var score = Score { sent: 0, introduced: 0, hired: 0, owed: 0 }
  access.visit_sent_by(db, staff, agency_id, (_, person) => {
    score.sent += 1
    if was_introduced_by(person, agency_id) { score.introduced += 1 }
    if person.hired()?.fee is some(fee) and fee.agency_id == agency_id {
      score.hired += 1
      if person.paid_on() is none { score.owed += fee.amount }
    }
  })

  score
}

fn was_introduced_by(person: Candidate, agency_id: Str) -> Bool {
  person.entries.any(entry => person.standing(entry)?.pitch.agency_id == agency_id)
}
