// The fees that the employer owes, and those that it has paid.
import calls { Seen }
import fields
import time { Date }
import server/backend { Staff, Tx }
import ../share/money { Money }
import ./access
import ./badges { Badges }
import ./register/candidate { Candidate }
import ./register/statement { Statement, whole_statement }
import ./settlement { Credit }
import ./state { Note, State }
import ./terms { check_not_future }

pub data Placement {
  key id: Text,  // the candidate's
  name: Text,
  address: Text,  // as the credited agency typed it, for a link that both sides can follow
  position: Text,
  day: Date,
  salary: Money,
  credit: Credit,
  paid_on: Date?,
}

pub Placement is fields.Fields

// This is none unless they were hired through an agency.
fn placement(id: Str, person: Candidate, agencies: Badges) -> Placement? {
  hire = try person.hired()
  fee = try hire.fee
  :agency(introduction) = person.holder_on(hire.day) else panic("a fee goes to the holder")
  Placement {
    id,
    name: person.name,
    address: introduction.pitch.email,
    position: hire.position,
    day: hire.day,
    salary: hire.salary,
    credit: Credit(fee, agencies),
    paid_on: person.paid_on(),
  }
}

// A fee has a statement just when it has a row, and the two agree.
pub proof fn statement_agrees_with_row(id: Str, person: Candidate, agencies: Badges) {
  claim if placement(id, person, agencies) returns row {
    if whole_statement(person, it => badges.of(agencies, it).name) returns shown {
      agree(row, shown)
    }
  }
}

spec fn agree(row: Placement?, shown: Statement?) -> Bool {
  listed = row else return shown is none
  Statement { agency, earning, .. } = shown else return false
  (listed.credit.agency.name, listed.name, listed.position)
      == (agency, earning.name, earning.position)
    and (listed.day, listed.salary, listed.paid_on)
      == (earning.day, earning.salary, earning.paid_on)
    and (listed.credit.rate, listed.credit.amount) == (earning.rate, earning.amount)
}

// Unpaid fees are first, and then the newest.
export query list(staff: Staff, db: State) -> List<Placement> {
  agencies = badges.all(db, staff)
  found = access.find_candidates(db, staff, (id, person) => placement(id, person, agencies))
  found.sorted_by(it => (it.paid_on is none, it.day)).reversed()
}

export mutation pay(
  staff: Staff,
  edit db: State,
  edit tx: Tx,
  seen: Seen<Placement>,
  day: Date,
  note: Note,
) {
  access.check_admin(tx.role)
  var (id, person) = access.candidate(db, staff, seen.value.id)
  current = placement(id, person, badges.all(db, staff))
    else fail calls.invalid("That fee is no longer owed.")
  check_not_future(day, db.terms.day_at(tx.now))
  person.pay(day, note, access.stamp(edit tx))
  seen.check_unchanged(current)
  access.save(edit db, tx, id, person)
}
