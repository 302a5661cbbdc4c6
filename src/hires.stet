// Recording a hire, which settles who is owed a fee.
import calls { Seen }
import time { Date }
import server/backend { Staff, Tx }
import ../share/money { Salary }
import ./access
import ./badges
import ./overturning { check_may_overturn }
import ./settlement { Settlement }
import ./state { Position, State }
import ./terms { check_not_future }

// What a hire on this day, at this salary, would owe.
export query quote(staff: Staff, db: State, id: Text, day: Date, salary: Salary) -> Settlement {
  (_, person) = access.candidate(db, staff, id)
  Settlement(person, day, salary, person.fee_on(day, salary), badges.all(db, staff))
}

// The page passes back the quote that it showed, so nobody commits to a fee that they haven't seen.
// If it would overturn any introductions, an admin has to pass back the warning too.
export mutation add(
  staff: Staff,
  edit db: State,
  edit tx: Tx,
  id: Text,
  quoted: Seen<Settlement>,
  position: Position,
  accepted_warning: Text? = none,
) {
  access.check_staff(tx.role)
  var (current_id, person) = access.candidate(db, staff, id)
  Settlement { day, salary, .. } = quoted.value
  check_not_future(day, db.terms.day_at(tx.now))
  quoted.check_unchanged(
    quote(staff, db, id, day, salary),
    message: "Who would be owed a fee has just changed. Check it, and try again.",
  )

  losers = person.hire_would_overturn(day)
  person.hire(day, position.trim(), salary, access.stamp(edit tx))
  check_may_overturn(db, staff, tx, losers, :hire, accepted_warning)
  access.save(edit db, tx, current_id, person)
}
