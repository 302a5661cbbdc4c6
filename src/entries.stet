// What the employer records about a candidate.
import calls { Edit }
import email { Email }
import time { Date }
import server/backend { Staff, Tx }
import ../share/period { Period }
import ./access
import ./merges
import ./overturning { check_may_overturn }
import ./register/candidate { Place }
import ./register/entry { Strike }
import ./state { Name, Note, Reason, State }
import ./terms { check_not_future }

// No period is longer than this, so an older date is a slip of the finger.
const oldest_application_days = 730

// Adds the candidate if they're new, and returns their id. If it would overturn any introductions,
// an admin has to pass back the warning that names just those.
export mutation add_application(
  staff: Staff,
  edit db: State,
  edit tx: Tx,
  address: Email,
  name: Name,
  day: Date,
  note: Note,
  accepted_warning: Text? = none,
) -> Text {
  access.check_staff(tx.role)
  today = db.terms.day_at(tx.now)
  check_not_future(day, today)
  if time.days_between(day, today) > oldest_application_days {
    fail calls.invalid("Enter a day in the last two years.", field: "day")
  }

  var (id, person) = access.candidate_at(db, staff, edit tx, "{address}", name.trim())
  period = Period.lasting(day, db.terms.application_days)
  losers = person.application_would_overturn(period)
  person.apply(period, "{address}", note, access.stamp(edit tx))
  check_may_overturn(db, staff, tx, losers, :application, accepted_warning)
  access.save(edit db, tx, id, person)
  id
}

export mutation add_interview(
  staff: Staff,
  edit db: State,
  edit tx: Tx,
  id: Text,
  day: Date,
  note: Note,
) {
  access.check_staff(tx.role)
  var (current_id, person) = access.candidate(db, staff, id)
  check_not_future(day, db.terms.day_at(tx.now))
  person.interview(day, note, access.stamp(edit tx))
  access.save(edit db, tx, current_id, person)
}

export mutation correct_name(
  staff: Staff,
  edit db: State,
  edit tx: Tx,
  id: Text,
  change: Edit<Name>,
) -> Name {
  access.check_staff(tx.role)
  var (current_id, person) = access.candidate(db, staff, id)

  // allow(slow-guard): a name has at most 100 characters.
  name = Name(change.over(person.name).trim())
  person.rename(name, db.terms.day_at(tx.now), access.stamp(edit tx))
  access.save(edit db, tx, current_id, person)
  name
}

// The id and the number are a `Place`, which always means the same entry. So this is safe from a
// screen that's out of date. Striking out a merge undoes it.
export mutation strike_out(
  staff: Staff,
  edit db: State,
  edit tx: Tx,
  id: Text,
  number: Int,
  reason: Reason,
) {
  access.check_admin(tx.role)
  var (current_id, person) = access.candidate(db, staff, id)
  index = person.places(current_id).find(Place { link: id, number })
    else fail calls.not_found("There's no such entry.")
  strike = Strike { reason, stamp: access.stamp(edit tx) }
  if person.entries[index].event is :merge(_) {
    merges.undo(edit db, tx, current_id, person, index, strike)
  } else {
    person.strike_out(index, strike)
    access.save(edit db, tx, current_id, person)
  }
}
