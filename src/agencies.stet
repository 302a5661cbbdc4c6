// The agencies that the employer works with.
import calls { Edit }
import fields
import unicode
import server/backend { Staff, Tx }
import ../share/daily_limit { DailyLimit, first_daily_limit }
import ../share/money { Rate }
import ./access
import ./scores { Score }
import ./state { Agency, Name, State }

// What the page reads and edits. It's apart from the saved `Agency`, so that a field that's added
// there isn't sent to the page, or set by a caller, unless it's added here too.
pub data Details {
  name: Name,
  rate: Rate,
  is_paused: Bool = false,
  daily_limit: DailyLimit = first_daily_limit,
}

fn Details.new(agency: Agency) -> Details {
  Agency { name, rate, is_paused, daily_limit } = agency
  Details { name, rate, is_paused, daily_limit }
}

pub data ListedAgency { key id: Text, details: Details, score: Score }
pub ListedAgency is fields.Fields

export query list(staff: Staff, db: State) -> List<ListedAgency> {
  access.agencies(db, staff).map((id, agency) => ListedAgency {
    id,
    details: Details(agency),
    score: scores.of(db, staff, id),
  })
}

export mutation add(staff: Staff, edit db: State, edit tx: Tx, details: Details) -> Text {
  access.check_admin(tx.role)
  id = tx.new_id()
  save(edit db, staff, id, details)
  id
}

export mutation update(
  staff: Staff,
  edit db: State,
  edit tx: Tx,
  id: Text,
  change: Edit<Details>,
) -> Details {
  access.check_admin(tx.role)
  details = change.over(Details(access.agency(db, staff, id)))
  save(edit db, staff, id, details)
  details
}

// People tell agencies apart by name, so no two may share one.
fn save(edit db: State, staff: Staff, id: Str, details: Details) {
  Details { name, rate, is_paused, daily_limit } = details
  for other_id, other in access.agencies(db, staff) {
    if other_id != id and unicode.name_key(other.name) == unicode.name_key(name) {
      fail calls.invalid("There's already an agency with that name.")
    }
  }

  db.agencies.put(id, Agency { name, rate, is_paused, daily_limit })
}
