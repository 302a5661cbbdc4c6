// The warning before an application or a hire overturns an introduction.
import calls
import server/backend { Staff, Tx }
import ./access
import ./register/entry { Introduction }
import ./state { State }

pub type Overturner = application | hire

// Passes if nobody would lose, or if an admin has sent back the warning that names just these. Call
// it last, so that nobody is warned of an entry that can't be recorded anyway.
pub fn check_may_overturn(
  db: State,
  staff: Staff,
  tx: Tx,
  losers: [Introduction],
  cause: Overturner,
  accepted_warning: Text?,
) {
  if losers.is_empty() { return }
  warning = overturn_warning(db, staff, losers, cause)
  if not access.is_admin(tx.role) { fail calls.forbidden("{warning} Ask an admin to record it.") }
  if accepted_warning != warning { fail calls.invalid(warning).with_code("would_overturn") }
}

fn overturn_warning(db: State, staff: Staff, losers: [Introduction], cause: Overturner) -> Text {
  promises = losers.map(it => {
    agency = access.agency(db, staff, it.pitch.agency_id)
    "On {it.period.first}, {agency.name} was told that its introduction stands."
  })

  pronoun = if losers.size == 1 { "it" } else { "them" }
  "{promises.join(" ")} This earlier {cause.name} would overturn {pronoun}."
}
