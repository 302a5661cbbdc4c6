// Reading and setting the employer's terms.
import calls { Edit }
import time { Date }
import tzdata
import server/backend { Staff, Tx }
import ./access
import ./state { State }
import ./terms { Currency, Days, Terms }

pub data TermsForm {
  introduction_days: Days,
  application_days: Days,
  currency: Currency,
  zone: Text?,
}

fn TermsForm.new(saved: Terms) -> TermsForm {
  Terms { introduction_days, application_days, currency, zone } = saved
  TermsForm { introduction_days, application_days, currency, zone }
}

export query current_terms(_: Staff, db: State) -> TermsForm { TermsForm(db.terms) }

export query zones(_: Staff, _db: State) -> List<Text> { tzdata.names() }

export mutation set_terms(
  staff: Staff,
  edit db: State,
  edit tx: Tx,
  change: Edit<TermsForm>,
) -> TermsForm {
  access.check_admin(tx.role)
  typed = change.over(TermsForm(db.terms))
  TermsForm { introduction_days, application_days, currency, .. } = typed
  zone = typed.zone else ""
  if tzdata.load(zone) is none { fail calls.invalid("Choose a time zone from the list.") }
  if currency != db.terms.currency and has_hires(db, staff) {
    fail calls.invalid("Hires have been recorded in {db.terms.currency}, so that has to stay.")
  }

  wanted = Terms { introduction_days, application_days, currency, zone }
  today = wanted.day_at(tx.now)
  if zone != db.terms.zone and has_entries_after(db, staff, today) {
    fail calls.invalid(
      "It's still {today} in that zone, and the register has later entries. Try again after midnight there."
    )
  }

  db.terms = wanted
  TermsForm(db.terms)
}

fn has_hires(db: State, staff: Staff) -> Bool {
  not access.find_candidates(db, staff, (_, person) => person.hired()).is_empty()
}

fn has_entries_after(db: State, staff: Staff, day: Date) -> Bool {
  var is_found = false
  access.visit_all(db, staff, (_, person) => {
    if person.entries.any(entry => entry.day > day) { is_found = true }
  })

  is_found
}
