// Reading and setting the employer's terms.
import calls { Edit }
import tzdata
import server/backend { Staff, Tx }
import ./access
import ./state { State }
import ./terms { Currency, Days, Terms }

pub data TermsForm {
  introduction_days: Days,
  application_days: Days,
  currency: Currency,
  zone: Text?,
}

fn TermsForm.new(saved: Terms) -> TermsForm {
  Terms { introduction_days, application_days, currency, zone } = saved
  TermsForm { introduction_days, application_days, currency, zone }
}

export query current_terms(_: Staff, db: State) -> TermsForm { TermsForm(db.terms) }

export query zones(_: Staff, _db: State) -> List<Text> { tzdata.names() }

export mutation set_terms(
  staff: Staff,
  edit db: State,
  edit tx: Tx,
  change: Edit<TermsForm>,
) -> TermsForm {
  access.check_admin(tx.role)
  typed = change.over(TermsForm(db.terms))
  TermsForm { introduction_days, application_days, currency, .. } = typed
  zone = typed.zone else ""
  if tzdata.load(zone) is none { fail calls.invalid("Choose a time zone from the list.") }
  if currency != db.terms.currency and has_hires(db, staff) {
    fail calls.invalid("Hires have been recorded in {db.terms.currency}, so that has to stay.")
  }

  db.terms = Terms { introduction_days, application_days, currency, zone }
  TermsForm(db.terms)
}

fn has_hires(db: State, staff: Staff) -> Bool {
  not access.find_candidates(db, staff, (_, person) => person.hired()).is_empty()
}
