// Reads back all that the agencies and the employer are shown, and compares it with the model.
import extra/data_table { Query }
import server/scenarios { TestClient }
import ../share/money { Money, Percent }
import ../share/period { Period }
import ./agencies
import ./badges { Badge }
import ./candidates
import ./fees
import ./history { Happening, Sender }
import ./identity { Identity }
import ./model { Agency, File, Model, Person, Record }
import ./register/agency_view { Earning, Outcome, Submission }
import ./register/dates { march }
import ./register/statement { Occurrence, Statement, Step }
import ./scores { Score }
import ./settlement { Credit, Settlement }
import ./stage { Stage, unknown_id }
import ./standing { Standing }
import ./statements
import ./submissions

pub fn expect_agreement(stage: Stage) {
  for agency in Agency.all { expect_agency_rows(stage, agency) }
  for person in Person.all { expect_history(stage, person) }
  for person in Person.all { expect_statements(stage, person) }
  total = stage.hal.send(Server.candidates.list(Query {})).page.total
  expect total == stage.model.files.count(it => not it.records.is_empty())
  scores = stage.hal.send(Server.agencies.list()).map(it => it.score)
  expect scores == Agency.all.map(agency => score(stage.model.files, agency))
}

// ## What an agency is shown

fn expect_agency_rows(stage: Stage, agency: Agency) {
  var sent = List<Submission>(), earned = List<Earning>()
  for person in Person.all {
    file = stage.model.files[Int(person)]
    (name, position) = ("{agency.name}'s name", "{agency.name}'s job")
    for own in file.records.filter(it => it.author == agency.name) {
      outcome = Outcome.from_name(file.outcome(own, stage.model.today()).name) else never
      var row = Submission {
        name,
        email: typed_address(own),
        position,
        day: march(own.day),
        sent_at: Moment.epoch(),
        outcome,
      }

      if outcome is :protected | :hired | :ended {
        held = file.all(:interview).filter(it => own.day <= it.day <= own.last)
        row.last_interview = held.map(it => march(it.day)).max()
        row.period = period_of(own)
        row.rate = rate_of(own)
      }

      sent.push(row)
    }

    for hire in file.all(:hire).filter(it => it.agency == agency) {
      earned.push(earning_for(file, hire))
    }
  }

  // The model has no times of day, so it doesn't know those, or the rows' order.
  recruiter = stage.recruiters[Int(agency)]
  listed = recruiter.send(Server.submissions.list())
    .map(it => Submission { ..it, sent_at: Moment.epoch() })
  expect in_fixed_order(listed) == in_fixed_order(sent)
  expect recruiter.send(Server.submissions.earnings()).sorted_by(it => it.email[..])
    == earned.sorted_by(it => it.email[..])
  expect recruiter.send(Server.submissions.offer()).submissions_left == stage.model.left(agency)
}

fn earning_for(file: File, hire: Record) -> Earning {
  earner = file.holders(hire.day)[0]
  Earning {
    name: "{earner.author}'s name",
    email: typed_address(earner),
    position: "{earner.author}'s job",
    day: march(hire.day),
    salary: Money.units(hire.salary),
    rate: rate_of(hire),
    amount: Money.units(hire.fee()),
    paid_on: file.only(:payment).map(it => march(it.day)),
  }
}

fn typed_address(record: Record) -> Text { "{record.under.name}+{record.author}@example.org" }

fn in_fixed_order(rows: [Submission]) -> List<Submission> {
  rows.sorted_by(it => (it.email[..], it.day, Int(it.outcome)))
}

// ## What each side is shown at a statement's address

fn expect_statements(stage: Stage, person: Person) {
  file = stage.model.file(person)
  if file.records.is_empty() { return }

  whole = statement_at(stage.hal, person)
  copies = stage.recruiters.map(it => statement_at(it, person))
  hire = file.all(:hire).first_where(it => it.agency is not none) else {
    expect whole is none and copies.all(it => it is none)
    return
  }

  (earner, earning) = (copy file.holders(hire.day)[0], earning_for(file, hire))
  expect whole == Statement {
    agency: earner.author,
    earning: Earning {
      ..earning,
      name: file.name(),
      email: typed_address(file.under(file.person)[0]),
      position: "{hire.author}'s job",
    },
    steps: file.story(hire.day).map(it => step_for(file, it, earner)),
  }

  steps = file.own_story(hire.day).map(it => step_for(file, it, earner))
  own = Statement { agency: earner.author, earning, steps }
  expect copies == Agency.all.map(it => if it == hire.agency and person == earner.under {
    some(own)
  } else {
    none
  })
}

fn statement_at(reader: TestClient, person: Person) -> Statement? {
  reader.send(Server.statements.get("{person.name}@example.org")) catch e {
    expect e.kind is :not_found
    return none
  }
}

fn step_for(file: File, record: Record, earner: Record) -> Step {
  what: Occurrence = match record.kind {
    :introduction if file.is_overturned(record) =>
      :overturned_introduction(record.author, period_of(record))
    :introduction => :introduction(record.author, period_of(record), record == earner)
    :refusal => :refused_submission(record.author)
    :application => :application
    :interview => :interview
    :hire => :hire
    else => panic("a story has no other kind")
  }

  Step { day: march(record.day), what }
}

// ## What the employer is shown

fn expect_history(stage: Stage, person: Person) {
  (file, id) = (stage.model.file(person), stage.id_of(person))
  expect (id == unknown_id) == file.records.is_empty()
  if file.records.is_empty() { return }

  shown = stage.hal.send(Server.history.get(stage.link_of(person)))
  expect shown.id == id and shown.email == typed_address(file.under(file.person)[0])
  if person != file.person { return }

  others = file.people().filter(it => it != person)
  expect shown.other_emails.sorted() == others.map(it => typed_address(file.under(it)[0]))
  expect shown.name == file.name()
  expect shown.standing == standing_on(file, stage.model.today())

  // Each record is shown once, in the order that they happened. An undone merge may have a copy.
  owners = Map.of(others, it => (stage.link_of(it), it))
  records = shown.lines.map(line => file.under(owners.get(line.link) else person)[line.number])
  expect records.map(it => it.turn)
    == Set.of(file.records.sorted_by(it => (it.day, it.turn)).map(it => it.turn)).keys()
  for i, line in shown.lines {
    record = records[i]
    expect (line.day, in_brief(line.what)) == (march(record.day), happening(file, record))
    has_address = record.kind is :introduction | :refusal | :application and not others.is_empty()
    expect line.address == if has_address { some(typed_address(record)) } else { none }
    expect line.day <= march(stage.model.today())
    expect line.recorded.name == if record.author == "admin" { "Admin" } else { record.author }
    expect (line.struck is not none) == record.is_struck
    if record.kind is not :hire | :renaming { expect line.note == "{record.author}'s note" }
  }

  listed = stage.hal.send(Server.fees.list()).filter(it => it.id == id)
  expect listed.all(it => it.name == file.name())
  expect listed.all(it => it.address == earning_for(file, file.all(:hire)[0]).email)
  expect listed.map(it => it.credit) == file.all(:hire).filter_map(credit_for)
  expect listed.filter_map(it => it.paid_on) == file.all(:payment).map(it => march(it.day))
}

pub fn has_same_history(stage: Stage, guess: Model, person: Person) -> Bool {
  (file, id) = (guess.file(person), stage.id_of(person))
  if id == unknown_id { return file.records.is_empty() }
  lines = stage.hal.send(Server.history.get(id)).lines
  lines.map(it => in_brief(it.what))
    == file.records.sorted_by(it => (it.day, it.turn)).map(it => happening(file, it))
}

// The model knows the two in a merge only by their names and their Persons.
fn in_brief(what: Happening) -> Happening {
  :merge(kept, absorbed) = what else return what
  :merge(
    party(kept.name, kept.emails[0].cut('+').0),
    party(absorbed.name, absorbed.emails[0].cut('+').0),
  )
}

fn party(name: Str, person: Str) -> Identity { Identity { id: person, name, emails: [] } }

fn happening(file: File, record: Record) -> Happening {
  match record.kind {
    :introduction if file.is_overturned(record) =>
      :overturned_introduction(sender_of(record), period_of(record), record.lost_in is not none)
    :introduction => :introduction(sender_of(record), period_of(record), rate_of(record))
    :refusal => :refused_submission(sender_of(record))
    :application => {
      day = file.holders(record.day).first().map(it => it.last + 1) else record.day
      in_force = if day <= record.last { some(period_of(Record { ..record, day })) } else { none }
      :application(period_of(record), in_force)
    }
    :interview => :interview
    :hire => :hire("{record.author}'s job", Settlement {
      day: march(record.day),
      salary: Money.units(record.salary),
      credit: credit_for(record),
      was_direct: file.is_direct(record.day),
    })
    :payment => :payment
    :renaming => :renaming(record.names.0, record.names.1)
    :merge => :merge(
      party(record.names.1, record.parties.1.name),
      party(record.names.0, record.parties.0.name),
    )
  }
}

pub fn standing_on(file: File, today: Int) -> Standing {
  if file.only(:hire) is some(hire) {
    return Standing { status: :hired, agency: hire.agency.map(badge_of) }
  }

  if file.holders(today) is [held] {
    return Standing {
      status: :introduced,
      agency: held.agency.map(badge_of),
      period: period_of(held),
    }
  }

  running = file.all(:application).filter(it => it.day <= today <= it.last)
  longest = running.max_by(it => it.last) else return Standing { status: :open }
  Standing { status: :direct, period: period_of(longest) }
}

fn score(files: [File], agency: Agency) -> Score {
  placed = files.filter(file => file.only(:hire)?.agency == agency)
  unpaid = placed.filter(file => file.only(:payment) is none)
  Score {
    sent: files.count(file => file.records.any(it => it.author == agency.name)),
    introduced: files.count(file => file.standing().any(it => it.agency == agency)),
    hired: placed.size,
    owed: Money.units(unpaid.flat_map(file => file.all(:hire)).sum(it => it.fee())),
  }
}

fn period_of(record: Record) -> Period {
  Period { first: march(record.day), last: march(record.last) }
}

fn rate_of(record: Record) -> Percent { Percent.units(record.percent * 100) }

fn badge_of(agency: Agency) -> Badge { Badge { name: agency.name, tint: Int(agency) + 1 } }

fn sender_of(record: Record) -> Sender {
  agency = badge_of(record.agency else panic("a submission has an agency"))
  Sender { agency, name: "{record.author}'s name", position: "{record.author}'s job" }
}

fn credit_for(hire: Record) -> Credit? {
  Credit { agency: badge_of(try hire.agency), rate: rate_of(hire), amount: Money.units(hire.fee()) }
}
