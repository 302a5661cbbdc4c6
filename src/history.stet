// One candidate's whole history, as the employer sees it.
import time { Date }
import server/backend { Now, Staff }
import ../share/money { Rate }
import ../share/period { Period }
import ./access
import ./account
import ./badges { Badge, Badges }
import ./identity { Identity }
import ./register/candidate { Candidate, oldest_first }
import ./register/entry { Entry, Pitch, Stamp, Strike }
import ./settlement { Settlement }
import ./standing { Standing }
import ./state { State }

pub data Sender { agency: Badge, name: Text, position: Text }

pub type Happening =
  | introduction(sender: Sender, period: Period, rate: Rate)
  | overturned_introduction(sender: Sender, period: Period, by_merge: Bool)
  | refused_submission(sender: Sender)
  | application(period: Period, in_force: Period?)
  | interview
  | hire(position: Text, settlement: Settlement)
  | payment
  | renaming(old_name: Text, new_name: Text)
  | merge(kept: Identity, absorbed: Identity)

pub data Signature { name: Text, at: Moment }

pub data SignedStrike { reason: Text, signature: Signature }

pub data Line {
  link: Text,  // This and the number are the entry's `Place`.
  number: Int,
  day: Date,
  what: Happening,
  address: Text?,  // of a submission or an application, if the candidate has several
  note: Text,
  recorded: Signature,
  struck: SignedStrike?,
  may_strike: Bool,
}

// Another candidate with the same name, who may be the same person.
pub data Namesake { key id: Text, name: Text, email: Text }

pub data Namesakes { listed: List<Namesake> = [], unlisted: Int = 0 }

const most_namesakes_listed = 10

pub data History {
  id: Text,
  name: Text,
  email: Text,
  other_emails: List<Text>,
  standing: Standing,
  settlement: Settlement?,
  is_paid: Bool,
  lines: List<Line>,  // in the order that they happened
  namesakes: Namesakes,
}

export query get(staff: Staff, db: State, now: Now, id: Text) -> History {
  (current_id, person) = access.candidate(db, staff, id)
  agencies = badges.all(db, staff)
  History {
    id: current_id,
    name: person.name,
    email: person.email,
    other_emails: person.other_emails(),
    standing: Standing(person, db.terms.day_at(now), agencies),
    settlement: person.hired().map(it => Settlement(person, it.day, it.salary, it.fee, agencies)),
    is_paid: person.paid_on() is not none,
    lines: lines(db, staff, current_id, person, agencies),
    namesakes: namesakes(db, staff, current_id, person.name),
  }
}

fn lines(db: State, staff: Staff, id: Str, person: Candidate, agencies: Badges) -> List<Line> {
  (places, has_other_emails) = (person.places(id), not person.other_emails().is_empty())
  shown_indexes(person).map(index => {
    (entry, place) = (person.entries[index], places[index])
    Line {
      link: place.link,
      number: place.number,
      day: entry.day,
      what: happening(person, entry, agencies),
      address: if has_other_emails { typed_address(person, entry) } else { none },
      note: entry.note,
      recorded: Signature(db, entry.stamp),
      struck: entry.strike.map(it => SignedStrike(db, it)),
      may_strike: access.is_admin(staff.role) and person.strike_refusal(index) is none,
    }
  })
}

// The oldest is first. An undone merge is in both histories, so it's here twice if they've been
// merged again, and is only shown once.
fn shown_indexes(person: Candidate) -> List<Int> {
  var indexes = List<Int>(), merge_ids = Set<Text>()
  for index in oldest_first(person.entries) {
    if person.entries[index].event is :merge(merge) {
      if merge_ids.has(merge.id) { continue }
      merge_ids.add(merge.id)
    }

    indexes.push(index)
  }

  indexes
}

// Only a submission or an application has one.
fn typed_address(person: Candidate, entry: Entry) -> Text? {
  if entry.event is not :introduction(_) | :refused_submission(_) | :application(_) { return none }
  person.address_of(entry)
}

fn namesakes(db: State, staff: Staff, own_id: Str, name: Str) -> Namesakes {
  var found = Namesakes {}
  access.visit_named(db, staff, name, (id, other) => {
    if id == own_id { return }
    if found.listed.size < most_namesakes_listed {
      found.listed.push(Namesake { id, name: other.name, email: other.email })
    } else {
      found.unlisted += 1
    }
  })

  found
}

fn happening(person: Candidate, entry: Entry, agencies: Badges) -> Happening {
  match entry.event {
    :introduction(it) if person.standing(entry) is none =>
      :overturned_introduction(Sender(it.pitch, agencies), it.period, it.lost_in is not none)
    :introduction(it) => :introduction(Sender(it.pitch, agencies), it.period, it.rate)
    :refused_submission(pitch) => :refused_submission(Sender(pitch, agencies))
    :application(period) => :application(period, person.days_in_force(period))
    :interview => :interview
    :payment => :payment
    :renaming(it) => :renaming(it.old_name, it.new_name)
    :merge(it) => :merge(Identity(it.kept), Identity(it.absorbed))
    :hire(it) => :hire(it.position, Settlement(person, it.day, it.salary, it.fee, agencies))
  }
}

fn Sender.new(pitch: Pitch, agencies: Badges) -> Sender {
  Sender {
    agency: badges.of(agencies, pitch.agency_id),
    name: pitch.name,
    position: pitch.position,
  }
}

fn Signature.new(db: State, stamp: Stamp) -> Signature {
  Signature { name: account.name_of(db, stamp.user_id), at: stamp.at }
}

fn SignedStrike.new(db: State, strike: Strike) -> SignedStrike {
  SignedStrike { reason: strike.reason, signature: Signature(db, strike.stamp) }
}
