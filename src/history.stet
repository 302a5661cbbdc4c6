// One candidate's whole history, as the employer sees it.
import time { Date }
import server/backend { Now, Staff }
import ../share/money { Money, Rate, Salary }
import ../share/period { Period }
import ./access
import ./account
import ./badges { Badge, Badges }
import ./register/candidate { Candidate, oldest_first }
import ./register/entry { Entry, Fee, Party, Pitch, Stamp }
import ./standing { Standing }
import ./state { State }

pub data Sender { agency: Badge, name: Text, position: Text }

pub data Credit { agency: Badge, rate: Rate, amount: Money }

// Who is owed what for a hire.
pub data Settlement { day: Date, salary: Salary, credit: Credit?, was_direct: Bool }

// A candidate's name and addresses. The main one is first.
pub data Identity { id: Text, name: Text, emails: List<Text> }

pub fn Identity.new(party: Party) -> Identity {
  Identity { id: party.id, name: party.name, emails: [party.email] + party.other_emails }
}

pub type Happening =
  | introduction(sender: Sender, period: Period, rate: Rate)
  | overturned_introduction(sender: Sender, period: Period, by_merge: Bool)
  | refused_submission(sender: Sender)
  | application(period: Period, in_force: Period?)
  | interview
  | hire(position: Text, settlement: Settlement)
  | payment
  | renaming(old_name: Text, new_name: Text)
  | merge(kept: Identity, absorbed: Identity)

pub data Signature { name: Text, at: Moment }

pub data SignedStrike { reason: Text, signature: Signature }

pub data Line {
  link: Text,  // This and the number are the entry's `Place`.
  number: Int,
  day: Date,
  what: Happening,
  address: Text?,  // of a submission or an application, if the candidate has several
  note: Text,
  recorded: Signature,
  struck: SignedStrike?,
  may_strike: Bool,
}

// Another candidate with the same name, who may be the same person.
pub data Namesake { key id: Text, name: Text, email: Text }

pub data Namesakes { listed: List<Namesake> = [], unlisted: Int = 0 }

const most_namesakes_listed = 10

pub data History {
  id: Text,
  name: Text,
  email: Text,
  other_emails: List<Text>,
  standing: Standing,
  settlement: Settlement?,
  is_paid: Bool,
  lines: List<Line>,  // in the order that they happened
  namesakes: Namesakes,
}

export query get(staff: Staff, db: State, now: Now, id: Text) -> History {
  (current_id, person) = access.candidate(db, staff, id)
  agencies = badges.all(db, staff)
  (places, other_emails) = (person.places(current_id), person.other_emails())
  var lines = List<Line>(), merge_ids = Set<Text>()
  for index in oldest_first(person.entries) {
    (entry, place) = (person.entries[index], places[index])

    // An undone merge is in both histories, so it's here twice if they've been merged again.
    if entry.event is :merge(merge) {
      if merge_ids.has(merge.id) { continue }
      merge_ids.add(merge.id)
    }

    was_addressed = entry.event is :introduction(_) | :refused_submission(_) | :application(_)
    lines.push(Line {
      link: place.link,
      number: place.number,
      day: entry.day,
      what: happening(person, entry, agencies),
      address: if was_addressed and not other_emails.is_empty() {
        person.address_of(entry)
      } else {
        none
      },
      note: entry.note,
      recorded: Signature(db, entry.stamp),
      struck: entry.strike.map(it => SignedStrike {
        reason: it.reason,
        signature: Signature(db, it.stamp),
      }),
      may_strike: access.is_admin(staff.role) and person.strike_refusal(index) is none,
    })
  }

  History {
    id: current_id,
    name: person.name,
    email: person.email,
    other_emails,
    standing: Standing(person, db.terms.day_at(now), agencies),
    settlement: person.hired().map(it => Settlement(person, it.day, it.salary, it.fee, agencies)),
    is_paid: person.paid_on() is not none,
    lines,
    namesakes: namesakes(db, staff, current_id, person.name),
  }
}

fn namesakes(db: State, staff: Staff, own_id: Str, name: Str) -> Namesakes {
  var found = Namesakes {}
  access.visit_named(db, staff, name, (id, other) => {
    if id == own_id { return }
    if found.listed.size < most_namesakes_listed {
      found.listed.push(Namesake { id, name: other.name, email: other.email })
    } else {
      found.unlisted += 1
    }
  })

  found
}

fn happening(person: Candidate, entry: Entry, agencies: Badges) -> Happening {
  match entry.event {
    :introduction(it) if person.standing(entry) is none =>
      :overturned_introduction(Sender(it.pitch, agencies), it.period, it.lost_in is not none)
    :introduction(it) => :introduction(Sender(it.pitch, agencies), it.period, it.rate)
    :refused_submission(pitch) => :refused_submission(Sender(pitch, agencies))
    :application(period) => :application(period, person.days_in_force(period))
    :interview => :interview
    :payment => :payment
    :renaming(it) => :renaming(it.old_name, it.new_name)
    :merge(it) => :merge(Identity(it.kept), Identity(it.absorbed))
    :hire(it) => :hire(it.position, Settlement(person, it.day, it.salary, it.fee, agencies))
  }
}

fn Sender.new(pitch: Pitch, agencies: Badges) -> Sender {
  Sender {
    agency: badges.of(agencies, pitch.agency_id),
    name: pitch.name,
    position: pitch.position,
  }
}

pub fn Settlement.new(
  person: Candidate,
  day: Date,
  salary: Salary,
  fee: Fee?,
  agencies: Badges,
) -> Settlement {
  credit = fee.map(it => Credit(it, agencies))
  Settlement { day, salary, credit, was_direct: person.holder_on(day) is :direct(_) }
}

pub fn Credit.new(fee: Fee, agencies: Badges) -> Credit {
  Credit { agency: badges.of(agencies, fee.agency_id), rate: fee.rate, amount: fee.amount }
}

fn Signature.new(db: State, stamp: Stamp) -> Signature {
  Signature { name: account.name_of(db, stamp.user_id), at: stamp.at }
}
