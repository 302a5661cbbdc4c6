// One candidate's whole history, as the employer sees it.
import time { Date }
import server/backend { Now, Staff }
import ../share/money { Rate }
import ../share/period { Period }
import ./access
import ./account
import ./badges { Badge, Badges }
import ./register/candidate { Candidate }
import ./register/entry { Entry, Pitch, Stamp }
import ./standing { Standing }
import ./state { State }

pub data Sender { agency: Badge, name: Text, position: Text }

pub type Happening =
  | introduction(sender: Sender, period: Period, rate: Rate)
  | overturned_introduction(sender: Sender, period: Period)
  | refused_submission(sender: Sender)
  | application(period: Period, in_force: Period?)
  | interview

pub data Signature { name: Text, at: Moment }

pub data Line { key number: Int, day: Date, what: Happening, note: Text, recorded: Signature }

// Another candidate with the same name, who may be the same person.
pub data Namesake { key id: Text, email: Text }

pub data History {
  id: Text,
  name: Text,
  email: Text,
  standing: Standing,
  lines: List<Line>,  // in the order that they happened
  namesakes: List<Namesake>,
}

export query get(staff: Staff, db: State, now: Now, id: Text) -> History {
  (person, agencies) = (access.candidate(db, staff, id), badges.all(db, staff))
  var lines = List<Line>()
  for number, entry in person.entries {
    what = happening(person, entry, agencies)
    lines.push(Line {
      number,
      day: entry.day,
      what,
      note: entry.note,
      recorded: Signature(db, entry.stamp),
    })
  }

  History {
    id,
    name: person.name,
    email: person.email,
    standing: Standing(person, db.terms.day_at(now), agencies),
    lines: lines.sorted_by(line => line.day),
    namesakes: access.candidates_named(db, staff, person.name)
      .map((other_id, other) => Namesake { id: other_id, email: other.email })
      .filter(other => other.id != id),
  }
}

fn happening(person: Candidate, entry: Entry, agencies: Badges) -> Happening {
  match entry.event {
    :introduction(it) if person.standing(entry) is none =>
      :overturned_introduction(Sender(it.pitch, agencies), it.period)
    :introduction(it) => :introduction(Sender(it.pitch, agencies), it.period, it.rate)
    :refused_submission(pitch) => :refused_submission(Sender(pitch, agencies))
    :application(period) => :application(period, person.days_in_force(period))
    :interview => :interview
  }
}

fn Sender.new(pitch: Pitch, agencies: Badges) -> Sender {
  Sender {
    agency: badges.of(agencies, pitch.agency_id),
    name: pitch.name,
    position: pitch.position,
  }
}

fn Signature.new(db: State, stamp: Stamp) -> Signature {
  Signature { name: account.name_of(db, stamp.user_id), at: stamp.at }
}
