// All that an agency is told about a candidate.
import fields
import time { Date }
import /share/money { Money, Rate }
import /share/period { Period }
import ./candidate { Candidate }
import ./entry { Entry, Fee, Hire, Introduction, Pitch }

pub type Outcome = protected | hired | ended | overturned | refused

// Even the address is the one that the agency typed, since a +tag in another's might name them.
pub data Submission {
  name: Text,
  email: Text,
  position: Text,
  day: Date,
  sent_at: Moment,
  outcome: Outcome = :refused,
  period: Period? = none,
  rate: Rate? = none,
  last_interview: Date? = none,  // in its own period
}

pub Submission is fields.Fields

pub fn submissions(person: Candidate, agency_id: Str, today: Date) -> List<Submission> {
  person.entries.filter_map(entry => submission(person, entry, agency_id, today))
}

// This is none unless the entry is that agency's own.
pub fn submission(person: Candidate, entry: Entry, agency_id: Str, today: Date) -> Submission? {
  pitch = try entry.pitch()
  if pitch.agency_id != agency_id { return none }

  Pitch { name, email, position, .. } = pitch
  sent = Submission { name, email, position, day: entry.day, sent_at: entry.stamp.at }
  if entry.event is :refused_submission(_) { return sent }
  overturned = Submission { ..sent, outcome: :overturned }
  introduction = person.standing(entry) else return overturned

  // A hire that's recorded late may turn out to have come before the introduction.
  hire_day = person.hired()?.day
  if hire_day is some(day) and day < introduction.period.first { return overturned }
  Submission {
    ..sent,
    outcome: outcome(introduction.period, hire_day, today),
    period: introduction.period,
    rate: introduction.rate,
    last_interview: last_interview(person, introduction.period),
  }
}

// An agency isn't told of a hire after its period.
fn outcome(period: Period, hire_day: Date?, today: Date) -> Outcome {
  if hire_day is some(day) and period.covers(day) { return :hired }
  if today <= period.last { :protected } else { :ended }
}

fn last_interview(person: Candidate, period: Period) -> Date? {
  held = person.entries.filter(entry => entry.is_interview() and period.covers(entry.day))
  held.map(entry => entry.day).max()
}

// The position is the agency's own too, since the hire's may have been copied from a rival's pitch.
pub data Earning {
  name: Text,
  email: Text,
  position: Text,
  day: Date,
  salary: Money,
  rate: Rate,
  amount: Money,
  paid_on: Date?,
}

pub Earning is fields.Fields

// This is none unless the candidate's hire credits that agency.
pub fn earning(person: Candidate, agency_id: Str) -> Earning? {
  Hire { day, salary, fee, .. } = try person.hired()
  Fee { rate, amount, .. } = try fee
  :agency(Introduction { pitch, .. }) = person.holder_on(day) else return none
  if pitch.agency_id != agency_id { return none }
  Earning {
    name: pitch.name,
    email: pitch.email,
    position: pitch.position,
    day,
    salary,
    rate,
    amount,
    paid_on: person.paid_on(),
  }
}

// An agency is shown nothing of an entry that isn't its own, and a refusal is the same whatever
// else is in the candidate's history.
pub proof fn gives_nothing_away(
  person: Candidate,
  other: Candidate,
  entry: Entry,
  agency_id: Str,
  today: Date,
) {
  claim if submission(person, entry, agency_id, today) is some(shown) {
    match entry.event {
      :introduction(Introduction { pitch, .. }) | :refused_submission(pitch) => pitch
        == Pitch { agency_id, email: shown.email, name: shown.name, position: shown.position }
      else => false
    }
  }

  claim if entry.event is :refused_submission(_) {
    submission(person, entry, agency_id, today) == submission(other, entry, agency_id, today)
  }
}
