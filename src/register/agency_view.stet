// All that an agency is told about a candidate.
part secrecy

import fields
import time { Date }
import /share/money { Money, Rate, Salary }
import /share/period { Period }
import ./candidate { Candidate, is_from }
import ./entry { Entry, Fee, Hire, Introduction, Pitch }
import /share/matching { is_among, mailbox_key }
import ./rules { is_sound }
import ./statement { Statement, belongs, story, tells }

pub type Outcome = protected | hired | ended | overturned | refused

// Even the address is the one that the agency typed, since a +tag in another's might name them.
pub data Submission {
  name: Text,
  email: Text,
  position: Text,
  day: Date,
  sent_at: Moment,
  outcome: Outcome = :refused,
  period: Period? = none,
  rate: Rate? = none,
  last_interview: Date? = none,  // in its own period
  is_repeat: Bool = false,       // It answers a later submission, which wasn't recorded.
}

pub Submission is fields.Fields

pub fn submissions(person: Candidate, agency_id: Str, today: Date) -> List<Submission> {
  person.entries.filter_map(entry => submission(person, entry, agency_id, today))
}

// This is none unless the entry is that agency's own.
pub fn submission(person: Candidate, entry: Entry, agency_id: Str, today: Date) -> Submission? {
  claim (result is not none) == is_from(entry, agency_id)

  claim if result is some(shown) and entry.event is :refused_submission(it) {
    shown == echo(it, entry, :refused)
  }

  // An introduction's row is settled by that entry, and by the facts that its agency may learn.
  claim if result is some(shown) and entry.event is :introduction(own) and is_sound(person) {
    match outcome_by_facts(person, own, today) {
      :overturned => shown == echo(own.pitch, entry, :overturned)
      due => is_last_interview(person, own.period, shown.last_interview)
        and shown == Submission {
          ..echo(own.pitch, entry, due),
          period: own.period,
          rate: own.rate,
          last_interview: shown.last_interview,
        }
    }
  }

  pitch = try entry.pitch()
  if pitch.agency_id != agency_id { return none }

  Pitch { name, email, position, .. } = pitch
  sent = Submission { name, email, position, day: entry.day, sent_at: entry.stamp.at }
  if entry.event is :refused_submission(_) { return sent }
  introduction = person.standing(entry) else return Submission { ..sent, outcome: :overturned }
  Submission {
    ..sent,
    outcome: outcome(introduction.period, person.hired()?.day, today),
    period: introduction.period,
    rate: introduction.rate,
    last_interview: last_interview(person, introduction.period),
  }
}

// The row for the entry that answers an agency's submission.
pub fn answer(person: Candidate, index: Int, agency_id: Str, today: Date) -> Submission {
  proved require person.entries.get(index) is some(entry) and is_from(entry, agency_id)
  claim never panics

  submission(person, person.entries[index], agency_id, today) else never
}

// An agency isn't told of a hire after its period.
fn outcome(period: Period, hire_day: Date?, today: Date) -> Outcome {
  if hire_day is some(day) and period.covers(day) { return :hired }
  if today <= period.last { :protected } else { :ended }
}

fn last_interview(person: Candidate, period: Period) -> Date? {
  held = person.entries.filter(entry => entry.is_interview() and period.covers(entry.day))
  held.map(entry => entry.day).max()
}

// The position is the agency's own too, since the hire's may have been copied from a rival's pitch.
pub data Earning {
  name: Text,
  email: Text,
  position: Text,
  day: Date,
  salary: Money,
  rate: Rate,
  amount: Money,
  paid_on: Date?,
}

pub Earning is fields.Fields

// This is none unless the candidate's hire credits that agency.
pub fn earning(person: Candidate, agency_id: Str) -> Earning? {
  claim if is_sound(person) {
    (result is not none) == any entry in person.entries {
      entry.event is :hire(it) and entry.strike is none and it.fee?.agency_id == agency_id
    }
  }

  // Its words are all the agency's own, from the introduction that earned the fee.
  claim if result is some(shown) {
    any entry in person.entries {
      entry.event is :introduction(own)
        and person.is_in_force(own, shown.day)
        and own.pitch
          == Pitch { agency_id, email: shown.email, name: shown.name, position: shown.position }
    }
  }

  // Its figures are the hire's.
  claim if result is some(shown) {
    any entry in person.entries {
      entry.event is :hire(it)
        and entry.strike is none
        and it.fee is some(owed)
        and (it.day, it.salary, owed.rate, owed.amount)
          == (shown.day, shown.salary, shown.rate, shown.amount)
    }
  }

  claim if result is some(shown) {
    match shown.paid_on {
      some(paid) => any entry in person.entries {
        entry.event is :payment and entry.strike is none and entry.day == paid
      }
      none => not person.has_payment()
    }
  }

  Hire { day, salary, fee, .. } = try person.hired()
  Fee { rate, amount, .. } = try fee
  :agency(Introduction { pitch, .. }) = person.holder_on(day) else return none
  if pitch.agency_id != agency_id { return none }
  Earning {
    name: pitch.name,
    email: pitch.email,
    position: pitch.position,
    day,
    salary,
    rate,
    amount,
    paid_on: person.paid_on(),
  }
}

// This is none unless the hire credits that agency, for an introduction at that address. To answer
// for a candidate's other addresses would tell it of a merge.
pub fn own_statement(person: Candidate, agency_id: Str, agency: Str, address: Str) -> Statement? {
  // It has the very figures and words of the agency's row.
  spec row = earning(person, agency_id)
  claim (result is not none) == (row is some(it) and mailbox_key(it.email) == mailbox_key(address))
  claim if result is some(shown) { shown.earning == row and shown.agency == agency }

  // Each step tells of an entry that the agency may learn of, and none of those is left out.
  claim if result is some(shown) {
    every step in shown.steps {
      any entry in person.entries {
        may_learn_of(person, entry, agency_id, address)
          and tells(step, person, entry, shown.earning.day, _ => agency)
      }
    }
  }

  claim if result is some(shown) {
    every entry in person.entries {
      if may_learn_of(person, entry, agency_id, address) and belongs(entry, shown.earning.day) {
        any step in shown.steps { tells(step, person, entry, shown.earning.day, _ => agency) }
      }
    }
  }

  earned = try earning(person, agency_id)
  if not is_among(address, [earned.email]) { return none }
  entries = own_entries(person, agency_id, address)
  Statement { agency, earning: earned, steps: story(person, entries, earned.day, _ => agency) }
}

// The agency's submissions of that address, and the interviews and the hire in their periods.
fn own_entries(person: Candidate, agency_id: Str, address: Str) -> List<Entry> {
  claim every entry in result {
    person.entries.has(entry) and may_learn_of(person, entry, agency_id, address)
  }

  claim every entry in person.entries {
    if may_learn_of(person, entry, agency_id, address) { result.has(entry) }
  }

  periods = person.entries.filter_map(entry => {
    if is_own(entry, agency_id, address) { person.standing(entry)?.period } else { none }
  })

  prove every day: Date {
    periods.any(period => period.covers(day)) == holds(person, agency_id, address, day)
  }

  person.entries.filter(entry => match entry.event {
    :interview | :hire(_) => periods.any(period => period.covers(entry.day))
    else => is_own(entry, agency_id, address)
  })
}

fn is_own(entry: Entry, agency_id: Str, address: Str) -> Bool {
  claim result == (entry.pitch() is some(it) and was_sent(it, agency_id, address))

  entry.pitch() is some(pitch) and pitch.agency_id == agency_id and is_among(address, [pitch.email])
}
