// What a fee is for, and how it came about.
import time { Date }
import /share/period { Period }
import ./agency_view { Earning }
import ./candidate { Candidate }
import ./entry { Entry, Fee, Hire }

// A sender is an agency's name.
pub type Occurrence =
  | introduction(sender: Text, period: Period, earned_fee: Bool)
  | overturned_introduction(sender: Text, period: Period)
  | refused_submission(sender: Text)
  | application
  | interview
  | hire

pub data Step { day: Date, what: Occurrence }

// `agency` is the name of the one that's owed.
pub data Statement { agency: Text, earning: Earning, steps: List<Step> }

// The hiring team's copy, which is none unless a hire owes a fee. An agency's is in agency_view.
pub fn whole_statement(person: Candidate, agency_name: fn(Str) -> Text) -> Statement? {
  claim if result is some(shown) {
    shown.steps == story(person, person.entries, shown.earning.day, agency_name)
  }

  Hire { day, position, salary, fee } = try person.hired()
  Fee { agency_id, rate, amount } = try fee
  Statement {
    agency: agency_name(agency_id),
    earning: Earning {
      name: person.name,
      email: person.email,
      position,
      day,
      salary,
      rate,
      amount,
      paid_on: person.paid_on(),
    },
    steps: story(person, person.entries, day, agency_name),
  }
}

// The steps that these entries of the candidate's make, oldest first.
pub fn story(
  person: Candidate,
  entries: [Entry],
  hire_day: Date,
  agency_name: fn(Str) -> Text,
) -> List<Step> {
  claim every shown in result {
    any entry in entries { tells(shown, person, entry, hire_day, agency_name) }
  }

  claim result.size == entries.count(entry => belongs(entry, hire_day))
  claim every entry in entries {
    if belongs(entry, hire_day) {
      any shown in result { tells(shown, person, entry, hire_day, agency_name) }
    }
  }

  claim every i in 1..result.size { result[i - 1].day <= result[i].day }

  told = entries.filter(entry => is_told(entry, hire_day)).sorted_by(entry => entry.turn())
  steps = told.map(it => Step { day: it.day, what: occurrence(person, it, hire_day, agency_name) })
  prove every entry in entries {
    if belongs(entry, hire_day) { told.has(entry) }
  }

  prove every i, entry in told { tells(steps[i], person, entry, hire_day, agency_name) }
  steps
}

fn is_told(entry: Entry, hire_day: Date) -> Bool {
  if entry.strike is not none or hire_day < entry.day { return false }
  entry.pitch() is not none or entry.event is :application(_) | :interview | :hire(_)
}

fn occurrence(
  person: Candidate,
  entry: Entry,
  hire_day: Date,
  agency_name: fn(Str) -> Text,
) -> Occurrence {
  proved require is_told(entry, hire_day)

  match entry.event {
    :introduction(it) if person.standing(entry) is none =>
      :overturned_introduction(agency_name(it.pitch.agency_id), it.period)
    :introduction(it) =>
      :introduction(agency_name(it.pitch.agency_id), it.period, it.period.covers(hire_day))
    :refused_submission(pitch) => :refused_submission(agency_name(pitch.agency_id))
    :application(_) => :application
    :interview => :interview
    :hire(_) => :hire
    :payment | :renaming(_) | :merge(_) => never
  }
}

// These two read the entries' own fields, like definitions.stet.
pub spec fn belongs(entry: Entry, hire_day: Date) -> Bool {
  entry.day <= hire_day
    and entry.strike is none
    and entry.event is not :payment | :renaming(_) | :merge(_)
}

pub spec fn tells(
  shown: Step,
  person: Candidate,
  entry: Entry,
  hire_day: Date,
  agency_name: fn(Str) -> Text,
) -> Bool {
  belongs(entry, hire_day) and shown.day == entry.day and match (entry.event, shown.what) {
    (:introduction(it), :introduction(sender, period, earned_fee)) => person.was_first(it)
      and sender == agency_name(it.pitch.agency_id)
      and period == it.period
      and earned_fee == person.is_in_force(it, hire_day)
    (:introduction(it), :overturned_introduction(sender, period)) =>
      not person.was_first(it) and sender == agency_name(it.pitch.agency_id) and period == it.period
    (:refused_submission(pitch), :refused_submission(sender)) =>
      sender == agency_name(pitch.agency_id)
    (:application(_), :application) | (:interview, :interview) | (:hire(_), :hire) => true
    else => false
  }
}
