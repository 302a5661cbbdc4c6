// What a fee is for, and how it came about.
import time { Date }
import /share/period { Period }
import ./agency_view { Earning }
import ./candidate { Candidate }
import ./entry { Entry, Fee, Hire }

// A sender is an agency's name.
pub type Occurrence =
  | introduction(sender: Text, period: Period, earned_fee: Bool)
  | overturned_introduction(sender: Text, period: Period)
  | refused_submission(sender: Text)
  | application
  | interview
  | hire

pub data Step { day: Date, what: Occurrence }

// `agency` is the name of the one that's owed.
pub data Statement { agency: Text, earning: Earning, steps: List<Step> }

// The hiring team's copy, which is none unless a hire owes a fee. An agency's is in agency_view.
pub fn whole_statement(person: Candidate, agency_name: fn(Str) -> Text) -> Statement? {
  Hire { day, position, salary, fee } = try person.hired()
  Fee { agency_id, rate, amount } = try fee
  Statement {
    agency: agency_name(agency_id),
    earning: Earning {
      name: person.name,
      email: person.email,
      position,
      day,
      salary,
      rate,
      amount,
      paid_on: person.paid_on(),
    },
    steps: story(person, person.entries, day, agency_name),
  }
}

// The steps that these entries of the candidate's make, oldest first.
pub fn story(
  person: Candidate,
  entries: [Entry],
  hire_day: Date,
  agency_name: fn(Str) -> Text,
) -> List<Step> {
  entries.sorted_by(entry => entry.turn()).filter_map(entry => step(person, entry, hire_day, agency_name))
}

fn step(person: Candidate, entry: Entry, hire_day: Date, agency_name: fn(Str) -> Text) -> Step? {
  if entry.strike is not none or hire_day < entry.day { return none }
  what: Occurrence = match entry.event {
    :introduction(it) if person.standing(entry) is none =>
      :overturned_introduction(agency_name(it.pitch.agency_id), it.period)
    :introduction(it) =>
      :introduction(agency_name(it.pitch.agency_id), it.period, it.period.covers(hire_day))
    :refused_submission(pitch) => :refused_submission(agency_name(pitch.agency_id))
    :application(_) => :application
    :interview => :interview
    :hire(_) => :hire
    :payment | :renaming(_) | :merge(_) => return none
  }

  Step { day: entry.day, what }
}
