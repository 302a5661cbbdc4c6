// The entries that make up a candidate's history.
import time { Date }
import /share/money { Money, Rate, Salary }
import /share/period { Period }

// What an agency said when it submitted someone. Each agency is shown only its own.
pub data Pitch { agency_id: Text, email: Text, name: Text, position: Text }

// A submission that came first. It keeps the period and the rate that it was given.
pub data Introduction {
  pitch: Pitch,
  period: Period,
  rate: Rate,
  lost_in: Text? = none,  // the id of the merge that overturned it
}

pub data Fee { agency_id: Text, rate: Rate, amount: Money }

// A hire has room for only one fee, so it can't credit two agencies.
pub data Hire { day: Date, position: Text, salary: Salary, fee: Fee? }

// The employer's correction of a candidate's name.
pub data Renaming { old_name: Text, new_name: Text }

// One of the two candidates in a merge, as they were just before it.
pub data Party { id: Text, name: Text, email: Text, other_emails: List<Text> }

pub data Merge { id: Text, kept: Party, absorbed: Party }

pub type Event =
  | introduction(Introduction)
  | refused_submission(Pitch)
  | application(Period)
  | interview
  | hire(Hire)
  | payment
  | renaming(Renaming)
  | merge(Merge)

fn Event.can_be_dated(self, day: Date) -> Bool {
  match self {
    :introduction(introduction) => introduction.period.first == day
    :application(period) => period.first == day
    :hire(hire) => hire.day == day
    else => true
  }
}

// Who recorded something, and when.
pub data Stamp {
  user_id: Text,
  at: Moment,
  serial: Text = "",  // A later one sorts later, whatever the clock does. Old entries have none.
}

// An entry that's struck out stays in the history, and counts for nothing.
pub data Strike { reason: Text, stamp: Stamp }

// `day` is when it happened, which may be before it was recorded.
pub data Entry {
  day: Date,
  event: Event,
  note: Text,
  stamp: Stamp,
  strike: Strike? = none,
  address: Text? = none,  // An application's, or whose it was in a merge. See `address_of`.
} where event.can_be_dated(day)

// Entries come in this order. On the same date, whichever was recorded first came first.
pub fn Entry.turn(self) -> (Date, Text, Moment) { (@day, @stamp.serial, @stamp.at) }

// The same entry, but if it's an introduction, with this as the merge that it lost in.
pub fn Entry.marked(self, lost_in: Text?) -> Entry {
  :introduction(it) = @event else return self
  Entry { ..self, event: :introduction(Introduction { ..it, lost_in }) }
}

// This is none for the employer's own entries.
pub fn Entry.pitch(self) -> Pitch? {
  match @event {
    :introduction(introduction) => introduction.pitch
    :refused_submission(pitch) => pitch
    else => none
  }
}

pub fn Entry.application(self) -> Period? {
  if @event is :application(period) and @strike is none { period } else { none }
}

pub fn Entry.hire(self) -> Hire? {
  if @event is :hire(hire) and @strike is none { hire } else { none }
}

pub fn Entry.merge(self) -> Merge? {
  if @event is :merge(merge) and @strike is none { merge } else { none }
}

pub fn Entry.is_payment(self) -> Bool { @event is :payment and @strike is none }
pub fn Entry.is_interview(self) -> Bool { @event is :interview and @strike is none }
