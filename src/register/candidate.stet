// A candidate's history, and whose claim it puts in force on each day.
part definitions
part merging
part pooling
part recording
part undoing

import calls
import time { Date }
import /share/money { Salary }
import /share/period { Period }
import ./entry { Entry, Event, Fee, Hire, Introduction, Merge, Party, Renaming, Stamp, Strike }
import /share/matching { is_among, mailbox_key }
import ./rules {
  but_for, came_under, describes, has_at, has_both, hires_credit_holders, introductions_take_turns,
  is_merge_of, is_sound, is_undoing_of, keeps_history, others_keep_clear, payments_follow_hires,
  stays_sound,
}

// The name is the current one, and the address is the main one. Each address's entries are in the
// order that they were recorded.
pub data Candidate { email: Text, name: Text, entries: List<Entry> = [] }

pub type Holder = agency(Introduction) | direct(Period) | nobody

// An application that was made during an introduction's period waits for that to end.
pub fn Candidate.holder_on(self, day: Date) -> Holder {
  claim match result {
    :agency(held) => @has_event(:introduction(held)) and @is_in_force(held, day)
    :direct(period) => not @is_introduced_on(day) and @has_application(period, day)
    :nobody => not @is_introduced_on(day)
      and every period: Period { not @has_application(period, day) }
  }

  for entry in @entries {
    if @standing(entry) is some(introduction) and introduction.period.covers(day) {
      return :agency(introduction)
    }
  }

  applications = @entries.filter_map(entry => entry.application())
  match applications.filter(period => period.covers(day)).max_by(period => period.last) {
    some(period) => :direct(period)
    none => :nobody
  }
}

// What's left of an application's period once any earlier introduction has ended.
pub fn Candidate.days_in_force(self, application: Period) -> Period? {
  :agency(introduction) = @holder_on(application.first) else return application
  first = try introduction.period.last.plus_days(1)
  if first <= application.last { Period { first, last: application.last } } else { none }
}

// The entry's introduction, unless it has none, or a merge or an earlier application or hire has
// overturned it.
pub fn Candidate.standing(self, entry: Entry) -> Introduction? {
  claim result == if entry.event is :introduction(it) and @was_first(it) { some(it) } else { none }

  :introduction(introduction) = entry.event else return none
  is_overturned = @entries.any(other => {
    if other.hire() is some(hire) { return hire.day < introduction.period.first }
    other.application() is some(period) and overturns(period, introduction)
  })

  if is_overturned or introduction.lost_in is not none { none } else { introduction }
}

// An application that's recorded late can show that an introduction wasn't first after all.
fn overturns(application: Period, introduction: Introduction) -> Bool {
  application.first < introduction.period.first and introduction.period.first <= application.last
}

pub fn Candidate.application_would_overturn(self, application: Period) -> List<Introduction> {
  claim result.is_empty() != @has_introduction_during(application)

  // No agency that would lose its introduction is left out.
  claim every entry in @entries {
    if entry.event is :introduction(it) and @was_made_during(it, application) { result.has(it) }
  }

  @entries.filter_map(entry => @standing(entry)).filter(it => overturns(application, it))
}

pub fn Candidate.hire_would_overturn(self, day: Date) -> List<Introduction> {
  claim result.is_empty() != @has_introduction_after(day)

  // No agency that would lose its introduction is left out, and no other is named.
  claim every entry in @entries {
    if entry.event is :introduction(it) { result.has(it) == @was_made_after(it, day) }
  }

  @entries.filter_map(entry => @standing(entry)).filter(it => day < it.period.first)
}

// Whether a submission would stand. A period that starts after `day` counts against it too, since
// today can move back if the server's clock is corrected.
pub fn Candidate.is_open_on(self, day: Date) -> Bool {
  @entries.all(entry => {
    if @standing(entry) is some(introduction) { return introduction.period.last < day }
    if entry.application() is some(period) { return period.last < day }
    entry.hire() is none
  })
}

pub fn Candidate.hired(self) -> Hire? {
  @entries.first_where(entry => entry.hire() is not none)?.hire()
}

pub fn Candidate.paid_on(self) -> Date? { @entries.first_where(entry => entry.is_payment())?.day }

// What a hire on this day would owe.
pub fn Candidate.fee_on(self, day: Date, salary: Salary) -> Fee? {
  // A fee is owed exactly when an introduction is in force.
  claim (result is not none) == @is_introduced_on(day)

  // It goes to that agency, at its rate, and never while an earlier application is still running.
  claim if result is some(fee) {
    any entry in @entries {
      entry.event is :introduction(introduction)
        and @is_in_force(introduction, day)
        and fee.agency_id == introduction.pitch.agency_id
        and fee.rate == introduction.rate
        and fee.amount == money.share_of(salary, introduction.rate)
        and not @has_applied(introduction.period.first, day)
    }
  }

  :agency(Introduction { pitch, rate, .. }) = @holder_on(day) else return none
  Fee { agency_id: pitch.agency_id, rate, amount: money.share_of(salary, rate) }
}

// Each agency that has submitted them, in the order that they first did.
pub fn Candidate.agency_ids(self) -> Set<Text> {
  Set.of(@entries.filter_map(entry => entry.pitch()?.agency_id))
}
