// What has to be true of every candidate's history. `State.rules` holds each change to these.
import /share/money
import ./candidate { Candidate }
import ./entry { Entry, Fee, Hire }

// A history begins empty, which is sound, so one that keeps to this is always sound.
pub fn stays_sound(before: Candidate, after: Candidate) -> Bool {
  not is_sound(before) or is_sound(after)
}

pub fn is_sound(person: Candidate) -> Bool {
  introductions_take_turns(person)
    and hires_credit_holders(person)
    and is_hired_and_paid_at_most_once(person)
}

// No two introductions that stand have a day in common.
pub fn introductions_take_turns(person: Candidate) -> Bool {
  person.entries.all(entry => {
    one = person.standing(entry) else return true
    person.entries.all(other_entry => {
      other = person.standing(other_entry) else return true
      other == one or one.period.last < other.period.first or other.period.last < one.period.first
    })
  })
}

pub fn hires_credit_holders(person: Candidate) -> Bool {
  person.entries.all(entry => credits_holder(person, entry.hire() else return true))
}

fn credits_holder(person: Candidate, hire: Hire) -> Bool {
  match hire.fee {
    none => not person.entries.any(
      entry => person.standing(entry) is some(held) and held.period.covers(hire.day)
    )
    some(Fee { agency_id, rate, amount }) => amount == money.share_of(hire.salary, rate)
      and person.entries.any(entry => {
        held = person.standing(entry) else return false
        held.period.covers(hire.day) and held.pitch.agency_id == agency_id and held.rate == rate
      })
  }
}

pub fn is_hired_and_paid_at_most_once(person: Candidate) -> Bool {
  payments = person.entries.count(entry => entry.is_payment())
  hires = person.entries.count(entry => entry.hire() is not none)
  owes_fee = person.entries.any(entry => entry.hire()?.fee is not none)
  payments <= hires <= 1 and (payments == 0 or owes_fee)
}

pub fn keeps_history(before: Candidate, after: Candidate) -> Bool {
  if after.email != before.email or after.entries.size < before.entries.size { return false }
  for number, was in before.entries {
    now = after.entries[number]
    if now != was and not is_struck_out(was, now) { return false }
  }

  true
}

fn is_struck_out(was: Entry, now: Entry) -> Bool {
  was.pitch() is none and was.strike is none and now == Entry { ..was, strike: now.strike }
}
