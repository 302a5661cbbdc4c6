// What has to be true of every candidate's history. `State.rules` holds each change to these.
import ./candidate { Candidate }
import ./entry { Entry }

// Each introduction that stands begins after all the earlier ones have ended.
pub fn introductions_take_turns(person: Candidate) -> Bool {
  for position, entry in person.entries {
    later = person.standing(entry) else continue
    for earlier in person.entries[..position] {
      if person.standing(earlier) is some(first) and later.period.first <= first.period.last {
        return false
      }
    }
  }

  true
}

pub fn is_hired_at_most_once(person: Candidate) -> Bool {
  person.entries.count(entry => entry.hire() is not none) <= 1
}

pub fn hire_credits_holder(person: Candidate) -> Bool {
  person.entries.all(entry => {
    hire = entry.hire() else return true
    hire.fee == person.fee_on(hire.day, hire.salary)
  })
}

pub fn pays_each_fee_at_most_once(person: Candidate) -> Bool {
  fee_count = person.entries.count(entry => entry.hire()?.fee is not none)
  person.entries.count(entry => entry.is_payment()) <= fee_count
}

pub fn keeps_history(before: Candidate, after: Candidate, may_strike: Bool) -> Bool {
  if after.email != before.email or after.entries.size < before.entries.size { return false }
  for number, was in before.entries {
    now = after.entries[number]
    if now != was and not (may_strike and is_struck_out(was, now)) { return false }
  }

  true
}

fn is_struck_out(was: Entry, now: Entry) -> Bool {
  was.pitch() is none and was.strike is none and now == Entry { ..was, strike: now.strike }
}
