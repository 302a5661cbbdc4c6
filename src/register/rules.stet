// What has to be true of every candidate's history. `State.rules` holds each change to these.
// They're stated only in the terms of definitions.stet, of `share_of`, which has its own claim, and
// of `mailbox_key`.
import /share/money
import /share/period { Period }
import ./candidate { Candidate }
import ./entry { Entry, Fee, Hire, Introduction, Party }
import /share/matching { is_among }

// A history begins empty, which is sound, so one that keeps to this is always sound.
pub fn stays_sound(before: Candidate, after: Candidate) -> Bool {
  not is_sound(before) or is_sound(after)
}

pub fn is_sound(person: Candidate) -> Bool {
  introductions_take_turns(person)
    and hires_credit_holders(person)
    and is_hired_and_paid_at_most_once(person)
    and payments_follow_hires(person)
}

// No two entries have introductions that stand and have a day in common, even if they're equal.
pub fn introductions_take_turns(person: Candidate) -> Bool {
  for index, entry in person.entries {
    :introduction(it) = entry.event else continue
    if person.was_first(it) and not others_keep_clear(person, index, it.period) { return false }
  }

  true
}

pub fn others_keep_clear(person: Candidate, index: Int, period: Period) -> Bool {
  every other, entry in person.entries {
    match entry.event {
      :introduction(it) if other != index and person.was_first(it) =>
        it.period.last < period.first or period.last < it.period.first
      else => true
    }
  }
}

pub fn hires_credit_holders(person: Candidate) -> Bool {
  person.entries.all(entry => {
    :hire(hire) = entry.event else return true
    entry.strike is not none or credits_holder(person, hire)
  })
}

fn credits_holder(person: Candidate, hire: Hire) -> Bool {
  match hire.fee {
    none => not person.is_introduced_on(hire.day)
    some(Fee { agency_id, rate, amount }) => amount == money.share_of(hire.salary, rate)
      and person.entries.any(entry => {
        entry.event is :introduction(held)
          and person.is_in_force(held, hire.day)
          and held.pitch.agency_id == agency_id
          and held.rate == rate
      })
  }
}

fn is_hired_and_paid_at_most_once(person: Candidate) -> Bool {
  person.entries.count(entry => entry.event is :hire(_) and entry.strike is none) <= 1
    and person.entries.count(entry => entry.event is :payment and entry.strike is none) <= 1
}

// A payment is for a hire that owes a fee, and isn't dated before it.
pub fn payments_follow_hires(person: Candidate) -> Bool {
  person.entries.all(entry => {
    entry.event is not :payment or entry.strike is not none or person.has_earned_fee_by(entry.day)
  })
}

pub fn keeps_history(before: Candidate, after: Candidate) -> Bool {
  if after.email != before.email or not accounts_for_name(before, after) { return false }
  if after.entries.size < before.entries.size { return false }
  for index, was in before.entries {
    now = after.entries[index]
    if now != was and not is_struck_out(was, now) { return false }
  }

  true
}

// The name changes exactly when the next entry is a renaming, and that has both names right.
fn accounts_for_name(before: Candidate, after: Candidate) -> Bool {
  match after.entries.get(before.entries.size)?.event {
    some(:renaming(it)) =>
      it.old_name == before.name and it.new_name == after.name and after.name != before.name
    else => after.name == before.name
  }
}

fn is_struck_out(was: Entry, now: Entry) -> Bool {
  if was.event is :introduction(_) | :refused_submission(_) { return false }
  was.strike is none and now == Entry { ..was, strike: now.strike }
}

// ## Merges

// `whole` has the kept candidate's name and address, every entry of both, and then the merge.
pub fn is_merge_of(kept: Candidate, absorbed: Candidate, whole: Candidate) -> Bool {
  last = whole.entries.last() else return false
  :merge(merge) = last.event else return false
  has_both(whole, kept, absorbed, merge.id)
    and whole.entries.size == kept.entries.size + absorbed.entries.size + 1
    and last.strike is none
    and last.address is none
    and whole.email == kept.email
    and whole.name == kept.name
    and describes(merge.kept, kept)
    and describes(merge.absorbed, absorbed)
}

// It begins with the entries of one, and then those of the other.
pub fn has_both(whole: Candidate, one: Candidate, other: Candidate, merge_id: Str) -> Bool {
  (has_at(whole, 0, one, merge_id) and has_at(whole, one.entries.size, other, merge_id))
    or (has_at(whole, 0, other, merge_id) and has_at(whole, other.entries.size, one, merge_id))
}

pub fn has_at(whole: Candidate, start: Size, part: Candidate, merge_id: Str) -> Bool {
  every index, entry in part.entries {
    whole.entries.get(start + index) is some(it)
      and it.address is not none
      and but_for(merge_id, it, "") == but_for(merge_id, entry, part.email)
  }
}

// No hire stood, and the latest merge is struck out in both histories. Every other entry of `whole`
// has gone to the one who has its address, and is as it would have been but for that merge.
pub fn is_undoing_of(whole: Candidate, kept: Candidate, absorbed: Candidate) -> Bool {
  index = whole.entries.find_last_where(it => it.event is :merge(_) and it.strike is none)
    else return false
  :merge(merge) = whole.entries[index].event else return false
  strike = absorbed.entries.last()?.strike else return false
  var entries = whole.entries.map(entry => but_for(merge.id, entry, whole.email))
  entries[index].strike = strike
  second_copy = Entry { ..entries[index], address: absorbed.email }
  not whole.has_hire()
    and kept.entries == entries.filter(entry => not came_under(merge.absorbed, entry))
    and absorbed.entries
      == entries.filter(entry => came_under(merge.absorbed, entry)) + [second_copy]
    and (kept.email, kept.name) == (whole.email, whole.name)
    and (absorbed.email, absorbed.name) == (merge.absorbed.email, merge.absorbed.name)
}

pub fn came_under(party: Party, entry: Entry) -> Bool {
  entry.address is some(address)
    and (is_among(address, [party.email]) or is_among(address, party.other_emails))
}

// An entry as it would be but for this merge, and with the address that it came under spelled out.
pub fn but_for(merge_id: Str, entry: Entry, main_email: Str) -> Entry {
  match entry.event {
    :introduction(it) if it.lost_in == merge_id => Entry {
      ..entry,
      event: :introduction(Introduction { ..it, lost_in: none }),
      address: it.pitch.email,
    }
    :introduction(Introduction { pitch, .. }) | :refused_submission(pitch) => Entry {
      ..entry,
      address: pitch.email,
    }
    else => Entry { ..entry, address: entry.address else main_email }
  }
}

pub fn describes(party: Party, person: Candidate) -> Bool {
  gained = person.entries.filter_map(entry => {
    if entry.event is :merge(it) and entry.strike is none { some(it.absorbed.email) } else { none }
  })

  party.name == person.name and party.email == person.email and party.other_emails == gained
}
