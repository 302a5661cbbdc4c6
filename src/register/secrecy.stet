// What an agency may learn of a history, and the proof that its rows tell it no more. Like
// definitions.stet, these read the entries' own fields.
part of agency_view

// All that an agency may learn about its own introduction from other entries.
spec type Fact = known_first | hired(Date) | interviewed(Date)

// A rival's entry gives no fact. Nor does a note, or an interview or a hire after the period.
spec fn fact_in(entry: Entry, own: Period) -> Fact? {
  if entry.strike is not none { return none }
  match entry.event {
    :application(it) if it.first < own.first and own.first <= it.last => :known_first
    :hire(it) if it.day < own.first => :known_first
    :hire(it) if it.day <= own.last => :hired(it.day)
    :interview if own.first <= entry.day and entry.day <= own.last => :interviewed(entry.day)
    else => none
  }
}

spec fn has_fact(person: Candidate, own: Period, fact: Fact) -> Bool {
  any entry in person.entries { fact_in(entry, own) == some(fact) }
}

spec fn outcome_by_facts(person: Candidate, introduction: Introduction, today: Date) -> Outcome {
  own = introduction.period
  if introduction.lost_in is not none or has_fact(person, own, :known_first) { return :overturned }
  if any entry in person.entries { fact_in(entry, own) is some(:hired(_)) } { return :hired }
  if today <= own.last { :protected } else { :ended }
}

spec fn is_last_interview(person: Candidate, own: Period, shown: Date?) -> Bool {
  (if shown is some(day) { has_fact(person, own, :interviewed(day)) })
    and every entry in person.entries {
      if fact_in(entry, own) is some(:interviewed(day)) { shown is some(last) and day <= last }
    }
}

// A row that has only what the agency sent, and when.
spec fn echo(pitch: Pitch, entry: Entry, outcome: Outcome) -> Submission {
  Pitch { name, email, position, .. } = pitch
  Submission { name, email, position, day: entry.day, sent_at: entry.stamp.at, outcome }
}

// On a statement, an agency may learn of its own submissions of that address, and of an interview
// or a hire while one of them was in force. That's never a rival's entry, or an application.
spec fn may_learn_of(person: Candidate, entry: Entry, agency_id: Str, address: Str) -> Bool {
  match entry.event {
    :introduction(Introduction { pitch, .. }) | :refused_submission(pitch) =>
      was_sent(pitch, agency_id, address)
    :interview | :hire(_) => holds(person, agency_id, address, entry.day)
    else => false
  }
}

spec fn holds(person: Candidate, agency_id: Str, address: Str, day: Date) -> Bool {
  any entry in person.entries {
    entry.event is :introduction(own)
      and was_sent(own.pitch, agency_id, address)
      and person.is_in_force(own, day)
  }
}

spec fn was_sent(pitch: Pitch, agency_id: Str, address: Str) -> Bool {
  pitch.agency_id == agency_id and mailbox_key(pitch.email) == mailbox_key(address)
}

// Two histories with the same facts give an introduction the same row, however else they differ.
pub proof fn only_facts_show(
  person: Candidate,
  other: Candidate,
  entry: Entry,
  agency_id: Str,
  today: Date,
) {
  require is_sound(person) and is_sound(other)
  require if entry.event is :introduction(own) {
    every fact: Fact {
      has_fact(person, own.period, fact) == has_fact(other, own.period, fact)
    }
  }

  claim submission(person, entry, agency_id, today) == submission(other, entry, agency_id, today)
}

// An agency is shown nothing of an entry that isn't its own, and a refusal is the same whatever
// else is in the candidate's history.
pub proof fn gives_nothing_away(
  person: Candidate,
  other: Candidate,
  entry: Entry,
  agency_id: Str,
  today: Date,
) {
  claim if submission(person, entry, agency_id, today) is some(shown) {
    match entry.event {
      :introduction(Introduction { pitch, .. }) | :refused_submission(pitch) => pitch
        == Pitch { agency_id, email: shown.email, name: shown.name, position: shown.position }
      else => false
    }
  }

  claim if entry.event is :refused_submission(_) {
    submission(person, entry, agency_id, today) == submission(other, entry, agency_id, today)
  }
}

// Correcting a name changes nobody's period, no fee, and nothing that an agency is shown.
// `Candidate.rename` claims to add just such an entry.
pub proof fn renaming_changes_nothing_else(
  person: Candidate,
  renamed: Candidate,
  correction: Entry,
  entry: Entry,
  agency_id: Str,
  day: Date,
  salary: Salary,
) {
  require is_sound(person) and is_sound(renamed)
  require correction.event is :renaming(_) and renamed.entries == person.entries + [correction]

  claim if entry.event is :introduction(it) {
    renamed.is_in_force(it, day) == person.is_in_force(it, day)
  }

  claim renamed.is_taken(day) == person.is_taken(day)
  claim renamed.was_known_by(day) == person.was_known_by(day)
  claim renamed.fee_on(day, salary) == person.fee_on(day, salary)
  claim renamed.hired() == person.hired() and renamed.paid_on() == person.paid_on()
  claim submission(renamed, entry, agency_id, day) == submission(person, entry, agency_id, day)
  claim earning(renamed, agency_id) == earning(person, agency_id)
}
