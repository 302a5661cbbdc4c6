// The terms that the claims and the rules are stated in. They read the entries' own fields, and
// share no function with the code that they judge, so that one slip can't change both.
part of candidate

// A direct application runs from before the first of these days through the second.
fn Candidate.has_applied(self, since: Date, through: Date) -> Bool {
  @entries.any(entry => {
    entry.strike is none
      and entry.event is :application(period)
      and period.first < since
      and through <= period.last
  })
}

fn Candidate.was_hired_before(self, day: Date) -> Bool {
  @entries.any(entry => entry.strike is none and entry.event is :hire(hire) and hire.day < day)
}

// When it was made, no direct application from an earlier day was still running, and they hadn't
// been hired. Nor has a merge found that something came before it.
pub fn Candidate.was_first(self, introduction: Introduction) -> Bool {
  day = introduction.period.first
  not @has_applied(day, day) and not @was_hired_before(day) and introduction.lost_in is none
}

pub fn Candidate.is_in_force(self, introduction: Introduction, day: Date) -> Bool {
  introduction.period.first <= day and day <= introduction.period.last and @was_first(introduction)
}

pub fn Candidate.is_introduced_on(self, day: Date) -> Bool {
  @entries.any(entry => entry.event is :introduction(held) and @is_in_force(held, day))
}

// It stands, and was made while this application ran, after its first day.
fn Candidate.was_made_during(self, introduction: Introduction, application: Period) -> Bool {
  day = introduction.period.first
  application.first < day and day <= application.last and @was_first(introduction)
}

pub fn Candidate.has_introduction_during(self, application: Period) -> Bool {
  @entries.any(entry => entry.event is :introduction(it) and @was_made_during(it, application))
}

// It stands, and was made on a later day than this.
fn Candidate.was_made_after(self, introduction: Introduction, day: Date) -> Bool {
  day < introduction.period.first and @was_first(introduction)
}

pub fn Candidate.has_introduction_after(self, day: Date) -> Bool {
  @entries.any(entry => entry.event is :introduction(it) and @was_made_after(it, day))
}

// They've been hired, or someone's period hasn't ended by `day`.
pub fn Candidate.is_taken(self, day: Date) -> Bool {
  @entries.any(entry => {
    match entry.event {
      :introduction(introduction) => day <= introduction.period.last and @was_first(introduction)
      :application(period) => day <= period.last and entry.strike is none
      :hire(_) => entry.strike is none
      else => false
    }
  })
}

// A hire that owes a fee stands, and is dated on or before `day`.
pub fn Candidate.has_earned_fee_by(self, day: Date) -> Bool {
  @entries.any(entry => {
    entry.event is :hire(hire) and entry.strike is none and hire.fee is not none and hire.day <= day
  })
}

pub fn Candidate.has_hire(self) -> Bool {
  @entries.any(entry => entry.event is :hire(_) and entry.strike is none)
}

pub fn Candidate.has_payment(self) -> Bool {
  @entries.any(entry => entry.event is :payment and entry.strike is none)
}

pub fn Candidate.was_known_by(self, day: Date) -> Bool {
  @entries.any(
    entry => entry.day <= day
      and entry.strike is none
      and entry.event is not :renaming(_) | :merge(_)
  )
}

// It isn't a submission, a renaming or a merge, it still stands, and no hire or payment rests on
// it.
pub fn Candidate.can_spare(self, entry: Entry) -> Bool {
  entry.strike is none and match entry.event {
    :introduction(_) | :refused_submission(_) | :renaming(_) | :merge(_) => false
    :application(_) => not @has_hire()
    :hire(_) => not @has_payment()
    :interview | :payment => true
  }
}

pub spec fn is_from(entry: Entry, agency_id: Str) -> Bool {
  match entry.event {
    :introduction(Introduction { pitch, .. }) | :refused_submission(pitch) =>
      pitch.agency_id == agency_id
    else => false
  }
}

spec fn Candidate.has_event(self, event: Event) -> Bool {
  any entry in @entries { entry.event == event }
}

// An application for that period stands, and runs on `day`.
spec fn Candidate.has_application(self, period: Period, day: Date) -> Bool {
  period.first <= day
    and day <= period.last
    and any entry in @entries { entry.event == :application(period) and entry.strike is none }
}

// This is the history `before`, with that one entry added.
spec fn Candidate.has_gained(self, before: Candidate, entry: Entry) -> Bool {
  @email == before.email and @name == before.name and @entries == before.entries + [entry]
}

spec fn Candidate.with_strike(self, index: Int, strike: Strike) -> Candidate {
  var struck = copy self
  if 0 <= index < @entries.size { struck.entries[index].strike = strike }
  struck
}

// If a hire were struck out, the introductions would still take turns.
spec fn Candidate.can_lose_hire(self) -> Bool {
  every index, entry in @entries {
    every strike: Strike {
      if entry.event is :hire(_) and entry.strike is none {
        introductions_take_turns(@with_strike(index, strike))
      }
    }
  }
}

spec fn Candidate.hire_count(self) -> Int {
  @entries.count(entry => entry.event is :hire(_) and entry.strike is none)
}

spec fn Candidate.payment_count(self) -> Int {
  @entries.count(entry => entry.event is :payment and entry.strike is none)
}

spec fn lost_in(entry: Entry, merge_id: Str) -> Bool {
  entry.event is :introduction(it) and it.lost_in == merge_id
}

spec fn is_no_later(one: Entry, other: Entry) -> Bool {
  (one.day, one.stamp.serial, one.stamp.at) <= (other.day, other.stamp.serial, other.stamp.at)
}

// The rival is a standing introduction or application that's still running on `day`, or a hire.
spec fn Candidate.blocks(self, rival: Entry, day: Date) -> Bool {
  match rival.event {
    :introduction(it) => day <= it.period.last and @was_first(it)
    :application(period) => day <= period.last and rival.strike is none
    :hire(_) => rival.strike is none
    else => false
  }
}

// Something that came no later was in its way.
spec fn Candidate.was_beaten(self, entry: Entry) -> Bool {
  any rival in @entries { is_no_later(rival, entry) and @blocks(rival, entry.day) }
}

spec fn Candidate.stands(self, entry: Entry) -> Bool {
  entry.event is :introduction(it) and @was_first(it)
}

// Each introduction that stood in `part` stands here too, unless it was beaten.
spec fn Candidate.spares(self, part: Candidate) -> Bool {
  every entry in part.entries {
    if part.stands(entry) {
      (@has_event(entry.event) and @stands(entry)) or @was_beaten(entry)
    }
  }
}

// No introduction that stands came after a hire, or after an application that was still running.
spec fn Candidate.has_no_late_winner(self) -> Bool {
  every entry in @entries {
    every rival in @entries {
      if @stands(entry) and rival.event is not :introduction(_) and @blocks(rival, entry.day) {
        is_no_later(entry, rival)
      }
    }
  }
}

// It differs from `before` only in introductions that had lost in that merge, and now stand.
spec fn Candidate.only_restores(self, before: Candidate, merge_id: Str) -> Bool {
  @entries.size == before.entries.size and every index, was in before.entries {
    @entries[index] == was
      or (lost_in(was, merge_id)
        and @entries[index] == was.marked(none)
        and @stands(@entries[index]))
  }
}
