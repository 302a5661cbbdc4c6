// The ways that a candidate's history can change.
part of candidate

// Gives an agency the introduction that it asks for if the candidate is open, and otherwise records
// that it was refused. Returns the index of the entry that answers it.
pub fn Candidate.submit(edit self, asked: Introduction, note: Str, stamp: Stamp) -> Int {
  proved require asked.lost_in is none
  claim stays_sound(old self, self) and keeps_history(old self, self)

  // A candidate whom nobody holds is never refused.
  claim if not (old self).is_taken(asked.period.first) {
    @entries.get(result)?.event == some(:introduction(asked)) and @was_first(asked)
  }

  // Otherwise nobody gains an introduction, for that day or any other.
  claim if (old self).is_taken(asked.period.first) {
    every entry in @entries {
      if entry.event is :introduction(_) { (old @entries).has(entry) }
    }
  }

  // It's saved as it was given. Only a repeat adds nothing, and it gets an earlier answer that's
  // still true: a refusal on the same day, or an introduction that hasn't ended.
  spec today = asked.period.first
  claim if not (old self).is_taken(today) {
    @has_gained(old self, Entry { day: today, event: :introduction(asked), note, stamp })
  } else if (old @entries).get(result) is some(earlier) {
    self == old self and match earlier.event {
      :introduction(own) => today <= own.period.last and @was_first(own)
      else => earlier.day == today
    }
  } else {
    @has_gained(old self, Entry {
      day: today,
      event: :refused_submission(asked.pitch),
      note,
      stamp,
    })
  }

  // The answer is always an entry of the agency's own.
  claim @entries.get(result) is some(answer) and is_from(answer, asked.pitch.agency_id)

  // An agency that holds the candidate is never told that it doesn't.
  claim every entry in old @entries {
    if entry.event is :introduction(own)
        and own.pitch.agency_id == asked.pitch.agency_id
        and (old self).is_in_force(own, asked.period.first) {
      @entries.get(result)?.event is some(:introduction(_))
    }
  }

  // One that doesn't hold them can't tell what's in its way by whether its refusal is recorded.
  claim every entry in old @entries {
    if entry.event is :refused_submission(own)
        and own.agency_id == asked.pitch.agency_id
        and entry.day == today
        and (old self).is_taken(today) {
      self == old self
    }
  }

  day = asked.period.first
  if @is_open_on(day) {
    @entries.push(Entry { day, event: :introduction(asked), note, stamp })
  } else if @earlier_answer(asked.pitch.agency_id, day) is some(index) {
    return index
  } else {
    @entries.push(Entry { day, event: :refused_submission(asked.pitch), note, stamp })
  }

  @entries.size - 1
}

// An agency that holds the candidate, or was refused today, just gets the same answer again. It can
// be both, if its introduction has been restored since, and then the introduction is the answer.
fn Candidate.earlier_answer(self, agency_id: Str, day: Date) -> Int? {
  held = @entries.find_last_where(entry => {
    @standing(entry) is some(own) and own.pitch.agency_id == agency_id and day <= own.period.last
  })

  if held is not none { return held }
  @entries.find_last_where(entry => {
    entry.event is :refused_submission(pitch) and pitch.agency_id == agency_id and entry.day == day
  })
}

pub fn Candidate.apply(edit self, period: Period, address: Str, note: Str, stamp: Stamp) {
  claim stays_sound(old self, self) and keeps_history(old self, self)

  // It's saved as it was given, unless a hire stands, which freezes the applications.
  claim fails == (old self).has_hire()
  claim if fails {
    self == old self
  } else {
    @has_gained(old self, Entry {
      day: period.first,
      event: :application(period),
      note,
      stamp,
      address,
    })
  }

  @check_not_hired()
  @entries.push(Entry { day: period.first, event: :application(period), note, stamp, address })
}

pub fn Candidate.interview(edit self, day: Date, note: Str, stamp: Stamp) {
  claim stays_sound(old self, self) and keeps_history(old self, self)

  // It's saved as it was given, unless the candidate wasn't known by then.
  claim succeeds == (old self).was_known_by(day)
  claim if fails {
    self == old self
  } else {
    @has_gained(old self, Entry { day, event: :interview, note, stamp })
  }

  @check_known_by(day)
  @entries.push(Entry { day, event: :interview, note, stamp })
}

pub fn Candidate.hire(edit self, day: Date, position: Str, salary: Salary, stamp: Stamp) {
  claim stays_sound(old self, self) and keeps_history(old self, self)

  // Nobody is hired twice, and anyone else can be, once they're known.
  claim succeeds == (not (old self).has_hire() and (old self).was_known_by(day))

  // It's saved as it was given, with the fee that `fee_on` gives.
  spec settled = Hire { day, position, salary, fee: (old self).fee_on(day, salary) }
  claim if fails {
    self == old self
  } else {
    @has_gained(old self, Entry { day, event: :hire(settled), note: "", stamp })
  }

  @check_not_hired()
  @check_known_by(day)
  hire = Hire { day, position, salary, fee: @fee_on(day, salary) }
  @entries.push(Entry { day, event: :hire(hire), note: "", stamp })
}

pub fn Candidate.pay(edit self, day: Date, note: Str, stamp: Stamp) {
  claim stays_sound(old self, self) and keeps_history(old self, self)

  // A fee that's owed can be paid, but not twice, and not before the day of its hire.
  spec is_owed = (old self).has_earned_fee_by(day) and not (old self).has_payment()
  claim if succeeds { is_owed }
  claim if is_owed and is_sound(old self) { succeeds }
  claim if fails {
    self == old self
  } else {
    @has_gained(old self, Entry { day, event: :payment, note, stamp })
  }

  hire = @hired() else fail calls.invalid("{@name} hasn't been hired.")
  if hire.fee is none { fail calls.invalid("No fee is owed for {@name}.") }
  if @paid_on() is not none { fail calls.invalid("That fee has already been paid.") }
  if day < hire.day { fail calls.invalid("That's before the hire.", field: "day") }
  @entries.push(Entry { day, event: :payment, note, stamp })
}

pub fn Candidate.rename(edit self, name: Str, today: Date, stamp: Stamp) {
  claim stays_sound(old self, self) and keeps_history(old self, self)

  // Both names are saved, unless they're the same.
  spec change = Renaming { old_name: old @name, new_name: name }
  claim @name == name
  claim if name == old @name {
    self == old self
  } else {
    @entries == old @entries + [Entry { day: today, event: :renaming(change), note: "", stamp }]
  }

  if name == @name { return }
  renaming = Renaming { old_name: @name, new_name: name }
  @entries.push(Entry { day: today, event: :renaming(renaming), note: "", stamp })
  @name = name
}

pub fn Candidate.strike_out(edit self, index: Int, strike: Strike) {
  proved require @entries.get(index)?.event is not some(:merge(_))  // That's for `undo_merge`.
  claim stays_sound(old self, self) and keeps_history(old self, self)

  // It strikes out just that entry, if it can be spared and no day would then have two holders.
  spec wanted = (old self).with_strike(index, strike)
  claim succeeds
    == ((old @entries).get(index) is some(it)
      and (old self).can_spare(it)
      and introductions_take_turns(wanted))
  claim self == if fails { old self } else { wanted }

  if @entries.get(index) is none { fail calls.not_found("There's no such entry.") }
  if @strike_refusal(index) is some(reason) { fail calls.invalid(reason) }

  // Without an application, whatever it overturned stands again.
  var struck = copy self
  struck.entries[index].strike = strike
  if struck.has_shared_day() { fail calls.invalid(days_are_taken) }
  self = struck
}

const days_are_taken = "That would restore an introduction whose days now belong to another."

fn Candidate.has_shared_day(self) -> Bool {
  claim result != introductions_take_turns(self)

  for index, entry in @entries {
    invariant every earlier in 0..index {
      if @entries[earlier].event is :introduction(it) and @was_first(it) {
        others_keep_clear(self, earlier, it.period)
      }
    }

    introduction = @standing(entry) else continue
    if @is_promised_elsewhere(index, introduction.period) { return true }
  }

  false
}

// Whether any entry but this one holds a day of the period.
fn Candidate.is_promised_elsewhere(self, index: Int, period: Period) -> Bool {
  claim result != others_keep_clear(self, index, period)

  any other, entry in @entries {
    other != index and @standing(entry) is some(held) and held.period.overlaps(period)
  }
}

pub fn Candidate.strike_refusal(self, index: Int) -> Literal? {
  entry = @entries[index]
  if entry.strike is not none { return "That has already been struck out." }
  match entry.event {
    :introduction(_) | :refused_submission(_) => "An agency's submission can't be struck out."
    :renaming(_) => "A correction can't be struck out. Correct the name again instead."
    :application(_) | :merge(_) if @hired() is not none => "Strike out the hire first."
    :merge(_) if @entries.find_last_where(it => it.merge() is not none) != index =>
      "Strike out the later merge first."
    :hire(_) if @paid_on() is not none => "Strike out the payment first."
    else => none
  }
}

fn Candidate.check_not_hired(self) {
  if @hired() is not none { fail calls.invalid("{@name} has already been hired.") }
}

fn Candidate.check_known_by(self, day: Date) {
  if @entries.all(
    it => day < it.day or it.strike is not none or it.event is :renaming(_) | :merge(_)
  ) {
    fail calls.invalid("They hadn't applied or been submitted by then.", field: "day")
  }
}
