// What `State.rules` asks of each entry that's added to a history, or struck out of it. These use
// the terms of register/definitions.stet, and not the mutations' own tests. `access.save` has
// each mutation prove them too.
part of state

// A recruiter submits for their own agency, unless it's paused. The rest is the employer's.
pub fn State.may_record(self, tx: saved_state.Tx, person: Candidate, entry: Entry) -> Bool {
  match entry.event {
    :introduction(Introduction { pitch, .. }) | :refused_submission(pitch) => @recruiters.get(
      tx.user_id
    ) == pitch.agency_id and @agencies.get(pitch.agency_id)?.is_paused == false
    :application(period) if person.has_introduction_during(period) => tx.role >= Role.admin.rank()
    :hire(hire) if person.has_introduction_after(hire.day) => tx.role >= Role.admin.rank()
    :payment => tx.role >= Role.admin.rank()
    :merge(_) => false  // See `merges_fairly`.
    else => tx.role >= Role.staff.rank()
  }
}

// A submission or a renaming is dated today. The other entries may be earlier.
pub fn is_truly_dated(tx: saved_state.Tx, entry: Entry, today: Date) -> Bool {
  is_immediate = entry.event is :introduction(_) | :refused_submission(_) | :renaming(_)
  is_signed(tx, entry.stamp) and if is_immediate { entry.day == today } else { entry.day <= today }
}

pub fn State.follows_terms(self, person: Candidate, entry: Entry) -> Bool {
  match entry.event {
    :introduction(Introduction { pitch, period, rate, lost_in }) => not person.is_taken(entry.day)
      and lost_in is none
      and lasts(period, @terms.introduction_days)
      and @agencies.get(pitch.agency_id)?.rate == rate
    :refused_submission(_) => person.is_taken(entry.day)
    :application(period) => not person.has_hire() and lasts(period, @terms.application_days)
    :interview | :hire(_) | :payment => person.was_known_by(entry.day)
    :renaming(_) => true  // `keeps_history` tests its names.
    :merge(_) => false
  }
}

// A submission's agency is within its limit for that day, counting `unsaved` more than are saved.
pub fn State.keeps_to_limit(self, entry: Entry, unsaved: Size = 0) -> Bool {
  match entry.event {
    :introduction(Introduction { pitch, .. }) | :refused_submission(pitch) =>
      @has_room_for(unsaved, pitch.agency_id, entry.day)
    else => true
  }
}

pub fn State.has_room_for(self, more: Size, agency_id: Str, day: Date) -> Bool {
  saved = @candidates.sum_by(it => it.sent, (agency_id, day))
  @agencies.get(agency_id) is some(agency) and saved + more <= agency.daily_limit
}

pub fn lasts(period: Period, days: Int) -> Bool {
  time.days_between(period.first, period.last) + 1 == days
}

// Whatever the change is, an introduction that stood before it still does, unless an admin made it.
pub fn overturns_fairly(tx: saved_state.Tx, was: Candidate, now: Candidate) -> Bool {
  tx.role >= Role.admin.rank() or was.entries.all(entry => {
    match entry.event {
      :introduction(it) if was.was_first(it) => now.was_first(it)
      else => true
    }
  })
}

pub fn strikes_fairly(tx: saved_state.Tx, was: Candidate, now: Candidate) -> Bool {
  every index, entry in was.entries {
    match now.entries.get(index)?.strike {
      some(strike) if entry.strike is none => tx.role >= Role.admin.rank()
        and is_signed(tx, strike.stamp)
        and not strike.reason.is_blank()
        and was.can_spare(entry)
      else => true
    }
  }
}

// An admin records a merge, today, with a reason, and with the ids that the two candidates had.
pub fn merges_fairly(
  tx: saved_state.Tx,
  id: Str,
  absorbed_id: Str,
  whole: Candidate,
  today: Date,
) -> Bool {
  whole.entries.last() is some(entry)
    and entry.event is :merge(merge)
    and merge.kept.id == id
    and merge.absorbed.id == absorbed_id
    and tx.role >= Role.admin.rank()
    and is_signed(tx, entry.stamp)
    and entry.day == today
    and not entry.note.is_blank()
}

// An admin strikes out a merge, with a reason, and the other candidate gets their own id back.
pub fn undoes_fairly(tx: saved_state.Tx, absorbed_id: Str, absorbed: Candidate) -> Bool {
  absorbed.entries.last() is some(entry)
    and entry.event is :merge(merge)
    and merge.absorbed.id == absorbed_id
    and entry.strike is some(strike)
    and tx.role >= Role.admin.rank()
    and is_signed(tx, strike.stamp)
    and not strike.reason.is_blank()
}

fn is_signed(tx: saved_state.Tx, stamp: Stamp) -> Bool {
  stamp.user_id == tx.user_id and stamp.at == tx.now
}
