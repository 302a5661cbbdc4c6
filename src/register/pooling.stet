// Who came first, when two histories are put together.
part of candidate

// This candidate with the entries of both, and a mark on each introduction that loses in the merge.
pub fn Candidate.pooled_with(self, other: Candidate, merge_id: Str) -> Candidate {
  // No two winners share a day, and none came after a hire or during an application.
  claim introductions_take_turns(result) and result.has_no_late_winner()

  // No agency loses an introduction unless something that still counts came before it.
  claim result.spares(self) and result.spares(other)

  // Nothing else changes.
  claim result.email == @email and result.name == @name
  claim result.entries.size == @entries.size + other.entries.size
  claim has_both(result, self, other, merge_id)
  claim result.hire_count() == @hire_count() + other.hire_count()
  claim result.payment_count() == @payment_count() + other.payment_count()
  claim every day: Date {
    if @has_earned_fee_by(day) or other.has_earned_fee_by(day) { result.has_earned_fee_by(day) }
  }

  claim every entry in result.entries {
    if entry.is_payment() {
      (@entries + other.entries).any(it => it.is_payment() and it.day == entry.day)
    }
  }

  // The addresses settle which goes first, so that nothing can depend on which is kept.
  whole = if @email < other.email {
    pool(self, other, merge_id)
  } else {
    pool(other, self, merge_id)
  }

  Candidate { email: @email, name: @name, entries: whole.entries }
}

// Whichever of the two is kept, the same introductions stand.
pub proof fn either_may_be_kept(one: Candidate, other: Candidate, merge_id: Str) {
  require one.email != other.email
  claim one.pooled_with(other, merge_id).entries == other.pooled_with(one, merge_id).entries
}

// Each introduction at stake starts as a loser. Then, oldest first, it stands again unless
// something came before it.
fn pool(first: Candidate, second: Candidate, merge_id: Str) -> Candidate {
  claim introductions_take_turns(result) and result.has_no_late_winner()
  claim result.spares(first) and result.spares(second)
  claim result.entries.size == first.entries.size + second.entries.size
  claim has_at(result, 0, first, merge_id) and has_at(result, first.entries.size, second, merge_id)
  claim result.hire_count() == first.hire_count() + second.hire_count()
  claim result.payment_count() == first.payment_count() + second.payment_count()

  start = all_losing(first, second, merge_id)
  whole = start.with_winners(merge_id)
  prove every index, entry in first.entries {
    if first.stands(entry) {
      whole.stands(whole.entries[index]) or whole.was_beaten(whole.entries[index])
    }
  }

  prove every index, entry in first.entries {
    if first.stands(entry) and whole.stands(whole.entries[index]) {
      whole.entries[index].event == entry.event
    }
  }

  prove every index, entry in second.entries {
    if second.stands(entry) {
      whole.stands(whole.entries[first.entries.size + index])
        or whole.was_beaten(whole.entries[first.entries.size + index])
    }
  }

  prove every index, entry in second.entries {
    if second.stands(entry) and whole.stands(whole.entries[first.entries.size + index]) {
      whole.entries[first.entries.size + index].event == entry.event
    }
  }

  whole
}

fn all_losing(first: Candidate, second: Candidate, merge_id: Str) -> Candidate {
  claim every entry in result.entries { not result.stands(entry) }
  claim every index, entry in first.entries {
    if first.stands(entry) { lost_in(result.entries[index], merge_id) }
  }

  claim every index, entry in second.entries {
    if second.stands(entry) {
      lost_in(result.entries[first.entries.size + index], merge_id)
    }
  }

  claim result.entries.size == first.entries.size + second.entries.size
  claim has_at(result, 0, first, merge_id) and has_at(result, first.entries.size, second, merge_id)
  claim result.hire_count() == first.hire_count() + second.hire_count()
  claim result.payment_count() == first.payment_count() + second.payment_count()

  entries = first.brought_to(second, merge_id) + second.brought_to(first, merge_id)
  whole = Candidate { email: first.email, name: first.name, entries }
  prove every day: Date {
    if first.has_applied(day, day) or second.has_applied(day, day) { whole.has_applied(day, day) }
  }

  prove every day: Date {
    if first.was_hired_before(day) or second.was_hired_before(day) { whole.was_hired_before(day) }
  }

  whole
}

fn Candidate.with_winners(self, merge_id: Str) -> Candidate {
  proved require every entry in @entries { not @stands(entry) }
  claim introductions_take_turns(result) and result.has_no_late_winner()
  claim result.only_restores(self, merge_id)
  claim every entry in result.entries {
    if lost_in(entry, merge_id) { result.was_beaten(entry) }
  }

  claim result.hire_count() == @hire_count() and result.payment_count() == @payment_count()

  var whole = copy self
  order = oldest_first(@entries)
  for done, index in order {
    invariant whole.only_restores(self, merge_id)
    invariant every it in whole.entries {
      if whole.stands(it) { done > 0 and is_no_later(it, @entries[order[done - 1]]) }
    }

    invariant every k in 0..done {
      if lost_in(whole.entries[order[k]], merge_id) { whole.was_beaten(@entries[order[k]]) }
    }

    whole.restore_if_first(index, merge_id)
  }

  whole
}

// Every winner so far is older, so sharing a day with one means that it was made during that
// period.
fn Candidate.restore_if_first(edit self, index: Int, merge_id: Str) {
  proved require 0 <= index < @entries.size
  proved require every it in @entries {
    if @stands(it) { is_no_later(it, @entries[index]) }
  }

  spec was = old self
  claim @entries.size == was.entries.size
    and every i, it in @entries { i == index or it == was.entries[i] }
  claim every it: Introduction { @was_first(it) == was.was_first(it) }
  claim @only_restores(was, merge_id)
  claim if introductions_take_turns(was) { introductions_take_turns(self) }
  claim if was.has_no_late_winner() { @has_no_late_winner() }
  claim if lost_in(@entries[index], merge_id) { @was_beaten(was.entries[index]) }
  claim every it: Entry {
    if was.was_beaten(it) { @was_beaten(it) }
  }

  claim @hire_count() == was.hire_count() and @payment_count() == was.payment_count()

  entry = copy @entries[index]
  :introduction(it) = entry.event else return
  if it.lost_in != merge_id or @was_known_before(entry) { return }
  if @is_promised_elsewhere(index, it.period) { return }
  @entries[index] = entry.marked(none)
  prove every held: Introduction { @was_first(held) == was.was_first(held) }
}

// Each entry says whose it was, and each introduction that's at stake is marked.
fn Candidate.brought_to(self, rival: Candidate, merge_id: Str) -> List<Entry> {
  @entries.map(entry => {
    filed = Entry { ..entry, address: @address_of(entry) }
    if @is_at_stake(entry, rival) { filed.marked(merge_id) } else { filed }
  })
}

// Only a merge compares two entries of one date. So it also has to mark an introduction that's
// overturned for now, if a later strike could otherwise restore it ahead of an application.
fn Candidate.is_at_stake(self, entry: Entry, rival: Candidate) -> Bool {
  :introduction(Introduction { lost_in: none, .. }) = entry.event else return false
  @standing(entry) is not none or rival.entries.any(it => {
    it.application() is not none and it.day == entry.day and it.turn() < entry.turn()
  })
}

// The entries' indexes.
pub fn oldest_first(entries: [Entry]) -> List<Int> {
  claim every index in result { 0 <= index < entries.size }
  claim every index in 0..entries.size { result.has(index) }
  claim every k in 1..result.size { is_no_later(entries[result[k - 1]], entries[result[k]]) }

  List.filled_by(entries.size, index => index).sorted_by(index => entries[index].turn())
}

// Whether it was made during a direct application's period, or after the hire.
fn Candidate.was_known_before(self, entry: Entry) -> Bool {
  @entries.any(other => {
    is_running = other.application() is some(period) and entry.day <= period.last
    (is_running or other.hire() is not none) and other.turn() < entry.turn()
  })
}

// The oldest is first.
pub fn Candidate.merge_would_overturn(self, other: Candidate) -> List<Introduction> {
  winners = @pooled_with(other, trial_id).standing_introductions()
  stood = @standing_introductions() + other.standing_introductions()
  stood.filter(it => not winners.has(it)).sorted_by(it => it.period.first)
}

// No saved merge has this id.
pub const trial_id = "trial"

fn Candidate.standing_introductions(self) -> List<Introduction> {
  @entries.filter_map(entry => @standing(entry))
}
