// Making one history of two, and taking it apart again.
part of candidate

// The reason is saved as the merge's note.
pub fn Candidate.merge(
  edit self,
  other: Candidate,
  merge: Merge,
  today: Date,
  reason: Str,
  stamp: Stamp,
) {
  proved require describes(merge.kept, self) and describes(merge.absorbed, other)

  // It keeps every entry of both, and is saved as it was given.
  claim if fails {
    self == old self
  } else {
    is_merge_of(old self, other, self)
      and @entries.last() == Entry { day: today, event: :merge(merge), note: reason, stamp }
  }

  // Its winners and losers are those of `pooled_with`.
  claim if succeeds {
    @entries[..@entries.size - 1] == (old self).pooled_with(other, merge.id).entries
  }

  // A hire keeps its fee, and that still has to be the fee of whoever held its day.
  claim if succeeds and is_sound(old self) and is_sound(other) { is_sound(self) }

  // Only a hire can stop it.
  claim if (old self).has_hire() and other.has_hire() { fails }
  claim if not (old self).has_hire() and not other.has_hire() { succeeds }

  whole = @pooled_with(other, merge.id)
  proof counts_hires(self)
  proof counts_hires(other)
  match whole.merge_obstacle() {
    some(:both_hired) =>
      fail calls.invalid("Both have been hired. Strike out one of the hires first.")
    some(:changed_fee(_, _)) =>
      fail calls.invalid("That would change the fee for the hire. Strike out the hire first.")
    none => {}
  }

  prove if is_sound(self) and is_sound(other) { whole.payment_count() <= 1 }
  prove if is_sound(self) and is_sound(other) { payments_follow_hires(whole) }
  prove if is_sound(self) and is_sound(other) { is_sound(whole) }
  self = whole.with_merge(Entry { day: today, event: :merge(merge), note: reason, stamp })
}

fn Candidate.with_merge(self, entry: Entry) -> Candidate {
  proved require entry.event is :merge(_)
  claim result.has_gained(self, entry) and stays_sound(self, result)

  var merged = copy self
  merged.entries.push(entry)
  merged
}

proof fn counts_hires(person: Candidate) {
  claim person.has_hire() == (person.hire_count() > 0) and person.hire_count() >= 0
  claim if is_sound(person) { 0 <= person.payment_count() <= person.hire_count() }
}

proof fn is_sound_without_hire(person: Candidate) {
  claim if introductions_take_turns(person) and not person.has_hire() and not person.has_payment() {
    is_sound(person)
  }
}

pub type Obstacle = both_hired | changed_fee(hire: Hire, would_owe: Fee?)

// What stops a history that `pooled_with` made from being saved.
pub fn Candidate.merge_obstacle(self) -> Obstacle? {
  claim if result is none { @hire_count() <= 1 and hires_credit_holders(self) }
  claim if @hire_count() == 0 { result is none }

  if @entries.count(entry => entry.hire() is not none) > 1 { return :both_hired }
  hire = try @hired()
  would_owe = @fee_on(hire.day, hire.salary)
  if would_owe == hire.fee { none } else { :changed_fee(hire, would_owe) }
}

// This candidate with the entries of both, and a mark on each introduction that loses in the merge.
pub fn Candidate.pooled_with(self, other: Candidate, merge_id: Str) -> Candidate {
  claim introductions_take_turns(result) and result.has_no_late_winner()
  claim result.spares(self) and result.spares(other)
  claim result.email == @email and result.name == @name
  claim result.entries.size == @entries.size + other.entries.size
  claim has_both(result, self, other, merge_id)
  claim result.hire_count() == @hire_count() + other.hire_count()
  claim result.payment_count() == @payment_count() + other.payment_count()
  claim every day: Date {
    if @has_earned_fee_by(day) or other.has_earned_fee_by(day) { result.has_earned_fee_by(day) }
  }

  claim every entry in result.entries {
    if entry.is_payment() {
      (@entries + other.entries).any(it => it.is_payment() and it.day == entry.day)
    }
  }

  // The addresses settle which goes first, so that nothing can depend on which is kept.
  whole = if @email < other.email {
    pool(self, other, merge_id)
  } else {
    pool(other, self, merge_id)
  }

  Candidate { email: @email, name: @name, entries: whole.entries }
}

pub proof fn either_may_be_kept(one: Candidate, other: Candidate, merge_id: Str) {
  require one.email != other.email
  claim one.pooled_with(other, merge_id).entries == other.pooled_with(one, merge_id).entries
}

// Each introduction at stake starts as a loser. Then, oldest first, it stands again unless
// something came before it.
fn pool(first: Candidate, second: Candidate, merge_id: Str) -> Candidate {
  claim introductions_take_turns(result) and result.has_no_late_winner()
  claim result.spares(first) and result.spares(second)
  claim result.entries.size == first.entries.size + second.entries.size
  claim has_at(result, 0, first, merge_id) and has_at(result, first.entries.size, second, merge_id)
  claim result.hire_count() == first.hire_count() + second.hire_count()
  claim result.payment_count() == first.payment_count() + second.payment_count()

  start = all_losing(first, second, merge_id)
  whole = start.with_winners(merge_id)
  prove every number, entry in first.entries {
    if first.stands(entry) {
      whole.stands(whole.entries[number]) or whole.was_beaten(whole.entries[number])
    }
  }

  prove every number, entry in first.entries {
    if first.stands(entry) and whole.stands(whole.entries[number]) {
      whole.entries[number].event == entry.event
    }
  }

  prove every number, entry in second.entries {
    if second.stands(entry) {
      whole.stands(whole.entries[first.entries.size + number])
        or whole.was_beaten(whole.entries[first.entries.size + number])
    }
  }

  prove every number, entry in second.entries {
    if second.stands(entry) and whole.stands(whole.entries[first.entries.size + number]) {
      whole.entries[first.entries.size + number].event == entry.event
    }
  }

  whole
}

fn all_losing(first: Candidate, second: Candidate, merge_id: Str) -> Candidate {
  claim every entry in result.entries { not result.stands(entry) }
  claim every number, entry in first.entries {
    if first.stands(entry) { lost_in(result.entries[number], merge_id) }
  }

  claim every number, entry in second.entries {
    if second.stands(entry) {
      lost_in(result.entries[first.entries.size + number], merge_id)
    }
  }

  claim result.entries.size == first.entries.size + second.entries.size
  claim has_at(result, 0, first, merge_id) and has_at(result, first.entries.size, second, merge_id)
  claim result.hire_count() == first.hire_count() + second.hire_count()
  claim result.payment_count() == first.payment_count() + second.payment_count()

  entries = first.brought_to(second, merge_id) + second.brought_to(first, merge_id)
  whole = Candidate { email: first.email, name: first.name, entries }
  prove every day: Date {
    if first.has_applied(day, day) or second.has_applied(day, day) { whole.has_applied(day, day) }
  }

  prove every day: Date {
    if first.was_hired_before(day) or second.was_hired_before(day) { whole.was_hired_before(day) }
  }

  whole
}

fn Candidate.with_winners(self, merge_id: Str) -> Candidate {
  proved require every entry in @entries { not @stands(entry) }
  claim introductions_take_turns(result) and result.has_no_late_winner()
  claim result.only_restores(self, merge_id)
  claim every entry in result.entries {
    if lost_in(entry, merge_id) { result.was_beaten(entry) }
  }

  claim result.hire_count() == @hire_count() and result.payment_count() == @payment_count()

  var whole = copy self
  order = oldest_first(@entries)
  for done, number in order {
    invariant whole.only_restores(self, merge_id)
    invariant every it in whole.entries {
      if whole.stands(it) { done > 0 and is_no_later(it, @entries[order[done - 1]]) }
    }

    invariant every k in 0..done {
      if lost_in(whole.entries[order[k]], merge_id) { whole.was_beaten(@entries[order[k]]) }
    }

    whole.restore_if_first(number, merge_id)
  }

  whole
}

fn Candidate.restore_if_first(edit self, number: Int, merge_id: Str) {
  proved require 0 <= number < @entries.size
  proved require every it in @entries {
    if @stands(it) { is_no_later(it, @entries[number]) }
  }

  spec was = old self
  claim @entries.size == was.entries.size
    and every i, it in @entries { i == number or it == was.entries[i] }
  claim every it: Introduction { @was_first(it) == was.was_first(it) }
  claim @only_restores(was, merge_id)
  claim if introductions_take_turns(was) { introductions_take_turns(self) }
  claim if was.has_no_late_winner() { @has_no_late_winner() }
  claim if lost_in(@entries[number], merge_id) { @was_beaten(was.entries[number]) }
  claim every it: Entry {
    if was.was_beaten(it) { @was_beaten(it) }
  }

  claim @hire_count() == was.hire_count() and @payment_count() == was.payment_count()

  entry = copy @entries[number]
  :introduction(it) = entry.event else return
  if it.lost_in != merge_id or @was_known_before(entry) { return }
  if @is_promised_elsewhere(number, it.period) { return }
  @entries[number] = entry.marked(none)
  prove every held: Introduction { @was_first(held) == was.was_first(held) }
}

// Each entry says whose it was, and each introduction that's at stake is marked.
fn Candidate.brought_to(self, rival: Candidate, merge_id: Str) -> List<Entry> {
  @entries.map(entry => {
    filed = Entry { ..entry, address: @address_of(entry) }
    if @is_at_stake(entry, rival) { filed.marked(merge_id) } else { filed }
  })
}

// Only a merge compares two entries of one date. So it also has to mark an introduction that's
// overturned for now, if a later strike could otherwise restore it ahead of an application.
fn Candidate.is_at_stake(self, entry: Entry, rival: Candidate) -> Bool {
  :introduction(Introduction { lost_in: none, .. }) = entry.event else return false
  @standing(entry) is not none or rival.entries.any(it => {
    it.application() is not none and it.day == entry.day and it.turn() < entry.turn()
  })
}

pub fn oldest_first(entries: [Entry]) -> List<Int> {
  claim every number in result { 0 <= number < entries.size }
  claim every number in 0..entries.size { result.has(number) }
  claim every k in 1..result.size { is_no_later(entries[result[k - 1]], entries[result[k]]) }

  List.filled_by(entries.size, number => number).sorted_by(number => entries[number].turn())
}

// Whether it was made during a direct application's period, or after the hire.
fn Candidate.was_known_before(self, entry: Entry) -> Bool {
  @entries.any(other => {
    is_running = other.application() is some(period) and entry.day <= period.last
    (is_running or other.hire() is not none) and other.turn() < entry.turn()
  })
}

// The oldest is first.
pub fn Candidate.merge_would_overturn(self, other: Candidate) -> List<Introduction> {
  winners = @pooled_with(other, trial_id).standing_introductions()
  stood = @standing_introductions() + other.standing_introductions()
  stood.filter(it => not winners.has(it)).sorted_by(it => it.period.first)
}

// No saved merge has this id.
pub const trial_id = "trial"

fn Candidate.standing_introductions(self) -> List<Introduction> {
  @entries.filter_map(entry => @standing(entry))
}

// The address that an entry came under.
pub fn Candidate.address_of(self, entry: Entry) -> Text {
  entry.pitch()?.email else entry.address else @email
}

// Strikes out the merge at that position, and returns the other candidate, with their id.
pub fn Candidate.undo_merge(edit self, number: Int, strike: Strike) -> (Text, Candidate) {
  proved require @entries.get(number)?.event is some(:merge(_))

  claim if fails {
    self == old self
  } else {
    is_undoing_of(old self, self, result.1)
      and result.1.entries.last() is some(struck)
      and struck.strike == strike
      and struck.event == (old @entries)[number].event
      and struck.event is :merge(it)
      and result.0 == it.absorbed.id
  }

  claim if succeeds and is_sound(old self) { is_sound(self) and is_sound(result.1) }

  :merge(merge) = copy @entries[number].event else never
  if @strike_refusal(number) is some(reason) { fail calls.invalid(reason) }

  var restored = @entries.map(entry => @restored(entry, merge.id))
  prove restored == @entries.map(entry => but_for(merge.id, entry, @email))
  prove @entries.find_last_where(it => it.event is :merge(_) and it.strike is none) == number
  restored[number].strike = strike
  prove every entry in restored { entry.hire() is none }
  prove if is_sound(self) {
    every entry in restored { not entry.is_payment() }
  }

  Party { id, name, email, .. } = merge.absorbed
  var (ours, theirs) = parted(restored, merge.absorbed)
  theirs.push(Entry { ..restored[number], address: email })
  prove every entry in theirs { entry.hire() is none }
  prove if is_sound(self) {
    every entry in theirs { not entry.is_payment() }
  }

  kept = Candidate { email: @email, name: @name, entries: ours }
  other = Candidate { email, name, entries: theirs }
  if kept.has_shared_day() or other.has_shared_day() { fail calls.invalid(days_are_taken) }
  proof is_sound_without_hire(kept)
  proof is_sound_without_hire(other)
  prove not kept.has_hire() and not other.has_hire()
  prove if is_sound(self) { not kept.has_payment() and not other.has_payment() }
  prove other.entries.last()?.strike == strike
  prove not @has_hire()
  self = kept
  (id, other)
}

// The entry without that merge's mark. It says whose it is.
fn Candidate.restored(self, entry: Entry, merge_id: Str) -> Entry {
  claim result == but_for(merge_id, entry, @email)

  filed = Entry { ..entry, address: @address_of(entry) }
  if entry.event is :introduction(it) and it.lost_in == merge_id {
    filed.marked(none)
  } else {
    filed
  }
}

// The entries that stay, and those that go back to the absorbed candidate.
fn parted(entries: [Entry], absorbed: Party) -> (List<Entry>, List<Entry>) {
  claim result.0 == entries.filter(entry => not came_under(absorbed, entry))
  claim result.1 == entries.filter(entry => came_under(absorbed, entry))
  claim every entry in result.0 + result.1 { entries.has(entry) }

  var ours = List<Entry>(), theirs = List<Entry>()
  for done, entry in entries {
    invariant ours == entries[..done].filter(it => not came_under(absorbed, it))
    invariant theirs == entries[..done].filter(it => came_under(absorbed, it))

    address = entry.address else never
    if is_among(address, [absorbed.email]) or is_among(address, absorbed.other_emails) {
      theirs.push(entry)
    } else {
      ours.push(entry)
    }
  }

  (ours, theirs)
}

// The merges that stand. The latest is last.
pub fn Candidate.merges(self) -> List<Merge> { @entries.filter_map(entry => entry.merge()) }

pub fn Candidate.other_emails(self) -> List<Text> { @merges().map(it => it.absorbed.email) }

pub fn Candidate.as_party(self, id: Str) -> Party {
  Party { id, name: @name, email: @email, other_emails: @other_emails() }
}

// An entry's number among those of one address, and the id that that address was first given. A
// merge moves entries about, but a place always means the same one.
pub data Place { link: Text, number: Int }

// One for each entry. `id` is this candidate's own.
pub fn Candidate.places(self, id: Str) -> List<Place> {
  links = Map.of(@merges(), it => (mailbox_key(it.absorbed.email), it.absorbed.id))
  var counts = Map<Text, Int>(), places = List<Place>()
  for entry in @entries {
    link = links.get(mailbox_key(@address_of(entry))) else id
    places.push(Place { link, number: counts.get_or_insert(link, 0) })
    counts[link] += 1
  }

  places
}
