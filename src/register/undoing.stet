// Taking a merged history apart again.
part of candidate

// Strikes out the merge at that index, and returns the other candidate, with their id.
pub fn Candidate.undo_merge(edit self, index: Int, strike: Strike) -> (Text, Candidate) {
  proved require @entries.get(index)?.event is some(:merge(_))

  // Each entry goes to the one who has its address, and the merge goes to both.
  claim if fails {
    self == old self
  } else {
    is_undoing_of(old self, self, result.1)
      and result.1.entries.last() is some(struck)
      and struck.strike == strike
      and struck.event == (old @entries)[index].event
      and struck.event is :merge(it)
      and result.0 == it.absorbed.id
  }

  claim if succeeds and is_sound(old self) { is_sound(self) and is_sound(result.1) }

  :merge(merge) = copy @entries[index].event else never
  if @strike_refusal(index) is some(reason) { fail calls.invalid(reason) }

  var restored = @entries.map(entry => @restored(entry, merge.id))
  prove restored == @entries.map(entry => but_for(merge.id, entry, @email))
  prove @entries.find_last_where(it => it.event is :merge(_) and it.strike is none) == index
  restored[index].strike = strike
  prove every entry in restored { entry.hire() is none }
  prove if is_sound(self) {
    every entry in restored { not entry.is_payment() }
  }

  Party { id, name, email, .. } = merge.absorbed
  var (ours, theirs) = parted(restored, merge.absorbed)
  theirs.push(Entry { ..restored[index], address: email })
  prove every entry in theirs { entry.hire() is none }
  prove if is_sound(self) {
    every entry in theirs { not entry.is_payment() }
  }

  kept = Candidate { email: @email, name: @name, entries: ours }
  other = Candidate { email, name, entries: theirs }
  if kept.has_shared_day() or other.has_shared_day() { fail calls.invalid(days_are_taken) }
  proof is_sound_without_hire(kept)
  proof is_sound_without_hire(other)
  prove not kept.has_hire() and not other.has_hire()
  prove if is_sound(self) { not kept.has_payment() and not other.has_payment() }
  prove other.entries.last()?.strike == strike
  prove not @has_hire()
  self = kept
  (id, other)
}

// The entry without that merge's mark. It says whose it is.
fn Candidate.restored(self, entry: Entry, merge_id: Str) -> Entry {
  claim result == but_for(merge_id, entry, @email)

  filed = Entry { ..entry, address: @address_of(entry) }
  if entry.event is :introduction(it) and it.lost_in == merge_id {
    filed.marked(none)
  } else {
    filed
  }
}

// The entries that stay, and those that go back to the absorbed candidate.
fn parted(entries: [Entry], absorbed: Party) -> (List<Entry>, List<Entry>) {
  claim result.0 == entries.filter(entry => not came_under(absorbed, entry))
  claim result.1 == entries.filter(entry => came_under(absorbed, entry))
  claim every entry in result.0 + result.1 { entries.has(entry) }

  var ours = List<Entry>(), theirs = List<Entry>()
  for done, entry in entries {
    // Each list keeps the entries' order, which their places depend on.
    invariant theirs == entries[..done].filter(it => came_under(absorbed, it))

    // What doesn't go back stays.
    invariant ours == entries[..done].filter(it => not came_under(absorbed, it))

    address = entry.address else never
    if is_among(address, [absorbed.email]) or is_among(address, absorbed.other_emails) {
      theirs.push(entry)
    } else {
      ours.push(entry)
    }
  }

  (ours, theirs)
}

proof fn is_sound_without_hire(person: Candidate) {
  claim if introductions_take_turns(person) and not person.has_hire() and not person.has_payment() {
    is_sound(person)
  }
}
