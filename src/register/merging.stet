// Making one history of two.
part of candidate

// The reason is saved as the merge's note.
pub fn Candidate.merge(
  edit self,
  other: Candidate,
  merge: Merge,
  today: Date,
  reason: Str,
  stamp: Stamp,
) {
  proved require describes(merge.kept, self) and describes(merge.absorbed, other)

  // It keeps every entry of both, and is saved as it was given.
  claim if fails {
    self == old self
  } else {
    is_merge_of(old self, other, self)
      and @entries.last() == Entry { day: today, event: :merge(merge), note: reason, stamp }
  }

  // Its winners and losers are those of `pooled_with`.
  claim if succeeds {
    @entries[..@entries.size - 1] == (old self).pooled_with(other, merge.id).entries
  }

  // A hire keeps its fee, and that still has to be the fee of whoever held its day.
  claim if succeeds and is_sound(old self) and is_sound(other) { is_sound(self) }

  // It never leaves a hire that would give two introductions a day if it were struck out.
  claim if succeeds { @can_lose_hire() }

  // Only a hire can stop it.
  claim if (old self).has_hire() and other.has_hire() { fails }
  claim if not (old self).has_hire() and not other.has_hire() { succeeds }

  whole = @pooled_with(other, merge.id)
  proof counts_hires(self)
  proof counts_hires(other)
  match whole.merge_obstacle() {
    some(:both_hired) =>
      fail calls.invalid("Both have been hired. Strike out one of the hires first.")
    some(:changed_fee(_, _)) =>
      fail calls.invalid("That would change the fee for the hire. Strike out the hire first.")
    some(:stuck_hire) =>
      fail calls.invalid("The hire could then never be struck out. Strike out the hire first.")
    none => {}
  }

  prove if is_sound(self) and is_sound(other) { whole.payment_count() <= 1 }
  prove if is_sound(self) and is_sound(other) { payments_follow_hires(whole) }
  prove if is_sound(self) and is_sound(other) { is_sound(whole) }
  self = whole.with_merge(Entry { day: today, event: :merge(merge), note: reason, stamp })
}

fn Candidate.with_merge(self, entry: Entry) -> Candidate {
  proved require entry.event is :merge(_)
  claim result.has_gained(self, entry) and stays_sound(self, result)
  claim if @can_lose_hire() { result.can_lose_hire() }

  var merged = copy self
  merged.entries.push(entry)
  prove every index in 0..@entries.size {
    every strike: Strike {
      every it: Introduction {
        merged.with_strike(index, strike).was_first(it) == @with_strike(index, strike).was_first(it)
      }
    }
  }

  merged
}

proof fn counts_hires(person: Candidate) {
  claim person.has_hire() == (person.hire_count() > 0) and person.hire_count() >= 0
  claim if is_sound(person) { 0 <= person.payment_count() <= person.hire_count() }
}

pub type Obstacle = both_hired | changed_fee(hire: Hire, would_owe: Fee?) | stuck_hire

// What stops a history that `pooled_with` made from being saved.
pub fn Candidate.merge_obstacle(self) -> Obstacle? {
  claim if result is none { @hire_count() <= 1 and hires_credit_holders(self) }
  claim if result is none { @can_lose_hire() }
  claim if result is some(:stuck_hire) { not @can_lose_hire() }
  claim if @hire_count() == 0 { result is none }

  if @entries.count(entry => entry.hire() is not none) > 1 { return :both_hired }
  hire = try @hired()
  would_owe = @fee_on(hire.day, hire.salary)
  if would_owe != hire.fee { return :changed_fee(hire, would_owe) }
  if @is_hire_stuck() { :stuck_hire } else { none }
}

// Whether striking out the hire would restore an introduction whose days belong to another.
fn Candidate.is_hire_stuck(self) -> Bool {
  claim if @hire_count() <= 1 { result != @can_lose_hire() }

  index = @entries.find_where(entry => entry.hire() is not none) else return false
  var trial = copy self
  trial.entries[index].strike = Strike { reason: "", stamp: @entries[index].stamp }
  prove every strike: Strike {
    every it: Introduction {
      @with_strike(index, strike).was_first(it) == trial.was_first(it)
    }
  }

  prove every strike: Strike {
    introductions_take_turns(@with_strike(index, strike)) == introductions_take_turns(trial)
  }

  trial.has_shared_day()
}

// The address that an entry came under.
pub fn Candidate.address_of(self, entry: Entry) -> Text {
  entry.pitch()?.email else entry.address else @email
}

// The merges that stand. The latest is last.
pub fn Candidate.merges(self) -> List<Merge> { @entries.filter_map(entry => entry.merge()) }

pub fn Candidate.other_emails(self) -> List<Text> { @merges().map(it => it.absorbed.email) }

pub fn Candidate.as_party(self, id: Str) -> Party {
  Party { id, name: @name, email: @email, other_emails: @other_emails() }
}

// An entry's number among those of one address, and the id that that address was first given. A
// merge changes an entry's index in the history, but a place always means the same one.
pub data Place { link: Text, number: Int }

// One for each entry. `id` is this candidate's own.
pub fn Candidate.places(self, id: Str) -> List<Place> {
  links = Map.of(@merges(), it => (mailbox_key(it.absorbed.email), it.absorbed.id))
  var counts = Map<Text, Int>(), places = List<Place>()
  for entry in @entries {
    link = links.get(mailbox_key(@address_of(entry))) else id
    places.push(Place { link, number: counts.get_or_insert(link, 0) })
    counts[link] += 1
  }

  places
}
