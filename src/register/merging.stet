// Making one history of two, and taking it apart again.
part of candidate

// The reason is saved as the merge's note.
pub fn Candidate.merge(
  edit self,
  other: Candidate,
  merge: Merge,
  today: Date,
  reason: Str,
  stamp: Stamp,
) {
  match @merge_obstacle(other) {
    some(:both_hired) =>
      fail calls.invalid("Both have been hired. Strike out one of the hires first.")
    some(:changed_fee(_, _)) =>
      fail calls.invalid("That would change the fee for the hire. Strike out the hire first.")
    none => {}
  }

  self = @pooled_with(other, merge.id)
  @entries.push(Entry { day: today, event: :merge(merge), note: reason, stamp })
}

pub type Obstacle = both_hired | changed_fee(hire: Hire, would_owe: Fee?)

pub fn Candidate.merge_obstacle(self, other: Candidate) -> Obstacle? {
  if @hired() is not none and other.hired() is not none { return :both_hired }
  whole = @pooled_with(other, trial_id)
  hire = try whole.hired()
  would_owe = whole.fee_on(hire.day, hire.salary)
  if would_owe == hire.fee { none } else { :changed_fee(hire, would_owe) }
}

// This candidate with the entries of both, and a mark on each introduction that loses in the merge.
pub fn Candidate.pooled_with(self, other: Candidate, merge_id: Str) -> Candidate {
  // The addresses settle which goes first, so that nothing can depend on which is kept.
  whole = if @email < other.email {
    pool(self, other, merge_id)
  } else {
    pool(other, self, merge_id)
  }

  Candidate { email: @email, name: @name, entries: whole.entries }
}

// Each introduction at stake starts as a loser. Then, oldest first, it stands again unless
// something came before it.
fn pool(first: Candidate, second: Candidate, merge_id: Str) -> Candidate {
  entries = first.brought_to(second, merge_id) + second.brought_to(first, merge_id)
  var whole = Candidate { email: first.email, name: first.name, entries }
  for number in oldest_first(entries) {
    entry = copy whole.entries[number]
    :introduction(it) = entry.event else continue
    if it.lost_in != merge_id or whole.was_known_before(entry) { continue }
    if whole.is_promised_elsewhere(number, it.period) { continue }
    whole.entries[number] = entry.marked(none)
  }

  whole
}

// Each entry says whose it was, and each introduction that's at stake is marked.
fn Candidate.brought_to(self, rival: Candidate, merge_id: Str) -> List<Entry> {
  @entries.map(entry => {
    filed = Entry { ..entry, address: @address_of(entry) }
    if @is_at_stake(entry, rival) { filed.marked(merge_id) } else { filed }
  })
}

// Only a merge compares two entries of one date. So it also has to mark an introduction that's
// overturned for now, if a later strike could otherwise restore it ahead of an application.
fn Candidate.is_at_stake(self, entry: Entry, rival: Candidate) -> Bool {
  :introduction(Introduction { lost_in: none, .. }) = entry.event else return false
  @standing(entry) is not none or rival.entries.any(it => {
    it.application() is not none and it.day == entry.day and it.turn() < entry.turn()
  })
}

pub fn oldest_first(entries: [Entry]) -> List<Int> {
  List.filled_by(entries.size, number => number).sorted_by(number => entries[number].turn())
}

// Whether it was made during a direct application's period, or after the hire.
fn Candidate.was_known_before(self, entry: Entry) -> Bool {
  @entries.any(other => {
    is_running = other.application() is some(period) and entry.day <= period.last
    (is_running or other.hire() is not none) and other.turn() < entry.turn()
  })
}

// The oldest is first.
pub fn Candidate.merge_would_overturn(self, other: Candidate) -> List<Introduction> {
  winners = @pooled_with(other, trial_id).standing_introductions()
  stood = @standing_introductions() + other.standing_introductions()
  stood.filter(it => not winners.has(it)).sorted_by(it => it.period.first)
}

// No saved merge has this id.
pub const trial_id = "trial"

fn Candidate.standing_introductions(self) -> List<Introduction> {
  @entries.filter_map(entry => @standing(entry))
}

// The address that an entry came under.
pub fn Candidate.address_of(self, entry: Entry) -> Text {
  entry.pitch()?.email else entry.address else @email
}

// Strikes out the merge at that position, and returns the other candidate, with their id.
pub fn Candidate.undo_merge(edit self, number: Int, strike: Strike) -> (Text, Candidate) {
  :merge(merge) = copy @entries[number].event else panic("only a merge is undone")
  if @strike_refusal(@entries[number]) is some(reason) { fail calls.invalid(reason) }

  var restored = @entries.map(entry => {
    filed = Entry { ..entry, address: @address_of(entry) }
    if entry.event is :introduction(it) and it.lost_in == merge.id {
      filed.marked(none)
    } else {
      filed
    }
  })

  restored[number].strike = strike
  Party { id, name, email, .. } = merge.absorbed
  kept = Candidate { ..self, entries: restored.filter(entry => not goes_to(merge.absorbed, entry)) }
  theirs = restored.filter(entry => goes_to(merge.absorbed, entry))
  other = Candidate {
    email,
    name,
    entries: theirs + [Entry { ..restored[number], address: email }],
  }

  if kept.has_shared_day() or other.has_shared_day() { fail calls.invalid(days_are_taken) }
  self = kept
  (id, other)
}

fn goes_to(party: Party, entry: Entry) -> Bool {
  address = entry.address else return false
  mailbox_key(party.email) == mailbox_key(address)
    or party.other_emails.any(it => mailbox_key(it) == mailbox_key(address))
}

// The merges that stand. The latest is last.
pub fn Candidate.merges(self) -> List<Merge> { @entries.filter_map(entry => entry.merge()) }

pub fn Candidate.other_emails(self) -> List<Text> { @merges().map(it => it.absorbed.email) }

pub fn Candidate.as_party(self, id: Str) -> Party {
  Party { id, name: @name, email: @email, other_emails: @other_emails() }
}

// An entry's number among those of one address, and the id that that address was first given. A
// merge moves entries about, but a place always means the same one.
pub data Place { link: Text, number: Int }

// One for each entry. `id` is this candidate's own.
pub fn Candidate.places(self, id: Str) -> List<Place> {
  links = Map.of(@merges(), it => (mailbox_key(it.absorbed.email), it.absorbed.id))
  var counts = Map<Text, Int>(), places = List<Place>()
  for entry in @entries {
    link = links.get(mailbox_key(@address_of(entry))) else id
    places.push(Place { link, number: counts.get_or_insert(link, 0) })
    counts[link] += 1
  }

  places
}
