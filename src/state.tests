// These tests break each rule in `State.rules` on purpose. The mutations never do, so nothing else
// would notice if a rule were weakened or removed.

import ./register/candidate { applies, asking, hires, jane, stamp_of, strikes, submits }
import ./register/dates { march }
import ./register/entry { Event, Fee, Hire, Merge, Party, Pitch, Renaming, Strike }

// North introduced Jane for days 1 to 10, and it's now day 5. Each recruiter has their agency's id.
fn sample_state() -> State {
  var sample = State { terms: Terms { introduction_days: 10, application_days: 10 } }
  var person = jane()
  for id in ["north", "west"] {
    sample.agencies.insert(id, Agency { name: "An agency", rate: 20 })
    sample.recruiters.insert(id, id)
  }

  _ = submits(edit person, "north", 1)
  person.interview(march(2), "", stamp_of("hal"))
  sample.candidates.insert("jane", Private(employer, person))
  sample
}

fn change_jane(edit db: State, make_edit: fn(edit Candidate)) {
  stored = db.candidates.get("jane") else panic("she's in the sample")
  var person: Candidate = copy (stored.read(private_rows.read_as(stored.owner)) else never)
  make_edit(edit person)
  db.candidates.put("jane", Private(employer, person))
}

fn may_change_jane(user_id: Str, role: Role, make_edit: fn(edit Candidate)) -> Bool {
  is_allowed(user_id, role, db => change_jane(edit db, make_edit))
}

fn may_add(before: State, role: Role, entry: Entry) -> Bool {
  is_allowed(
    entry.stamp.user_id,
    role,
    before,
    db => change_jane(edit db, person => person.entries.push(entry)),
  )
}

fn is_allowed(
  user_id: Str,
  role: Role,
  before: State = sample_state(),
  make_edit: fn(edit State),
) -> Bool {
  var after = copy before, tx = saved_state.fake_tx(user_id, stamp_of(user_id).at, role.rank())
  make_edit(edit after)
  saved_state.run_rules(before, after, edit tx)
  tx.broken_rule is none
}

test "only staff can set someone else's name" {
  expect is_allowed("ann", :recruiter, db => db.names.put("ann", "Ann"))
  expect not is_allowed("bo", :recruiter, db => db.names.put("ann", "Ann"))
  expect is_allowed("hal", :staff, db => db.names.put("ann", "Ann"))
}

test "only an admin adds or edits an agency, and none is removed" {
  (id, agency) = (each("north", "west"), Agency { name: "West", rate: 25 })
  expect is_allowed("ada", :admin, db => db.agencies.put(id, agency))
  expect not is_allowed("hal", :staff, db => db.agencies.put(id, agency))
  expect not is_allowed("ada", :admin, db => db.agencies.remove("north"))
}

test "only staff say which agency a recruiter works for" {
  expect is_allowed("hal", :staff, db => db.recruiters.put("wes", "north"))
  expect not is_allowed("wes", :recruiter, db => db.recruiters.put("wes", "north"))
}

test "staff send an invitation in their own name, and only they or the invited remove it" {
  var sent = sample_state()
  sent.inviters.put("pat", "ada")
  expect is_allowed("hal", :staff, sent, db => db.inviters.put("pat", "hal"))
  expect is_allowed("hal", :staff, sent, db => db.inviters.remove("pat"))
  expect is_allowed("pat", :recruiter, sent, db => db.inviters.remove("pat"))
  expect not is_allowed("ada", :admin, sent, db => db.inviters.put("pat", "hal"))
  expect not is_allowed("wes", :recruiter, sent, db => db.inviters.put("pat", "wes"))
  expect not is_allowed("wes", :recruiter, sent, db => db.inviters.remove("pat"))
}

test "only an admin sets the terms" {
  expect is_allowed("ada", :admin, db => { db.terms.introduction_days = 1 })
  expect not is_allowed("hal", :staff, db => { db.terms.introduction_days = 1 })
}

test "nothing in a history is edited or deleted" {
  expect not is_allowed("ada", :admin, db => db.candidates.remove("jane"))
  expect not may_change_jane("ada", :admin, person => person.entries.clear())
  expect not may_change_jane("ada", :admin, person => { person.email = "joan@example.org" })
  expect not may_change_jane("ada", :admin, person => { person.name = "Joan" })
  expect not may_change_jane("ada", :admin, person => {
    person.entries[0].event = :introduction(asking("north", 1, days: 3))
  })
}

test "only staff correct a name, today, with an entry that has both names" {
  (role, day) = (each(Role.recruiter, Role.staff), each(4, 5))
  (old_name, new_name, name) = (each("Jane", "Jo"), each("Jane", "Joan"), each("Jane", "Joan"))
  event = Event.renaming(Renaming { old_name, new_name })
  is_saved = may_change_jane("hal", role, person => {
    person.entries.push(Entry { day: march(day), event, note: "", stamp: stamp_of("hal") })
    person.name = name
  })

  is_true = old_name == "Jane" and new_name == "Joan" and name == "Joan"
  expect is_saved == (role is :staff and day == 5 and is_true)
}

test "nobody strikes out the correction of a name" {
  var db = sample_state()
  change_jane(edit db, person => person.rename("Joan", march(5), stamp_of("hal")))
  expect may_strike(db, 1) and not may_strike(db, 2)
}

test "a recruiter submits only for their own agency, and only today" {
  expect may_change_jane("west", :recruiter, person => { _ = submits(edit person, "west", 5) })
  day = each(4, 6)
  expect not may_change_jane("west", :recruiter, person => {
    _ = submits(edit person, "west", day)
  })

  (user_id, role) = each(("north", Role.recruiter), ("ada", Role.admin))
  expect not may_change_jane(user_id, role, person => {
    _ = person.submit(asking("west", 5), "", stamp_of(user_id))
  })
}

test "only staff record an application, in their own name, and not for the future" {
  expect may_change_jane("hal", :staff, person => applies(edit person, 3))
  expect not may_change_jane("hal", :recruiter, person => applies(edit person, 3))
  expect not may_change_jane("ada", :admin, person => applies(edit person, 3))
  expect not may_change_jane("hal", :staff, person => applies(edit person, 6))
}

test "the first introduction holds until its period ends" {
  second = Entry {
    day: march(5),
    event: :introduction(asking("west", 5)),
    note: "",
    stamp: stamp_of("west"),
  }

  expect not may_change_jane("west", :recruiter, person => person.entries.push(second))
}

fn hire_entry(fee: Fee?) -> Entry {
  hire = Hire { day: march(5), position: "Welder", salary: 50_000, fee }
  Entry { day: march(5), event: :hire(hire), note: "", stamp: stamp_of("hal") }
}

test "a hire credits just the agency that was in force, once" {
  var db = sample_state()
  fee = Fee { agency_id: "north", rate: 20, amount: 10_000 }
  expect may_add(db, :staff, hire_entry(fee))
  expect not may_add(db, :staff, hire_entry(none))
  expect not may_add(db, :staff, hire_entry(Fee { ..fee, agency_id: "west" }))
  expect not may_add(db, :staff, hire_entry(Fee { ..fee, amount: 1 }))
  change_jane(edit db, person => { _ = hires(edit person, 5) })
  expect not may_add(db, :staff, hire_entry(fee))
}

test "only an admin records a payment, and no fee is paid twice" {
  var db = sample_state()
  payment = Entry { day: march(5), event: :payment, note: "", stamp: stamp_of("hal") }
  expect not may_add(db, :admin, payment)
  change_jane(edit db, person => { _ = hires(edit person, 5) })
  expect may_add(db, :admin, payment) and not may_add(db, :staff, payment)
  change_jane(edit db, person => person.entries.push(payment))
  expect not may_add(db, :admin, payment)
}

test "only an admin strikes out an entry, and never an agency's" {
  expect may_change_jane("ada", :admin, person => strikes(edit person, 1))
  expect not may_change_jane("hal", :staff, person => strikes(edit person, 1))
  expect not may_change_jane("ada", :admin, person => {
    person.entries[0].strike = Strike { reason: "Too dear", stamp: stamp_of("ada") }
  })
}

test "only an admin records an application that overturns an introduction" {
  expect may_change_jane("hal", :admin, person => applies(edit person, 0))
  expect not may_change_jane("hal", :staff, person => applies(edit person, 0))
}

test "only an admin records a hire that overturns an introduction" {
  var db = sample_state()
  change_jane(edit db, person => applies(edit person, -20))
  (role, day) = (each(Role.staff, Role.admin), each(0, 1))
  is_saved = is_allowed("hal", role, db, after => {
    change_jane(edit after, person => { _ = hires(edit person, day) })
  })

  expect is_saved == (role is :admin or day == 1)
}

fn submission_entry(event: Event) -> Entry {
  Entry { day: march(5), event, note: "", stamp: stamp_of("west") }
}

// Whether West may begin a new candidate's history with these entries.
fn may_start(before: State, entries: [Entry]) -> Bool {
  omar = Candidate { email: "omar@example.org", name: "Omar", entries }
  is_allowed("west", :recruiter, before, db => db.candidates.put("omar", Private(employer, omar)))
}

test "an introduction gets the length and the rate that are set, and no others" {
  var db = sample_state()
  db.terms.application_days = 11
  db.agencies.put("north", Agency { name: "North", rate: 20.01 })
  (days, rate) = (each(9, 10, 11), each(Rate(19.99), Rate(20), Rate(20.01)))
  asked = Introduction { ..asking("west", 5, days), rate }
  expect may_start(db, [submission_entry(:introduction(asked))]) == (days == 10 and rate == 20)
}

test "an application gets the length that's set, and no other" {
  var db = sample_state()
  db.terms.introduction_days = 11
  days = each(9, 10, 11)
  expect may_add(db, :staff, application_entry(days)) == (days == 10)
}

fn application_entry(days: Int) -> Entry {
  period = Period.lasting(march(5), days)
  Entry { day: march(5), event: :application(period), note: "", stamp: stamp_of("hal") }
}

test "a paused agency records nothing" {
  var db = sample_state()
  (is_paused, asked) = (each(false, true), asking("west", 5))
  db.agencies.put("west", Agency { name: "West", rate: 20, is_paused })
  expect may_start(db, [submission_entry(:introduction(asked))]) != is_paused
  expect may_add(db, :recruiter, submission_entry(:refused_submission(asked.pitch))) != is_paused
}

test "no change records a submission beyond its agency's daily limit" {
  var db = sample_state()
  (daily_limit, count) = (each(1..=4), each(1, 2))
  db.agencies.put("west", Agency { name: "West", rate: 20, daily_limit })
  for day in [4, 5] {
    change_jane(edit db, person => { _ = submits(edit person, "west", day) })
  }

  // Of those two refusals, only today's counts.
  is_saved = is_allowed("west", :recruiter, db, after => {
    for number in 0..count {
      var person = Candidate { email: "{number}@example.org", name: "Omar" }
      _ = submits(edit person, "west", 5)
      after.candidates.put("{number}", Private(employer, person))
    }
  })

  expect is_saved == (1 + count <= daily_limit)
}

test "an agency isn't refused a candidate whom nobody holds" {
  refusal = submission_entry(:refused_submission(asking("west", 5).pitch))
  expect not may_start(sample_state(), [refusal])
}

test "a history begins with one entry, which stands" {
  (db, asked) = (sample_state(), asking("west", 5))
  first = submission_entry(:introduction(asked))
  expect may_start(db, [first]) and not may_start(db, [])
  expect not may_start(db, [
    application_entry(10),
    submission_entry(:refused_submission(asked.pitch)),
  ])
  expect not may_start(db, [Entry { ..first, strike: Strike { reason: "No", stamp: first.stamp } }])
}

test "an entry's stamp has the time of its change" {
  early = Stamp { user_id: "hal", at: march(4).start_of_day() }
  expect not may_add(sample_state(), :staff, Entry { ..application_entry(10), stamp: early })
}

test "a strike has a reason, and the name and the time of its own change" {
  fair = Strike { reason: "A slip", stamp: stamp_of("ada") }
  strike = each(
    fair,
    Strike { ..fair, reason: " " },
    Strike { ..fair, stamp: stamp_of("hal") },
    Strike { ..fair, stamp: Stamp { user_id: "ada", at: march(4).start_of_day() } },
  )
  expect may_change_jane("ada", :admin, person => { person.entries[1].strike = strike })
    == (strike == fair)
}

fn may_strike(before: State, index: Int) -> Bool {
  strike = Strike { reason: "A slip", stamp: stamp_of("ada") }
  is_allowed("ada", :admin, before, db => {
    change_jane(edit db, person => { person.entries[index].strike = strike })
  })
}

test "a hire freezes the applications, and a payment freezes the hire" {
  var db = sample_state()
  change_jane(edit db, person => applies(edit person, 3))
  expect may_strike(db, 2) and may_add(db, :admin, application_entry(10))
  change_jane(edit db, person => { _ = hires(edit person, 5) })
  expect not may_strike(db, 2) and not may_add(db, :admin, application_entry(10))
  expect may_strike(db, 3)
  change_jane(edit db, person => person.pay(march(5), "", stamp_of("ada")))
  expect not may_strike(db, 3) and may_strike(db, 4)
}

test "nobody is interviewed before they were known, or paid for before they were hired" {
  var db = sample_state()
  change_jane(edit db, person => { _ = hires(edit person, 4) })
  (event, first_day) = each((Event.interview, 1), (Event.payment, 4))
  entry = Entry { day: march(first_day), event, note: "", stamp: stamp_of("ada") }
  expect may_add(db, :admin, entry)
  expect not may_add(db, :admin, Entry { ..entry, day: march(first_day - 1) })
}

// The sample, in which West has also introduced Jane at her home address, on day 3.
fn with_two_janes() -> State {
  var db = sample_state(), home = Candidate { email: "jane@home.example", name: "J. Doe" }
  asked = asking("west", 3)
  pitch = Pitch { ..asked.pitch, email: home.email }
  _ = home.submit(Introduction { ..asked, pitch }, "", stamp_of("west"))
  db.candidates.insert("home", Private(employer, home))
  db
}

fn saved(db: State, id: Str) -> Candidate {
  history_in(db, id, private_rows.read_as(employer)) else panic("they're in the sample")
}

// Jane's entries are then North's introduction, the interview, West's introduction and the merge.
fn merge_home(edit db: State) {
  home = saved(db, "home")
  db.candidates.remove("home")
  change_jane(edit db, person => {
    merge = Merge { id: "m", kept: person.as_party("jane"), absorbed: home.as_party("home") }
    person.merge(home, merge, march(5), "One person", stamp_of("ada"))
  })
}

test "only an admin merges, in their own name" {
  (user_id, role) = (each("ada", "hal"), each(Role.staff, Role.admin))
  expect is_allowed(user_id, role, with_two_janes(), db => merge_home(edit db))
    == (user_id == "ada" and role is :admin)
}

test "a merge loses and edits nothing, says truly who was merged, and lets no two share a day" {
  fault = each(0..11)
  expect not is_allowed("ada", :admin, with_two_janes(), db => {
    merge_home(edit db)
    change_jane(edit db, person => {
      :merge(merge) = copy person.entries[3].event else panic("the merge is last")
      match fault {
        0 => _ = person.entries.remove(1)
        1 => person.entries[1].note = "Edited"
        2 => person.entries[1].address = "jane@home.example"
        3 => person.entries[2] = person.entries[2].marked(none)
        4 => person.entries[2] = person.entries[2].marked("another")
        5 => person.name = "J. Doe"
        6 => person.entries[3].note = " "
        7 => person.entries[3] = Entry { ..person.entries[3], day: march(4) }
        8 => person.entries[3].event =
          :merge(Merge { ..merge, absorbed: Party { ..merge.absorbed, id: "jo" } })
        9 => person.entries[3].event =
          :merge(Merge { ..merge, absorbed: Party { ..merge.absorbed, name: "Jo" } })
        else => _ = person.entries.pop()
      }
    })
  })
}

test "nothing but a merge of two candidates adds a merge, or marks a loser" {
  var merged = with_two_janes()
  merge_home(edit merged)
  expect not may_add(sample_state(), :admin, saved(merged, "jane").entries[3])
  expect not may_change_jane("ada", :admin, person => {
    person.entries[0] = person.entries[0].marked("m")
  })

  expect not may_start(sample_state(), [
    submission_entry(:introduction(asking("west", 5))).marked("m"),
  ])
}

fn undo_home(edit db: State) {
  var person = saved(db, "jane")
  (id, home) = person.undo_merge(3, Strike { reason: "Two people", stamp: stamp_of("ada") })
  db.candidates.put("jane", Private(employer, person))
  db.candidates.put(id, Private(employer, home))
}

test "only an admin undoes a merge, in their own name" {
  var merged = with_two_janes()
  merge_home(edit merged)
  (user_id, role) = (each("ada", "hal"), each(Role.staff, Role.admin))
  expect is_allowed(user_id, role, merged, db => undo_home(edit db))
    == (user_id == "ada" and role is :admin)
  expect not may_strike(merged, 3)
}

test "undoing a merge gives each their own entries, name and id, and restores its losers" {
  var merged = with_two_janes()
  merge_home(edit merged)
  fault = each(0..7)
  expect not is_allowed("ada", :admin, merged, db => {
    undo_home(edit db)
    var person = saved(db, "jane"), home = saved(db, "home"), home_id = "home"
    match fault {
      0 => _ = person.entries.remove(1)
      1 => _ = person.entries.pop()
      2 => home.entries.insert(1, person.entries.remove(1))
      3 => home.entries[0] = home.entries[0].marked("m")
      4 => home.name = "Jo"
      5 => person.name = "Jo"
      else => home_id = "new"
    }

    db.candidates.remove("home")
    db.candidates.put("jane", Private(employer, person))
    db.candidates.put(home_id, Private(employer, home))
  })
}
