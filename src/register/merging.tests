import ./candidate { asking }
import ./dates { march }
import ./entry { Pitch }

pub fn work() -> Candidate { Candidate { email: "jane@work.example", name: "Jane Doe" } }
pub fn home() -> Candidate { Candidate { email: "jane@home.example", name: "J. Doe" } }

fn at(day: Int, hour: Int) -> Stamp {
  Stamp { user_id: "ada", at: march(day).start_of_day() + 1h * hour }
}

fn introduce(edit person: Candidate, agency_id: Str, day: Int, hour: Int = 9) {
  asked = asking(agency_id, day)
  pitch = Pitch { ..asked.pitch, email: person.email }
  _ = person.submit(Introduction { ..asked, pitch }, "", at(day, hour))
}

fn apply_on(edit person: Candidate, day: Int, hour: Int = 9) {
  person.apply(Period.lasting(march(day), 6), person.email, "", at(day, hour))
}

// Each loser's agency and day of March, which have to be the same whichever is kept.
fn losers(one: Candidate, other: Candidate) -> List<Text> {
  named = one.merge_would_overturn(other).map(it => "{it.pitch.agency_id} {it.period.first.day}")
  expect other.merge_would_overturn(one).size == named.size
  expect one.pooled_with(other, "m").entries == other.pooled_with(one, "m").entries
  named
}

test "an introduction loses to an earlier one through its last day, even the same agency's" {
  (agency, day) = (each("north", "west"), each(2, 10, 11))
  var one = work(), other = home()
  introduce(edit one, "north", 1)
  introduce(edit other, agency, day)
  expect losers(one, other) == if day <= 10 { ["{agency} {day}"] } else { [] }
}

test "a loser blocks nobody" {
  var one = work(), other = home()
  introduce(edit one, "north", 1)
  introduce(edit other, "west", 5)
  introduce(edit one, "east", 12)
  introduce(edit other, "north", 15)
  expect losers(one, other) == ["west 5", "north 15"]
}

test "an introduction loses to an application through its last day" {
  day = each(0, 2, 6, 7)
  var one = work(), other = home()
  apply_on(edit one, 1)
  introduce(edit other, "west", day)
  expect losers(one, other) == if 2 <= day <= 6 { ["west {day}"] } else { [] }
}

test "on the same date, whichever was recorded first came first" {
  (rival, hour) = (each("introduction", "application", "hire"), each(8, 10))
  var one = work(), other = home()
  apply_on(edit one, -20)
  match rival {
    "introduction" => introduce(edit one, "north", 5, hour)
    "application" => apply_on(edit one, 5, hour)
    else => one.hire(march(5), "Welder", 50_000, at(5, hour))
  }

  introduce(edit other, "west", 5, 9)
  expect losers(one, other).has("west 5") == (hour == 8)
}

test "two introductions with the same stamp have one loser, whichever is kept" {
  var one = work(), other = home()
  introduce(edit one, "north", 1)
  introduce(edit other, "west", 1)
  expect losers(one, other).size == 1
}

test "a loser stays overturned when what beat it is struck out" {
  var one = work(), other = home()
  apply_on(edit one, each(1, -20))
  one.hire(march(2), "Welder", 50_000, at(2, 9))
  introduce(edit other, "west", 3)
  var whole = one.pooled_with(other, "m")
  whole.strike_out(2, Strike { reason: "A slip", stamp: at(4, 9) })
  whole.strike_out(1, Strike { reason: "A slip", stamp: at(4, 9) })
  expect whole.holder_on(march(3)) is :nobody
}

test "an introduction that was overturned already can be restored, unless it lost a tie" {
  hour = each(8, 10)
  var one = work(), other = home()
  apply_on(edit one, 5, hour)
  introduce(edit other, "west", 5, 9)
  apply_on(edit other, 3)
  expect losers(one, other) == []
  var whole = one.pooled_with(other, "m")
  whole.strike_out(1, Strike { reason: "A slip", stamp: at(6, 9) })
  expect (whole.holder_on(march(6)) is :agency(_)) == (hour == 10)
}

// Each candidate's id is their main address.
pub fn merges(edit kept: Candidate, other: Candidate, id: Str = "m") {
  merge = Merge { id, kept: kept.as_party(kept.email), absorbed: other.as_party(other.email) }
  kept.merge(other, merge, march(5), "One person", candidate.stamp_of("ada"))
}

test "a merge keeps this name and address, and every entry under the address that it had" {
  var one = work(), other = home(), third = candidate.jane()
  apply_on(edit one, 1)
  apply_on(edit other, 2)
  apply_on(edit third, 3)
  merges(edit other, third, "m1")
  merges(edit one, other, "m2")
  expect (one.name, one.email) == ("Jane Doe", "jane@work.example")
  expect one.other_emails() == ["jane@example.org", "jane@home.example"]
  expect one.entries
      .filter(it => it.event is :application(_))
      .map(it => (it.day.day, one.address_of(it)))
    == [(3, "jane@example.org"), (2, "jane@home.example"), (1, "jane@work.example")]
}

test "a merge is refused if the hire would owe another fee, or none, or one where it owed none" {
  // West's is the only introduction of the one who's hired, and it ends on the 14th.
  (rival, rival_day, hire_day, is_refused) = each(
    ("north", 1, 6, true),
    ("north", 1, 12, true),
    ("north", 15, 16, true),
    ("west", 1, 6, false),
    ("north", 6, 6, false),
    ("north", 6, 15, false),
    ("north", 17, 16, false),
  )
  var one = work(), other = home()
  introduce(edit one, "west", 5)
  introduce(edit other, rival, rival_day)
  one.hire(march(hire_day), "Welder", 50_000, at(20, 9))
  var (kept, absorbed) = if each(false, true) {
    (copy one, copy other)
  } else {
    (copy other, copy one)
  }

  if is_refused {
    expect merges(edit kept, absorbed) fails _
  } else {
    merges(edit kept, absorbed)
    expect kept.hired() == one.hired() and is_sound(kept)
  }
}

test "a merge is refused if the same agency would earn at another rate" {
  var one = work(), other = home()
  introduce(edit one, "west", 5)
  _ = other.submit(Introduction { ..asking("west", 1), rate: 20.01 }, "", at(1, 9))
  one.hire(march(6), "Welder", each(Salary(50_000), Salary(1)), at(6, 9))
  expect one.pooled_with(other, "m").merge_obstacle() is some(:changed_fee(_, _))
}

test "a merge is refused just where its hire could then not be struck out" {
  // Home's introduction runs through the 10th. Work's hire has overturned West's.
  (west_day, is_paid) = (each(6, 10, 11), each(false, true))
  var one = work(), other = home()
  introduce(edit other, "north", 1)
  _ = candidate.submits(edit one, "north", 2, days: 3)
  introduce(edit one, "west", west_day)
  one.hire(march(3), "Welder", 50_000, at(12, 9))
  if is_paid { one.pay(march(12), "", at(12, 10)) }
  if each(false, true) { (one, other) = (other, one) }

  if west_day <= 10 {
    expect one.pooled_with(other, "m").merge_obstacle() == some(:stuck_hire)
    expect merges(edit one, other) fails _
  } else {
    merges(edit one, other)
    if is_paid { candidate.strikes(edit one, 4) }
    candidate.strikes(edit one, 3)
    expect one.fee_on(march(11), 50_000)?.agency_id == "west"
  }
}

test "a merge is refused if both have been hired" {
  var one = work(), other = home()
  apply_on(edit one, 1)
  apply_on(edit other, 1)
  one.hire(march(2), "Welder", 50_000, at(2, 9))
  other.hire(march(2), "Welder", 50_000, at(2, 9))
  expect one.pooled_with(other, "m").merge_obstacle() == some(:both_hired)
    and merges(edit one, other) fails _
}

test "a merge doesn't count as knowing a candidate" {
  var one = work()
  merges(edit one, home())
  expect one.interview(march(6), "", at(6, 9)) fails _
}
