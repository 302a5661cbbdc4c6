import ./dates { march }
import ./entry { Pitch }
import ./rules { is_sound }

pub fn stamp_of(user_id: Str) -> Stamp { Stamp { user_id, at: march(5).start_of_day() } }

pub fn jane() -> Candidate { Candidate { email: "jane@example.org", name: "Jane" } }

pub fn asking(agency_id: Str, day: Int, days: Int = 10) -> Introduction {
  pitch = Pitch { agency_id, email: "jane@example.org", name: "Jane", position: "Welder" }
  Introduction { pitch, period: Period.lasting(march(day), days), rate: 20 }
}

// Returns whether the agency is told that its introduction stands.
pub fn submits(edit person: Candidate, agency_id: Str, day: Int, days: Int = 10) -> Bool {
  index = person.submit(asking(agency_id, day, days), "", stamp_of(agency_id))
  person.entries[index].event is :introduction(_)
}

pub fn applies(edit person: Candidate, day: Int, days: Int = 10) {
  person.apply(Period.lasting(march(day), days), person.email, "", stamp_of("hal"))
}

// Returns the agency that's credited.
pub fn hires(edit person: Candidate, day: Int) -> Text? {
  person.hire(march(day), "Welder", 50_000, stamp_of("hal"))
  person.hired()?.fee?.agency_id
}

pub fn strikes(edit person: Candidate, index: Int) {
  person.strike_out(index, Strike { reason: "A slip", stamp: stamp_of("ada") })
}

fn holders(person: Candidate, days: [Int]) -> List<Text> {
  days.map(day => match person.holder_on(march(day)) {
    :agency(introduction) => introduction.pitch.agency_id
    :direct(_) => "direct"
    :nobody => "nobody"
  })
}

test "an introduction holds from its first day through its last" {
  var person = jane()
  expect submits(edit person, "north", 1)
  expect holders(person, [0, 1, 10, 11]) == ["nobody", "north", "north", "nobody"]
}

test "a submission during a period earns nothing, even once that has ended" {
  var person = jane()
  expect submits(edit person, "north", 1)
  expect not submits(edit person, "west", each(1, 5, 10))
  expect holders(person, [10, 11]) == ["north", "nobody"]
}

test "any agency can submit on the day after a period ends" {
  var person = jane()
  agency = each("north", "west")
  expect submits(edit person, "north", 1) and submits(edit person, agency, 11)
  expect holders(person, [10, 11, 20, 21]) == ["north", agency, agency, "nobody"]
}

test "a repeat gets the same answer, and extends nothing" {
  var person = jane()
  expect submits(edit person, "north", 1) and submits(edit person, "north", 9)
  expect not submits(edit person, "west", 9) and not submits(edit person, "west", 9)
  expect person.entries.size == 2 and holders(person, [11]) == ["nobody"]
}

test "a direct application keeps agencies out until it ends" {
  var person = jane()
  applies(edit person, 1)
  expect not submits(edit person, "north", each(1, 10))
  expect submits(edit person, "north", 11)
  expect holders(person, [1, 10, 11]) == ["direct", "direct", "north"]
}

test "an application during an introduction comes into force when that ends" {
  var person = jane()
  expect submits(edit person, "north", 1)
  applies(edit person, 5)
  expect holders(person, [5, 10, 11, 14, 15]) == ["north", "north", "direct", "direct", "nobody"]
  expect not submits(edit person, "west", 14)
}

test "an application that's recorded late overturns an introduction only if it was in force first" {
  (day, holder) = each((0, "north"), (1, "nobody"), (9, "direct"), (10, "north"))
  var person = jane()
  expect submits(edit person, "north", 10)
  applies(edit person, day)
  expect holders(person, [12]) == [holder]
}

test "an agency can't get in ahead of another if the calendar moves back" {
  var person = jane()
  expect submits(edit person, "north", 2)
  expect not submits(edit person, "west", 1)
}

test "a hire credits whoever was in force on its day" {
  var person = jane()
  expect submits(edit person, "north", 1) and not submits(edit person, "west", 9)
  applies(edit person, 9, days: 4)
  expect submits(edit person, "west", 15)
  for (day, credited) in [(1, "north"), (10, "north"), (11, ""), (14, ""), (15, "west"), (25, "")] {
    var hired = copy person
    expect (hires(edit hired, day) else "") == credited
  }
}

test "a hire closes the candidate's file" {
  var person = jane()
  expect submits(edit person, "north", 1) and hires(edit person, 2) == "north"
  expect not submits(edit person, each("north", "west"), 50)
  expect hires(edit person, 3) fails _
  expect applies(edit person, 0) fails _
}

test "striking out an application restores the introduction that it overturned" {
  var person = jane()
  expect submits(edit person, "north", 10)
  applies(edit person, 9)
  strikes(edit person, 1)
  expect holders(person, [9, 10]) == ["nobody", "north"]
  expect strikes(edit person, each(-1, 0, 1, 2)) fails _
}

test "an agency whose introduction is restored is told so, even if it was refused that day" {
  var person = jane()
  expect submits(edit person, "north", 10)
  applies(edit person, 9)
  expect not submits(edit person, "north", 11)
  strikes(edit person, 1)
  expect submits(edit person, "north", 11) and person.entries.size == 3
}

test "an introduction isn't restored over days that another has been promised" {
  var person = jane()
  expect submits(edit person, "north", 10)
  applies(edit person, 2)
  expect submits(edit person, "west", 12)
  expect strikes(edit person, 1) fails _
  expect holders(person, [12]) == ["west"]
}

test "a payment, a hire and an application are struck out in that order" {
  var person = jane()
  expect submits(edit person, "north", 1)
  applies(edit person, 2)
  _ = hires(edit person, 3)
  person.pay(march(4), "", stamp_of("hal"))
  for index in [3, 2, 1] {
    expect strikes(edit person, index - 1) fails _
    strikes(edit person, index)
  }

  expect person.paid_on() is none and hires(edit person, 11) is none
}

test "a history in which two introductions share a day isn't sound" {
  var person = jane()
  day = each(10, 11)
  _ = submits(edit person, "north", 1)
  person.entries.push(Entry {
    day: march(day),
    event: :introduction(asking("west", day)),
    note: "",
    stamp: stamp_of("west"),
  })

  expect is_sound(person) == (day == 11)
}

test "a history that has one introduction twice isn't sound" {
  var person = jane()
  _ = submits(edit person, "north", 1)
  person.entries.push(person.entries[0])
  expect not is_sound(person)
}

test "a history in which a payment comes before its hire isn't sound" {
  var person = jane()
  day = each(2, 3)
  expect submits(edit person, "north", 1) and hires(edit person, 3) == "north"
  person.entries.push(Entry { day: march(day), event: :payment, note: "", stamp: stamp_of("ada") })
  expect is_sound(person) == (day == 3)
}

test "of two applications in force, the one that ends later is named" {
  var person = jane()
  for day in [1, 4, 2] { applies(edit person, day) }
  expect person.holder_on(march(5)) is :direct(period) and period.last == march(13)
}
