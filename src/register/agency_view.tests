import ./candidate { hires, stamp_of, strikes, submits }
import ./dates { march }

test "an agency is shown the name and address that it typed, and not a rival's" {
  var person = Candidate { email: "jane+west@example.org", name: "Jane (from West)" }
  expect submits(edit person, "north", 1) and hires(edit person, 2) == "north"
  earned = earning(person, "north") else panic("North was credited")
  expect (earned.name, earned.email) == ("Jane", "jane@example.org")
  expect earning(person, "west") is none
}

test "an interview that's struck out is no longer shown" {
  var person = candidate.jane()
  expect submits(edit person, "north", 1)
  for day in [2, 3] { person.interview(march(day), "", stamp_of("hal")) }
  strikes(edit person, 2)
  expect submissions(person, "north", march(4))[0].last_interview == march(2)
}
