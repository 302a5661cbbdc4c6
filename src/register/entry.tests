import ./candidate { asking }
import ./dates { march }

// The rules about dates read only an entry's `day`, so this is what stops a backdated period.
test "an entry can only be dated on the day that its period starts, or its hire was made" {
  asked = asking("north", 5)
  hire = Hire { day: march(5), position: "Welder", salary: 50_000, fee: none }
  event = each(Event.introduction(asked), Event.application(asked.period), Event.hire(hire))
  day = each(4, 5, 6)
  expect event.can_be_dated(march(day)) == (day == 5)
}
