import time { Date }
import ../../src/history { Sender, Signature }

type Fate = stands | lost_in_merge | overturned_otherwise
type Days = Int where 1 <= it <= 8

// Periods are short and close together, so that they often meet.
data Sent { is_north: Bool, start: Days, length: Days, fate: Fate }

// Oldest first. One that would stand on another's day is left out, since no history has that.
fn history_of(sent: [Sent]) -> List<Line> {
  var lines = List<Line>()
  for it in sent.sorted_by(it => it.start) {
    first = Date.parse("2027-03-0{it.start}") else panic("that's a day")
    period = Period.lasting(first, it.length)
    is_taken = lines.any(line => line.what is :introduction(_, held, _) and held.overlaps(period))
    if it.fate is :stands and is_taken { continue }

    agency = if it.is_north {
      Badge { name: "North", tint: 1 }
    } else {
      Badge { name: "West", tint: 2 }
    }

    sender = Sender { agency, name: "Jane", position: "Welder" }
    what: Happening = match it.fate {
      :stands => :introduction(sender, period, 20)
      :lost_in_merge => :overturned_introduction(sender, period, true)
      :overturned_otherwise => :overturned_introduction(sender, period, false)
    }

    lines.push(Line {
      link: "jane",
      number: lines.size,
      day: first,
      what,
      address: none,
      note: "",
      recorded: Signature { name: "Nora", at: Moment.epoch() },
      struck: none,
      may_strike: false,
    })
  }

  lines
}

test "each introduction is drawn once and whole, with no other bar over it" (sent: List<Sent>) {
  lines = history_of(sent)
  rows = of(lines)
  for lane in rows {
    for figure in lane.figures {
      expect lane.figures.filter(it => it.period.overlaps(figure.period)) == [figure]
    }
  }

  bars =
    rows.flat_map(lane => lane.figures.map(it => (copy lane.owner.name, it.shape.label, it.period)))
  wanted = lines.map(line => match line.what {
    :introduction(sender, period, _) => (copy sender.agency.name, "Protected", period)
    :overturned_introduction(sender, period, _) => (copy sender.agency.name, "Overturned", period)
    else => panic("there are only introductions")
  })

  expect bars.size == wanted.size
  for bar in wanted {
    expect bars.count(it => it == bar) == wanted.count(it => it == bar)
  }

  // An agency only gets another lane if it needs one.
  for lane in rows {
    periods = bars.filter(it => it.0 == lane.owner.name).map(it => it.2)
    is_crowded = periods.any(period => periods.count(it => it.overlaps(period)) > 1)
    expect is_crowded or rows.count(it => it.owner == lane.owner) == 1
  }
}
