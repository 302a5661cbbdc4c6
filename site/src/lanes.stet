// What a candidate's timeline has in it: a lane for each agency, and then the employer's own.
import locale
import ../../share/period { Period }
import ../../src/badges { Badge }
import ../../src/history { Happening, Line }
import ./senders { sender_of }
import ./words

pub table Shape | label: Str                            | is_bar: Bool {
  protected     | "Protected"                           | true
  direct        | "Direct application"                  | true
  waiting       | "Waiting for the introduction to end" | true
  overturned    | "Overturned"                          | true
  refused       | "Refused submission"                  | false
  interview     | "Interview"                           | false
}

// A figure that isn't a bar lasts for one day.
pub data Figure { shape: Shape, period: Period }

pub data Lane { owner: Badge, figures: List<Figure> = [] }

// The agencies' lanes come first. Each side's are in the order of their first entries.
pub fn of(lines: [Line]) -> List<Lane> {
  var by_owner = Map<(Badge, Int), Lane>()
  for line in lines {
    if line.struck is not none { continue }
    (owner, number) = (owner_of(line.what), lane_number(line, lines, by_owner))
    by_owner.get_or_insert((owner, number), Lane { owner }).figures.append(figures(line))
  }

  // Without an application, "Direct" has nothing to draw.
  by_owner.values()
    .filter(lane => not lane.figures.is_empty())
    .sorted_by(lane => lane.owner.tint == employer_tint)
}

const employer_tint = 0

// A hire, a payment, a correction and a merge have no figure. They're filed with the applications,
// so all that they do is put "Direct" above "Interviews" if one came before the first interview.
fn owner_of(what: Happening) -> Badge {
  if sender_of(what) is some(sender) { return sender.agency }
  Badge { name: if what is :interview { "Interviews" } else { "Direct" }, tint: employer_tint }
}

// Which of its owner's lanes a line goes in. An overturned introduction may share days with others
// of its agency's, so it takes the first in which no bar would hide another.
fn lane_number(line: Line, lines: [Line], so_far: Map<(Badge, Int), Lane>) -> Int {
  :overturned_introduction(loser, lost, _) = line.what else return 0

  // Those that stand all go in the first, including any that are still to come.
  meets_standing = lines.any(it => {
    it.what is :introduction(holder, held, _)
      and holder.agency == loser.agency
      and held.overlaps(lost)
  })

  var number = if meets_standing { 1 } else { 0 }
  while so_far.get((loser.agency, number))?.has_bar_during(lost) == true { number += 1 }
  number
}

fn Lane.has_bar_during(self, period: Period) -> Bool {
  @figures.any(it => it.shape.is_bar and it.period.overlaps(period))
}

fn figures(line: Line) -> List<Figure> {
  that_day = Period { first: line.day, last: line.day }
  match line.what {
    :introduction(_, period, _) => [Figure { shape: :protected, period }]
    :overturned_introduction(_, period, _) => [Figure { shape: :overturned, period }]
    :refused_submission(_) => [Figure { shape: :refused, period: that_day }]
    :application(period, in_force) => application_figures(period, in_force)
    :interview => [Figure { shape: :interview, period: that_day }]
    :hire(_, _) | :payment | :renaming(_, _) | :merge(_, _) => []
  }
}

fn application_figures(whole: Period, in_force: Period?) -> List<Figure> {
  var parts = List<Figure>()
  waiting_days = whole.days() - (in_force?.days() else 0)
  if waiting_days > 0 {
    parts.push(Figure { shape: :waiting, period: Period.lasting(whole.first, waiting_days) })
  }

  if in_force is some(period) { parts.push(Figure { shape: :direct, period }) }
  parts
}

pub fn Figure.description(self) -> Text {
  if @shape.is_bar {
    "{@shape.label} {words.period(@period)}"
  } else {
    "{@shape.label} on {locale.date(@period.first)}"
  }
}
