// Three people act at once, from screens that they loaded beforehand. Their answers, and all that
// everyone is shown afterward, have to be what the model gives for some order of the three.
import tasks
import server/scenarios
import ./main { play }
import ./model { Action, Answer, Calendar, Deal, Model, Person }
import ./read_back { expect_agreement, has_same_history }
import ./stage { answer_in, open_stage }

with scenarios

test "two agencies and an application race for a new candidate" {
  race([], [:submit(:north, :jane), :submit(:west, :jane), :apply(:hal, :jane, 0, false)])
}

test "an agency's repeat races its first try, and a rival's" {
  race([], [:submit(:north, :jane), :submit(:north, :jane), :submit(:west, :jane)])
}

test "a submission races a pause or a new rate, and new terms" {
  deal = each(Deal { is_paused: true }, Deal { percent: 5 })
  race(
    [],
    [
      :submit(:north, :jane),
      :set_deal(:north, deal),
      :set_calendar(Calendar { introduction_days: 9 }),
    ],
  )
}

test "two submissions race for an agency's last, and race a new limit" {
  (limit, new_limit) = each((1, 2), (2, 1))
  race(
    [:set_deal(:north, Deal { limit })],
    [:submit(:north, :jane), :submit(:north, :omar), :set_deal(:north, Deal { limit: new_limit })],
  )
}

test "two hires that were quoted as free race a submission" {
  race(
    [:apply(:hal, :jane, -5, false)],
    [
      :hire(:hal, :jane, 1, 5_000_000, false),
      :hire(:admin, :jane, 1, 6_000_000, false),
      :submit(:north, :jane),
    ],
  )
}

test "a hire races the application that would overturn its fee" {
  race(
    [:submit(:north, :jane)],
    [
      :hire(:hal, :jane, 1, 5_000_000, false), :apply(:admin, :jane, 0, true),
      :submit(:north, :jane),
    ],
  )
}

test "an admin who has accepted a warning races two agencies that it didn't name" {
  race(
    [
      :set_calendar(Calendar { introduction_days: 1, application_days: 9 }),
      :submit(:north, :jane),
      :next_day,
    ],
    [:apply(:admin, :jane, 0, true), :submit(:west, :jane), :submit(:east, :jane)],
  )
}

test "two backdated hires race an agency that no warning has named" {
  is_west_in = each(false, true)
  var beforehand: List<Action> = [
    :set_calendar(Calendar { introduction_days: 1 }),
    :submit(:north, :jane),
    :next_day,
  ]
  if is_west_in { beforehand += [:submit(:west, :jane), :next_day] }
  race(beforehand, [
    :hire(:admin, :jane, 1, 5_000_000, true), :hire(:hal, :jane, 1, 6_000_000, true),
    :submit(:east, :jane),
  ])
}

test "two payments race the striking out of their hire" {
  race(
    [:submit(:north, :jane), :hire(:hal, :jane, 1, 5_000_000, false)],
    [:pay(:admin, :jane, 1), :pay(:admin, :jane, 1), :strike(:admin, :jane, 1)],
  )
}

test "restoring an introduction races two rivals for its last days" {
  race(
    [:submit(:north, :jane), :apply(:admin, :jane, 0, true), :next_day],
    [:strike(:admin, :jane, 1), :submit(:west, :jane), :submit(:east, :jane)],
  )
}

test "two corrections of a name race a hire" {
  race(
    [:submit(:north, :jane)],
    [
      :rename(:hal, :jane, "Ann"), :rename(:admin, :jane, "Bo"),
      :hire(:hal, :jane, 1, 5_000_000, false),
    ],
  )
}

test "a merge races a submission and a hire, one for each candidate" {
  race(
    [:submit(:north, :omar), :next_day, :submit(:west, :jane)],
    [:merge(:admin, :jane, :omar), :submit(:east, :omar), :hire(:hal, :jane, 2, 5_000_000, false)],
  )
}

test "a merge races a hire that it would leave stuck, and the striking out of that" {
  race(
    [
      :set_calendar(Calendar { introduction_days: 5 }),
      :submit(:north, :omar),
      :set_calendar(Calendar { introduction_days: 1 }),
      :next_day,
      :submit(:north, :jane),
      :next_day,
      :submit(:west, :jane),
    ],
    [
      :merge(:admin, :jane, :omar), :hire(:admin, :jane, 2, 5_000_000, true),
      :strike(:admin, :jane, 2),
    ],
  )
}

test "three merges race, and two of them are opposites" {
  race(
    [:submit(:north, :jane), :submit(:west, :omar), :submit(:east, :pia)],
    [:merge(:admin, :jane, :omar), :merge(:admin, :omar, :jane), :merge(:admin, :pia, :omar)],
  )
}

test "undoing a merge races a hire, and a submission for its loser's last day" {
  race(
    [
      :submit(:north, :omar), :next_day, :submit(:west, :jane), :merge(:admin, :jane, :omar),
      :next_day, :next_day,
    ],
    [:strike(:admin, :jane, 1), :submit(:east, :jane), :hire(:hal, :jane, 4, 5_000_000, false)],
  )
}

const orders = [[0, 1, 2], [0, 2, 1], [1, 0, 2], [1, 2, 0], [2, 0, 1], [2, 1, 0]]

fn race(beforehand: [Action], racing: [Action]) {
  // A scene is only simulated in about ten orders, so it's played with each of 27 head starts too.
  delays = [each(0..3), each(0..3), each(0..3)]
  play(() => {
    var stage = open_stage()
    for action in beforehand { stage.act(action) }
    writes = racing.filter_map(action => stage.prepare(action))
    answers = simulate(only: [], () => {
      tasks.map_index(3, i => {
        scenarios.wait(1ms * delays[i])
        answer_in(writes[i].send(), racing[i])
      })
    })

    possible = orders.filter_map(order => replay(stage.model, racing, answers, order))
    expect not possible.is_empty()

    // Several orders may give the same answers, so the history has to tell which it was.
    fitting =
      possible.first_where(guess => Person.all.all(it => has_same_history(stage, guess, it)))
    stage.model = copy fitting else possible[0]
    expect_agreement(stage)
  })
}

// The model after the actions are taken in this order, or none if that gives other answers.
fn replay(seen: Model, actions: [Action], answers: [Answer], order: [Int]) -> Model? {
  var after = copy seen
  for i in order {
    if after.act(actions[i], seen) != answers[i] { return none }
  }

  after
}
