// Plays long drawn histories on the real server and on the model.
import random
import sim
import server/scenarios
import ./main { play }
import ./model { Action, Agency, Calendar, Clerk, Deal, Model, Person }
import ./read_back { expect_agreement }
import ./stage { open_stage }

test "the server agrees with the model through a long history" (seed: sim.Seed) with scenarios {
  set_time_limit(120s)
  play(() => {
    var stage = open_stage(), dice = random.new(seed)
    for _ in 0..120 {
      person: Person = if dice.below(4) == 0 { :omar } else { :jane }
      stage.act(draw(edit dice, stage.model, person))
      expect_agreement(stage)
    }
  })
}

test "it agrees while three candidates are merged and parted" (seed: sim.Seed) with scenarios {
  set_time_limit(120s)
  play(() => {
    var stage = open_stage(), dice = random.new(seed)
    for _ in 0..80 {
      stage.act(draw_with_merges(edit dice, stage.model))
      expect_agreement(stage)
    }
  })
}

// Drawn histories seldom try to overturn an introduction with an entry that would be refused
// anyway.
test "only an entry that can be recorded gets a warning, or is sent to an admin" with scenarios {
  (is_hired, was_known) = (each(false, true), each(false, true))
  play(() => {
    var stage = open_stage()
    if was_known { stage.act(:apply(:hal, :jane, -5, false)) }
    stage.act(:submit(:north, :jane))
    if is_hired { stage.act(:hire(:hal, :jane, 1, 5_000_000, false)) }
    for clerk in Clerk.all {
      for day in [-800, -6, 0, 2] {
        stage.act(:hire(clerk, :jane, day, 5_000_000, false))
        stage.act(:apply(clerk, :jane, day, false))
      }
    }

    expect_agreement(stage)
  })
}

fn draw_with_merges(edit dice: random.Rng, model: Model) -> Action {
  (person, other) = (Person.all[dice.below(3)], Person.all[dice.below(3)])
  clerk: Clerk = if dice.below(10) == 0 { :hal } else { :admin }
  merge =
    model.file(person).under(person).find_last_where(it => it.kind is :merge and not it.is_struck)
  match dice.below(10) {
    0..=1 => :merge(clerk, person, other)
    2..=4 if merge is some(number) => :strike(clerk, person, number)
    else => draw(edit dice, model, person)
  }
}

// Periods are short and days are near today, so that they often meet at their ends.
fn draw(edit dice: random.Rng, model: Model, person: Person) -> Action {
  agency = Agency.all[dice.below(3)]
  clerk: Clerk = if dice.below(4) == 0 { :hal } else { :admin }
  days_ago = [-1, 0, 0, 0, 0, 0, 1, 1, 1, 1, 2, 2, 3, 5, 730, 731]
  day = model.today() - days_ago[dice.below(days_ago.size)]

  // Most strikes go for a recent entry of the employer's, or files would stay closed by their
  // hires.
  records = model.file(person).under(person)
  target =
    records.find_last_where(it => it.kind is :application | :hire | :payment and not it.is_struck)

  match dice.below(105) {
    0..=27 => :submit(agency, person)
    28..=39 => :apply(clerk, person, day, dice.below(4) > 0)
    40..=46 => :interview(clerk, person, day)
    47..=52 => :hire(clerk, person, day, 5_000_000 + dice.below(100), dice.below(4) > 0)
    53..=59 => :pay(clerk, person, day)
    60..=71 => :strike(clerk, person, target else 0)
    72..=76 => :strike(clerk, person, dice.below(records.size + 2) - 1)
    77..=80 => :set_deal(agency, Deal {
      percent: 1 + dice.below(100),
      is_paused: dice.below(3) == 0,
      limit: [1, 1, 2, 50][dice.below(4)],
    })
    81..=85 => :set_calendar(Calendar {
      introduction_days: 1 + dice.below(5),
      application_days: 1 + dice.below(4),
      is_honolulu: dice.below(2) == 0,
    })
    86..=98 if model.utc_day < 28 => :next_day  // A sign-in lasts 30 days.
    100..=104 => :rename(clerk, person, "name {dice.below(3)}")
    else => :restart
  }
}
