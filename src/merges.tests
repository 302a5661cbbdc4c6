// An admin merges two candidates. Home is merged into work, unless a test says otherwise.
import extra/data_table { Query }
import server/scenarios { TestClient }
import ./agencies
import ./candidates
import ./entries
import ./fees
import ./hires
import ./history
import ./janes {
  Address, apply_at, id_at, janes_with_backdated_hire, merge, preview_of, submit_at, two_janes,
}
import ./main { play }
import ./office {
  Office, accepting, candidate_id_of, east, hire_on, open_office, outcomes, pass_days,
  pay_newest_fee,
}
import ./register/dates { days, march }
import ./submissions

with scenarios

// Who a hire on this day would owe, and how much.
fn owed(staff: TestClient, address: Address, day: Int) -> Text {
  quoted = staff.send(Server.hires.quote(id_at(staff, address), march(day), 50_000))
  quoted.credit.map(it => "{it.agency.name} {it.amount}") else "nobody"
}

test "only an admin merges, and nobody is merged with themselves" {
  play(() => {
    Office { admin, hal, nora, .. } = two_janes()
    shown = preview_of(admin)
    (work_id, home_id) = (shown.kept.id, shown.absorbed.id)
    for other in [hal, nora] {
      expect other.send(Server.merges.preview(work_id, home_id)) fails e and e.kind is :forbidden
      expect other.send(accepting(shown)) fails e and e.kind is :forbidden
    }

    expect admin.send(accepting(Preview { ..shown, absorbed: shown.kept })) fails e
      and e.kind is :invalid
    admin.send(accepting(shown))
    expect admin.send(accepting(shown)) fails e and e.message == "They're already one candidate."
  })
}

test "the first introduction wins, whichever candidate is kept" {
  (kept, other) = each((Address.work, Address.home), (Address.home, Address.work))
  play(() => {
    Office { admin, hal, nora, wes } = two_janes()
    old_link = id_at(hal, other)
    expect preview_of(admin, kept, other).standing.agency?.name == "North"
    expect merge(admin, kept, other) == ["West 5"]

    listing = hal.send(Server.candidates.list(Query {}))
    [row] = listing.page.rows else panic("there should be one row")
    expect (row.name, row.email) == (Text(kept.typed_name), Text(kept.email))
    expect row.standing.agency?.name == "North" and row.standing.period == days(1, 10)
    expect listing.counts.introduced == 1 and row.agency_count == 2
    expect candidate_id_of(hal, "JANE+x@home.example") == row.id
      and candidate_id_of(hal, "@work.ex") == row.id
    expect hal.send(Server.history.get(old_link)).id == row.id

    expect outcomes(wes) == [:overturned]
    [own] = nora.send(Server.submissions.list()) else panic("North has one row")
    expect own.name == "J. Doe" and own.email == "jane@home.example" and own.outcome is :protected
    expect owed(hal, kept, 6) == "North 10000.00"
  })
}

test "any of the addresses means the merged candidate, and a loser blocks nobody" {
  play(() => {
    Office { admin, hal, nora, wes } = two_janes()
    _ = merge(admin)
    pass_days(1)
    repeat = submit_at(nora, :work)
    expect repeat.is_repeat and repeat.period == days(1, 10) and outcomes(nora) == [:protected]
    eve = east(admin)
    expect submit_at(eve, :home).outcome is :refused and submit_at(eve, :work).is_repeat
    pass_days(4)
    expect owed(hal, :work, 11) == "nobody"
    expect submit_at(wes, :home).period == days(11, 20)
  })
}

test "an introduction that only overlaps a loser still stands" {
  play(() => {
    Office { admin, hal, nora, wes } = open_office()
    _ = submit_at(nora, :work)
    pass_days(4)
    _ = submit_at(wes, :home)
    pass_days(7)
    _ = submit_at(east(admin), :work)
    pass_days(1)
    expect merge(admin) == ["West 5"] and owed(hal, :work, 13) == "East 5000.00"
  })
}

test "an agency can lose to itself, and keeps both rows, but has sent one candidate" {
  play(() => {
    Office { admin, nora, .. } = open_office()
    _ = submit_at(nora, :work)
    pass_days(4)
    _ = submit_at(nora, :home)
    expect merge(admin) == ["North 5"]
    expect nora.send(Server.submissions.list()).map(it => it.period) == [none, some(days(1, 10))]
    expect admin.send(Server.agencies.list())[0].score.sent == 1
  })
}

test "on one date, North loses to whatever was recorded before it" {
  is_application = each(false, true)
  play(() => {
    Office { admin, hal, nora, wes } = open_office()
    if is_application { apply_at(hal, :home, 1) } else { _ = submit_at(wes, :home) }
    _ = submit_at(nora, :work)
    expect merge(admin) == ["North 1"] and outcomes(nora) == [:overturned]
  })
}

test "the first to be recorded wins, even if the server's clock is then set back" {
  step = each(-30s, -1h)
  play(() => {
    Office { admin, nora, wes, .. } = open_office()
    _ = submit_at(wes, :work)
    scenarios.move_clock(step)
    _ = submit_at(nora, :home)
    expect merge(admin) == ["North 1"]
  })
}

test "an application that was recorded later on the same date is never in force" {
  play(() => {
    Office { admin, hal, nora, .. } = open_office()
    _ = submit_at(nora, :work)
    apply_at(hal, :home, 1)
    expect merge(admin) == [] and nora.send(Server.submissions.list())[0].period == days(1, 10)
    lines = hal.send(Server.history.get(id_at(hal, :work))).lines
    expect lines.any(it => it.what == :application(days(1, 6), none))
  })
}

test "a merge leaves a paid fee as it is, if that agency came first" {
  play(() => {
    Office { admin, hal, nora, wes } = two_janes()
    hire_on(hal, id_at(hal, :home), 6)
    pay_newest_fee(admin, 6)
    earned = nora.send(Server.submissions.earnings())
    expect merge(admin) == ["West 5"] and outcomes(wes) == [:overturned]
    expect nora.send(Server.submissions.earnings()) == earned and earned[0].paid_on == march(6)
  })
}

test "a merge is refused if it would move a fee, or if both were hired" {
  are_both_hired = each(false, true)
  play(() => {
    Office { admin, hal, wes, .. } = two_janes()
    hire_on(hal, id_at(hal, :work), 6)
    if are_both_hired { hire_on(hal, id_at(hal, :home), 6) }
    expect (preview_of(admin).refusal == some(:both_hired)) == are_both_hired
    expect merge(admin) fails e and e.message.contains("Strike out")
    expect outcomes(wes) == [:hired]
  })
}

test "a merge is refused until a hire is struck out, if that couldn't be done afterward" {
  (kept, other) = each((Address.work, Address.home), (Address.home, Address.work))
  play(() => {
    Office { admin, hal, nora, wes } = janes_with_backdated_hire()
    expect preview_of(admin, kept, other).refusal == some(:stuck_hire)
    expect merge(admin, kept, other) fails e and e.message.ends_with("Strike out the hire first.")
    expect outcomes(nora) == [:hired, :protected] and outcomes(wes) == [:overturned]

    admin.send(Server.entries.strike_out(id_at(admin, :work), 2, "To merge them"))
    expect merge(admin, kept, other) == ["North 2", "West 6"]
    hire_on(hal, id_at(hal, kept), 3)
    [fee] = hal.send(Server.fees.list()) else panic("there should be one fee")
    expect fee.credit.agency.name == "North" and fee.credit.amount == 10_000 and fee.paid_on is none
  })
}

test "a merge that has changed since it was shown records nothing, and uses no submissions" {
  play(() => {
    Office { admin, nora, wes, .. } = open_office()
    eve = east(admin)
    _ = submit_at(nora, :work)
    pass_days(1)
    _ = submit_at(wes, :home)
    pass_days(10)
    shown = preview_of(admin)
    expect shown.losers.map(it => it.agency.name) == ["West"] and shown.standing.status is :open
    expect submit_at(eve, :work).outcome is :protected
      and submit_at(nora, :home).outcome is :protected
    expect admin.send(accepting(shown)) fails e and e.code == "changed_elsewhere"
    expect outcomes(wes) == [:ended] and preview_of(admin).standing.agency?.name == "East"
    expect [nora, eve].all(it => it.send(Server.submissions.offer()).submissions_left == 49)
    expect merge(admin) == ["West 2", "North 12"]
    expect [nora, eve].all(it => it.send(Server.submissions.offer()).submissions_left == 49)
  })
}
