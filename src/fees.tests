import test_tabs
import server/scenarios
import ./entries
import ./main { play }
import ./office {
  Office, applying, candidate_id_of, hire_on, open_office, pass_days, pay_newest_fee, submitting,
}
import ./register/dates { march }
import ./screens { rows, stats, verdict }
import ./submissions

with scenarios

// North has placed Jane and Omar, and West has placed Pia. Raj came directly. It's March 4.
fn office_with_hires() -> Office {
  cast = open_office()
  Office { hal, nora, wes, .. } = cast
  for name in ["Jane", "Omar"] { _ = nora.send(submitting(name)) }
  for name in ["Jane", "Pia"] { _ = wes.send(submitting(name)) }
  hire_on(hal, hal.send(applying("Raj", 1)), 1)
  pass_days(3)
  hire_on(hal, candidate_id_of(hal, "Jane"), 2, 50_000)
  hire_on(hal, candidate_id_of(hal, "Pia"), 3, 61_001)
  hire_on(hal, candidate_id_of(hal, "Omar"), 4, 40_000)
  cast
}

test "an admin records a payment, which moves a fee from owed to paid" with test_tabs {
  play(() => {
    tab = office_with_hires().admin.open_tab("/fees")
    expect stats(tab) == ["Owed $28,675.18", "Paid $0.00", "Hires 3"]
    tab.click("Record payment for Omar")
    tab.click("Save")
    expect stats(tab) == ["Owed $20,675.18", "Paid $8,000.00", "Hires 3"]
    expect rows(tab) == [
      "Pia Welder | West | Mar 3, 2027 | $10,675.18 17.5% of $61,001.00 | Owed Record payment | Statement",
      "Jane Welder | North | Mar 2, 2027 | $10,000.00 20% of $50,000.00 | Owed Record payment | Statement",
      "Omar Welder | North | Mar 4, 2027 | $8,000.00 20% of $40,000.00 | Paid Mar 4, 2027 | Statement",
    ]
    tab.click("Omar")
    expect verdict(tab).starts_with("North was paid $8,000.00")
  })
}

test "a fee is paid once, by an admin, on a day between the hire and today" with test_tabs {
  play(() => {
    Office { admin, hal, .. } = office_with_hires()
    seen = Seen.of(admin.send(Server.fees.list())[0])
    paying = Server.fees.pay(seen, march(4), "")
    expect not hal.open_tab("/fees").is_visible("Record payment for Omar")
    expect hal.send(paying) fails e and e.kind is :forbidden
    for day in [3, 5] {
      expect pay_newest_fee(admin, day) fails e and e.field == "day"
    }

    admin.send(paying)
    expect admin.send(paying) fails e and e.message == "That fee has already been paid."
  })
}

test "each agency sees its own fees, and whether they've been paid" with test_tabs {
  play(() => {
    Office { admin, nora, wes, .. } = office_with_hires()
    pay_newest_fee(admin, 4)
    tab = nora.open_tab("/earnings")
    expect stats(tab) == ["Owed $10,000.00", "Paid $8,000.00", "Hires 2"]
    expect rows(tab) == [
      "Omar Welder | Mar 4, 2027 | $8,000.00 20% of $40,000.00 | Paid Mar 4, 2027 | Statement",
      "Jane Welder | Mar 2, 2027 | $10,000.00 20% of $50,000.00 | Owed | Statement",
    ]
    expect stats(wes.open_tab("/earnings")) == ["Owed $10,675.18", "Paid $0.00", "Hires 1"]
  })
}

test "a position that a rival typed doesn't reach an agency by way of the hire" with test_tabs {
  play(() => {
    Office { hal, nora, wes, .. } = open_office()
    _ = nora.send(submitting("Jane"))
    _ = wes.send(submitting("Jane", position: "Welder (ref. West 12)"))

    // The form suggests the latest submission's position, and Hal leaves it as it is.
    tab = hal.open_tab("/candidates/{candidate_id_of(hal, "Jane")}")
    tab.click("Record a hire")
    tab.type("Yearly salary (USD)", "50000")
    tab.click("Record the hire")
    expect hal.send(Server.fees.list()).map(it => it.position) == ["Welder (ref. West 12)"]
    expect nora.send(Server.submissions.earnings()).map(it => it.position) == ["Welder"]
  })
}

test "a payment from a screen that shows an earlier fee is refused" {
  play(() => {
    Office { admin, hal, .. } = office_with_hires()
    seen = copy admin.send(Server.fees.list())[0]
    paying = Server.fees.pay(Seen.of(seen), march(4), "")
    admin.send(Server.entries.strike_out(seen.id, 1, "The wrong salary"))
    expect admin.send(paying) fails e and e.message == "That fee is no longer owed."
    hire_on(hal, seen.id, 4, 90_000)
    expect admin.send(paying) fails e and e.code == "changed_elsewhere"
  })
}

test "the list of agencies says how each has done, and what it's still owed" with test_tabs {
  play(() => {
    Office { admin, hal, wes, .. } = office_with_hires()
    pay_newest_fee(admin, 4)
    for name in ["Jane", "Sam"] { _ = wes.send(submitting(name)) }
    expect rows(hal.open_tab("/agencies"))
      == ["North | 20% | 50 | 2 | 2 | 2 | $10,000.00", "West | 17.5% | 50 | 3 | 2 | 1 | $10,675.18"]
  })
}
