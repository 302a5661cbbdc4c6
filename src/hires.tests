import tasks
import server/scenarios
import ./employer { change_terms }
import ./history { contested_jane }
import ./main { play }
import ./office { Office, applying, hire_on, open_office, outcomes, pass_days, submitting }
import ./register/candidate { march }

with scenarios

test "only the agency that's credited learns of a hire" {
  play(() => {
    (Office { hal, nora, wes, .. }, id) = contested_jane()
    pass_days(6)
    _ = wes.send(submitting("Jane"))
    hire_on(hal, id, 14)
    expect outcomes(nora) == [:ended] and outcomes(wes) == [:hired, :refused]
    expect nora.send(submitting("Jane")).outcome is :refused
  })
}

test "a hire that's recorded late goes by its own day" {
  play(() => {
    (Office { hal, nora, wes, .. }, id) = contested_jane()
    pass_days(6)
    _ = wes.send(submitting("Jane"))
    hire_on(hal, id, 10)
    expect outcomes(nora) == [:hired] and outcomes(wes) == [:overturned, :refused]
  })
}

test "a hire can't be dated tomorrow, or before the candidate was known" {
  play(() => {
    (cast, id) = contested_jane()
    expect hire_on(cast.hal, id, each(0, 9)) fails e and e.field == "day"
    expect hire_on(cast.nora, id, 8) fails e and e.kind is :forbidden
  })
}

test "a hire is refused if an agency has got in since it was quoted as free" {
  play(() => {
    Office { hal, nora, .. } = open_office()
    id = hal.send(applying("Jane", -20))
    quoted = hal.send(Server.hires.quote(id, march(1), 50_000))
    expect quoted.credit is none
    _ = nora.send(submitting("Jane"))
    expect hal.send(Server.hires.add(id, Seen.of(quoted), "Welder")) fails e
      and e.message.contains("has just changed")
  })
}

test "of two people who record a hire at once, one is told that it's done" {
  play(() => {
    (Office { admin, hal, .. }, id) = contested_jane()
    hiring =
      Server.hires.add(id, Seen.of(hal.send(Server.hires.quote(id, march(8), 50_000))), "Welder")
    both = [admin, hal]
    simulate(only: [], () => {
      replies = tasks.map_index(2, i => both[i].post_call(hiring))
      expect replies.count(reply => reply.status() == 200) == 1
      expect replies.any(reply => reply.contains("Jane has already been hired."))
    })
  })
}

test "the currency can't change after a hire" {
  play(() => {
    (cast, id) = contested_jane()
    hire_on(cast.hal, id, 8)
    expect change_terms(cast.admin, form => { form.currency = "EUR" }) fails e
      and e.message.contains("recorded in USD")
  })
}
