import server/access_test { Customer }
import server/scenarios { Reply, TestClient, anonymous }
import server/two_worlds
import ./entries
import ./fees
import ./hires
import ./janes { id_at, preview_of, submit_at }
import ./main { play }
import ./merges
import ./office {
  Office, accepting, add_agency, applying, candidate_id_of, correcting, email_of, hire_on,
  insisting, insisting_on_hire, invited, made_up_fee, made_up_preview, new_recruiter, open_office,
  pass_days, set_limit, signed_in, submitting,
}
import ./people
import ./register/dates { march }
import ./settlement { Settlement }
import ./statements
import ./submissions

// This fails if an agency can see or change what's another's, or use what's only for staff. It
// finds each export by itself.
test "each route keeps agencies apart" with scenarios {
  set_time_limit(5m)
  access_test.run(play, set_up_users, [
    :shared("/_calls/reset/*"),
    :shared_table("candidates"),  // Rivals add to one history.
  ])
}

// Each of these plays a scene twice, changing only a secret, and fails if any route then sends an
// outsider something different.
test "only staff can tell what a member's email address is" with scenarios {
  set_time_limit(5m)
  two_worlds.run(play, worlds => {
    admin = signed_in("admin")
    north = add_agency(admin, "North")
    bo = new_recruiter("bo", north)
    _ = worlds.secretly_either(
      owner: admin,
      outsiders: [copy bo, anonymous()],
      () => admin.post_call(Server.people.invite("Ann", "ann@example.com", :recruiter, north)),
      () => admin.post_call(Server.people.invite("Ann", "amy@example.com", :recruiter, north)),
    )
    expect_no_quote([bo, anonymous()], north)
  })
}

test "an agency can't tell which rival came first, or what it said" with scenarios {
  set_time_limit(5m)
  two_worlds.run(play, worlds => {
    Office { admin, nora, wes, .. } = open_office()
    eve = new_recruiter("eve", add_agency(admin, "East"))
    as_cook = submitting("Janet", at: "jane+west@example.org", position: "Cook", note: "From West")
    _ = worlds.secretly_either(
      owner: admin,
      outsiders: [copy eve, anonymous()],
      () => nora.post_call(submitting("Jane")),
      () => wes.post_call(as_cook),
    )
    expect eve.send(submitting("Jane")).outcome is :refused
    expect_no_quote([eve, anonymous()], candidate_id_of(admin, "Jane"))
  })
}

test "an agency can't tell that a rival has tried its candidate" with scenarios {
  set_time_limit(5m)
  two_worlds.run(play, worlds => {
    Office { admin, nora, wes, .. } = open_office()
    _ = nora.send(submitting("Jane"))
    _ = worlds.secretly(
      owner: admin,
      outsiders: [copy nora],
      () => wes.post_call(submitting("Jane")),
    )
    expect_no_quote([nora], candidate_id_of(admin, "Jane"))
  })
}

test "an agency can't tell a rival from a direct application, or when either ends" with scenarios {
  set_time_limit(5m)
  two_worlds.run(play, worlds => {
    Office { admin, hal, nora, wes } = open_office()
    _ = worlds.secretly_either(
      owner: admin,
      outsiders: [copy wes],
      () => nora.post_call(submitting("Jane")),
      () => hal.post_call(applying("Jane", 0)),
    )
    expect wes.send(submitting("Jane")).outcome is :refused
    expect_no_quote([wes], candidate_id_of(admin, "Jane"))
  })
}

test "an agency that has reached its limit can't tell whether anyone holds an address"
    with scenarios {
  set_time_limit(5m)
  two_worlds.run(play, worlds => {
    Office { admin, nora, wes, .. } = open_office()
    set_limit(admin, "North", 1)
    _ = nora.send(submitting("Ann"))
    _ = worlds.secretly(
      owner: admin,
      outsiders: [copy nora],
      () => wes.post_call(submitting("Jane")),
    )
    expect nora.send(submitting("Jane")) fails e and e.kind is :forbidden
    id = candidate_id_of(admin, "Ann")
    expect_no_quote([copy nora], id)
    expect_no_entry(nora, id)
  })
}

test "an agency can't tell that a rival was credited with its old candidate" with scenarios {
  set_time_limit(5m)
  two_worlds.run(play, worlds => {
    Office { admin, nora, wes, .. } = open_office()
    _ = nora.send(submitting("Jane"))
    pass_days(10)
    _ = wes.send(submitting("Jane"))
    id = candidate_id_of(admin, "Jane")
    quoting = Server.hires.quote(id, march(11), 50_000)
    hiring = Server.hires.add(id, calls.Seen.of(admin.send(quoting)), "Welder")
    _ = worlds.secretly(owner: admin, outsiders: [copy nora], () => admin.post_call(hiring))
    expect nora.send(quoting) fails e and e.kind is :forbidden
    expect_no_merge(nora, id)
    expect_no_statement(nora, "jane@example.org")
    expect nora.send(submitting("Jane")).outcome is :refused
  })
}

test "a refused agency can't tell that the candidate was hired, or a rival paid" with scenarios {
  set_time_limit(5m)
  two_worlds.run(play, worlds => {
    Office { admin, nora, wes, .. } = open_office()
    _ = (nora.send(submitting("Jane")), wes.send(submitting("Jane")))
    id = candidate_id_of(admin, "Jane")
    _ = worlds.secretly(
      owner: admin,
      outsiders: [copy wes],
      () => hire_and_pay(admin, id, "Welder"),
    )
    pass_days(1)
    expect wes.send(submitting("Jane")).outcome is :refused
    expect_no_quote([wes], id)
  })
}

test "an overturned agency can't tell an earlier hire from an earlier application" with scenarios {
  set_time_limit(5m)
  two_worlds.run(play, worlds => {
    Office { admin, nora, .. } = open_office()
    id = admin.send(applying("Jane", -20))
    expect nora.send(submitting("Jane")).outcome is :protected
    hiring = insisting_on_hire(admin, id)
    _ = worlds.secretly_either(
      owner: admin,
      outsiders: [copy nora],
      () => admin.post_call(hiring),
      () => admin.post_call(insisting()),
    )
    expect nora.send(submitting("Jane")).outcome is :refused
    expect_no_quote([copy nora], id)
    expect_no_entry(nora, id)
  })
}

test "an overturned agency can't tell if it lost in a merge, or which was kept" with scenarios {
  set_time_limit(5m)
  two_worlds.run(play, worlds => {
    Office { admin, nora, wes, .. } = open_office()
    _ = (submit_at(wes, :home), nora.send(submitting("Jane")))
    (id, home_id) = (candidate_id_of(admin, "jane@example.org"), id_at(admin, :home))
    _ = worlds.secretly_either(
      owner: admin,
      outsiders: [copy nora],
      () => admin.post_call(accepting(admin.send(Server.merges.preview(home_id, id)))),
      () => {
        _ = admin.send(insisting())
        admin.post_call(accepting(admin.send(Server.merges.preview(id, home_id))))
      },
    )
    expect nora.send(submitting("Jane")).outcome is :refused
    expect_no_quote([copy nora], id)
    expect_no_entry(nora, id)
  })
}

// It can tell by submitting the other address, since that's a repeat. So here it submits its own.
test "an agency that keeps its introduction isn't told of a merge" with scenarios {
  set_time_limit(5m)
  two_worlds.run(play, except: ["POST /_calls/submissions/submit"], worlds => {
    Office { admin, nora, wes, .. } = open_office()
    _ = (submit_at(nora, :home), submit_at(wes, :work))
    (id, merging) = (id_at(admin, :home), accepting(preview_of(admin)))
    _ = worlds.secretly(owner: admin, outsiders: [copy nora], () => admin.post_call(merging))
    expect submit_at(nora, :home).name == "J. Doe"
    expect_no_quote([copy nora], id)
    expect_no_entry(nora, id)
  })
}

test "an agency can't tell what the employer wrote, even about its own candidate" with scenarios {
  set_time_limit(5m)
  two_worlds.run(play, worlds => {
    Office { admin, nora, wes, .. } = open_office()
    _ = (nora.send(submitting("Jane")), wes.send(submitting("Jane")))
    id = candidate_id_of(admin, "Jane")
    _ = worlds.secretly_either(
      owner: admin,
      outsiders: [copy nora, copy wes],
      () => write_everywhere(admin, id, "Keen"),
      () => write_everywhere(admin, id, "Overpriced"),
    )
    expect nora.send(submitting("Jane")).last_interview == march(1)
    expect nora.send(Server.submissions.earnings()).map(it => it.paid_on) == [some(march(1))]
    expect nora.send(Server.statements.get("jane@example.org")).steps.size == 3
    expect_no_quote([nora, wes], id)
  })
}

// Puts these words in every text that the employer can record about a candidate.
fn write_everywhere(admin: TestClient, id: Str, words: Str) -> Reply {
  _ = admin.send(Server.entries.add_application(email_of("Jane"), words, march(1), words))
  for _ in 0..2 {
    admin.send(Server.entries.add_interview(id, march(1), words))
  }

  admin.send(Server.entries.strike_out(id, 3, words))
  _ = admin.send(correcting(id, "Jane", words))
  hire_and_pay(admin, id, words)
}

fn hire_and_pay(admin: TestClient, id: Str, words: Str) -> Reply {
  quoted = admin.send(Server.hires.quote(id, march(1), 50_000))
  admin.send(Server.hires.add(id, calls.Seen.of(quoted), words))
  owed = calls.Seen.of(admin.send(Server.fees.list())[0])
  admin.post_call(Server.fees.pay(owed, march(1), words))
}

test "an agency can't tell of an interview on the day before its period, or the day after"
    with scenarios {
  set_time_limit(5m)
  two_worlds.run(play, worlds => {
    // West holds Jane from March 1 to 10, and North from the 11th to the 20th.
    Office { admin, hal, nora, wes } = open_office()
    for recruiter in [wes, copy nora] {
      expect recruiter.send(submitting("Jane")).outcome is :protected
      pass_days(10)
    }

    pass_days(1)  // so that a new period of North's wouldn't cover the 21st

    // The first write after the clock jumps shifts the random numbers, so both worlds make one.
    _ = hal.send(applying("Omar", 22))
    id = candidate_id_of(admin, "Jane")
    _ = worlds.secretly(owner: admin, outsiders: [copy nora], () => {
      hal.send(Server.entries.add_interview(id, march(10), ""))
      hal.post_call(Server.entries.add_interview(id, march(21), ""))
    })

    expect_no_quote([copy nora], id)
    expect_no_entry(nora, id)
  })
}

test "an agency's statement doesn't tell it who came before, or what else happened" with scenarios {
  set_time_limit(5m)
  two_worlds.run(play, worlds => {
    Office { admin, hal, nora, wes } = open_office()
    _ = worlds.secretly_either(
      owner: admin,
      outsiders: [copy nora],
      () => hal.post_call(applying("Jane", 0)),
      () => {
        _ = wes.send(submitting("Jane"))
        hal.post_call(Server.entries.add_interview(candidate_id_of(hal, "Jane"), march(1), ""))
      },
    )
    expect nora.send(submitting("Jane")).outcome is :refused
    pass_days(10)
    expect nora.send(submitting("Jane")).outcome is :protected
    id = candidate_id_of(hal, "Jane")
    hire_on(hal, id, 11)
    expect nora.send(Server.statements.get("jane@example.org")).steps.size == 3
    expect_no_quote([copy nora], id)
    expect_no_entry(nora, id)
  })
}

// As above, it can tell by submitting the other address.
test "an agency's statement doesn't tell it that two of its candidates are one" with scenarios {
  set_time_limit(5m)
  two_worlds.run(play, except: ["POST /_calls/submissions/submit"], worlds => {
    Office { admin, hal, nora, .. } = open_office()
    _ = submit_at(nora, :home)
    hal.send(Server.entries.add_interview(id_at(hal, :home), march(1), ""))
    pass_days(10)
    _ = submit_at(nora, :work)
    id = id_at(hal, :work)
    hire_on(hal, id, 11)
    merging = accepting(preview_of(admin, :home, :work))
    _ = worlds.secretly(owner: admin, outsiders: [copy nora], () => admin.post_call(merging))
    expect nora.send(Server.statements.get("jane@work.example")).steps.size == 2
    expect_no_statement(nora, "jane@home.example")
    expect_no_quote([copy nora], id)
    expect_no_entry(nora, id)
  })
}

fn expect_no_statement(outsider: TestClient, address: Str) {
  expect outsider.send(Server.statements.get(address)) fails e and e.kind is :not_found
}

// A quote has too many inputs for two_worlds to combine, so each outsider asks for a real one.
fn expect_no_quote(outsiders: [TestClient], id: Str) {
  for outsider in outsiders {
    expect outsider.send(Server.hires.quote(id, march(1), 50_000)) fails e
      and e.kind is :forbidden | :signed_out
    expect_no_merge(outsider, id)
  }
}

// So has a merge.
fn expect_no_merge(outsider: TestClient, id: Str) {
  expect outsider.send(Server.merges.preview(id, id)) fails e and e.kind is :forbidden | :signed_out
  expect outsider.send(accepting(made_up_preview(id, id))) fails e
    and e.kind is :forbidden | :signed_out
}

// Nor can it make up a payment or a hire, or guess at the name that the employer has.
fn expect_no_entry(outsider: TestClient, id: Str) {
  paying = Server.fees.pay(calls.Seen.of(made_up_fee(id)), march(1), "")
  expect outsider.send(paying) fails e and e.kind is :forbidden

  free = Settlement { day: march(1), salary: 50_000, credit: none, was_direct: false }
  hiring = Server.hires.add(id, calls.Seen.of(free), "Welder")
  expect outsider.send(hiring) fails e and e.kind is :forbidden
  expect outsider.send(correcting(id, "Jane", "Joan")) fails e and e.kind is :forbidden
}

// List what a lower role may use after `except`, so that a route that's added later is refused too.
const only_for_staff = """
  /_calls/* except /_calls/submissions/* /_calls/account/* /_calls/reset/* /_calls/session
  /_calls/sign_out /_calls/statements/get
  """

const only_for_admins = """
  /_calls/people/* /_calls/agencies/* /_calls/employer/* /_calls/entries/* /_calls/fees/*
  /_calls/merges/* except /_calls/people/list /_calls/people/invite /_calls/people/withdraw
  /_calls/people/set_disabled /_calls/agencies/list /_calls/employer/current_terms
  /_calls/employer/zones /_calls/entries/add_application /_calls/entries/add_interview
  /_calls/entries/correct_name /_calls/fees/list
  """

// This is called for each of two users, on one server. If the test can't make an export work, it
// prints a line to add here, and a release waits for that.
fn set_up_users(name: Str) -> Customer {
  admin = signed_in("admin")
  agency = add_agency(admin, "{name} agency")
  (user, signed_out) = (new_recruiter(name, agency), new_recruiter("old-{name}", agency))
  expect signed_out.post("/_calls/sign_out", "").status() == 204
  ((clerk, _), (leaver, leaver_id)) =
    (invited("clerk-{name}", :staff), invited("left-{name}", :staff))
  _ = user.send(submitting("{name} Smith"))
  hire_on(admin, candidate_id_of(admin, "{name} Smith"), 1)
  applicant_id = admin.send(applying("{name} Jones", -200))
  _ = user.send(submitting("{name} Jones"))
  admin.send(insisting_on_hire(admin, applicant_id, "{name} agency"))
  Customer {
    people: [user],
    staff: [copy admin, copy clerk],  // They may see every user's data.
    staff_only: [only_for_staff],
    refused: [(signed_out, "/_calls/account/me"), (clerk, only_for_admins)],
    leavers: [(leaver, admin.new_call(Server.people.set_disabled(leaver_id, true)))],
  }
}
