import server/access_test { Customer }
import server/scenarios { anonymous }
import server/two_worlds
import ./account { signed_in }
import ./agencies { add_agency }
import ./hires
import ./main { play }
import ./office { Office, applying, as_email, hire_on, id_of, open_office, pass_days, submitting }
import ./people { invited, new_recruiter }
import ./register/candidate { march }
import ./submissions

// This fails if an agency can see or change what's another's, or use what's only for staff. It
// finds each export by itself.
test "each route keeps agencies apart" with scenarios {
  set_time_limit(5m)
  access_test.run(play, set_up_users, [
    :shared("/_calls/reset/*"),
    :shared_table("candidates"),  // Rivals add to one history.
  ])
}

// Each of these plays a scene twice, changing only a secret, and fails if any route then sends an
// outsider something different.
test "only staff can tell what a member's email address is" with scenarios {
  set_time_limit(5m)
  two_worlds.run(play, worlds => {
    admin = signed_in("admin")
    north = add_agency(admin, "North")
    bo = new_recruiter("bo", north)
    _ = worlds.secretly_either(
      owner: admin,
      outsiders: [bo, anonymous()],
      () => admin.post_call(Server.people.invite("Ann", "ann@example.com", :recruiter, north)),
      () => admin.post_call(Server.people.invite("Ann", "amy@example.com", :recruiter, north)),
    )
  })
}

test "an agency can't tell which rival came first, or what it said" with scenarios {
  set_time_limit(5m)
  two_worlds.run(play, worlds => {
    Office { admin, nora, wes, .. } = open_office()
    eve = new_recruiter("eve", add_agency(admin, "East"))
    tagged = as_email("jane+west@example.org")
    _ = worlds.secretly_either(
      owner: admin,
      outsiders: [copy eve, anonymous()],
      () => nora.post_call(submitting("Jane")),
      () => wes.post_call(Server.submissions.submit(tagged, "Janet", "Cook", "From West")),
    )
    expect eve.send(submitting("Jane")).outcome is :refused
  })
}

test "an agency can't tell that a rival has tried its candidate" with scenarios {
  set_time_limit(5m)
  two_worlds.run(play, worlds => {
    Office { admin, nora, wes, .. } = open_office()
    _ = nora.send(submitting("Jane"))
    _ = worlds.secretly(owner: admin, outsiders: [nora], () => wes.post_call(submitting("Jane")))
  })
}

test "an agency can't tell a rival from a direct application, or when either ends" with scenarios {
  set_time_limit(5m)
  two_worlds.run(play, worlds => {
    Office { admin, hal, nora, wes } = open_office()
    _ = worlds.secretly_either(
      owner: admin,
      outsiders: [copy wes],
      () => nora.post_call(submitting("Jane")),
      () => hal.post_call(applying("Jane", 0)),
    )
    expect wes.send(submitting("Jane")).outcome is :refused
  })
}

test "an agency can't tell that a rival was credited with its old candidate" with scenarios {
  set_time_limit(5m)
  two_worlds.run(play, worlds => {
    Office { admin, nora, wes, .. } = open_office()
    _ = nora.send(submitting("Jane"))
    pass_days(10)
    _ = wes.send(submitting("Jane"))
    id = id_of(admin, "Jane")
    quoting = Server.hires.quote(id, march(11), 50_000)
    hiring = Server.hires.add(id, calls.Seen.of(admin.send(quoting)), "Welder")
    _ = worlds.secretly(owner: admin, outsiders: [copy nora], () => admin.post_call(hiring))
    expect nora.send(quoting) fails e and e.kind is :forbidden
    expect nora.send(submitting("Jane")).outcome is :refused
  })
}

// List what a lower role may use after `except`, so that a route that's added later is refused too.
const only_for_staff = """
  /_calls/* except /_calls/submissions/* /_calls/account/* /_calls/reset/* /_calls/session
  /_calls/sign_out
  """

const only_for_admins = """
  /_calls/people/* /_calls/agencies/* /_calls/employer/* /_calls/entries/* /_calls/fees/*
  except /_calls/people/list /_calls/people/invite /_calls/people/withdraw
  /_calls/people/set_disabled /_calls/agencies/list /_calls/employer/current_terms
  /_calls/employer/zones /_calls/entries/add_application /_calls/entries/add_interview
  /_calls/fees/list
  """

// This is called for each of two users, on one server. If the test can't make an export work, it
// prints a line to add here, and a release waits for that.
fn set_up_users(name: Str) -> Customer {
  admin = signed_in("admin")
  agency = add_agency(admin, "{name} agency")
  (user, signed_out) = (new_recruiter(name, agency), new_recruiter("old-{name}", agency))
  expect signed_out.post("/_calls/sign_out", "").status() == 204
  ((clerk, _), (leaver, leaver_id)) =
    (invited("clerk-{name}", :staff), invited("left-{name}", :staff))
  _ = user.send(submitting("{name} Smith"))
  hire_on(admin, id_of(admin, "{name} Smith"), 1)
  Customer {
    people: [user],
    staff: [copy admin, copy clerk],  // They may see every user's data.
    staff_only: [only_for_staff],
    refused: [(signed_out, "/_calls/account/me"), (clerk, only_for_admins)],
    leavers: [(leaver, admin.new_call(Server.people.set_disabled(leaver_id, true)))],
  }
}
