// How many submissions an agency may make in a day.
import calls { Edit }
import tasks
import test_tabs { css }
import extra/data_table { Query }
import server/scenarios { TestClient }
import ./agencies { Details }
import ./candidates
import ./entries
import ./main { play }
import ./office {
  Office, applying, change_terms, new_recruiter, open_office, outcomes, pass_days, set_limit,
  submitting,
}
import ./screens { submit_by_form }
import ./submissions

with scenarios

const limit_reached = "Today's limit has been reached, so this wasn't sent to the employer."

fn left(recruiter: TestClient) -> Int {
  recruiter.send(Server.submissions.offer()).submissions_left
}

fn colleague_of_nora(admin: TestClient) -> TestClient {
  new_recruiter("ned", admin.send(Server.agencies.list())[0].id)
}

test "an agency can't claim a whole mailing list" {
  play(() => {
    nora = open_office().nora
    for number in 0..60 { _ = nora.post_call(submitting("no{number}")) }
    expect outcomes(nora).size == 50
  })
}

test "a limit counts what all of an agency's recruiters have had recorded that day" {
  play(() => {
    Office { admin, nora, wes, .. } = open_office()
    set_limit(admin, "North", 3)
    _ = wes.send(submitting("Jane"))
    expect nora.send(submitting("Ann")).outcome is :protected and left(nora) == 2
    expect nora.send(submitting("Ann")).is_repeat and left(nora) == 2
    expect nora.send(submitting("Jane")).outcome is :refused and left(nora) == 1
    expect colleague_of_nora(admin).send(submitting("Bo")).outcome is :protected and left(nora) == 0
    for name in ["Cy", "Ann", "Jane"] {
      expect nora.send(submitting(name)) fails e
        and e.kind is :forbidden
        and e.message == limit_reached
    }

    expect admin.send(Server.candidates.list(Query { search: "Cy" })).page.total == 0
    expect wes.send(submitting("Omar")).outcome is :protected
    pass_days(1)
    expect nora.send(submitting("Cy")).outcome is :protected and left(nora) == 2
  })
}

test "a refusal and an introduction of one candidate on one day both count" {
  play(() => {
    Office { admin, nora, .. } = open_office()
    id = admin.send(applying("Jane", 1))
    _ = nora.send(submitting("Jane"))
    admin.send(Server.entries.strike_out(id, 0, "A slip"))
    expect nora.send(submitting("Jane")).outcome is :protected and left(nora) == 48
  })
}

test "a limit starts again at the employer's midnight" {
  play(() => {
    Office { admin, nora, .. } = open_office()
    change_terms(admin, form => { form.zone = "Pacific/Honolulu" })
    set_limit(admin, "North", 1)
    _ = nora.send(submitting("Ann"))
    scenarios.move_clock(59m)
    expect left(nora) == 0
    scenarios.move_clock(1m)
    expect left(nora) == 1 and nora.send(submitting("Bo")).outcome is :protected
  })
}

test "of two recruiters who use an agency's last submission at once, just one is recorded" {
  set_time_limit(120s)
  delays = [each(0..3), each(0..3)]  // Each pair of head starts gets its own ten or so orders.
  play(() => {
    Office { admin, nora, .. } = open_office()
    both = [copy nora, colleague_of_nora(admin)]
    for number in 0..49 { _ = nora.send(submitting("no{number}")) }
    simulate(only: [], () => {
      replies = tasks.map_index(2, i => {
        scenarios.wait(1ms * delays[i])
        both[i].post_call(submitting("last{i}"))
      })

      expect replies.count(reply => reply.status() == 200) == 1
      expect replies.any(reply => reply.contains(limit_reached))
    })

    expect outcomes(nora).size == 50
  })
}

test "lowering a limit undoes nothing, and raising it leaves the difference" {
  play(() => {
    Office { admin, nora, .. } = open_office()
    for number in 0..50 { _ = nora.send(submitting("no{number}")) }
    set_limit(admin, "North", 10)
    expect outcomes(nora).count(it => it is :protected) == 50 and left(nora) == 0
    expect nora.send(submitting("Ann")) fails e and e.message == limit_reached
    _ = admin.send(applying("no7", 1))  // The employer can still add to those histories.
    set_limit(admin, "North", 51)
    expect left(nora) == 1
  })
}

test "a paused agency with none left is told that it's paused" {
  play(() => {
    Office { admin, nora, .. } = open_office()
    _ = nora.send(submitting("Ann"))
    north = copy admin.send(Server.agencies.list())[0]
    paused = Details { ..north.details, daily_limit: 1, is_paused: true }
    _ = admin.send(Server.agencies.update(north.id, Edit.of(north.details, paused)))
    expect nora.send(submitting("Bo")) fails e and e.message.contains("has paused")
  })
}

test "the form counts down, and keeps what's typed once none are left" with test_tabs {
  play(() => {
    Office { admin, nora, .. } = open_office()
    set_limit(admin, "North", 2)
    tab = nora.open_tab("/submissions")
    for (name, shown) in [
      ("Ann", "2 submissions"), ("Bo", "1 submission"), ("Cy", "0 submissions"),
    ] {
      expect tab.is_visible("Your agency has {shown} left today.")
      submit_by_form(tab, name, "{name}@example.org")
    }

    expect tab.texts(css(".form-error")) == [limit_reached] and tab.count(css(".verdict")) == 0
    typed = ["Email address", "Full name", "For the position of"].map(it => tab.value(it))
    expect typed == ["Cy@example.org", "Cy", "Welder"]

    pass_days(1)
    tab.click("Submit")
    expect tab.is_visible("Your introduction of Cy stands")
    expect tab.is_visible("Your agency has 1 submission left today.")
  })
}
