import calls { Edit }
import tasks
import server/scenarios { anonymous }
import ./agencies { Details }
import ./employer { change_terms }
import ./main { play }
import ./office { Office, as_email, open_office, pass_days, submitting }
import ./register/candidate { march }

with scenarios

test "a rival is refused through the last day of a period, and gets in on the next" {
  play(() => {
    Office { nora, wes, .. } = open_office()
    expect nora.send(submitting("Jane")).period == Period { first: march(1), last: march(10) }
    pass_days(9)
    expect wes.send(submitting("Jane")).outcome is :refused
    expect nora.send(Server.submissions.list())[0].outcome is :protected
    pass_days(1)
    expect wes.send(submitting("Jane")).period == Period { first: march(11), last: march(20) }
    expect wes.send(Server.submissions.list()).map(it => it.outcome) == [:protected, :refused]
    expect nora.send(Server.submissions.list()).map(it => it.outcome) == [:ended]
  })
}

test "another spelling of an address is the same candidate" {
  play(() => {
    Office { nora, wes, .. } = open_office()
    _ = nora.send(Server.submissions.submit(as_email("j.doe+north@gmail.com"), "Jane", "Cook", ""))
    answer = wes.send(Server.submissions.submit(as_email("JDoe@gmail.com"), "J Doe", "Chef", ""))
    expect answer.outcome is :refused
    expect (answer.name, answer.email, answer.position) == ("J Doe", "jdoe@gmail.com", "Chef")
  })
}

test "of two agencies that submit at once, exactly one is first" {
  play(() => {
    Office { nora, wes, .. } = open_office()
    rivals = [nora, wes]
    simulate(only: [], () => {
      answers = tasks.map_index(2, i => rivals[i].send(submitting("Jane")))
      expect answers.count(answer => answer.outcome is :protected) == 1
    })
  })
}

test "an introduction is saved once, even if the server crashes or its disk fails" {
  play(() => {
    Office { nora, wes, .. } = open_office()
    _ = simulate(() => nora.post_call(submitting("Jane")))
    expect nora.send(submitting("Jane")).outcome is :protected
    expect nora.send(Server.submissions.list()).size == 1
    expect wes.send(submitting("Jane")).outcome is :refused
  })
}

test "new terms, a new rate and a pause leave an introduction as it was" {
  play(() => {
    Office { admin, nora, wes, .. } = open_office()
    answer = nora.send(submitting("Jane"))
    change_terms(admin, form => { form.introduction_days = 1 })
    north = copy admin.send(Server.agencies.list())[0]
    paused = Details { name: "North", rate: 5, is_paused: true }
    _ = admin.send(Server.agencies.update(north.id, Edit.of(north.details, paused)))

    pass_days(3)
    expect wes.send(submitting("Jane")).outcome is :refused
    expect wes.send(submitting("Omar")).period == Period { first: march(4), last: march(4) }
    expect nora.send(submitting("Pia")) fails e and e.message.contains("has paused")
    expect nora.send(Server.submissions.list()) == [answer]
  })
}

test "only a recruiter can submit" {
  play(() => {
    expect open_office().admin.send(submitting("Jane")) fails e and e.kind is :forbidden
    expect anonymous().send(submitting("Jane")) fails e and e.kind is :signed_out
  })
}
