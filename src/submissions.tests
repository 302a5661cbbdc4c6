import calls { Edit }
import tasks
import test_tabs { css }
import server/scenarios { anonymous }
import ./agencies { Details }
import ./history
import ./main { play }
import ./office {
  Office, candidate_id_of, change_terms, hire_on, open_office, pass_days, submitting,
}
import ./register/dates { march }
import ./screens { rows, stats, submit_by_form, verdict }

with scenarios

test "a rival is refused through the last day of a period, and gets in on the next" {
  play(() => {
    Office { nora, wes, .. } = open_office()
    expect nora.send(submitting("Jane")).period == Period { first: march(1), last: march(10) }
    pass_days(9)
    expect wes.send(submitting("Jane")).outcome is :refused
    expect nora.send(Server.submissions.list())[0].outcome is :protected
    pass_days(1)
    expect wes.send(submitting("Jane")).period == Period { first: march(11), last: march(20) }
    expect wes.send(Server.submissions.list()).map(it => it.outcome) == [:protected, :refused]
    expect nora.send(Server.submissions.list()).map(it => it.outcome) == [:ended]
  })
}

test "another spelling of an address is the same candidate" {
  play(() => {
    Office { nora, wes, .. } = open_office()
    _ = nora.send(submitting("Jane", at: "j.doe+north@gmail.com", position: "Cook"))
    answer = wes.send(submitting("J Doe", at: "JDoe@gmail.com", position: "Chef"))
    expect answer.outcome is :refused
    expect (answer.name, answer.email, answer.position) == ("J Doe", "jdoe@gmail.com", "Chef")
  })
}

test "two addresses that begin with a plus are two candidates" {
  play(() => {
    Office { nora, wes, .. } = open_office()
    _ = nora.send(submitting("+15550100"))
    expect wes.send(submitting("+15550199")).outcome is :protected
  })
}

test "of two agencies that submit at once, exactly one is first" {
  delays = [each(0..4), each(0..4)]  // Each pair of head starts gets its own ten or so orders.
  play(() => {
    Office { nora, wes, .. } = open_office()
    rivals = [nora, wes]
    simulate(only: [], () => {
      answers = tasks.map_index(2, i => {
        scenarios.wait(1ms * delays[i])
        rivals[i].send(submitting("Jane"))
      })

      expect answers.count(answer => answer.outcome is :protected) == 1
    })
  })
}

test "an introduction is saved once, even if the server crashes or its disk fails" {
  play(() => {
    Office { nora, wes, .. } = open_office()
    _ = simulate(() => nora.post_call(submitting("Jane")))
    expect nora.send(submitting("Jane")).outcome is :protected
    expect nora.send(Server.submissions.list()).size == 1
    expect wes.send(submitting("Jane")).outcome is :refused
  })
}

test "new terms, a new rate and a pause leave an introduction as it was" with test_tabs {
  play(() => {
    Office { admin, nora, wes, .. } = open_office()
    answer = nora.send(submitting("Jane"))
    change_terms(admin, form => { form.introduction_days = 1 })
    north = copy admin.send(Server.agencies.list())[0]
    paused = Details { name: "North", rate: 5, is_paused: true }
    _ = admin.send(Server.agencies.update(north.id, Edit.of(north.details, paused)))

    pass_days(3)
    expect wes.send(submitting("Jane")).outcome is :refused
    expect wes.send(submitting("Omar")).period == Period { first: march(4), last: march(4) }
    expect nora.send(submitting("Pia")) fails e and e.message.contains("has paused")
    expect nora.send(Server.submissions.list()) == [answer]
    tab = nora.open_tab("/submissions")
    expect tab.has_text(css(".alert"), "has paused") and not tab.is_visible("Submit")
  })
}

test "only a recruiter can submit" {
  play(() => {
    expect open_office().admin.send(submitting("Jane")) fails e and e.kind is :forbidden
    expect anonymous().send(submitting("Jane")) fails e and e.kind is :signed_out
  })
}

// ## Through the page

test "a recruiter is told at once whether an introduction stands" with test_tabs {
  play(() => {
    Office { nora, wes, .. } = open_office()
    _ = nora.send(submitting("Jane"))
    tab = wes.open_tab("/submissions")
    expect tab.is_visible(
      "An introduction is protected for 10 days, and earns 17.5% of the first year's salary."
    )
    submit_by_form(tab, "Omar", "omar at example.org")
    expect tab.count(css(".field-error")) == 1 and verdict(tab) == ""
    submit_by_form(tab, "Omar", "omar@example.org")
    expect verdict(tab)
      == "Your introduction of Omar stands: It's protected from Mar 1, 2027 through Mar 10, 2027, at 17.5%."
    submit_by_form(tab, "Janet", "jane@example.org")
    expect verdict(tab)
      == "The employer already knows Janet: Your submission is on record, but won't earn a fee."
  })
}

const note_label = "Note to the employer (optional)"

test "a recruiter who submits their own candidate again keeps the note, and is told why"
    with test_tabs {
  play(() => {
    nora = open_office().nora
    _ = nora.send(submitting("Jane"))
    tab = nora.open_tab("/submissions")
    tab.type(note_label, "She has another offer")
    submit_by_form(tab, "Jane", "jane@example.org")
    expect tab.is_visible("Your introduction of Jane stands")
    expect tab.value(note_label) == "She has another offer"
    expect tab.has_text(css(".answer"), "wasn't sent to the employer")
  })
}

test "a note reaches the employer, or else stays in the form with a warning" with test_tabs {
  (is_rival, is_hired, days) = (each(false, true), each(false, true), each(0, 1, 10))
  play(() => {
    Office { hal, nora, wes, .. } = open_office()
    _ = (nora.send(submitting("Jane")), wes.send(submitting("Jane")))
    id = candidate_id_of(hal, "Jane")
    if is_hired { hire_on(hal, id, 1) }
    pass_days(days)

    tab = (if is_rival { wes } else { nora }).open_tab("/submissions")
    tab.type(note_label, "News")
    submit_by_form(tab, "Jane", "jane@example.org")
    has_arrived = hal.send(Server.history.get(id)).lines.any(it => it.note == "News")
    expect tab.value(note_label) == if has_arrived { "" } else { "News" }
    expect tab.has_text(css(".answer"), "wasn't sent to the employer") != has_arrived
  })
}

test "a recruiter whose reply is lost still hears that they were first" with test_tabs {
  play(() => {
    tab = open_office().nora.open_tab("/submissions")
    tab.set_network(each(:lost_request(1), :lost_reply(1)))
    submit_by_form(tab, "Jane", "jane@example.org")
    scenarios.wait(45s)
    expect tab.is_visible("Your introduction of Jane stands") and rows(tab).size == 1
  })
}

test "a recruiter's list has their own submissions, and the days that are left" with test_tabs {
  play(() => {
    Office { nora, wes, .. } = open_office()
    _ = nora.send(submitting("Jane"))
    pass_days(5)
    _ = (nora.send(submitting("Omar")), wes.send(submitting("Pia")), wes.send(submitting("Raj")))
    pass_days(5)
    _ = nora.send(submitting("Pia"))
    pass_days(1)
    _ = nora.send(submitting("Sam"))

    tab = nora.open_tab("/submissions")
    expect stats(tab) == ["Protected today 2", "Ending within a week 1", "Submissions 4"]
    expect rows(tab) == [
      "Sam sam@example.org | Welder | Mar 12, 2027 | Protected | Through Mar 21, 2027 10 days left",
      "Pia pia@example.org | Welder | Mar 11, 2027 | Already known",
      "Omar omar@example.org | Welder | Mar 6, 2027 | Protected | Through Mar 15, 2027 4 days left",
      "Jane jane@example.org | Welder | Mar 1, 2027 | Ended | Ended Mar 10, 2027",
    ]
    expect tab.attribute(css(".soon .gauge > div"), "style") == "width: 40%;"
  })
}

test "an open page is sent nothing when a rival submits, not even an empty refresh" with test_tabs {
  play(() => {
    Office { nora, wes, .. } = open_office()
    _ = nora.send(submitting("Jane"))
    tab = nora.open_tab("/submissions")
    scenarios.wait(5s)
    received = tab.received_text()
    for name in ["Jane", "Omar"] { _ = wes.send(submitting(name)) }
    scenarios.wait(5s)
    expect tab.received_text() == received
    _ = nora.send(submitting("Pia"))
    expect scenarios.becomes_true(5s, () => tab.is_visible("Pia"))
  })
}

test "a period is flagged for its last seven days" with test_tabs {
  play(() => {
    nora = open_office().nora
    _ = nora.send(submitting("Jane"))
    tab = nora.open_tab("/submissions")
    for (days, left, flagged) in [
      (2, "8 days left", 0), (1, "7 days left", 1), (6, "Last day", 1),
    ] {
      pass_days(days)
      tab.reload()
      expect tab.is_visible(left) and stats(tab)[1] == "Ending within a week {flagged}"
    }
  })
}
