// Nothing that an agency submits can be removed, so a read that keeps something for each submission
// would one day fail for good. Here a request has so little memory that a small flood shows that.
import extra/data_table { Query }
import server/scenarios
import ./agencies
import ./candidates
import ./entries
import ./history
import ./main { play_within }
import ./merges
import ./office {
  Office, accepting, candidate_id_of, change_terms, email_of, hire_on, open_office, pay_newest_fee,
  set_limit,
}
import ./people
import ./statements
import ./submissions

const flood_size = 2_000

test "the employer's work needs no more memory after a flood of submissions" with scenarios {
  set_time_limit(120s)
  play_within(512 << 10, () => {
    Office { admin, nora, .. } = open_office()
    set_limit(admin, "North", flood_size)
    words = "😀".repeat(100)
    for number in 0..flood_size {
      _ = nora.send(Server.submissions.submit(email_of("no{number}"), words, words, words))
    }

    expect admin.send(Server.agencies.list()).map(it => it.score.sent) == [flood_size, 0]
    expect admin.send(Server.people.list()).size == 4
    for sort in ["name", "-status", "period", "-agencies", "updated"] {
      expect admin.send(Server.candidates.list(Query { sort })).page.total == flood_size
    }

    id = candidate_id_of(admin, "no7@")
    expect admin.send(Server.history.get(id)).lines.size == 1
    shown = admin.send(Server.merges.preview(id, candidate_id_of(admin, "no8@")))
    admin.send(accepting(shown))
    admin.send(Server.entries.strike_out(id, 1, "Two people"))
    change_terms(admin, form => { form.currency = "EUR" })
    hire_on(admin, id, 1)
    pay_newest_fee(admin, 1)
    expect admin.send(Server.statements.get("no7@example.org")).steps.size == 2
  })
}
