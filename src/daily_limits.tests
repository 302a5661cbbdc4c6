// How many submissions an agency may make in a day.
import server/scenarios
import ./main { play }
import ./office { open_office, outcomes, submitting }

with scenarios

test "an agency can't claim a whole mailing list" {
  play(() => {
    nora = open_office().nora
    for number in 0..60 { _ = nora.post_call(submitting("no{number}")) }
    expect outcomes(nora).size == 50
  })
}
