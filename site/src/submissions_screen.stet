// A recruiter's first screen: the form to submit someone, and what became of earlier submissions.
import locale
import time { Date }
import extra/data_table { column, FilterOption }
import ../../src/account
import ../../src/register/agency_view { Outcome, Submission }
import ../../src/submissions
import ./layout { Shell }
import ./period_bar { PeriodBar }
import ./submit_form { SubmitForm }
import ./words

table outcome_name(outcome: Outcome) -> Str {
  :protected  => "Protected"
  :hired      => "Hired"
  :ended      => "Ended"
  :overturned => "Overturned"
  :refused    => "Already known"
}

table outcome_tone(outcome: Outcome) -> Literal {
  :protected  => "primary"
  :hired      => "success"
  :overturned => "danger"
  :refused    => "warning"
  :ended      => "neutral"
}

view SubmissionsScreen() at "/submissions" in Shell {
  live me = await Server.account.me()
  live sent = await Server.submissions.list()
  live offer = await Server.submissions.offer()
  live protected = @sent.filter(it => it.outcome is :protected).filter_map(it => it.period)

  <title>"Your submissions"</title>
  <header>
    <hgroup>
      <h1>{@me.agency else ""}</h1>
      <p>
        "An introduction is protected for {words.days(@offer.days)}, and earns {words.percent(@offer.rate)} of the first year's salary."
      </p>
    </hgroup>
  </header>
  if @offer.is_paused {
    <p class="alert warning">
      "The employer has paused submissions from your agency. Your introductions still run to their last day."
    </p>
  } else {
    <SubmitForm left={@offer.submissions_left}/>
  }
  <dl class="stats">
    <div><dt>"Protected today"</dt><dd>"{@protected.size}"</dd></div>
    <div>
      <dt>"Ending within a week"</dt><dd>"{@protected.count(it => it.ends_soon(@me.today))}"</dd>
    </div>
    <div><dt>"Submissions"</dt><dd>"{@sent.size}"</dd></div>
  </dl>
  <SubmissionsTable sent={@sent} today={@me.today}/>
}

view SubmissionsTable(sent: List<Submission>, today: Date) {
  live outcomes = Outcome.all.map(it => FilterOption { value: it.name, label: outcome_name(it) })
  live columns = [
    column("name", "Candidate", also_shows: ["email"]),
    column("position", "Position"),
    column("day", "Submitted"),
    column("outcome", "Answer", options: @outcomes),
    column("period.last", "Protection"),
  ]
  live table = data_table.table(sent, it => "{it.email} {it.sent_at} {it.outcome.name}", @columns)

  <data_table.DataTable
    table={@table}
    label="Your submissions"
    empty="The candidates that you submit will be listed here."
  >
    view cell(row, field) {
      match field {
        "name" => <div class="two-lines"><strong>{row.name}</strong><small>{row.email}</small></div>
        "position" => <div class="two-lines">
          <span>{row.position}</span>
          if row.last_interview is some(day) { <small>"Interviewed {locale.date(day)}"</small> }
        </div>
        "day" => "{locale.date(row.day)}"
        "outcome" => <span class="badge {outcome_tone(row.outcome)}">
          {outcome_name(row.outcome)}
        </span>
        "period.last" if row.outcome is :overturned => <span class="muted">
          "The employer already knew them"
        </span>
        "period.last" if row.outcome is :hired => <a href="/earnings">"See your fee"</a>
        "period.last" => if row.period is some(period) {
          <PeriodBar period={period} today={today}/>
        }
        else => "{@table.cell_text(row, field)}"
      }
    }
  </data_table.DataTable>
}
