// A recruiter's first screen: the form to submit someone, and what became of earlier submissions.
import fields
import locale
import time { Date }
import extra/data_table { column, FilterOption, Query }
import ../../share/matching { is_among, mailbox_key }
import ../../src/account
import ../../src/register/agency_view { Outcome, Submission }
import ../../src/submissions
import ./layout { Shell }
import ./period_bar { PeriodBar }
import ./submit_form { SubmitForm }
import ./words

table outcome_name(outcome: Outcome) -> Str {
  :protected  => "Protected"
  :hired      => "Hired"
  :ended      => "Ended"
  :overturned => "Overturned"
  :refused    => "Already known"
}

table outcome_tone(outcome: Outcome) -> Literal {
  :protected  => "primary"
  :hired      => "success"
  :overturned => "danger"
  :refused    => "warning"
  :ended      => "neutral"
}

view SubmissionsScreen() at "/submissions" in Shell {
  live me = await Server.account.me()
  live sent = await Server.submissions.list()
  live offer = await Server.submissions.offer()
  live protected = @sent.filter(it => it.outcome is :protected).filter_map(it => it.period)

  <title>"Your submissions"</title>
  <header>
    <hgroup>
      <h1>{@me.agency else ""}</h1>
      <p>
        "An introduction is protected for {words.days(@offer.days)}, and earns {words.percent(@offer.rate)} of the first year's salary."
      </p>
    </hgroup>
  </header>
  if @offer.is_paused {
    <p class="alert warning">
      "The employer has paused submissions from your agency. Your introductions still run to their last day."
    </p>
  } else {
    <SubmitForm left={@offer.submissions_left}/>
  }
  <dl class="stats">
    <div><dt>"Protected today"</dt><dd>"{@protected.size}"</dd></div>
    <div>
      <dt>"Ending within a week"</dt><dd>"{@protected.count(it => it.ends_soon(@me.today))}"</dd>
    </div>
    <div><dt>"Submissions"</dt><dd>"{@sent.size}"</dd></div>
  </dl>
  <SubmissionsTable sent={@sent} today={@me.today}/>
}

// The table only searches for text. So a row also carries the words of the search that are other
// spellings of its address.
data Searchable { sent: Submission, spellings: Text }

Searchable is fields.Fields

view SubmissionsTable(sent: List<Submission>, today: Date) {
  var query = Query {}
  live mailboxes = sent.map(it => (mailbox_key(it.email), it.email.lower_ascii()))

  // The rows are remade when this changes, so it has only the words that some row needs.
  live respelled = @query.search_words().filter(word => {
    if not word.has('@') { return false }
    wanted = mailbox_key(word)
    @mailboxes.any(((mailbox, typed)) => mailbox == wanted and typed != word)
  })

  live rows = sent.map(row => Searchable {
    sent: row,
    spellings: @respelled.filter(word => is_among(word, [row.email])).join(" "),
  })

  live outcomes = Outcome.all.map(it => FilterOption { value: it.name, label: outcome_name(it) })
  live columns = [
    column("sent.name", "Candidate", also_shows: ["sent.email", "spellings"]),
    column("sent.position", "Position"),
    column("sent.day", "Submitted"),
    column("sent.outcome", "Answer", options: @outcomes),
    column("sent.period.last", "Protection"),
  ]
  live table = data_table.table(
    @rows,
    it => "{it.sent.email} {it.sent.sent_at} {it.sent.outcome.name}",
    @columns,
    @query,
    on.query: @query = value,
  )

  <data_table.DataTable
    table={@table}
    label="Your submissions"
    empty="The candidates that you submit will be listed here."
  >
    view cell(searchable, field) {
      row = searchable.sent
      match field {
        "sent.name" => <div class="two-lines">
          <strong>{row.name}</strong><small>{row.email}</small>
        </div>
        "sent.position" => <div class="two-lines">
          <span>{row.position}</span>
          if row.last_interview is some(day) { <small>"Interviewed {locale.date(day)}"</small> }
        </div>
        "sent.day" => "{locale.date(row.day)}"
        "sent.outcome" => <span class="badge {outcome_tone(row.outcome)}">
          {outcome_name(row.outcome)}
        </span>
        "sent.period.last" if row.outcome is :overturned => <span class="muted">
          "The employer already knew them"
        </span>
        "sent.period.last" if row.outcome is :hired => <a href="/earnings">"See your fee"</a>
        "sent.period.last" => if row.period is some(period) {
          <PeriodBar period={period} today={today}/>
        }
        else => "{@table.cell_text(searchable, field)}"
      }
    }
  </data_table.DataTable>
}
