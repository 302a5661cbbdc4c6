// The employer's register of candidates.
import icons { Icon }
import locale
import extra/data_table { column, FilterOption, Query }
import ../../src/account { Me }
import ../../src/candidates { Counts, Listed }
import ../../src/standing { Status }
import ./application_dialog { ApplicationDialog }
import ./labels { StandingLabel, status_name }
import ./layout { Shell }
import ./period_bar { PeriodBar }

view CandidatesScreen(
  edit search: Text = "",
  edit filter: Text = "",
  edit sort: Text = "",
  edit page: Int = 1,
  edit page_size: Int = 25,
) at "/candidates" in Shell {
  live me = await Server.account.me()
  live listing = await Server.candidates.list(Query {
    search: @search,
    filter: @filter,
    sort: @sort,
    page: @page,
    page_size: @page_size,
  })

  live query = Query {
    search: @search,
    filter: @filter,
    sort: @sort,
    page: @page,
    page_size: @page_size,
  }

  live statuses = Status.all.map(it => FilterOption { value: it.name, label: status_name(it) })
  live columns = [
    column("name", "Candidate"),
    column("status", "Standing", options: @statuses),
    column("period", "In force"),
    column("agencies", "Sent by"),
    column("updated", "Last entry"),
  ]
  live table = data_table.table(
    @listing.page.rows,
    row => row.id,
    @columns,
    @query,
    default_sort: "-updated",
    server_total: @listing.page.total,
    is_loading: @listing.page.query != @query,
    on.query: (@search, @filter, @sort, @page, @page_size) = value.parts(),
  )
  var is_recording = false

  <title>"Candidates"</title>
  <header>
    <hgroup>
      <h1>"Candidates"</h1>
      <p>"Whose introduction is in force today, {locale.date(@me.today, :long)}."</p>
    </hgroup>
    <button class="primary" on.click={@is_recording = true}>
      <Icon name={icons.plus}/>"Record a direct application"
    </button>
  </header>
  if @is_recording {
    <ApplicationDialog today={@me.today} on.close={@is_recording = false}/>
  }
  <Totals counts={@listing.counts}/>
  <data_table.DataTable
    table={@table}
    label="Candidates"
    empty="Nobody is in the register yet. Add an agency and invite its recruiters to begin."
  >
    view cell(row, field) { <Cell row={row} field={field} me={@me}/> }
  </data_table.DataTable>
}

view Totals(counts: Counts) {
  <dl class="stats">
    <div><dt>"Held by an agency"</dt><dd>{counts.introduced.with_commas()}</dd></div>
    <div><dt>"Of those, ending within a week"</dt><dd>{counts.ending_soon.with_commas()}</dd></div>
    <div><dt>"Applied directly"</dt><dd>{counts.direct.with_commas()}</dd></div>
    <div><dt>"Open to anyone"</dt><dd>{counts.open.with_commas()}</dd></div>
  </dl>
}

view Cell(row: Listed, field: Str, me: Me) {
  match field {
    "name" => <a class="row-link two-lines" href="/candidates/{row.id}">
      <strong>{row.name}</strong><small>{row.email}</small>
    </a>
    "status" => <StandingLabel standing={row.standing}/>
    "period" => if row.standing.period is some(period) {
      <div class="tint-{row.standing.agency?.tint else 0}">
        <PeriodBar period={period} today={me.today}/>
      </div>
    }
    "agencies" => if row.agency_count > 0 { "{row.agency_count.with_noun("agency", "agencies")}" }
    else => "{locale.moment_date(row.updated_at, zone: me.zone)}"
  }
}
