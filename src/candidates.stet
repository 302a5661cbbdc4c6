// The employer's list of everyone in the register.
import fields
import text_search
import time { Date }
import extra/data_table { Query, ServerPage }
import server/backend { Now, Staff }
import ./access
import ./badges { Badges }
import ./register/candidate { Candidate }
import ../share/matching { mailbox_key }
import ./standing { Standing }
import ./state { State }

pub data Listed {
  id: Text,
  name: Text,
  email: Text,
  standing: Standing,
  agency_count: Int,
  updated_at: Moment,
}

pub Listed is fields.Fields

// These count the whole register, whatever is being searched for.
pub data Counts { introduced: Int = 0, ending_soon: Int = 0, direct: Int = 0, open: Int = 0 }

pub data Listing { page: ServerPage<Listed>, counts: Counts }

export query list(staff: Staff, db: State, now: Now, query: Query) -> Listing {
  (today, agencies) = (db.terms.day_at(now), badges.all(db, staff))
  (words, statuses) = (query.search_words(), query.filter_values("status"))
  (order, needed) = (query.order("-updated"), query.offset() + query.limit())
  var found = List<Listed>(), total = 0, counts = Counts {}
  access.visit_all(db, staff, (id, person) => {
    row = Listed(id, person, today, agencies)
    counts.add(row.standing, today)
    if not statuses.is_empty() and not statuses.has(row.standing.status.name) { return }
    emails = [person.email] + person.other_emails()
    if not words.all(word => row.mentions(word, emails)) { return }
    total += 1
    found.push(row)

    // The register can outgrow a request's memory, so rows that come after the page are dropped.
    if found.size / 2 >= needed {
      sort(edit found, order)
      found.truncate(needed)
    }
  })

  sort(edit found, order)
  Listing { page: ServerPage { ..query.page_of(found), total }, counts }
}

fn Listed.new(id: Str, person: Candidate, today: Date, agencies: Badges) -> Listed {
  Listed {
    id,
    name: person.name,
    email: person.email,
    standing: Standing(person, today, agencies),
    agency_count: person.agency_ids().size,
    updated_at: person.entries.map(it => it.stamp.at).max()
      else panic("a history begins with an entry"),
  }
}

fn Listed.mentions(self, word: Str, emails: [Text]) -> Bool {
  if word.has('@') and emails.any(it => mailbox_key(it) == mailbox_key(word)) { return true }
  text_search.contains("{@name} {emails.join(" ")} {@standing.agency?.name else ""}", word)
}

fn Counts.add(edit self, standing: Standing, today: Date) {
  match standing.status {
    :introduced => {
      @introduced += 1
      if standing.period?.ends_soon(today) == true { @ending_soon += 1 }
    }
    :direct => @direct += 1
    :open => @open += 1
    :hired => {}
  }
}

fn sort(edit rows: List<Listed>, order: data_table.Sort) {
  rows.sort_by(row => row.id[..])  // This settles ties.
  match order.field {
    "name" => rows.sort_by(row => text_search.fold(row.name))
    "status" =>
      rows.sort_by(row => (Int(row.standing.status), Text(row.standing.agency?.name else "")))
    "period" => rows.sort_by(row => row.standing.period?.last.day_number() else Int.max_value())
    "agencies" => rows.sort_by(row => row.agency_count)
    else => rows.sort_by(row => row.updated_at)
  }

  if order.is_descending { rows.reverse() }
}
