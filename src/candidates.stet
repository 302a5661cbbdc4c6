// The employer's list of everyone in the register.
import fields
import text_search
import time { Date }
import extra/data_table { Query, ServerPage }
import server/backend { Now, Staff }
import ./access
import ./badges { Badges }
import ./register/candidate { Candidate }
import ./standing { Standing }
import ./state { State }

pub data Listed {
  id: Text,
  name: Text,
  email: Text,
  standing: Standing,
  agency_count: Int,
  updated_at: Moment,
}

pub Listed is fields.Fields

// These count the whole register, whatever is being searched for.
pub data Counts { introduced: Int, ending_soon: Int, direct: Int, open: Int }

pub data Listing { page: ServerPage<Listed>, counts: Counts }

export query list(staff: Staff, db: State, now: Now, query: Query) -> Listing {
  (today, agencies) = (db.terms.day_at(now), badges.all(db, staff))
  var found =
    access.find_candidates(db, staff, (id, person) => some(Listed(id, person, today, agencies)))
  counts = Counts(found, today)

  (words, statuses) = (query.search_words(), query.filter_values("status"))
  found.retain(row => statuses.is_empty() or statuses.has(row.standing.status.name))
  found.retain(row => words.all(word => row.mentions(word)))
  sort(edit found, query.order("-updated"))
  Listing { page: query.page_of(found), counts }
}

fn Listed.new(id: Str, person: Candidate, today: Date, agencies: Badges) -> Listed {
  Listed {
    id,
    name: person.name,
    email: person.email,
    standing: Standing(person, today, agencies),
    agency_count: person.agency_ids().size,
    updated_at: person.entries.last()?.stamp.at else panic("a history begins with an entry"),
  }
}

fn Listed.mentions(self, word: Str) -> Bool {
  text_search.contains("{@name} {@email} {@standing.agency?.name else ""}", word)
}

fn Counts.new(rows: [Listed], today: Date) -> Counts {
  introduced = rows.filter(row => row.standing.status is :introduced)
  Counts {
    introduced: introduced.size,
    ending_soon: introduced.count(row => row.standing.period?.ends_soon(today) == true),
    direct: rows.count(row => row.standing.status is :direct),
    open: rows.count(row => row.standing.status is :open),
  }
}

fn sort(edit rows: List<Listed>, order: data_table.Sort) {
  match order.field {
    "name" => rows.sort_by(row => text_search.fold(row.name))
    "status" =>
      rows.sort_by(row => (Int(row.standing.status), Text(row.standing.agency?.name else "")))
    "period" => rows.sort_by(row => row.standing.period?.last.day_number() else Int.max_value())
    "agencies" => rows.sort_by(row => row.agency_count)
    else => rows.sort_by(row => row.updated_at)
  }

  if order.is_descending { rows.reverse() }
}
