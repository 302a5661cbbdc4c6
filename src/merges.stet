// Merging two candidates who are one person, and undoing that.
import calls { Seen }
import time { Date }
import server/backend { Now, Staff, Tx }
import ./access
import ./badges { Badge }
import ./identity { Identity }
import ./register/candidate { Candidate, trial_id }
import ./register/entry { Entry, Merge, Strike }
import ./settlement { Settlement }
import ./standing { Standing }
import ./state { Reason, State }

pub data Loser { agency: Badge, day: Date }

pub type Refusal =
  | both_hired
  | changed_fee(as_it_is: Settlement, as_it_would_be: Settlement)
  | stuck_hire

// All that an admin is shown before they accept a merge.
pub data Preview {
  kept: Identity,
  absorbed: Identity,
  losers: List<Loser>,  // oldest first
  standing: Standing,   // today, once they're merged
  refusal: Refusal?,
}

export query preview(staff: Staff, db: State, now: Now, id: Text, other_id: Text) -> Preview {
  access.check_admin(staff.role)
  Preview(db, staff, id, other_id, db.terms.day_at(now))
}

fn Preview.new(db: State, staff: Staff, id: Str, other_id: Str, today: Date) -> Preview {
  (kept_id, kept) = access.candidate(db, staff, id)
  (absorbed_id, absorbed) = access.candidate(db, staff, other_id)
  if kept_id == absorbed_id { fail calls.invalid("They're already one candidate.") }

  (agencies, whole) = (badges.all(db, staff), kept.pooled_with(absorbed, trial_id))
  hired = if kept.hired() is none { absorbed } else { kept }
  Preview {
    kept: Identity(kept.as_party(kept_id)),
    absorbed: Identity(absorbed.as_party(absorbed_id)),
    losers: kept.merge_would_overturn(absorbed)
      .map(it => Loser { agency: badges.of(agencies, it.pitch.agency_id), day: it.period.first }),
    standing: Standing(whole, today, agencies),
    refusal: whole.merge_obstacle().map(obstacle => match obstacle {
      :both_hired => Refusal.both_hired
      :changed_fee(hire, would_owe) => Refusal.changed_fee(
        Settlement(hired, hire.day, hire.salary, hire.fee, agencies),
        Settlement(whole, hire.day, hire.salary, would_owe, agencies),
      )
      :stuck_hire => Refusal.stuck_hire
    }),
  }
}

// The page passes back the preview that it showed, so no introduction is overturned unseen.
export mutation add(
  staff: Staff,
  edit db: State,
  edit tx: Tx,
  seen: Seen<Preview>,
  reason: Reason,
) {
  access.check_admin(tx.role)
  today = db.terms.day_at(tx.now)
  seen.check_unchanged(
    Preview(db, staff, seen.value.kept.id, seen.value.absorbed.id, today),
    message: "What this merge would do has just changed. Check it, and try again.",
  )

  var (id, person) = access.candidate(db, staff, seen.value.kept.id)
  (other_id, other) = access.candidate(db, staff, seen.value.absorbed.id)
  merge = Merge { id: tx.new_id(), kept: person.as_party(id), absorbed: other.as_party(other_id) }
  stamp = access.stamp(edit tx)
  person.merge(other, merge, today, reason, stamp)

  // `save_merged` asks who made the merge, and when, which it reads from the last entry.
  prove person.entries.last() == Entry { day: today, event: :merge(merge), note: reason, stamp }
  access.save_merged(edit db, tx, id, other_id, person)
}

// Strikes out the merge at that index, and saves the two candidates that it leaves.
pub fn undo(edit db: State, tx: Tx, id: Str, take person: Candidate, index: Int, strike: Strike) {
  proved require access.is_saved_as(db, id, person)
  proved require person.entries.get(index)?.event is some(:merge(_))
  proved require access.is_admin(tx.role) and not strike.reason.is_blank()
  proved require strike.stamp.user_id == tx.user_id and strike.stamp.at == tx.now

  (other_id, other) = person.undo_merge(index, strike)

  // `save_apart` asks who undid the merge, and that the other candidate gets their own id back. It
  // reads both from their last entry, so these point the prover at that.
  prove other.entries.last()?.strike == strike
  prove other.entries.last()?.event is some(:merge(it)) and it.absorbed.id == other_id
  access.save_apart(edit db, tx, id, person, other_id, other)
}
