// An agency's side of the register.
import calls
import email { Email }
import server/backend { Now, Tx, User }
import ../share/money { Rate }
import ../share/period { Period }
import ./access
import ./register/agency_view { Earning, Submission }
import ./register/entry { Introduction, Pitch }
import ./state { Name, Note, Position, State }

// What the agency would get for an introduction today.
pub data Offer { days: Int, rate: Rate, is_paused: Bool }

export query offer(user: User, db: State) -> Offer {
  agency = access.recruiter(db, user.id).agency
  Offer { days: db.terms.introduction_days, rate: agency.rate, is_paused: agency.is_paused }
}

// The newest is first.
export query list(user: User, db: State, now: Now) -> List<Submission> {
  access.own_submissions(db, access.recruiter(db, user.id), db.terms.day_at(now))
}

export query earnings(user: User, db: State) -> List<Earning> {
  access.own_earnings(db, access.recruiter(db, user.id))
}

// A submission that isn't first is still recorded, so it gets an answer and doesn't fail.
export mutation submit(
  edit db: State,
  edit tx: Tx,
  address: Email,
  name: Name,
  position: Position,
  note: Note,
) -> Submission {
  recruiter = access.recruiter(db, tx.user_id)
  if recruiter.agency.is_paused {
    fail calls.forbidden("The employer has paused submissions from your agency.")
  }

  asked = Introduction {
    pitch: Pitch {
      agency_id: recruiter.agency_id,
      email: "{address}",
      name: name.trim(),
      position: position.trim(),
    },
    period: Period.lasting(db.terms.day_at(tx.now), db.terms.introduction_days),
    rate: recruiter.agency.rate,
  }

  access.submit(edit db, edit tx, recruiter, asked, note)
}
