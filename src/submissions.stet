// An agency's side of the register.
import calls
import email { Email }
import server/backend { Now, Tx, User }
import ../share/money { Rate }
import ../share/period { Period }
import ./access
import ./register/agency_view { Earning, Submission }
import ./register/entry { Introduction, Pitch }
import ./state { Name, Note, Position, State }

// What the agency would get for an introduction today.
pub data Offer { days: Int, rate: Rate, is_paused: Bool, submissions_left: Int }

export query offer(user: User, db: State, now: Now) -> Offer {
  recruiter = access.recruiter(db, user.id)
  Offer {
    days: db.terms.introduction_days,
    rate: recruiter.agency.rate,
    is_paused: recruiter.agency.is_paused,
    submissions_left: access.submissions_left(db, recruiter, db.terms.day_at(now)),
  }
}

// The newest is first.
export query list(user: User, db: State, now: Now) -> List<Submission> {
  access.own_submissions(db, access.recruiter(db, user.id), db.terms.day_at(now))
}

export query earnings(user: User, db: State) -> List<Earning> {
  access.own_earnings(db, access.recruiter(db, user.id))
}

// A submission that isn't first is still recorded, so it gets an answer and doesn't fail.
export mutation submit(
  edit db: State,
  edit tx: Tx,
  address: Email,
  name: Name,
  position: Position,
  note: Note,
) -> Submission {
  recruiter = access.recruiter(db, tx.user_id)
  if recruiter.agency.is_paused {
    fail calls.forbidden("The employer has paused submissions from your agency.")
  }

  today = db.terms.day_at(tx.now)
  if access.submissions_left(db, recruiter, today) == 0 {
    fail calls.forbidden("Today's limit has been reached, so this wasn't sent to the employer.")
  }

  asked = Introduction {
    pitch: Pitch {
      agency_id: recruiter.agency_id,
      email: "{address}",
      name: name.trim(),
      position: position.trim(),
    },
    period: Period.lasting(today, db.terms.introduction_days),
    rate: recruiter.agency.rate,
  }

  access.submit(edit db, edit tx, recruiter, asked, note)
}
