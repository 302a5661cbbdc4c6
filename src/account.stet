// Signing in, and a user's own account.
import time { Date }
import server/backend { Now, Password, Session, User }
import ./access
import ./state { database, State }

pub fn name_of(db: State, user_id: Str) -> Text { db.names.get(user_id) else "" }

// What every screen needs to know about whoever is looking at it.
pub data Me {
  name: Text,
  agency: Text?,
  is_staff: Bool,
  is_admin: Bool,
  today: Date,
  zone: Text,
  currency: Text,
}

export query me(user: User, db: State, now: Now) -> Me {
  Me {
    name: name_of(db, user.id),
    agency: access.find_recruiter(db, user.id)?.agency.name,
    is_staff: access.is_staff(user.role),
    is_admin: access.is_admin(user.role),
    today: db.terms.day_at(now),
    zone: db.terms.zone,
    currency: db.terms.currency,
  }
}

export mutation sign_in(edit session: Session, email: Text, password: Password) by anyone {
  safe to repeat

  backend.sign_in(edit session, email, password, database)
}

export mutation change_password(
  edit session: Session,
  user: User,
  old_password: Password,
  new_password: Password,
) {
  backend.change_password(edit session, user, old_password, new_password, database, (_, _) => {})
}
