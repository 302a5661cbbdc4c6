// Where a candidate stands today, as the employer is told it.
import time { Date }
import ../share/period { Period }
import ./badges { Badge, Badges }
import ./register/candidate { Candidate }

pub type Status = introduced | direct | open | hired

pub data Standing { status: Status, agency: Badge? = none, period: Period? = none }

pub fn Standing.new(person: Candidate, today: Date, agencies: Badges) -> Standing {
  if person.hired() is some(hire) {
    return Standing {
      status: :hired,
      agency: hire.fee.map(fee => badges.of(agencies, fee.agency_id)),
    }
  }

  match person.holder_on(today) {
    :agency(introduction) => Standing {
      status: :introduced,
      agency: badges.of(agencies, introduction.pitch.agency_id),
      period: introduction.period,
    }
    :direct(period) => Standing { status: :direct, period }
    :nobody => Standing { status: :open }
  }
}
