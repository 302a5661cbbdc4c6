// Who is owed what for a hire, as the employer is told it.
import time { Date }
import ../share/money { Money, Rate, Salary }
import ./badges { Badge, Badges }
import ./register/candidate { Candidate }
import ./register/entry { Fee }

pub data Credit { agency: Badge, rate: Rate, amount: Money }

pub fn Credit.new(fee: Fee, agencies: Badges) -> Credit {
  Credit { agency: badges.of(agencies, fee.agency_id), rate: fee.rate, amount: fee.amount }
}

pub data Settlement { day: Date, salary: Salary, credit: Credit?, was_direct: Bool }

pub fn Settlement.new(
  person: Candidate,
  day: Date,
  salary: Salary,
  fee: Fee?,
  agencies: Badges,
) -> Settlement {
  credit = fee.map(it => Credit(it, agencies))
  Settlement { day, salary, credit, was_direct: person.holder_on(day) is :direct(_) }
}
