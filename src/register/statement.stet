// What a fee is for.
import ./agency_view { Earning }
import ./candidate { Candidate }
import ./entry { Fee, Hire }

// `agency` is the name of the one that's owed.
pub data Statement { agency: Text, earning: Earning }

// The hiring team's copy, which is none unless a hire owes a fee. An agency's is in agency_view.
pub fn whole_statement(person: Candidate, agency_name: fn(Str) -> Text) -> Statement? {
  Hire { day, position, salary, fee } = try person.hired()
  Fee { agency_id, rate, amount } = try fee
  Statement {
    agency: agency_name(agency_id),
    earning: Earning {
      name: person.name,
      email: person.email,
      position,
      day,
      salary,
      rate,
      amount,
      paid_on: person.paid_on(),
    },
  }
}
