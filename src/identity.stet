// How each of the two candidates in a merge is named to the employer.
import ./register/entry { Party }

// The main address is first.
pub data Identity { id: Text, name: Text, emails: List<Text> }

pub fn Identity.new(party: Party) -> Identity {
  Identity { id: party.id, name: party.name, emails: [party.email] + party.other_emails }
}
