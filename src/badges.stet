// How agencies are named on the employer's screens.
import server/backend { Staff }
import ./access
import ./state { State }

const tint_count = 6

// An agency keeps its tint for good, since they're dealt out in the order that agencies were added.
pub data Badge { name: Text, tint: Int }

// By agency id.
pub type Badges = Map<Text, Badge>

pub fn all(db: State, staff: Staff) -> Badges {
  var dealt = Map<Text, Badge>()
  for id, agency in access.agencies(db, staff) {
    dealt[id] = Badge { name: agency.name, tint: dealt.size % tint_count + 1 }
  }

  dealt
}

pub fn of(agencies: Badges, id: Str) -> Badge {
  agencies.get(id) else panic("no agency is removed")
}
