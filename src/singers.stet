// A ring as the page shows it.
import server/backend { User }
import ./account
import ./choir { Choir }
import ./stand_ins { StandIn }
import ./state { State }

pub data Singer {
  key id: Text,
  name: Text,
  is_host: Bool,
  is_you: Bool,
  is_stand_in: Bool,
  is_away: Bool,
}

pub fn describe(db: State, user: User, choir: Choir, ring: [Text]) -> List<Singer> {
  ring.map(id => Singer {
    id,
    name: if StandIn.from_name(id) is some(stand_in) {
      stand_in.title
    } else {
      account.name_of(db, id)
    },
    is_host: id == choir.host_id,
    is_you: id == user.id,
    is_stand_in: stand_ins.is_stand_in(id),
    is_away: choir.away.has(id),
  })
}
