// A ring as the page shows it.
import server/backend { User }
import ./account
import ./state { State }

pub data Singer { key id: Text, name: Text, is_host: Bool, is_you: Bool }

pub fn describe(db: State, user: User, host_id: Str, ring: [Text]) -> List<Singer> {
  ring.map(id => Singer {
    id,
    name: account.name_of(db, id),
    is_host: id == host_id,
    is_you: id == user.id,
  })
}
