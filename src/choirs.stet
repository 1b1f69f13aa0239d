// Founding a choir, and listing the ones that you sing in.
import server/backend { Tx, User }
import ./access
import ./account
import ./choir { Choir, Title }
import ./state { State }

pub data ListedChoir { key id: Text, title: Text, host: Text, voice_count: Int }

// Gives the newest first.
export query mine(user: User, db: State) -> List<ListedChoir> {
  access.own_choirs(db, user).reversed().map(((id, choir)) => ListedChoir {
    id,
    title: choir.title,
    host: account.name_of(db, choir.host_id),
    voice_count: choir.ring.size,
  })
}

export mutation found(user: User, edit db: State, edit tx: Tx, title: Title) -> Text {
  id = tx.new_id()
  db.choirs.insert(id, Choir { title, host_id: user.id, ring: [user.id] })
  id
}
