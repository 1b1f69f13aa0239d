// Who may see and do what. Queries and mutations get their rows from these functions, and don't
// test the user themselves.
import server/backend { User }
import ./choir { Choir }
import ./state { State }

// The choirs that the user sings in, with their ids, oldest first.
pub fn own_choirs(db: State, user: User) -> List<(Text, Choir)> {
  db.choirs.all_with_key(it => it.singer, user.id).to_list()
}
