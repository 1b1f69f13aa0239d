// Who may see and do what. Queries and mutations get their rows from these functions, and don't
// test the user themselves.
import calls
import server/backend { User }
import ./choir { Choir }
import ./invitation_code
import ./state { State }

// The choirs that the user sings in, with their ids, oldest first.
pub fn own_choirs(db: State, user: User) -> List<(Text, Choir)> {
  db.choirs.all_with_key(it => it.singer, user.id).to_list()
}

// A stranger gets the same answer as for a choir that doesn't exist.
pub fn choir(db: State, user: User, id: Str) -> Choir {
  claim succeeds == (db.choirs.row(id) is some(saved) and saved.ring.has(user.id))

  if db.choirs.get(id) is some(found) and found.ring.has(user.id) { return found }
  fail calls.not_found("You aren't in this choir, or it has disbanded.")
}

pub fn hosted_choir(db: State, user: User, id: Str) -> Choir {
  claim succeeds == (db.choirs.row(id) is some(saved) and saved.host_id == user.id)

  found = choir(db, user, id)
  if found.host_id != user.id { fail calls.forbidden("Only the host can do that.") }
  found
}

// Knowing a choir's code is all that it takes to be invited.
pub fn inviting_choir(db: State, code: Str) -> (Text, Choir) {
  db.choirs.find(it => it.code, invitation_code.tidy(code))
    else fail calls.not_found("No choir has that code. Ask the host for a new invitation.")
}
