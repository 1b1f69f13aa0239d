// Who may see and do what. Queries and mutations get their rows from these functions, and don't
// test the user themselves.
import calls
import server/backend { User }
import server/private_rows
import ./choir { Choir }
import ./invitation_code
import ./performance { Performance }
import ./state { State, most_choirs }

// ## Choirs

// The choirs that the user sings in, with their ids, oldest first.
pub fn own_choirs(db: State, user: User) -> List<(Text, Choir)> {
  db.choirs.all_with_key(it => it.singer, user.id).to_list()
}

pub fn check_room_for_a_choir(db: State, user: User) {
  if db.choirs.count_by(it => it.singer, user.id) >= most_choirs {
    fail calls.invalid(
      "You're in {most_choirs} choirs, which is the limit. Leave or disband one first."
    )
  }
}

// A stranger gets the same answer as for a choir that doesn't exist.
pub fn choir(db: State, user: User, id: Str) -> Choir {
  claim succeeds == (db.choirs.row(id) is some(saved) and saved.ring.has(user.id))

  if db.choirs.get(id) is some(found) and found.ring.has(user.id) { return found }
  fail calls.not_found("You aren't in this choir, or it has disbanded.")
}

pub fn hosted_choir(db: State, user: User, id: Str) -> Choir {
  claim succeeds == (db.choirs.row(id) is some(saved) and saved.host_id == user.id)

  found = choir(db, user, id)
  if found.host_id != user.id { fail calls.forbidden("Only the host can do that.") }
  found
}

// For what any singer but the host may do.
pub fn choir_hosted_by_another(db: State, user: User, id: Str) -> Choir {
  found = choir(db, user, id)
  if found.host_id == user.id { fail calls.forbidden("You're the host already.") }
  found
}

// Knowing a choir's code is all that it takes to be invited.
pub fn inviting_choir(db: State, code: Str) -> (Text, Choir) {
  claim if succeeds {
    db.choirs.row(result.0) == result.1 and result.1.code == invitation_code.tidy(code)
  }

  db.choirs.find(it => it.code, invitation_code.tidy(code))
    else fail calls.not_found("No choir has that code. Ask the host for a new invitation.")
}

// ## Performances

pub fn performance(db: State, user: User, choir_id: Str, number: Int) -> Performance {
  claim if succeeds {
    db.choirs.row(choir_id) is some(saved) and saved.ring.has(user.id)
  }

  _ = choir(db, user, choir_id)
  if db.performances.get((choir_id, number)) is some(stored)
      and stored.read(private_rows.read_as(choir_id)) is some(game) {
    return game
  }

  fail calls.not_found("The choir hasn't given that performance.")
}

// A singer only ever hears and acts from their own seat.
pub fn seat(user: User, game: Performance) -> Size {
  claim if succeeds { game.ring.get(result) == user.id }

  game.ring.find(user.id) else fail calls.forbidden("You weren't in this performance.")
}

// This tells nothing else about the performance, so it's for anyone who can name the choir.
pub fn is_singing(db: State, choir_id: Str) -> Bool {
  number = db.choirs.get(choir_id)?.performance_count else return false
  latest = db.performances.get((choir_id, number)) else return false
  latest.read(private_rows.read_as(choir_id)) is some(game) and not game.is_over()
}

pub fn check_resting(db: State, choir_id: Str) {
  if is_singing(db, choir_id) {
    fail calls.invalid("The choir is singing. Try again when the performance is over.")
  }
}
