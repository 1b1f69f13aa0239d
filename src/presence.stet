// Stepping away from a choir, and coming back.
import server/backend { Tx, User }
import ../share/ring { Away }
import ./access
import ./state { State }

// This ends a verse that was waiting only for them.
export mutation step_away(user: User, edit db: State, edit tx: Tx, choir_id: Text) {
  var choir = access.choir(db, user, choir_id)
  if not choir.away.add(user.id) { return }
  db.choirs.put(choir_id, choir)
  if not access.is_singing(db, choir_id) { return }

  var game = access.performance(db, user, choir_id, choir.performance_count)
  game.end_verse_if_ready(choir.away, tx.now)
  db.put_performance(choir_id, choir.performance_count, game)
}

export mutation come_back(user: User, edit db: State, edit tx: Tx, choir_id: Text) {
  choir = access.choir(db, user, choir_id)
  if not choir.away.has(user.id) { return }
  _ = mark_present(user, edit db, choir_id)
  if not access.is_singing(db, choir_id) { return }

  var game = access.performance(db, user, choir_id, choir.performance_count)
  game.note_return(user.id, tx.now)
  db.put_performance(choir_id, choir.performance_count, game)
}

// Returns who is still away. If the request is then refused, this isn't saved either.
pub fn mark_present(user: User, edit db: State, choir_id: Text) -> Away {
  var choir = access.choir(db, user, choir_id)
  if choir.away.swap_remove(user.id) { db.choirs.put(choir_id, choir) }
  choir.away
}
