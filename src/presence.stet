// Stepping away from a choir, and coming back.
import server/backend { User }
import ./access
import ./state { State }

export mutation step_away(user: User, edit db: State, choir_id: Text) {
  var choir = access.choir(db, user, choir_id)
  choir.away.add(user.id)
  db.choirs.put(choir_id, choir)
}

export mutation come_back(user: User, edit db: State, choir_id: Text) {
  var choir = access.choir(db, user, choir_id)
  choir.away.swap_remove(user.id)
  db.choirs.put(choir_id, choir)
}
