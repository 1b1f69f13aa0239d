// Changing who stands where in a choir's ring.
import calls
import server/backend { User }
import ./access
import ./stand_ins { StandIn }
import ./state { State }

// Puts a singer just before another, or last. Unlike a whole new order, that still makes sense if
// someone has joined since the host's screen was drawn.
export mutation move(user: User, edit db: State, choir_id: Text, singer_id: Text, before: Text?) {
  var choir = access.hosted_choir(db, user, choir_id)
  access.check_resting(db, choir_id)
  choir.move(singer_id, before)
  db.choirs.put(choir_id, choir)
}

export mutation add_stand_in(user: User, edit db: State, choir_id: Text) {
  var choir = access.hosted_choir(db, user, choir_id)
  access.check_resting(db, choir_id)
  free = StandIn.all.first_where(stand_in => not choir.ring.has(stand_in.name))
    else fail calls.invalid("Every stand-in is in the ring already.")
  choir.add(free.name)
  db.choirs.put(choir_id, choir)
}

export mutation remove(user: User, edit db: State, choir_id: Text, singer_id: Text) {
  var choir = access.hosted_choir(db, user, choir_id)
  access.check_resting(db, choir_id)
  choir.remove(singer_id)
  db.choirs.put(choir_id, choir)
}

export mutation leave(user: User, edit db: State, choir_id: Text) {
  var choir = access.choir(db, user, choir_id)
  access.check_resting(db, choir_id)
  choir.remove(user.id)
  db.choirs.put(choir_id, choir)
}
