// Changing who stands where in a choir's ring.
import calls
import server/backend { After, Tx, User }
import ./access
import ./invitation_code
import ./stand_ins { StandIn, is_stand_in }
import ./state { State }

// Puts a singer just before another, or last. Unlike a whole new order, that still makes sense if
// someone has joined since the host's screen was drawn.
export mutation move(user: User, edit db: State, choir_id: Text, singer_id: Text, before: Text?) {
  var choir = access.hosted_choir(db, user, choir_id)
  access.check_resting(db, choir_id)
  choir.move(singer_id, before)
  db.choirs.put(choir_id, choir)
}

export mutation add_stand_in(user: User, edit db: State, choir_id: Text) {
  var choir = access.hosted_choir(db, user, choir_id)
  access.check_resting(db, choir_id)
  free = StandIn.all.first_where(stand_in => not choir.ring.has(stand_in.name))
    else fail calls.invalid("Every stand-in is in the ring already.")
  choir.add(free.name)
  db.choirs.put(choir_id, choir)
}

// Removing a person replaces the code too, even if they've just left, since they've seen it.
export mutation remove(_: User, choir_id: Text, singer_id: Text) -> After<Removal, ()> {
  After(Removal { choir_id, singer_id, code: invitation_code.draw() })
}

data Removal { choir_id: Text, singer_id: Text, code: Text }

Removal is backend.Change {
  fn save(self, user: User, edit db: State, edit _tx: Tx) {
    var choir = access.hosted_choir(db, user, @choir_id)
    access.check_resting(db, @choir_id)
    choir.remove(@singer_id)
    if not is_stand_in(@singer_id) { choir.replace_code(@code) }
    db.choirs.put(@choir_id, choir)
  }
}

export mutation leave(user: User, edit db: State, choir_id: Text) {
  var choir = access.choir(db, user, choir_id)
  access.check_resting(db, choir_id)
  choir.remove(user.id)
  db.choirs.put(choir_id, choir)
}
