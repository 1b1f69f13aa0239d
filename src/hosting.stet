// Changing a choir's host. All of this works during a performance too.
import server/backend { User }
import ./access
import ./state { State }

export mutation hand_on(user: User, edit db: State, choir_id: Text, singer_id: Text) {
  var choir = access.hosted_choir(db, user, choir_id)
  choir.pass_to(singer_id)
  db.choirs.put(choir_id, choir)
}
