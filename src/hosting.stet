// Changing a choir's host. All of this works during a performance too.
import server/backend { Tx, User }
import ./access
import ./choir { Question }
import ./state { State }

export mutation hand_on(user: User, edit db: State, choir_id: Text, singer_id: Text) {
  var choir = access.hosted_choir(db, user, choir_id)
  choir.pass_to(singer_id)
  db.choirs.put(choir_id, choir)
}

// Asks whether the host is still there. While that question stands, asking again changes nothing.
export mutation ask(user: User, edit db: State, edit tx: Tx, choir_id: Text) {
  var choir = access.choir_hosted_by_another(db, user, choir_id)
  if choir.question is not none { return }
  choir.question = Question { asker_id: user.id, asked_at: tx.now }
  db.choirs.put(choir_id, choir)
}

// The host says "I'm still here".
export mutation answer(user: User, edit db: State, choir_id: Text) {
  var choir = access.hosted_choir(db, user, choir_id)
  choir.question = none
  db.choirs.put(choir_id, choir)
}
