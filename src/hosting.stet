// Changing a choir's host. All of this works during a performance too.
import calls
import server/backend { Now, Tx, User }
import ./access
import ./account
import ./choir { Question }
import ./state { State }

export mutation hand_on(user: User, edit db: State, choir_id: Text, singer_id: Text) {
  var choir = access.hosted_choir(db, user, choir_id)
  choir.pass_to(singer_id)
  db.choirs.put(choir_id, choir)
}

// Asks whether the host is still there. While that question stands, asking again changes nothing.
export mutation ask(user: User, edit db: State, edit tx: Tx, choir_id: Text) {
  var choir = access.choir_hosted_by_another(db, user, choir_id)
  if choir.question is not none { return }
  choir.question = Question { asker_id: user.id, asked_at: tx.now }
  db.choirs.put(choir_id, choir)
}

// The host says "I'm still here".
export mutation answer(user: User, edit db: State, choir_id: Text) {
  var choir = access.hosted_choir(db, user, choir_id)
  choir.question = none
  db.choirs.put(choir_id, choir)
}

// A query that takes the time is run every two seconds, so this is kept apart from `choirs.one`.
export query may_take_over(user: User, db: State, now: Now, choir_id: Text) -> Bool {
  choir = access.choir(db, user, choir_id)
  choir.host_id != user.id and choir.may_be_taken_over(now)
}

// `host_seen` is the id of the host that the singer was shown, so one who is too late is told why.
export mutation take_over(
  user: User,
  edit db: State,
  edit tx: Tx,
  choir_id: Text,
  host_seen: Text,
) {
  var choir = access.choir_hosted_by_another(db, user, choir_id)
  if choir.host_id != host_seen {
    fail calls.invalid("{account.name_of(db, choir.host_id)} has just become the host.")
  }

  if choir.question is none { fail calls.invalid("The host has no question to answer.") }
  if not choir.may_be_taken_over(tx.now) {
    fail calls.invalid("The host has seven days to answer, and they aren't up yet.")
  }

  choir.pass_to(user.id)
  db.choirs.put(choir_id, choir)
}
