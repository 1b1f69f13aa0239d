// What a singer does in a verse. Each call names the verse that they were shown, so one that
// arrives late can't count in the next.
import server/backend { Now, Tx, User }
import ../share/music { Move }
import ./access
import ./state { State }

pub data Cue { choir_id: Text, number: Int, verse: Int }

export mutation choose(user: User, edit db: State, edit tx: Tx, cue: Cue, move: Move) {
  var game = access.performance(db, user, cue.choir_id, cue.number)
  game.choose(access.seat(user, game), cue.verse, move, tx.now)
  db.put_performance(cue.choir_id, cue.number, game)
}

// The reading isn't returned, but appears in what this singer has heard, so a reload can't lose it.
export mutation strike_fork(user: User, edit db: State, cue: Cue, uses_seen: Int) {
  var game = access.performance(db, user, cue.choir_id, cue.number)
  game.strike_fork(access.seat(user, game), cue.verse, uses_seen)
  db.put_performance(cue.choir_id, cue.number, game)
}

export query may_go_on(user: User, db: State, now: Now, cue: Cue) -> Bool {
  game = access.performance(db, user, cue.choir_id, cue.number)
  game.may_go_on(access.seat(user, game), now)
}

// This isn't left to the host, since it may be the host who has wandered off.
export mutation go_on(user: User, edit db: State, edit tx: Tx, cue: Cue) {
  var game = access.performance(db, user, cue.choir_id, cue.number)
  game.go_on(access.seat(user, game), cue.verse, tx.now)
  db.put_performance(cue.choir_id, cue.number, game)
}
