// What a singer does in a verse. Each call names the verse that they were shown, so one that
// arrives late can't count in the next.
import server/backend { Tx, User }
import ../share/music { Move }
import ./access
import ./state { State }

pub data Cue { choir_id: Text, number: Int, verse: Int }

export mutation choose(user: User, edit db: State, edit tx: Tx, cue: Cue, move: Move) {
  var game = access.performance(db, user, cue.choir_id, cue.number)
  game.choose(access.seat(user, game), cue.verse, move, tx.now)
  db.put_performance(cue.choir_id, cue.number, game)
}
