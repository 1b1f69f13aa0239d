// The performances that a choir has given.
import fields
import server/backend { User }
import ../share/hall { Hall }
import ./access
import ./performance { Performance }
import ./state { State }

pub type Outcome = won | lost | called_off
pub data PastPerformance { number: Int, hall: Hall, voice_count: Int, outcome: Outcome }

pub PastPerformance is fields.Fields

export query list(user: User, db: State, choir_id: Text) -> List<PastPerformance> {
  // The access test can't judge this query, whose reply has no text that names a customer.
  claim if succeeds {
    db.choirs.row(choir_id) is some(saved) and saved.ring.has(user.id)
  }

  claim if succeeds {
    every row in result {
      db.saved_performance(choir_id, row.number) is some(game)
        and outcome_of(game) == row.outcome
        and (row.hall, row.voice_count) == (game.hall, Int(game.ring.size))
    }
  }

  var past = List<PastPerformance>()
  for number in 1..=access.choir(db, user, choir_id).performance_count {
    game = access.performance(db, user, choir_id, number)
    outcome = outcome_of(game) else continue
    past.push(PastPerformance { number, hall: game.hall, voice_count: game.ring.size, outcome })
  }

  past
}

fn outcome_of(game: Performance) -> Outcome? {
  claim match result {
    none => not game.is_finished() and not game.is_called_off
    some(:called_off) => game.is_called_off
    some(:won) => not game.is_called_off and game.drift()?.is_won == true
    some(:lost) => not game.is_called_off and game.drift()?.is_won == false
  }

  if not game.is_over() { return none }
  if game.is_called_off { :called_off } else if game.is_won() { :won } else { :lost }
}
