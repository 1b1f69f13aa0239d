// Beginning a performance, looking at one and calling one off. Each choir numbers them from 1.
import calls
import server/backend { After, Tx, User }
import server/private_rows { Private }
import ../share/drift { Drift }
import ../share/hall { Hall }
import ../share/music { Heard, Strike }
import ../share/ring { Ring }
import ./access
import ./performance { Drops, Performance }
import ./presence { away_from }
import ./singers { Singer }
import ./state { State }
import ./tide { Tide }

// A performance under way, as one singer knows it. `heard` ends with this verse, and `has_chosen`
// is by seat.
pub data Singing { seat: Size, heard: List<Heard>, has_chosen: List<Bool>, strikes: List<Strike> }

pub type Progress = singing(Singing) | finished(Drift) | called_off

pub data ShownPerformance {
  choir_id: Text,
  number: Int,
  hall: Hall,
  ring: List<Singer>,
  progress: Progress,
}

export query one(user: User, db: State, choir_id: Text, number: Int) -> ShownPerformance {
  spec is_member = db.choirs.row(choir_id) is some(saved) and saved.ring.has(user.id)
  claim succeeds
    == (is_member
      and db.saved_performance(choir_id, number) is some(game)
      and (game.is_over() or game.ring.has(user.id)))
  claim if succeeds and db.saved_performance(choir_id, number) is some(game) {
    shows(result.progress, user.id, game)
      and result.hall == game.hall
      and result.ring.map(singer => singer.id) == game.ring
      and every singer in result.ring { singer.is_away == away_from(db, choir_id).has(singer.id) }
  }

  choir = access.choir(db, user, choir_id)
  game = access.performance(db, user, choir_id, number)
  ShownPerformance {
    choir_id,
    number,
    hall: game.hall,
    ring: singers.describe(db, user, choir, game.ring),
    progress: progress_for(user, game),
  }
}

spec fn shows(progress: Progress, user_id: Str, game: Performance) -> Bool {
  match progress {
    :singing(known) => not game.is_over()
      and game.ring.get(known.seat) == user_id
      and known.heard.size == game.verse()
      and (every i in 0..known.heard.size { game.is_heard_as(known.seat, i + 1, known.heard[i]) })
      and known.strikes == game.strikes
      and known.has_chosen.size == game.ring.size
      and every seat, has_chosen in known.has_chosen { has_chosen == game.has_chosen(seat) }
    :finished(drift) => not game.is_called_off and game.is_charted_as(drift)
    :called_off => game.is_called_off
  }
}

fn progress_for(user: User, game: Performance) -> Progress {
  if game.is_called_off { return :called_off }
  if game.drift() is some(drift) { return :finished(drift) }
  :singing(singing_at(access.seat(user, game), game))
}

fn singing_at(seat: Size, game: Performance) -> Singing {
  require seat < game.ring.size

  Singing {
    seat,
    heard: List.filled_by(game.verse(), i => game.heard_by(seat, i + 1)),
    has_chosen: List.filled_by(game.ring.size, other => game.has_chosen(other)),
    strikes: game.strikes,
  }
}

// For secrecy.stet.
pub proof fn alike_games_look_alike(seat: Size, one: Performance, other: Performance) {
  require performance.seem_alike(seat, one, other)
  claim identical(singing_at(seat, one), singing_at(seat, other))

  prove one.verse() == other.verse()
  prove every verse in 1..=one.verse() { one.heard_by(seat, verse) == other.heard_by(seat, verse) }
  prove singing_at(seat, one).heard == singing_at(seat, other).heard
  prove singing_at(seat, one).has_chosen == singing_at(seat, other).has_chosen
}

// `ring` is the one that the host was shown. Returns the new performance's number.
export mutation begin(_: User, choir_id: Text, ring: Ring, hall: Hall) -> After<Opening, Int> {
  performance.check_enough_voices(ring)
  After(Opening { choir_id, ring, hall, drops: Tide.draw(hall, ring.size) })
}

data Opening { choir_id: Text, ring: Ring, hall: Hall, drops: Drops }

Opening is backend.Change {
  fn save(self, user: User, edit db: State, edit tx: Tx) -> Int {
    claim if succeeds { not away_from(db, @choir_id).has(user.id) }

    var choir = access.hosted_choir(db, user, @choir_id)
    access.check_resting(db, @choir_id)
    if choir.ring != @ring {
      fail calls.invalid("The ring has just changed. Look it over, and begin again.")
    }

    choir.away.swap_remove(user.id)
    game = Performance(choir.ring, @hall, @drops, choir.away, tx.now)
    number = choir.performance_count + 1
    choir.performance_count = number
    choir.question = none  // A host who begins is still there.
    db.choirs.put(@choir_id, choir)
    db.performances.insert((@choir_id, number), Private(@choir_id, game))
    number
  }
}

export mutation call_off(user: User, edit db: State, choir_id: Text, number: Int) {
  claim succeeds
    == ((old db).choirs.row(choir_id)?.host_id == user.id
      and (old db).saved_performance(choir_id, number) is some(was)
      and not was.is_over())
  claim if succeeds {
    db.saved_performance(choir_id, number)?.is_called_off == true
  }

  _ = access.hosted_choir(db, user, choir_id)
  var game = access.performance(db, user, choir_id, number)
  game.call_off()
  db.put_performance(choir_id, number, game)
}
