// Stepping away from a choir, and coming back.
import server/backend { Tx, User }
import ../share/ring { Away }
import ./access
import ./performance { Performance }
import ./state { State }

// Whether the user is now away from this choir or not, and all else about every choir is as it was.
pub spec fn sets_only_away(
  before: State,
  after: State,
  choir_id: Text,
  user: User,
  is_away: Bool,
) -> Bool {
  before.choirs.row(choir_id) is some(was)
    and after.choirs.row(choir_id) is some(next)
    and (every id: Text {
      next.away.has(id) == if id == user.id { is_away } else { was.away.has(id) }
    })
    and (next.title, next.host_id, next.code, next.ring)
      == (was.title, was.host_id, was.code, was.ring)
    and (next.performance_count, next.question) == (was.performance_count, was.question)
    and after.choirs.differs_only_at(before.choirs, choir_id)
}

spec fn latest(db: State, choir_id: Text) -> Performance? {
  db.saved_performance(choir_id, (try db.choirs.row(choir_id)).performance_count)
}

pub spec fn away_from(db: State, choir_id: Text) -> Away {
  db.choirs.row(choir_id)?.away else Set()
}

// This ends a verse that was waiting only for them.
export mutation step_away(user: User, edit db: State, edit tx: Tx, choir_id: Text) {
  claim succeeds == ((old db).choirs.row(choir_id)?.ring.has(user.id) == true)
  claim if succeeds { sets_only_away(old db, db, choir_id, user, true) }
  claim if succeeds and latest(old db, choir_id) is some(was) and not was.is_over() {
    ends_it = not away_from(old db, choir_id).has(user.id) and was.is_ready(away_from(db, choir_id))
    latest(db, choir_id) is some(next)
      and if ends_it { next.has_sung(was.verse()) } else { next == was }
  }

  var choir = access.choir(db, user, choir_id)
  if not choir.away.add(user.id) { return }
  db.choirs.put(choir_id, choir)
  if not access.is_singing(db, choir_id) { return }

  var game = access.performance(db, user, choir_id, choir.performance_count)
  game.end_verse_if_ready(choir.away, tx.now)
  db.put_performance(choir_id, choir.performance_count, game)
}

export mutation come_back(user: User, edit db: State, edit tx: Tx, choir_id: Text) {
  claim succeeds == ((old db).choirs.row(choir_id)?.ring.has(user.id) == true)
  claim if succeeds { sets_only_away(old db, db, choir_id, user, false) }
  claim if succeeds and latest(old db, choir_id) is some(was) and not was.is_over() {
    latest(db, choir_id) is some(next)
      and if away_from(old db, choir_id).has(user.id) {
        next.verse() == was.verse() and next.has_noted_return(was, user.id, tx.now)
      } else {
        next == was
      }
  }

  choir = access.choir(db, user, choir_id)
  if not choir.away.has(user.id) { return }
  if access.is_singing(db, choir_id) {
    var game = access.performance(db, user, choir_id, choir.performance_count)
    rejoin(user, edit db, choir_id, edit game, tx.now)
    db.put_performance(choir_id, choir.performance_count, game)
  } else {
    _ = mark_present(user, edit db, choir_id)
  }
}

// Brings the user back into a verse, which starts their minute if it began without them. That's for
// "I'm back" and a strike, since someone who has chosen needs no minute. The caller saves `game`.
pub fn rejoin(user: User, edit db: State, choir_id: Text, edit game: Performance, now: Moment) {
  _ = mark_present(user, edit db, choir_id)
  game.note_return(user.id, now)
}

// Returns who is still away. If the user's request is then refused, this isn't saved either.
pub fn mark_present(user: User, edit db: State, choir_id: Text) -> Away {
  var choir = access.choir(db, user, choir_id)
  if choir.away.swap_remove(user.id) { db.choirs.put(choir_id, choir) }
  choir.away
}
