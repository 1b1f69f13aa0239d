// What a singer does in a verse. Each call names the verse that they were shown, so one that
// arrives late can't count in the next.
import server/backend { Now, Tx, User }
import ../share/music { Move, Strike }
import ./access
import ./performance { Performance }
import ./presence { away_from, sets_only_away }
import ./stand_ins { is_stand_in }
import ./state { State }

pub data Cue { choir_id: Text, number: Int, verse: Int }

// The performance and the user's seat in it, if they're singing the verse that the cue names.
spec fn on_cue(db: State, user: User, cue: Cue) -> (Performance, Size)? {
  game = try db.saved_performance(cue.choir_id, cue.number)
  choir = try db.choirs.row(cue.choir_id)
  if not choir.ring.has(user.id) or game.is_over() or game.verse() != cue.verse { return none }
  (game, try game.ring.find(user.id))
}

export mutation choose(user: User, edit db: State, edit tx: Tx, cue: Cue, move: Move) {
  claim succeeds == (on_cue(old db, user, cue) is not none)
  claim if on_cue(old db, user, cue) is some((_, seat)) and not is_stand_in(user.id) {
    db.saved_performance(cue.choir_id, cue.number)?.heard_by(seat, cue.verse).move == move
  }

  claim if succeeds { sets_only_away(old db, db, cue.choir_id, user, false) }

  var game = access.performance(db, user, cue.choir_id, cue.number)
  away = presence.mark_present(user, edit db, cue.choir_id)
  game.choose(access.seat(user, game), cue.verse, move, away, tx.now)
  db.put_performance(cue.choir_id, cue.number, game)
}

// The reading isn't returned, but appears in what this singer has heard, so a reload can't lose it.
export mutation strike_fork(user: User, edit db: State, edit tx: Tx, cue: Cue, uses_seen: Int) {
  claim succeeds
    == (on_cue(old db, user, cue) is some((was, seat))
      and not was.strikes.has(Strike { seat, verse: cue.verse })
      and 0 < uses_seen
      and uses_seen == 2 - was.strikes.size)
  claim if succeeds {
    on_cue(old db, user, cue) is some((was, seat))
      and db.saved_performance(cue.choir_id, cue.number) is some(next)
      and next.strikes == was.strikes + [Strike { seat, verse: cue.verse }]
      and next.has_noted_return(was, user.id, tx.now)
  }

  claim if succeeds { sets_only_away(old db, db, cue.choir_id, user, false) }

  var game = access.performance(db, user, cue.choir_id, cue.number)
  game.strike_fork(access.seat(user, game), cue.verse, uses_seen)
  presence.rejoin(user, edit db, cue.choir_id, edit game, tx.now)
  db.put_performance(cue.choir_id, cue.number, game)
}

export query may_go_on(user: User, db: State, now: Now, cue: Cue) -> Bool {
  // In the verse that's being sung, this is true exactly when `go_on` and `cover` would be
  // accepted, if they named everyone that it's waiting for.
  claim if on_cue(db, user, cue) is some((game, seat)) {
    succeeds and result == game.may_go_on(seat, away_from(db, cue.choir_id), now)
  }

  game = access.performance(db, user, cue.choir_id, cue.number)
  game.may_go_on(access.seat(user, game), access.choir(db, user, cue.choir_id).away, now)
}

// Whether the cue's verse is the last to have ended, with a move for everyone but these people.
spec fn has_ended_verse(db: State, cue: Cue, passed_over: [Text]) -> Bool {
  db.saved_performance(cue.choir_id, cue.number) is some(game)
    and game.has_sung(cue.verse)
    and game.passes_over_only(passed_over, cue.verse)
}

// This isn't left to the host, since it may be the host who has wandered off. `named` has the ids
// of the people whom the singer was asked about.
export mutation go_on(user: User, edit db: State, edit tx: Tx, cue: Cue, named: List<Text>) {
  spec was_away = away_from(old db, cue.choir_id)
  claim succeeds
    == (on_cue(old db, user, cue) is some((was, seat))
      and was.may_go_on(seat, was_away, tx.now)
      and was.waits_only_for(named, was_away))

  // Nobody else is passed over, and nobody at all is made away.
  claim if succeeds { has_ended_verse(db, cue, named) }
  claim identical(db.choirs, old db.choirs)

  var game = access.performance(db, user, cue.choir_id, cue.number)
  away = access.choir(db, user, cue.choir_id).away
  game.go_on(access.seat(user, game), cue.verse, named, away, tx.now)
  db.put_performance(cue.choir_id, cue.number, game)
}

// Goes on, and has everyone that the verse was waiting for sung for until they come back.
export mutation cover(user: User, edit db: State, edit tx: Tx, cue: Cue, named: List<Text>) {
  spec was_away = away_from(old db, cue.choir_id)
  claim succeeds
    == (on_cue(old db, user, cue) is some((was, seat))
      and was.may_go_on(seat, was_away, tx.now)
      and was.waits_only_for(named, was_away))
  claim if succeeds and on_cue(old db, user, cue) is some((was, _)) {
    every id: Text {
      away_from(db, cue.choir_id).has(id) == (was_away.has(id) or was.lacks_choice_of(id))
    }
  }

  // Nobody else is made away, and nobody at all is passed over.
  claim if succeeds {
    every id: Text {
      if away_from(db, cue.choir_id).has(id) { was_away.has(id) or named.has(id) }
    }
  }

  claim if succeeds { has_ended_verse(db, cue, []) }

  var choir = access.choir(db, user, cue.choir_id)
  var game = access.performance(db, user, cue.choir_id, cue.number)
  game.cover(access.seat(user, game), cue.verse, named, edit choir.away, tx.now)
  if cue.number != choir.performance_count { panic("only a choir's latest can be under way") }
  db.choirs.put(cue.choir_id, choir)
  db.put_performance(cue.choir_id, cue.number, game)
}
