// Proofs that one singer's secrets make no difference to what another hears. Nothing calls these.
import calls { CallError }
import error
import server/backend { Now, User }
import ../share/music { Heard, Move }
import ../share/ring { Away }
import ./choirs
import ./performance { Performance, seem_alike }
import ./performances
import ./singing { Cue }
import ./stand_ins { is_stand_in }
import ./state { State }

// Whether a person knows just what they did of a verse. If they're away and hadn't chosen, they may
// also have been sung for, with a move that follows from what they had heard already.
fn is_no_wiser(before: Heard, after: Heard, is_away: Bool) -> Bool {
  after == before
    or (is_away
      and before.move is none
      and after == Heard { ..before, move: stand_ins.choose(before), is_sung_for: true })
}

// A choice tells no other person anything, in this verse or an earlier one. Stand-ins are left out,
// since the last choice of a verse is what prompts theirs.
pub fn keeps_a_choice(
  edit game: Performance,
  chooser: Size,
  move: Move,
  away: Away,
  now: Moment,
  listener: Size,
  verse: Size,
) -> Bool fails nothing {
  require chooser < game.ring.size and listener < game.ring.size and 1 <= verse <= game.verse()
  require not is_stand_in(game.ring[listener]) and not away.has(game.ring[chooser])
  claim result

  before = game.heard_by(listener, verse)
  game.choose(chooser, game.verse(), move, away, now) catch _ {}
  listener == chooser
    or is_no_wiser(before, game.heard_by(listener, verse), away.has(game.ring[listener]))
}

// Nor does a verse that ends because someone has stepped away, gone on or covered, or a return.
pub fn keeps_what_was_sung_for(
  edit game: Performance,
  seat: Size,
  turn: Turn,
  edit away: Away,
  now: Moment,
  listener: Size,
  verse: Size,
) -> Bool fails nothing {
  require seat < game.ring.size and listener < game.ring.size and 1 <= verse <= game.verse()
  require not is_stand_in(game.ring[listener])
    and turn is :step_away | :come_back | :go_on(_) | :cover(_)
  claim result

  before = game.heard_by(listener, verse)
  spec was = game
  take_turn(edit game, seat, game.verse(), turn, edit away, now) catch _ {}
  proof performance.hears_as_before(was, game, away, listener, verse)
  is_no_wiser(before, game.heard_by(listener, verse), away.has(game.ring[listener]))
}

// Nor does a use of the fork.
pub fn keeps_a_reading(
  edit game: Performance,
  striker: Size,
  uses_seen: Int,
  listener: Size,
  verse: Size,
) -> Bool fails nothing {
  require listener < game.ring.size and 1 <= verse <= game.verse()
  claim result

  before = game.heard_by(listener, verse)
  game.strike_fork(striker, game.verse(), uses_seen) catch _ {}
  listener == striker or game.heard_by(listener, verse) == before
}

// ## Two performances that a singer has no right to tell apart

type Outcome<T> = replied(T) | refused(CallError) | failed(error.Error)

fn outcome<T>(call: fn() -> T fails CallError | error.Error) -> Outcome<T> {
  :replied(call() catch failure {
    return match failure {
      CallError(refusal) => :refused(refusal)
      error.Error(fault) => :failed(fault)
    }
  })
}

// Whether the user is in this saved performance, and has no right to tell it from `other`.
spec fn may_not_tell(
  db: State,
  user: User,
  choir_id: Str,
  number: Int,
  other: Performance,
) -> Bool {
  db.saved_performance(choir_id, number) is some(game)
    and game.ring.find(user.id) is some(seat)
    and seem_alike(seat, game, other)
}

// A singer, even the host, is shown just the same if the secrets are swapped for others.
pub fn shows_no_secret(
  edit db: State,
  user: User,
  choir_id: Text,
  number: Int,
  other: Performance,
) -> ProofOnly<Bool> fails nothing {
  claim if may_not_tell(old db, user, choir_id, number, other) { result }

  proof if db.saved_performance(choir_id, number) is some(game)
      and game.ring.find(user.id) is some(seat)
      and seem_alike(seat, game, other) {
    performances.alike_games_look_alike(seat, game, other)
  }

  before = outcome(() => performances.one(user, db, choir_id, number))
  db.put_performance(choir_id, number, other)
  after = outcome(() => performances.one(user, db, choir_id, number))
  proof_only(identical(before, after))
}

// So is the choir's own screen.
pub fn hints_at_no_secret(
  edit db: State,
  user: User,
  choir_id: Text,
  number: Int,
  other: Performance,
) -> ProofOnly<Bool> fails nothing {
  claim if may_not_tell(old db, user, choir_id, number, other) { result }

  before = outcome(() => choirs.one(user, db, choir_id))
  db.put_performance(choir_id, number, other)
  after = outcome(() => choirs.one(user, db, choir_id))
  proof_only(identical(before, after))
}

// And so is the offer to go on or cover.
pub fn offers_with_no_secret(
  edit db: State,
  user: User,
  now: Now,
  cue: Cue,
  other: Performance,
) -> ProofOnly<Bool> fails nothing {
  claim if may_not_tell(old db, user, cue.choir_id, cue.number, other) { result }

  proof if db.saved_performance(cue.choir_id, cue.number) is some(game)
      and game.ring.find(user.id) is some(seat)
      and seem_alike(seat, game, other) {
    performance.alike_games_wait_alike(seat, game, other, now)
  }

  before = outcome(() => singing.may_go_on(user, db, now, cue))
  db.put_performance(cue.choir_id, cue.number, other)
  after = outcome(() => singing.may_go_on(user, db, now, cue))
  proof_only(identical(before, after))
}

pub type Turn =
  | choose(Move)
  | strike_fork(uses_seen: Int)
  | go_on(named: List<Text>)
  | cover(named: List<Text>)
  | step_away
  | come_back
  | call_off

fn take_turn(
  edit game: Performance,
  seat: Size,
  verse: Int,
  turn: Turn,
  edit away: Away,
  now: Moment,
) {
  match turn {
    :choose(move) => {
      away.swap_remove(game.ring[seat])
      game.choose(seat, verse, move, away, now)
    }
    :strike_fork(uses_seen) => game.strike_fork(seat, verse, uses_seen)
    :go_on(named) => game.go_on(seat, verse, named, away, now)
    :cover(named) => game.cover(seat, verse, named, edit away, now)
    :step_away => {
      away.add(game.ring[seat])
      if not game.is_over() { game.end_verse_if_ready(away, now) }
    }
    :come_back => {
      away.swap_remove(game.ring[seat])
      if not game.is_over() { game.note_return(game.ring[seat], now) }
    }
    :call_off => game.call_off()
  }
}

// And whatever they try, the game accepts it just the same, or refuses it in the same words.
pub fn refuses_with_no_secret(
  edit one: Performance,
  edit other: Performance,
  seat: Size,
  verse: Int,
  turn: Turn,
  away: Away,
  now: Moment,
) -> ProofOnly<Bool> fails nothing {
  claim if seem_alike(seat, old one, old other) { result }

  proof if seem_alike(seat, one, other) {
    performance.alike_games_wait_alike(seat, one, other, now)
  }

  var one_away = copy away, other_away = copy away
  first = outcome(() => take_turn(edit one, seat, verse, turn, edit one_away, now))
  second = outcome(() => take_turn(edit other, seat, verse, turn, edit other_away, now))
  proof_only(identical(first, second))
}

// Whether a verse ends, and who is away afterward, depend on no secret either, whoever's turn it
// is.
pub fn moves_on_with_no_secret(
  edit one: Performance,
  edit other: Performance,
  watcher: Size,
  seat: Size,
  turn: Turn,
  away: Away,
  now: Moment,
) -> ProofOnly<Bool> fails nothing {
  claim if seem_alike(watcher, old one, old other) { result }

  proof if seem_alike(watcher, one, other) {
    performance.alike_games_wait_alike(watcher, one, other, now)
  }

  var one_away = copy away, other_away = copy away
  take_turn(edit one, seat, one.verse(), turn, edit one_away, now) catch _ {}
  take_turn(edit other, seat, other.verse(), turn, edit other_away, now) catch _ {}
  is_same_verse = one.verse() == other.verse() and one.is_over() == other.is_over()
  proof_only(is_same_verse and one_away.same_as(other_away))
}
