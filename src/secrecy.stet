// Proofs that one singer's secrets make no difference to what another hears. Nothing calls these.
import calls { CallError }
import error
import server/backend { Now, User }
import ../share/music { Heard, Move }
import ../share/ring { Away }
import ./choirs
import ./performance { Performance, seem_alike }
import ./performances
import ./singing { Cue }
import ./stand_ins { is_stand_in }
import ./state { State }

// Whether a person knows just what they did of a verse. If they're away and hadn't chosen, they may
// also have been sung for, with a move that follows from what they had heard already.
fn is_no_wiser(before: Heard, after: Heard, is_away: Bool) -> Bool {
  after == before
    or (is_away
      and before.move is none
      and after == Heard { ..before, move: stand_ins.choose(before), is_sung_for: true })
}

// A choice tells no other person anything, in this verse or an earlier one. Stand-ins are left out,
// since the last choice of a verse is what prompts theirs.
pub fn keeps_a_choice(
  edit game: Performance,
  chooser: Size,
  move: Move,
  away: Away,
  now: Moment,
  listener: Size,
  verse: Size,
) -> Bool fails nothing {
  require chooser < game.ring.size and listener < game.ring.size and 1 <= verse <= game.verse()
  require not is_stand_in(game.ring[listener])
  claim result

  before = game.heard_by(listener, verse)
  game.choose(chooser, game.verse(), move, away, now) catch _ {}
  listener == chooser
    or is_no_wiser(before, game.heard_by(listener, verse), away.has(game.ring[listener]))
}

// Nor does a use of the fork.
pub fn keeps_a_reading(
  edit game: Performance,
  striker: Size,
  uses_seen: Int,
  listener: Size,
  verse: Size,
) -> Bool fails nothing {
  require listener < game.ring.size and 1 <= verse <= game.verse()
  claim result

  before = game.heard_by(listener, verse)
  game.strike_fork(striker, game.verse(), uses_seen) catch _ {}
  listener == striker or game.heard_by(listener, verse) == before
}

// ## Two performances that a singer has no right to tell apart

type Outcome<T> = replied(T) | refused(CallError) | failed(error.Error)

fn outcome<T>(call: fn() -> T fails CallError | error.Error) -> Outcome<T> {
  :replied(call() catch failure {
    return match failure {
      CallError(refusal) => :refused(refusal)
      error.Error(fault) => :failed(fault)
    }
  })
}

// Whether the user is in this saved performance, and has no right to tell it from `other`.
spec fn may_not_tell(
  db: State,
  user: User,
  choir_id: Str,
  number: Int,
  other: Performance,
) -> Bool {
  db.saved_performance(choir_id, number) is some(game)
    and game.ring.find(user.id) is some(seat)
    and seem_alike(seat, game, other)
}

// A singer, even the host, is shown just the same if the secrets are swapped for others.
pub fn shows_no_secret(
  edit db: State,
  user: User,
  choir_id: Text,
  number: Int,
  other: Performance,
) -> ProofOnly<Bool> fails nothing {
  claim if may_not_tell(old db, user, choir_id, number, other) { result }

  proof if db.saved_performance(choir_id, number) is some(game)
      and game.ring.find(user.id) is some(seat)
      and seem_alike(seat, game, other) {
    performances.alike_games_look_alike(seat, game, other)
  }

  before = outcome(() => performances.one(user, db, choir_id, number))
  db.put_performance(choir_id, number, other)
  after = outcome(() => performances.one(user, db, choir_id, number))
  proof_only(identical(before, after))
}

// So are the choir's own screen, and the offer to go on.
pub fn hints_at_no_secret(
  edit db: State,
  user: User,
  now: Now,
  cue: Cue,
  other: Performance,
) -> ProofOnly<Bool> fails nothing {
  claim if may_not_tell(old db, user, cue.choir_id, cue.number, other) { result }

  choir_before = outcome(() => choirs.one(user, db, cue.choir_id))
  offer_before = outcome(() => singing.may_go_on(user, db, now, cue))
  db.put_performance(cue.choir_id, cue.number, other)
  choir_after = outcome(() => choirs.one(user, db, cue.choir_id))
  offer_after = outcome(() => singing.may_go_on(user, db, now, cue))
  proof_only(identical(choir_before, choir_after) and identical(offer_before, offer_after))
}

pub type Turn = choose(Move) | strike_fork(uses_seen: Int) | go_on | call_off

fn take_turn(edit game: Performance, seat: Size, verse: Int, turn: Turn, away: Away, now: Moment) {
  match turn {
    :choose(move) => game.choose(seat, verse, move, away, now)
    :strike_fork(uses_seen) => game.strike_fork(seat, verse, uses_seen)
    :go_on => game.go_on(seat, verse, away, now)
    :call_off => game.call_off()
  }
}

// And whatever they try, the game accepts it just the same, or refuses it in the same words.
pub fn refuses_with_no_secret(
  edit one: Performance,
  edit other: Performance,
  seat: Size,
  verse: Int,
  turn: Turn,
  away: Away,
  now: Moment,
) -> ProofOnly<Bool> fails nothing {
  claim if seem_alike(seat, old one, old other) { result }

  first = outcome(() => take_turn(edit one, seat, verse, turn, away, now))
  second = outcome(() => take_turn(edit other, seat, verse, turn, away, now))
  proof_only(identical(first, second))
}
