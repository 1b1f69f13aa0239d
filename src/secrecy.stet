// Proofs that one singer's secrets make no difference to what another hears. Nothing calls these.
import ../share/music { Move }
import ./performance { Performance }
import ./stand_ins { is_stand_in }

// A choice changes nothing for any other person, in this verse or an earlier one. Stand-ins are
// left out, since the last choice of a verse is what prompts theirs.
pub fn keeps_a_choice(
  edit game: Performance,
  chooser: Size,
  move: Move,
  now: Moment,
  listener: Size,
  verse: Size,
) -> Bool fails nothing {
  require chooser < game.ring.size and listener < game.ring.size and 1 <= verse <= game.verse()
  require not is_stand_in(game.ring[listener])
  claim result

  before = game.heard_by(listener, verse)
  game.choose(chooser, game.verse(), move, now) catch _ {}
  listener == chooser or game.heard_by(listener, verse) == before
}

// Nor does a use of the fork.
pub fn keeps_a_reading(
  edit game: Performance,
  striker: Size,
  uses_seen: Int,
  listener: Size,
  verse: Size,
) -> Bool fails nothing {
  require listener < game.ring.size and 1 <= verse <= game.verse()
  claim result

  before = game.heard_by(listener, verse)
  game.strike_fork(striker, game.verse(), uses_seen) catch _ {}
  listener == striker or game.heard_by(listener, verse) == before
}
