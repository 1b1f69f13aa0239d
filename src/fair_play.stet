// How a saved performance may change, for `State.rules`. Each function compares it as it was with
// what it's about to become. None uses the game's own methods, so a slip in those isn't in here
// too. The exception is `pitch_during`, which `moves_by_steps` proves right. `away` is who is
// away once the change is saved.
part of performance

pub fn Performance.is_fresh(self, away: Away, now: Moment) -> Bool {
  @sung.is_empty()
    and @strikes.is_empty()
    and @chosen.all(choice => choice is none)
    and not @is_called_off
    and @begins_verse(away, now)
    and @drops.all(seats => seats.any(seat => 0 <= seat < @ring.size))
}

fn Performance.begins_verse(self, away: Away, now: Moment) -> Bool {
  @verse_began == now and @began_away.same_as(away) and @first_returns.is_empty()
}

// All of the rules below. A method that can end a verse claims this, which keeps the proofs about
// saved changes short.
spec fn is_fair_turn(
  user_id: Str,
  now: Moment,
  away: Away,
  was: Performance,
  next: Performance,
) -> Bool {
  keeps_the_past(was, next)
    and strikes_only_for(user_id, was, next)
    and counts_in_its_verse(was, next)
    and chooses_only_for(user_id, was, next)
    and stand_ins_sing_by_ear(was, next)
    and sings_only_for(away, was, next)
    and keeps_time(user_id, now, away, was, next)
    and waits_for_everyone(now, was, next)
    and has_a_chooser(was, next)
    and is_ended_by_a_chooser(user_id, away, was, next)
}

pub fn keeps_the_past(was: Performance, next: Performance) -> Bool {
  if was.is_called_off or was.sung.size == verse_count { return next == was }
  next.ring == was.ring
    and next.hall == was.hall
    and next.drops == was.drops
    and next.sung.starts_with(was.sung)
    and (every i in 0..was.sung.size { next.sung_for[i] == was.sung_for[i] })
    and next.strikes.starts_with(was.strikes)
}

pub fn strikes_only_for(user_id: Str, was: Performance, next: Performance) -> Bool {
  every i in was.strikes.size..next.strikes.size { was.ring.get(next.strikes[i].seat) == user_id }
}

// A new use of the fork is for the verse that's being sung, and isn't a repeat. No choice is
// carried into the next verse.
pub fn counts_in_its_verse(was: Performance, next: Performance) -> Bool {
  if next.sung.size != was.sung.size and not next.chosen.all(choice => choice is none) {
    return false
  }

  every i in was.strikes.size..next.strikes.size {
    next.strikes[i].verse == was.sung.size + 1 and not next.strikes[..i].has(next.strikes[i])
  }
}

// Every other person's choice stays as it was, or else is sung as it was. If they made none, their
// part may be marked as sung for them, and `sings_only_for` says when.
pub fn chooses_only_for(user_id: Str, was: Performance, next: Performance) -> Bool {
  every seat in 0..was.ring.size {
    was.ring[seat] == user_id or is_stand_in(was.ring[seat]) or keeps_choice(seat, was, next)
  }
}

// The same for every person, including whoever made the change.
spec fn keeps_every_choice(was: Performance, next: Performance) -> Bool {
  every seat, id in was.ring { is_stand_in(id) or keeps_choice(seat, was, next) }
}

// As a verse ends, each stand-in goes up if a neighbor was higher in it, and otherwise holds.
pub fn stand_ins_sing_by_ear(was: Performance, next: Performance) -> Bool {
  ended = next.sung.get(was.sung.size) else return true
  every seat in 0..was.ring.size {
    not is_stand_in(was.ring[seat]) or ended.get(seat) == some(some(move_by_ear(was, seat)))
  }
}

// As a verse ends, a person is sung for just if they're away and haven't chosen, and then by ear.
pub fn sings_only_for(away: Away, was: Performance, next: Performance) -> Bool {
  ended = next.sung.get(was.sung.size) else return next.sung_for == was.sung_for
  every seat in 0..was.ring.size {
    if away.has(was.ring[seat]) and was.chosen[seat] is none and not is_stand_in(was.ring[seat]) {
      next.sung_for[was.sung.size].has(seat)
        and ended.get(seat) == some(some(move_by_ear(was, seat)))
    } else {
      not next.sung_for[was.sung.size].has(seat)
    }
  }
}

fn move_by_ear(game: Performance, seat: Size) -> Move {
  require seat < game.ring.size and game.sung.size < verse_count

  (size, verse) = (game.ring.size, game.sung.size + 1)
  left = game.pitch_during((seat + 1) % size, verse)
  right = game.pitch_during((seat + size - 1) % size, verse)
  if max(left, right) > game.pitch_during(seat, verse) { :up } else { :hold }
}

fn keeps_choice(seat: Size, was: Performance, next: Performance) -> Bool {
  if next.ring.size != was.ring.size { return false }
  ended = next.sung.get(was.sung.size) else return next.chosen[seat] == was.chosen[seat]
  is_sung_for = was.chosen[seat] is none and next.sung_for[was.sung.size].has(seat)
  (is_sung_for or ended[seat] == was.chosen[seat]) and next.chosen[seat] is none
}

// A verse records when it began and who was away then, and each of those records their own first
// return in it. None of that is rewritten.
pub fn keeps_time(
  user_id: Str,
  now: Moment,
  away: Away,
  was: Performance,
  next: Performance,
) -> Bool {
  if next.sung.size != was.sung.size { return next.begins_verse(away, now) }
  next.verse_began == was.verse_began
    and next.began_away == was.began_away
    and adds_only_return_of(user_id, now, was, next)
}

fn adds_only_return_of(user_id: Str, now: Moment, was: Performance, next: Performance) -> Bool {
  was.first_returns.all((id, at) => next.first_returns.get(id) == at)
    and next.first_returns.all(
      (id, at) => was.first_returns.has(id) or (id == user_id and at == now)
    )
}

// Someone who was away as the verse began has their minute from their first return in it.
fn had_a_minute(game: Performance, singer_id: Str, now: Moment) -> Bool {
  now - game.verse_began >= 1m
    and (not game.began_away.has(singer_id)
      or (game.first_returns.get(singer_id) is some(returned) and now - returned >= 1m))
}

pub fn waits_for_everyone(now: Moment, was: Performance, next: Performance) -> Bool {
  ended = next.sung.get(was.sung.size) else return true
  next.sung.size == was.sung.size + 1
    and every seat, id in next.ring { ended[seat] is not none or had_a_minute(was, id, now) }
}

// Whether a singer who had chosen has ended the verse, and this person had a minute and no choice.
pub fn covers_for(
  singer_id: Str,
  user_id: Str,
  now: Moment,
  was: Performance,
  next: Performance,
) -> Bool {
  next.sung.size == was.sung.size + 1
    and had_a_minute(was, singer_id, now)
    and not is_stand_in(singer_id)
    and (any seat, id in was.ring { id == singer_id and was.chosen[seat] is none })
    and any seat, id in was.ring { id == user_id and was.chosen[seat] is not none }
}

// Whether this seat's own choice was sung, in a verse that has ended.
fn chose(game: Performance, seat: Size, verse_index: Size) -> Bool {
  game.sung[verse_index][seat] is not none and not game.sung_for[verse_index].has(seat)
}

pub fn has_a_chooser(was: Performance, next: Performance) -> Bool {
  next.sung.size <= was.sung.size
    or any seat, id in next.ring { not is_stand_in(id) and chose(next, seat, was.sung.size) }
}

// Only a singer who has chosen ends a verse, or one who is away and leaves it waiting for nobody.
// The last person to choose always does.
pub fn is_ended_by_a_chooser(
  user_id: Str,
  away: Away,
  was: Performance,
  next: Performance,
) -> Bool {
  if next.sung.get(was.sung.size) is some(ended) {
    return (away.has(user_id) and ended.all(choice => choice is not none))
      or any seat in 0..next.ring.size {
        next.ring[seat] == user_id and chose(next, seat, was.sung.size)
      }
  }

  next.chosen == was.chosen or not next.is_ready(away)
}

// Whether everyone who isn't away has chosen, and at least one person has.
pub fn Performance.is_ready(self, away: Away) -> Bool {
  (every seat, id in @ring { @chosen[seat] is not none or is_stand_in(id) or away.has(id) })
    and any seat, id in @ring { @chosen[seat] is not none and not is_stand_in(id) }
}
