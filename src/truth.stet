// What the game's answers have to be, in the words of NOTES.md. Claims use these, and no running
// code does.
part of performance

import ../share/music { Comparison }
import ../share/tracking { tracked_pitch }

// ## Pitches

// A voice starts on the true note, and then moves only by its drops and by its own choices. The
// other claims lean on this one for what `pitch_during` and `pitch_after` mean.
pub proof fn moves_by_steps(game: Performance, seat: Size, verse: Size) {
  require seat < game.ring.size and 1 <= verse <= game.verse()

  spec before = game.pitch_after(seat, verse - 1)
  spec during = if game.drops[verse - 1].has(seat) { before - 1 } else { before }
  claim game.pitch_after(seat, 0) == 0 and game.pitch_during(seat, verse) == during
  claim if verse <= game.sung.size {
    game.pitch_after(seat, verse) == match game.sung[verse - 1][seat] {
      some(:up) => during + 1
      some(:down) => during - 1
      some(:hold) | none => during
    }
  }
}

// ## What one singer hears

// How the voice that's `places` further round the ring sounds from this seat.
spec fn Performance.sound_from(self, seat: Size, places: Int, verse: Size) -> Comparison {
  gap = @pitch_during((seat + places) % @ring.size, verse) - @pitch_during(seat, verse)
  if gap > 0 { :higher } else if gap < 0 { :lower } else { :level }
}

// The next seat is on a singer's left, and the one before is on their right.
pub spec fn Performance.is_heard_as(self, seat: Size, verse: Size, heard: Heard) -> Bool {
  heard.verse == verse
    and heard.left == @sound_from(seat, 1, verse)
    and heard.right == @sound_from(seat, @ring.size - 1, verse)
    and heard.move == (if verse <= @sung.size { @sung[verse - 1][seat] } else { @chosen[seat] })
    and heard.is_sung_for == (verse <= @sung.size and @sung_for[verse - 1].has(seat))
    and if @strikes.has(Strike { seat, verse }) {
      heard.reading == @pitch_during(seat, verse)
    } else {
      heard.reading is none
    }
}

// Whether two performances that aren't finished agree in all that the singer in this seat may know.
// Their drops, their pitches and everyone else's choices can be anything at all.
pub spec fn seem_alike(seat: Size, one: Performance, other: Performance) -> Bool {
  one.sung.size < 8
    and seat < one.ring.size
    and (one.ring, one.hall, one.verse_began) == (other.ring, other.hall, other.verse_began)
    and (one.strikes, one.is_called_off) == (other.strikes, other.is_called_off)
    and identical(one.began_away, other.began_away)
    and identical(one.first_returns, other.first_returns)
    and one.sung.size == other.sung.size
    and (every anyone in 0..one.ring.size { one.has_chosen(anyone) == other.has_chosen(anyone) })
    and every verse in 1..=one.verse() { other.is_heard_as(seat, verse, one.heard_by(seat, verse)) }
}

// Two such performances are waiting for the same people, and have waited as long.
pub proof fn alike_games_wait_alike(seat: Size, one: Performance, other: Performance, now: Moment) {
  require seem_alike(seat, one, other)
  claim one.verse() == other.verse() and one.is_over() == other.is_over()
  claim every away: Away { one.is_ready(away) == other.is_ready(away) }
  claim every away: Away {
    every anyone in 0..one.ring.size {
      one.may_go_on(anyone, away, now) == other.may_go_on(anyone, away, now)
    }
  }

  claim every id: Text { one.lacks_choice_of(id) == other.lacks_choice_of(id) }
}

// That isn't empty: a singer may not know whether everyone has dropped, or only a distant voice.
pub proof fn sinking_seems_like_staying(ring: Ring, hall: Hall, now: Moment) {
  require ring.size == 4

  spec sinking = Performance {
    ring,
    hall,
    verse_began: now,
    drops: List.filled(8, [0, 1, 2, 3]),
    sung: [],
    chosen: nothing_chosen(4),
  }

  claim seem_alike(0, sinking, Performance { ..sinking, drops: List.filled(8, [2]) })
}

// Two neighbors are never told different stories, which would have them chase each other.
pub proof fn neighbors_agree(game: Performance, seat: Size, verse: Size) {
  require seat < game.ring.size and 1 <= verse <= game.verse()

  spec they_sound = game.heard_by(seat, verse).left
  spec i_sound = game.heard_by(left_of(seat, game.ring.size), verse).right
  claim (they_sound, i_sound) is (:higher, :lower) | (:level, :level) | (:lower, :higher)
}

// ## Keeping track

// Whether these are the notes that `performances.one` gives the singer in this seat.
spec fn Performance.has_notes(self, seat: Size, notes: [Heard]) -> Bool {
  seat < @ring.size
    and notes.size == @verse()
    and every i, heard in notes { @is_heard_as(seat, i + 1, heard) }
}

spec fn Performance.has_struck_in(self, seat: Size, first: Int, last: Int) -> Bool {
  any verse in first..=last { @strikes.has(Strike { seat, verse }) }
}

// A verse has a line exactly when its singer had struck the fork by then.
pub proof fn tracks_from_first_strike(game: Performance, seat: Size, notes: [Heard], verse: Size) {
  require game.has_notes(seat, notes) and 1 <= verse <= notes.size
  claim (tracked_pitch(notes, verse) is not none) == game.has_struck_in(seat, 1, verse)
}

// The line is the voice's pitch before that verse's move, but for its drops since it last struck.
pub proof fn tracks_all_but_later_drops(
  game: Performance,
  seat: Size,
  notes: [Heard],
  struck: Size,
  verse: Size,
) {
  require game.has_notes(seat, notes) and 1 <= struck <= verse <= notes.size
  require game.has_struck_in(seat, struck, struck)
    and not game.has_struck_in(seat, struck + 1, verse)

  spec later_drops = game.drops[struck..verse].count(seats => seats.has(seat))
  claim tracked_pitch(notes, verse) is some(line)
    and line == game.pitch_during(seat, verse) + later_drops

  moves_and_drops_add_up(game, seat, notes, struck, verse)
}

// From one verse to a later one, a voice moves by the moves in its notes, less its drops.
proof fn moves_and_drops_add_up(
  game: Performance,
  seat: Size,
  notes: [Heard],
  first: Size,
  last: Size,
) {
  require game.has_notes(seat, notes) and 1 <= first <= last <= notes.size

  spec moved = notes[first - 1..last - 1].sum(heard => heard.move?.step else 0)
  spec dropped = game.drops[first..last].count(seats => seats.has(seat))
  claim game.pitch_during(seat, last) == game.pitch_during(seat, first) + moved - dropped

  if first < last { moves_and_drops_add_up(game, seat, notes, first, last - 1) }
}

// The stage warns a singer only that they may be flatter, so they must never be sharper.
pub proof fn is_never_sharper_than_told(
  game: Performance,
  seat: Size,
  notes: [Heard],
  verse: Size,
) {
  require game.has_notes(seat, notes) and 1 <= verse <= notes.size
  claim if tracked_pitch(notes, verse) is some(line) { game.pitch_during(seat, verse) <= line }

  if notes[..verse].find_last_where(heard => heard.reading is not none) is some(i) {
    moves_and_drops_add_up(game, seat, notes, i + 1, verse)
  }
}

// ## Being away

// Whether this is the last verse to have ended.
pub spec fn Performance.has_sung(self, verse: Int) -> Bool { @sung.size == verse }

// Whether this is a person in the ring who hasn't chosen in this verse.
pub spec fn Performance.lacks_choice_of(self, singer_id: Str) -> Bool {
  not is_stand_in(singer_id) and any seat, id in @ring { id == singer_id and @chosen[seat] is none }
}

// Whether everyone who has neither chosen nor stepped away is among these people.
pub spec fn Performance.waits_only_for(self, named: [Text], away: Away) -> Bool {
  every seat, id in @ring {
    @chosen[seat] is not none or is_stand_in(id) or away.has(id) or named.has(id)
  }
}

// Whether this verse has ended with a move for everyone but these people.
pub spec fn Performance.passes_over_only(self, named: [Text], verse: Int) -> Bool {
  1 <= verse <= @sung.size
    and every seat, id in @ring { @sung[verse - 1][seat] is not none or named.has(id) }
}

// Whether the singer's minute runs from now, if they began the verse away and hadn't come back yet.
// Otherwise it runs as it did.
pub spec fn Performance.has_noted_return(
  self,
  was: Performance,
  singer_id: Str,
  now: Moment,
) -> Bool {
  if was.began_away.has(singer_id) and not was.first_returns.has(singer_id) {
    @first_returns.get(singer_id) == now
  } else {
    @first_returns.get(singer_id) == was.first_returns.get(singer_id)
  }
}

// After a turn that isn't their own choice or a strike, a person knows of a verse what they did
// before, and at most the move that was sung for them.
pub proof fn hears_as_before(
  was: Performance,
  next: Performance,
  away: Away,
  seat: Size,
  verse: Size,
) {
  require seat < was.ring.size and 1 <= verse <= was.verse() and not is_stand_in(was.ring[seat])
  require keeps_the_past(was, next) and next.strikes == was.strikes
  require keeps_choice(seat, was, next) and sings_only_for(away, was, next)

  spec before = was.heard_by(seat, verse)
  spec after = next.heard_by(seat, verse)
  claim (after.verse, after.left, after.right, after.reading)
    == (before.verse, before.left, before.right, before.reading)
  claim (after.move, after.is_sung_for) == (before.move, before.is_sung_for)
    or (away.has(was.ring[seat])
      and before.move is none
      and after.is_sung_for
      and after.move == stand_ins.choose(before))
}

// ## The chart

// Each voice's line has its own drops, pitches and moves, and the verdict is the one that those
// lines show.
pub spec fn Performance.is_charted_as(self, drift: Drift) -> Bool {
  @sung.size == 8
    and drift.voices.size == @ring.size
    and (every seat, voice in drift.voices { @is_line_of(seat, voice) })
    and drift.strikes == @strikes
    and drift.is_won == every voice in drift.voices { voice.steps[7].after.abs() <= 1 }
}

spec fn Performance.is_line_of(self, seat: Size, voice: Voice) -> Bool {
  voice.steps.size == 8 and every i, step in voice.steps {
    step.is_dropped == @drops[i].has(seat)
      and step.during == @pitch_during(seat, i + 1)
      and step.move == @sung[i][seat]
      and step.is_sung_for == @sung_for[i].has(seat)
      and step.after == @pitch_after(seat, i + 1)
  }
}

// The chart never contradicts what a singer was told, or what they did.
pub proof fn chart_agrees_with_notes(game: Performance, seat: Size, verse: Size) {
  require seat < game.ring.size and 1 <= verse <= game.verse()

  spec heard = game.heard_by(seat, verse)
  claim if game.drift() is some(drift) {
    own = drift.voices[seat].pitch_during(verse)
    left = drift.voices[left_of(seat, game.ring.size)].pitch_during(verse)
    heard.left == music.compare(left, own)
      and heard.move == drift.voices[seat].steps[verse - 1].move
      and heard.is_sung_for == drift.voices[seat].steps[verse - 1].is_sung_for
      and (heard.reading is none or heard.reading == own)
  }
}
