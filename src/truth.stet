// What the game's answers have to be, in the words of NOTES.md. The claims in performance.stet and
// performances.stet use these, and no running code does.
part of performance

import ../share/music { Comparison }

// ## Pitches

// A voice starts on the true note, and then moves only by its drops and by its own choices. The
// other claims lean on this one for what `pitch_during` and `pitch_after` mean.
pub proof fn moves_by_steps(game: Performance, seat: Size, verse: Size) {
  require seat < game.ring.size and 1 <= verse <= game.verse()

  spec before = game.pitch_after(seat, verse - 1)
  spec during = if game.drops[verse - 1].has(seat) { before - 1 } else { before }
  claim game.pitch_after(seat, 0) == 0 and game.pitch_during(seat, verse) == during
  claim if verse <= game.sung.size {
    game.pitch_after(seat, verse) == match game.sung[verse - 1][seat] {
      some(:up) => during + 1
      some(:down) => during - 1
      some(:hold) | none => during
    }
  }
}

// ## What one singer hears

// How the voice that's `places` further round the ring sounds from this seat.
spec fn Performance.sound_from(self, seat: Size, places: Int, verse: Size) -> Comparison {
  gap = @pitch_during((seat + places) % @ring.size, verse) - @pitch_during(seat, verse)
  if gap > 0 { :higher } else if gap < 0 { :lower } else { :level }
}

// The next seat is on a singer's left, and the one before is on their right.
pub spec fn Performance.is_heard_as(self, seat: Size, verse: Size, heard: Heard) -> Bool {
  heard.verse == verse
    and heard.left == @sound_from(seat, 1, verse)
    and heard.right == @sound_from(seat, @ring.size - 1, verse)
    and heard.move == (if verse <= @sung.size { @sung[verse - 1][seat] } else { @chosen[seat] })
    and if @strikes.has(Strike { seat, verse }) {
      heard.reading == @pitch_during(seat, verse)
    } else {
      heard.reading is none
    }
}

// Two neighbors are never told different stories, which would have them chase each other.
pub proof fn neighbors_agree(game: Performance, seat: Size, verse: Size) {
  require seat < game.ring.size and 1 <= verse <= game.verse()

  spec they_sound = game.heard_by(seat, verse).left
  spec i_sound = game.heard_by(left_of(seat, game.ring.size), verse).right
  claim (they_sound, i_sound) is (:higher, :lower) | (:level, :level) | (:lower, :higher)
}
