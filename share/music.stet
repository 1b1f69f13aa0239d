// The words and numbers of the game. A pitch is a count of steps from the true note, so 0 is true
// and -2 is two steps flat. Verses are numbered from 1.

pub const verse_count = 8
pub const fork_uses = 2

// How long everyone gets to choose, before the rest may go on without them.
pub const time_to_choose = 1m

pub table Move | step: Int {
  up           | 1
  hold         | 0
  down         | -1
}

pub type Comparison = higher | level | lower

// All that one singer knows of one verse. `move` is none if they haven't chosen, unless it was sung
// for them as the verse ended. `reading` is their pitch if they struck the fork.
pub data Heard {
  key verse: Int,
  left: Comparison,
  right: Comparison,
  move: Move?,
  is_sung_for: Bool,
  reading: Int?,
}

// A use of the tuning fork, as the whole choir sees it.
pub data Strike { seat: Size, verse: Int }

// How a neighbor sounds to a singer.
pub fn compare(neighbor: Int, own: Int) -> Comparison {
  claim (result is :higher) == (neighbor > own) and (result is :lower) == (neighbor < own)

  if neighbor == own { :level } else if neighbor > own { :higher } else { :lower }
}

pub fn is_in_tune(pitch: Int) -> Bool { -1 <= pitch <= 1 }
