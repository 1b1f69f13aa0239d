// The truth about a performance, which nobody is given until it's finished.
import ./music { Move, Strike }

// What became of one voice in one verse. `during` is its pitch once it had dropped, and `after` is
// its pitch once it had moved. `move` is none if it was passed over.
pub data Step { is_dropped: Bool, during: Int, move: Move?, is_sung_for: Bool, after: Int }

// How a move came about. A stand-in chooses its own.
pub type Origin = chosen | sung_for | passed_over

pub fn Step.origin(self) -> Origin {
  if @is_sung_for { :sung_for } else if @move is none { :passed_over } else { :chosen }
}

pub data Voice { steps: List<Step> }

// `voices` is by seat.
pub data Drift { voices: List<Voice>, strikes: List<Strike>, is_won: Bool }

pub fn Voice.final_pitch(self) -> Int { @steps[@steps.size - 1].after }
pub fn Voice.pitch_during(self, verse: Int) -> Int { @steps[verse - 1].during }

pub fn Voice.verses_with(self, origin: Origin) -> List<Int> {
  var verses = List<Int>()
  for i, step in @steps {
    if step.origin() == origin { verses.push(i + 1) }
  }

  verses
}

// Whether everyone sang the same wrong note in this verse.
pub fn Drift.is_false_unison(self, verse: Int) -> Bool {
  pitch = @voices[0].pitch_during(verse)
  pitch != 0 and @voices.all(voice => voice.pitch_during(verse) == pitch)
}
