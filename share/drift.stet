// The truth about a performance, which nobody is given until it's finished.
import ./music { Move, Strike }

// What became of one voice in one verse. `during` is its pitch once it had dropped, and `after` is
// its pitch once it had moved. `move` is none if it was passed over.
pub data Step { is_dropped: Bool, during: Int, move: Move?, is_sung_for: Bool, after: Int }

pub data Voice { steps: List<Step> }

// `voices` is by seat.
pub data Drift { voices: List<Voice>, strikes: List<Strike>, is_won: Bool }

pub fn Voice.final_pitch(self) -> Int { @steps[@steps.size - 1].after }
pub fn Voice.pitch_during(self, verse: Int) -> Int { @steps[verse - 1].during }

// Whether everyone sang the same wrong note in this verse.
pub fn Drift.is_false_unison(self, verse: Int) -> Bool {
  pitch = @voices[0].pitch_during(verse)
  pitch != 0 and @voices.all(voice => voice.pitch_during(verse) == pitch)
}
