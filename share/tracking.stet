// Keeps track of a singer's pitch after the fork. It has only their own notes to go on, so it can't
// tell them a secret. That's why it leaves out a drop that comes after their latest reading.
import ./music { Heard }

// The singer's latest reading up to this verse, plus their moves from then until this verse began.
// It's none before their first strike. `notes` starts at verse 1.
pub fn tracked_pitch(notes: [Heard], verse: Size) -> Int? {
  require 1 <= verse <= notes.size

  struck = try notes[..verse].find_last_where(heard => heard.reading is not none)
  moved = notes[struck..verse - 1].sum(heard => heard.move?.step else 0)
  notes[struck].reading.map(reading => reading + moved)
}
