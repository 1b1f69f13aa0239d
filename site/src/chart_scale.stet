// Where things go on the chart. A verse is 10 units wide and a step is 100 high, and the true note
// is at y = 0.
import ../../share/drift { Drift, Voice }
import ../../share/music { verse_count }

pub const verse_width = 10
pub const step_height = 100

// There's room after the last verse to show where each voice ended.
pub const chart_width = verse_count * verse_width + 6

// The highest and lowest pitches that have a row.
pub data Scale { highest: Int, lowest: Int }

// The rows always include the three that win, and one to sink into.
pub fn Scale.new(drift: Drift) -> Scale {
  // There's a row for each dip, and for wherever a voice moved to.
  claim every voice in drift.voices {
    every step in voice.steps {
      result.lowest <= min(step.during, step.after) and step.after <= result.highest
    }
  }

  var scale = Scale { highest: 1, lowest: -2 }
  for voice in drift.voices {
    for step in voice.steps {
      scale.highest = max(scale.highest, step.after)
      scale.lowest = min(scale.lowest, min(step.during, step.after))
    }
  }

  scale
}

pub fn Scale.top(self) -> Int { y_of(@highest) - step_height / 2 }
pub fn Scale.height(self) -> Int { (@highest - @lowest + 1) * step_height }

pub fn y_of(pitch: Int) -> Int { -pitch * step_height }
pub fn x_of(verse: Int) -> Int { (verse - 1) * verse_width }

// Voices on the same pitch are drawn side by side, so that none hides another. Together they take
// up a third of a step at most, so there's no doubt which pitch a line is on.
pub fn nudge(seat: Int, ring_size: Int) -> Int {
  gap = min(8, step_height / 3 / (ring_size - 1))
  gap * seat - gap * (ring_size - 1) / 2
}

// In each verse a line falls if its voice drops, runs level while it's sung, and then moves.
pub fn line_points(voice: Voice) -> Text {
  var points = "0,0"
  for i, step in voice.steps {
    (x, y) = (x_of(i + 1), y_of(step.during))
    points += " {x + 2},{y} {x + 7},{y} {x + 9},{y_of(step.after)} {x + 10},{y_of(step.after)}"
  }

  "{points} {chart_width},{y_of(voice.final_pitch())}"
}

// The mark for a move that wasn't chosen goes where the move starts. Others in that verse and on
// that pitch are spread back along the level stretch, so that none hides another.
pub fn mark_x(drift: Drift, seat: Int, verse: Int) -> F64 {
  pitch = drift.voices[seat].pitch_during(verse)
  is_beside = drift.voices.map(voice => {
    voice.pitch_during(verse) == pitch and voice.steps[verse - 1].origin() != :chosen
  })

  (place, count) = (is_beside[..seat].count(it => it), is_beside.count(it => it))
  F64(x_of(verse) + 7) - 5.0 * F64(place) / F64(max(count - 1, 2))
}
