// Where things go on the chart. A verse is 10 units wide and a step is 100 high, and the true note
// is at y = 0.
import ../../share/drift { Drift, Voice }
import ../../share/music { Strike, verse_count }

pub const verse_width = 10
pub const step_height = 100

// The room after the last verse, which shows where each voice ended.
pub const end_width = 6
pub const chart_width = verse_count * verse_width + end_width

// How far into a verse a line has fallen, if its voice drops, and where its move starts and ends.
// It runs level between the first two, while the verse is sung.
const drop_ends = 2
const move_starts = 7
const move_ends = 9

// The most that two voices on one pitch are drawn apart.
const widest_gap = 8

// ## The frame

// The highest and lowest pitches that have a row.
pub data Scale { highest: Int, lowest: Int }

// The rows always include the three that win, and one to sink into.
pub fn Scale.new(drift: Drift) -> Scale {
  // There's a row for each dip, and for wherever a voice moved to.
  claim every voice in drift.voices {
    every step in voice.steps {
      result.lowest <= min(step.during, step.after) and step.after <= result.highest
    }
  }

  var scale = Scale { highest: 1, lowest: -2 }
  for voice in drift.voices {
    for step in voice.steps {
      scale.highest = max(scale.highest, step.after)
      scale.lowest = min(scale.lowest, min(step.during, step.after))
    }
  }

  scale
}

pub fn Scale.top(self) -> Int { y_of(@highest) - step_height / 2 }
pub fn Scale.height(self) -> Int { (@highest - @lowest + 1) * step_height }

pub fn y_of(pitch: Int) -> Int { -pitch * step_height }
pub fn x_of(verse: Int) -> Int { (verse - 1) * verse_width }

// ## Lines

// Voices on the same pitch are drawn side by side, so that none hides another. Together they take
// up a third of a step at most, so there's no doubt which pitch a line is on.
pub fn nudge(seat: Int, ring_size: Int) -> Int {
  gap = min(widest_gap, step_height / 3 / (ring_size - 1))
  gap * seat - gap * (ring_size - 1) / 2
}

pub fn line_points(voice: Voice) -> Text {
  var points = "0,0"
  for i, step in voice.steps {
    (x, during, after) = (x_of(i + 1), y_of(step.during), y_of(step.after))
    points += " {x + drop_ends},{during} {x + move_starts},{during}"
    points += " {x + move_ends},{after} {x + verse_width},{after}"
  }

  "{points} {chart_width},{y_of(voice.final_pitch())}"
}

// ## Marks
// These lie over the <svg>, so that they don't stretch, and are placed in percents of it.

pub type Side = alone | left | right

// The stylesheet moves a diamond to its `side` of this point, and a move's mark under a diamond.
pub data DiamondPlace { across: F64, down: F64, side: Side }
pub data MovePlace { across: F64, down: F64, is_under_diamond: Bool }

// How far from its verse's middle each of two diamonds can go, and how wide it can be, and stay in
// its own half of the verse. A square on its corner takes up 1.42 times its width.
pub const paired_diamond_shift = percent_across(F64(verse_width) / 4.0)
pub const paired_diamond_width = (2.0 * paired_diamond_shift / 1.42).floor()

// A strike's diamond goes on its singer's line, in the middle of its verse. The fork has two uses,
// so at most one other strike shares the verse, and the two then go side by side.
pub fn diamond_place(drift: Drift, scale: Scale, strike: Strike) -> DiamondPlace {
  other = drift.strikes.first_where(it => it.verse == strike.verse and it != strike)
  DiamondPlace {
    across: percent_across(F64(x_of(strike.verse) + verse_width / 2)),
    down: percent_down(drift, scale, strike.seat, strike.verse),
    side: match other?.seat {
      none => :alone
      some(seat) => if strike.seat < seat { :left } else { :right }
    },
  }
}

// The mark for a move that wasn't chosen goes on its voice's line. A phone has no room for it
// beside a diamond, so if there's one on that pitch it goes under that.
pub fn move_place(drift: Drift, scale: Scale, seat: Int, verse: Int) -> MovePlace {
  striker = lowest_striker(drift, verse, drift.voices[seat].pitch_during(verse))
  MovePlace {
    across: percent_across(mark_x(drift, seat, verse)),
    down: percent_down(drift, scale, striker else seat, verse),
    is_under_diamond: striker is not none,
  }
}

// Whether a row may have to hold a diamond and the marks under it.
pub fn has_marks_with_a_strike(drift: Drift) -> Bool {
  drift.strikes.any(strike => {
    drift.voices.any(voice => voice.steps[strike.verse - 1].origin() != :chosen)
  })
}

// The first mark in a verse and on a pitch goes where its move starts, and the others are spread
// back along the level stretch. That's only half a verse, so they can overlap, as on a phone.
fn mark_x(drift: Drift, seat: Int, verse: Int) -> F64 {
  pitch = drift.voices[seat].pitch_during(verse)
  is_beside = drift.voices.map(voice => {
    voice.pitch_during(verse) == pitch and voice.steps[verse - 1].origin() != :chosen
  })

  (place, count) = (is_beside[..seat].count(it => it), is_beside.count(it => it))
  gap_count = max(count - 1, 2)  // Two marks go as far apart as three would.
  F64(x_of(verse) + move_starts) - F64(move_starts - drop_ends) * F64(place) / F64(gap_count)
}

// Of those who struck the fork in this verse and on this pitch, the one whose line is drawn lowest.
fn lowest_striker(drift: Drift, verse: Int, pitch: Int) -> Int? {
  seats = drift.strikes.filter(strike => strike.verse == verse).map(strike => Int(strike.seat))
  seats.filter(seat => drift.voices[seat].pitch_during(verse) == pitch).max()
}

fn percent_across(x: F64) -> F64 { (100.0 * x / F64(chart_width)).round_to(1) }

// How far down the chart a voice's line runs in a verse.
fn percent_down(drift: Drift, scale: Scale, seat: Int, verse: Int) -> F64 {
  y = y_of(drift.voices[seat].pitch_during(verse)) + nudge(seat, drift.voices.size)
  (100.0 * F64(y - scale.top()) / F64(scale.height())).round_to(1)
}
