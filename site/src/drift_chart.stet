// The chart of every voice's pitch. Its lines stretch to fit, and its words are outside the <svg>
// so that they don't.
import ../../share/drift { Drift }
import ../../share/music { Strike, verse_count }
import ./chart_scale {
  Scale, chart_width, line_points, mark_x, nudge, step_height, verse_width, x_of, y_of,
}

// If a seat is `followed`, the others are dimmed. `playing` is the verse that's being played back.
pub view DriftChart(drift: Drift, followed: Int?, playing: Int?) {
  live scale = Scale(drift)

  <div
    class="chart"
    class.crowded={drift.voices.size > 6}
    class.tall={drift.strikes.any(strike => has_move_marks(drift, strike.verse))}
    role="img"
    aria-label="Each voice's pitch, verse by verse"
  >
    <div class="pitches">
      for pitch in reverse @scale.lowest..=@scale.highest { <span>{pitch_label(pitch)}</span> }
    </div>
    <div class="plot">
      <svg viewBox="0 {@scale.top()} {chart_width} {@scale.height()}" preserveAspectRatio="none">
        <Backdrop drift={drift} scale={@scale}/>
        if playing is some(verse) {
          <rect
            class="playing"
            x={x_of(verse)}
            y={@scale.top()}
            width={verse_width}
            height={@scale.height()}
          />
        }
        for seat, voice in drift.voices key seat {
          <polyline
            class="voice-{seat}"
            class.dimmed={(followed else seat) != seat}
            points={line_points(voice)}
            transform="translate(0 {nudge(seat, drift.voices.size)})"
          />
        }
      </svg>
      for i, strike in drift.strikes key i {
        <ForkMark drift={drift} scale={@scale} strike={strike}/>
      }
      for seat in 0..drift.voices.size {
        <MoveMarks
          drift={drift}
          scale={@scale}
          seat={seat}
          is_dimmed={(followed else seat) != seat}
        />
      }
    </div>
    <div class="verses">
      for verse in 1..=verse_count {
        <span><span class="wide-only">"Verse "</span> "{verse}"</span>
      }
      <span>"End"</span>
    </div>
  </div>
  <p class="row key muted">
    <span><i class="band"></i>"Within one step"</span>
    <span><i class="unison"></i>"Agreed on a wrong note"</span>
    <span><i class="fork-mark"></i>"Fork struck"</span>
    <span><i class="chosen"></i>"Chosen"</span>
    <span><i class="sung-for"></i>"Sung for"</span>
    <span><i class="passed-over"></i>"Passed over"</span>
  </p>
}

view Backdrop(drift: Drift, scale: Scale) {
  <rect class="band" y={y_of(1) - step_height / 2} width={chart_width} height={3 * step_height}/>
  for verse in 1..=verse_count {
    if drift.is_false_unison(verse) {
      <rect
        class="unison"
        x={x_of(verse)}
        y={scale.top()}
        width={verse_width}
        height={scale.height()}
      />
    }
    <line
      x1={x_of(verse + 1)}
      x2={x_of(verse + 1)}
      y1={scale.top()}
      y2={scale.top() + scale.height()}
    />
  }
  for pitch in scale.lowest..=scale.highest if pitch != 0 {
    <line x2={chart_width} y1={y_of(pitch)} y2={y_of(pitch)}/>
  }
  <line class="true-note" x2={chart_width}/>
}

view ForkMark(drift: Drift, scale: Scale, strike: Strike) {
  // The fork has two uses, so at most one other strike shares the verse. The two go side by side.
  live other = drift.strikes.first_where(it => it.verse == strike.verse and it != strike)?.seat

  <i
    class="fork-mark voice-{strike.seat}"
    class.first={@other is some(seat) and strike.seat < seat}
    class.second={@other is some(seat) and strike.seat > seat}
    style.left="{percent_across(F64(x_of(strike.verse) + verse_width / 2))}%"
    style.top="{percent_down(drift, scale, strike.seat, strike.verse)}%"
  ></i>
}

// Marks each of a voice's moves that it didn't choose.
view MoveMarks(drift: Drift, scale: Scale, seat: Int, is_dimmed: Bool) {
  for i, step in drift.voices[seat].steps key i {
    if step.origin() == :chosen { continue }
    striker = lowest_striker(drift, i + 1, step.during)
    <i
      class="voice-{seat} {if step.origin() == :sung_for { "sung-for" } else { "passed-over" }}"
      class.dimmed={is_dimmed}
      class.under-fork={striker is not none}
      style.left="{percent_across(mark_x(drift, seat, i + 1))}%"
      style.top="{percent_down(drift, scale, striker else seat, i + 1)}%"
    ></i>
  }
}

fn has_move_marks(drift: Drift, verse: Int) -> Bool {
  drift.voices.any(voice => voice.steps[verse - 1].origin() != :chosen)
}

// Of those who struck the fork in this verse and on this pitch, the one whose line is drawn lowest.
// A phone has no room for the moves' marks beside a diamond, so they go under it.
fn lowest_striker(drift: Drift, verse: Int, pitch: Int) -> Int? {
  seats = drift.strikes.filter(strike => strike.verse == verse).map(strike => Int(strike.seat))
  seats.filter(seat => drift.voices[seat].pitch_during(verse) == pitch).max()
}

fn percent_across(x: F64) -> F64 { (100.0 * x / F64(chart_width)).round_to(1) }

// How far down the chart a voice's line runs in a verse.
fn percent_down(drift: Drift, scale: Scale, seat: Int, verse: Int) -> F64 {
  y = y_of(drift.voices[seat].pitch_during(verse)) + nudge(seat, drift.voices.size)
  (100.0 * F64(y - scale.top()) / F64(scale.height())).round_to(1)
}

fn pitch_label(pitch: Int) -> Text {
  if pitch == 0 { "True" } else if pitch > 0 { "+{pitch}" } else { "−{-pitch}" }
}
