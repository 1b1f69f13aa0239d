// The chart of every voice's pitch. Its lines stretch to fit, and its words are outside the <svg>
// so that they don't. chart_scale.stet says where each thing goes.
import ../../share/drift { Drift }
import ../../share/music { Strike, verse_count }
import ./chart_scale {
  Scale, chart_width, diamond_place, end_width, has_marks_with_a_strike, line_points, move_place,
  nudge, paired_diamond_shift, paired_diamond_width, step_height, verse_width, x_of, y_of,
}

// If a seat is `followed`, the others are dimmed. `playing` is the verse that's being played back.
pub view DriftChart(drift: Drift, followed: Int?, playing: Int?) {
  live scale = Scale(drift)

  <div
    class="chart"
    class.crowded={drift.voices.size > 6}
    class.tall={has_marks_with_a_strike(drift)}
    style.--verse-width="{verse_width}fr"
    style.--end-width="{end_width}fr"
    style.--paired-shift="{paired_diamond_shift}%"
    style.--paired-width="{paired_diamond_width}%"
    role="img"
    aria-label="Each voice's pitch, verse by verse"
  >
    <div class="pitches">
      for pitch in reverse @scale.lowest..=@scale.highest { <span>{pitch_label(pitch)}</span> }
    </div>
    <div class="plot">
      <svg viewBox="0 {@scale.top()} {chart_width} {@scale.height()}" preserveAspectRatio="none">
        <Backdrop drift={drift} scale={@scale}/>
        if playing is some(verse) {
          <rect
            class="playing"
            x={x_of(verse)}
            y={@scale.top()}
            width={verse_width}
            height={@scale.height()}
          />
        }
        for seat, voice in drift.voices key seat {
          <polyline
            class="voice-{seat}"
            class.dimmed={(followed else seat) != seat}
            points={line_points(voice)}
            transform="translate(0 {nudge(seat, drift.voices.size)})"
          />
        }
      </svg>
      for i, strike in drift.strikes key i {
        <ForkMark drift={drift} scale={@scale} strike={strike}/>
      }
      for seat in 0..drift.voices.size {
        <MoveMarks
          drift={drift}
          scale={@scale}
          seat={seat}
          is_dimmed={(followed else seat) != seat}
        />
      }
    </div>
    <div class="verses">
      for verse in 1..=verse_count {
        <span><span class="wide-only">"Verse "</span> "{verse}"</span>
      }
      <span>"End"</span>
    </div>
  </div>
  <p class="row key muted">
    <span><i class="band"></i>"Within one step"</span>
    <span><i class="unison"></i>"Agreed on a wrong note"</span>
    <span><i class="fork-mark"></i>"Fork struck"</span>
    <span><i class="chosen"></i>"Chosen"</span>
    <span><i class="sung-for"></i>"Sung for"</span>
    <span><i class="passed-over"></i>"Passed over"</span>
  </p>
}

view Backdrop(drift: Drift, scale: Scale) {
  <rect class="band" y={y_of(1) - step_height / 2} width={chart_width} height={3 * step_height}/>
  for verse in 1..=verse_count {
    if drift.is_false_unison(verse) {
      <rect
        class="unison"
        x={x_of(verse)}
        y={scale.top()}
        width={verse_width}
        height={scale.height()}
      />
    }
    <line
      x1={x_of(verse + 1)}
      x2={x_of(verse + 1)}
      y1={scale.top()}
      y2={scale.top() + scale.height()}
    />
  }
  for pitch in scale.lowest..=scale.highest if pitch != 0 {
    <line x2={chart_width} y1={y_of(pitch)} y2={y_of(pitch)}/>
  }
  <line class="true-note" x2={chart_width}/>
}

view ForkMark(drift: Drift, scale: Scale, strike: Strike) {
  live place = diamond_place(drift, scale, strike)

  <i
    class="fork-mark voice-{strike.seat}"
    class.first={@place.side is :left}
    class.second={@place.side is :right}
    style.left="{@place.across}%"
    style.top="{@place.down}%"
  ></i>
}

// Marks each of a voice's moves that it didn't choose.
view MoveMarks(drift: Drift, scale: Scale, seat: Int, is_dimmed: Bool) {
  for i, step in drift.voices[seat].steps key i {
    if step.origin() == :chosen { continue }
    place = move_place(drift, scale, seat, i + 1)
    <i
      class="voice-{seat} {if step.origin() == :sung_for { "sung-for" } else { "passed-over" }}"
      class.dimmed={is_dimmed}
      class.under-fork={place.is_under_diamond}
      style.left="{place.across}%"
      style.top="{place.down}%"
    ></i>
  }
}

fn pitch_label(pitch: Int) -> Text {
  if pitch == 0 { "True" } else if pitch > 0 { "+{pitch}" } else { "−{-pitch}" }
}
