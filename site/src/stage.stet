// A performance that's under way, from one singer's place in it.
import ../../share/music { verse_count }
import ../../share/tracking { tracked_pitch }
import ../../src/performances { ShownPerformance, Singing }
import ../../src/singing { Cue }
import ./away { StepAwayButton }
import ./fork { ForkCard }
import ./move_buttons { MoveButtons }
import ./move_pause { move_pause }
import ./notebook { Notebook }
import ./roll_call { RollCall }
import ./trio { Trio }
import ./words

pub view Stage(shown: ShownPerformance, known: Singing, pause: move_pause) {
  live heard = known.heard.last() else panic("a performance begins in its first verse")
  live cue = Cue { choir_id: shown.choir_id, number: shown.number, verse: @heard.verse }

  // The fork comes before the moves, since the last singer to choose ends the verse.
  <div class="with-aside stage">
    <div class="depths backdrop"></div>
    <div class="depths dark stack hearing">
      <hgroup class="centered" aria-live="polite">
        <h2 class="eyebrow">"Verse {@heard.verse} of {verse_count}"</h2>
        <p class="lyric" key={@heard.verse}>{words.hymn[@heard.verse - 1]}</p>
      </hgroup>
      <Trio ring={shown.ring} seat={known.seat} heard={@heard}/>
    </div>
    <div class="tuning">
      <ForkCard
        cue={@cue}
        ring={shown.ring}
        strikes={known.strikes}
        reading={@heard.reading}
        tracked={tracked_pitch(known.heard, known.heard.size)}
      />
    </div>
    <div class="depths dark stack choosing">
      <MoveButtons cue={@cue} saved={@heard.move} pause={pause}/>
      <p class="muted centered">
        if @heard.move is none {
          "Your choice is secret until the end. All the voices move together."
        } else {
          "You can change your mind until the last singer chooses."
        }
      </p>
      <StepAwayButton choir_id={shown.choir_id} ring={shown.ring}/>
    </div>
    <div class="stack waiting">
      <RollCall cue={@cue} ring={shown.ring} has_chosen={known.has_chosen}/>
    </div>
  </div>
  <Notebook ring={shown.ring} seat={known.seat} verses={known.heard}/>
}
