// A singer's private choice.
import icons { Icon }
import ../../share/music { Move }
import ../../src/singing { Cue }
import ./move_pause { move_pause }

pub view MoveButtons(cue: Cue, saved: Move?, pause: move_pause) {
  live chosen = Server.singing.choose.pending_for(cue)?.move else saved

  // A button that awaited this itself would ignore presses meanwhile, and lose a change of mind. A
  // queue would count both halves of a double click, and the second could land in the next verse.
  action choose(move: Move) {
    overlap if running

    if pause.end_press() { await Server.singing.choose(cue, move) }
  }

  <fieldset class="moves">
    <legend>"What will your voice do?"</legend>
    for move in Move.all {
      // A button that was `disabled` would lose the focus.
      <button
        aria-pressed={@chosen == move}
        aria-disabled={pause.is_on}
        on.pointerdown={pause.begin_press()}
        on.keydown={if not event.repeat and event.key is " " | "Enter" { pause.begin_press() }}
        on.click={choose(move)}
      >
        match move {
          :up => { <Icon name={icons.arrow_up}/> "Go up" }
          :hold => { <Icon name={icons.minus}/> "Hold" }
          :down => { <Icon name={icons.arrow_down}/> "Go down" }
        }
      </button>
    }
  </fieldset>
}
