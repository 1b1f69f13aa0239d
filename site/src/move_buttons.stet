// A singer's private choice.
import icons { Icon }
import ../../share/music { Move }
import ../../src/singing { Cue }

// A press this soon after the stage turns may have been meant for the verse before.
const time_to_notice = 1s

// The verse that the stage last showed. It's kept outside the view, since a stage can also turn by
// being swapped for a later one: after Back, or when the host has already begun again.
var last_shown: Cue? = none

// The next stage is then one that's opened, and not one that has turned.
pub fn leave_stage() { @last_shown = none }

pub view MoveButtons(cue: Cue, saved: Move?) {
  live chosen = Server.singing.choose.pending_for(cue)?.move else saved

  // The verse that a press is taken to be meant for, which lags behind the stage's.
  var noticed = @last_shown else cue

  // What that was when the button went down, since a click only comes once it's let go.
  var pressed_in: Cue? = none

  task notice_verse {
    restart on cue

    @last_shown = cue
    await sleep(time_to_notice)
    @noticed = cue
  }

  // A button that awaited this itself would ignore presses meanwhile, and lose a change of mind. A
  // queue would count both halves of a double click, and the second could land in the next verse.
  action choose(move: Move) {
    overlap if running

    meant_for = @pressed_in.take() else @noticed
    if meant_for == cue { await Server.singing.choose(cue, move) }
  }

  <fieldset class="moves">
    <legend>"What will your voice do?"</legend>
    for move in Move.all {
      // A button that was `disabled` would lose the focus.
      <button
        aria-pressed={@chosen == move}
        aria-disabled={@noticed != cue}
        on.pointerdown={@pressed_in = @noticed}
        on.keydown={if not event.repeat and event.key is " " | "Enter" { @pressed_in = @noticed }}
        on.click={choose(move)}
      >
        match move {
          :up => { <Icon name={icons.arrow_up}/> "Go up" }
          :hold => { <Icon name={icons.minus}/> "Hold" }
          :down => { <Icon name={icons.arrow_down}/> "Go down" }
        }
      </button>
    }
  </fieldset>
}
