// A singer's private choice.
import icons { Icon }
import ../../share/music { Move }
import ../../src/singing { Cue }

pub view MoveButtons(cue: Cue, chosen: Move?) {
  <fieldset class="moves">
    <legend>"What will your voice do?"</legend>
    for move in Move.all {
      <button aria-pressed={chosen == move} on.click={await Server.singing.choose(cue, move)}>
        match move {
          :up => { <Icon name={icons.arrow_up}/> "Go up" }
          :hold => { <Icon name={icons.minus}/> "Hold" }
          :down => { <Icon name={icons.arrow_down}/> "Go down" }
        }
      </button>
    }
  </fieldset>
}
