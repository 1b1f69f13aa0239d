// When a press on a move counts. One that begins before the stage has turned to a verse, or in the
// second after, may have been meant for the verse before, so it doesn't.
import ../../src/performances { ShownPerformance }
import ../../src/singing { Cue }

const time_to_notice = 1s

// The verse that the open screen last showed, for as long as its choir is singing. A stage can also
// turn by being swapped for a later one: after Back, or when the host has already begun again. The
// new screen is made before the old one goes, and finds that verse here.
var last_shown: Cue? = none

// A performance's screen has one of these, since that outlasts its stage.
pub helper move_pause(shown: ShownPerformance, is_choir_singing: Bool) {
  live cue = cue_of(shown)

  // The verse that a press is taken to be meant for, which lags behind the stage's.
  var noticed = @last_shown else cue_of(shown)

  // What that was when the button went down, since a click only comes once it's let go.
  var pressed_in: Cue? = none

  pub live is_on = @noticed != @cue

  pub fn begin_press() { @pressed_in = @noticed }

  // Returns whether the press counts.
  pub fn end_press() -> Bool { (@pressed_in.take() else @noticed) == @cue }

  task notice_verse {
    restart on @cue

    await sleep(time_to_notice)
    @noticed = @cue
  }

  // This also writes the verse again once the screen that this one replaced has cleared it.
  task keep_last_shown {
    run while is_choir_singing

    on_exit(() => { @last_shown = none })
    loop {
      await until @cue is not none and @cue != @last_shown
      @last_shown = @cue
    }
  }
}

fn cue_of(shown: ShownPerformance) -> Cue? {
  :singing(known) = shown.progress else return none
  Cue { choir_id: shown.choir_id, number: shown.number, verse: known.heard.size }
}
