// The tuning fork: its uses that are left, who spent the rest, what it has just told you, and
// where your moves have taken you since.
import widgets/dialog
import ../../share/music { Strike, fork_uses }
import ../../src/singers { Singer }
import ../../src/singing { Cue }
import ./words

pub view ForkCard(cue: Cue, ring: [Singer], strikes: [Strike], reading: Int?, tracked: Int?) {
  live uses_left = fork_uses - strikes.size

  fn strike() {
    // These may change while the question is open, and the server has to know what was agreed to.
    (cue_seen, uses_seen) = (copy cue, @uses_left)
    question = if uses_seen == 1 { "Spend the choir's last use?" } else { "Spend one of two uses?" }
    detail = "Everyone will see that you struck the fork, but only you will hear it."
    if await dialog.confirm(question, detail: detail, accept: "Strike it") {
      await Server.singing.strike_fork(cue_seen, uses_seen)
    }
  }

  <div class="card stack fork">
    <div class="row">
      <hgroup>
        <h2>"Tuning fork"</h2>
        <p>"{@uses_left.with_noun("use", "uses")} left for the choir"</p>
      </hgroup>
      <svg class="end" viewBox="0 0 60 48" aria-hidden="true">
        for use in 0..fork_uses {
          <path
            class.spent={use >= @uses_left}
            d="M{8 + 30 * use} 3 v19 a7 7 0 0 0 14 0 v-19 m-7 26 v16"
          />
        }
      </svg>
    </div>
    <div role="status">
      if reading is some(pitch) {
        <p class="reading">"You are {words.describe_pitch(pitch)}"</p>
      } else if tracked is some(pitch) {
        <p class="tracked">
          "By your moves, you are " <strong>{words.describe_pitch(pitch)}</strong>
        </p>
        <p class="caveat muted">
          "Any drop since your last reading is secret, so you may be flatter."
        </p>
      }
      for i, spent in strikes key i {
        <p class="strike muted">
          "{words.name_or_you(ring[spent.seat])} struck it in verse {spent.verse}."
        </p>
      }
      if strikes.is_empty() { <p class="muted">"It tells one singer their true pitch."</p> }
    </div>
    if @uses_left > 0 and reading is none {
      <button on.click={await strike()}>"Strike the fork"</button>
    }
  </div>
}
