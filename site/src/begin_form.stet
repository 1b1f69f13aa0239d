// The host picks a hall, and begins a performance.
import ../../share/hall { Hall }
import ../../share/ring { fewest_voices }
import ../../src/choirs { ShownChoir }
import ../../src/performances

pub view BeginForm(choir: ShownChoir) {
  var chosen = Hall.chapel
  live missing = fewest_voices - choir.ring.size

  <div class="halls" role="group" aria-label="Hall">
    for hall in Hall.all {
      <button aria-label={hall.title} aria-pressed={hall == @chosen} on.click={@chosen = hall}>
        {hall.title}
        <small>{hall.difficulty}</small>
      </button>
    }
  </div>
  <button
    class="primary"
    disabled={@missing > 0}
    on.click={_ = await Server.performances.begin(choir.id, choir.ring.map(it => it.id), @chosen)}
  >
    "Begin the performance"
  </button>
  if @missing > 0 {
    <p class="muted centered">
      "The ring needs {@missing.with_noun("more voice", "more voices")}. Invite a friend, or add a stand-in."
    </p>
  }
}
