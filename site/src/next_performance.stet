// The way into a choir's next performance, which its host begins and the others wait for.
import router
import ../../share/hall { Hall }
import ../../share/ring { fewest_voices }
import ../../src/choirs { ShownChoir }
import ../../src/performances

// Takes the singer to a performance that has begun since their screen was opened. So it has to be
// drawn for as long as the screen is, whatever else that shows.
pub view FollowTheHost(choir: ShownChoir) {
  var last_seen = choir.under_way

  task follow_the_host {
    restart on choir.under_way

    number = choir.under_way else return
    if @last_seen == number { return }
    @last_seen = number
    router.push("/choirs/{choir.id}/{number}")
  }
}

// `first_pick` is the hall that's picked until the host picks another.
pub view NextPerformance(choir: ShownChoir, first_pick: Hall = :chapel) {
  if choir.under_way is some(number) {
    <a class="button primary" href="/choirs/{choir.id}/{number}">"Take your place"</a>
  } else if choir.is_host {
    <BeginForm choir={choir} first_pick={first_pick}/>
  } else {
    <p class="muted centered">"Stay here, and you'll be brought in when the host begins."</p>
  }
}

view BeginForm(choir: ShownChoir, first_pick: Hall) {
  var chosen = first_pick
  live missing = fewest_voices - choir.ring.size

  <div class="halls" role="group" aria-label="Hall">
    for hall in Hall.all {
      <button aria-label={hall.title} aria-pressed={hall == @chosen} on.click={@chosen = hall}>
        {hall.title}
        <small>{hall.difficulty}</small>
      </button>
    }
  </div>
  <button
    class="primary"
    disabled={@missing > 0}
    on.click={_ = await Server.performances.begin(choir.id, choir.ring.map(it => it.id), @chosen)}
  >
    "Begin the performance"
  </button>
  if @missing > 0 {
    <p class="muted centered">
      "The ring needs {@missing.with_noun("more voice", "more voices")}. Invite a friend, or add a stand-in."
    </p>
  }
}
