// The list of a choir's singers, which its host can rearrange, and hand the choir to.
import icons { Icon }
import extra/sortable { Sortable }
import widgets/dialog
import ../../share/ring { most_voices }
import ../../src/choirs { ShownChoir }
import ../../src/hosting
import ../../src/rings
import ../../src/singers { Singer }

pub view RingList(choir: ShownChoir) {
  <ol class="list">
    for singer in choir.ring {
      <li>
        <SingerName ring={choir.ring} singer={singer}/>
        <HandOnButton choir={choir} singer={singer}/>
      </li>
    }
  </ol>
}

pub view RingEditor(choir: ShownChoir) {
  // The order that the host has just made, which is shown until the server has answered.
  var unsaved: List<Singer>? = none
  live ring = @unsaved else choir.ring

  action save(move: sortable.Move<Text>) {
    queue if running

    var order = copy @ring
    move.apply(edit order, singer => singer.id)
    @unsaved = order
    await Server.rings.move(choir.id, move.id, move.before) catch refusal {
      @unsaved = none
      fail refusal
    }

    @unsaved = none
  }

  action add_stand_in() {
    queue if running

    await Server.rings.add_stand_in(choir.id)
  }

  <Sortable
    items={@ring}
    id={singer => singer.id}
    name={singer => singer.name}
    label="The ring"
    on.move={save(value)}
  >
    view row(singer) {
      <div class="singer-row">
        <SingerName ring={@ring} singer={singer}/>
        <HandOnButton choir={choir} singer={singer}/>
        if not singer.is_host { <RemoveButton choir_id={choir.id} singer={singer}/> }
      </div>
    }
  </Sortable>
  if choir.ring.size < most_voices {
    <div class="row">
      <button on.click={add_stand_in()}><Icon name={icons.plus}/>"Add a stand-in"</button>
      <small class="muted">"The app sings its part, by ear alone."</small>
    </div>
  } else {
    <small class="muted">"The ring is full."</small>
  }
}

view SingerName(ring: [Singer], singer: Singer) {
  <span class="singer voice-{ring.find(singer) else 0}">
    <span class="swatch"></span>
    <span class="singer-name">{singer.name}</span>
    if singer.is_host { <span class="badge host">"Host"</span> }
    if singer.is_stand_in { <span class="badge">"Stand-in"</span> }
    if singer.is_away { <span class="badge warning away">"Away"</span> }
    if singer.is_you { <span class="badge primary">"You"</span> }
  </span>
}

// Shows only to the host, and only beside another person.
view HandOnButton(choir: ShownChoir, singer: Singer) {
  fn hand_on() {
    question = "Hand {choir.title} to {singer.name}?"
    detail = "They'll be its host at once, and you'll keep your place in the ring."
    if await dialog.confirm(question, detail: detail, accept: "Hand it on") {
      await Server.hosting.hand_on(choir.id, singer.id)
    }
  }

  if choir.is_host and not singer.is_host and not singer.is_stand_in {
    <button class="small hand-on" aria-label="Make {singer.name} host" on.click={await hand_on()}>
      "Make host"
    </button>
  }
}

view RemoveButton(choir_id: Str, singer: Singer) {
  fn remove() {
    question = "Remove {singer.name} from the choir?"
    detail = if singer.is_stand_in { "" } else { "The choir will get a new invitation code." }
    if await dialog.confirm(question, detail: detail, accept: "Remove") {
      await Server.rings.remove(choir_id, singer.id)
    }
  }

  <button class="ghost icon small" aria-label="Remove {singer.name}" on.click={await remove()}>
    <Icon name={icons.x}/>
  </button>
}
