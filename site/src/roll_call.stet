// Who has chosen in this verse, who is away, and two ways past those who have wandered off.
import widgets/dialog
import ../../src/singers { Singer }
import ../../src/singing { Cue }
import ./ring_picture { RingPicture }
import ./words

pub view RollCall(cue: Cue, ring: [Singer], has_chosen: [Bool]) {
  live may_go_on = Server.singing.may_go_on(cue)
  live missing = awaited_singers(ring, has_chosen)
  live awaited = words.list_names(@missing.map(name_of))
  live away = words.list_names(ring.filter(singer => singer.is_away).map(name_of))

  fn go_on() {
    (cue_seen, named) = (copy cue, @missing.map(singer => singer.id))
    detail = "They'll hold their note in this verse."
    if await dialog.confirm("Go on without {@awaited}?", detail: detail, accept: "Go on") {
      await Server.singing.go_on(cue_seen, named)
    }
  }

  fn cover() {
    (cue_seen, named) = (copy cue, @missing.map(singer => singer.id))
    detail = "They'll be marked away, and sung for by ear from this verse until they come back."
    if await dialog.confirm("Cover for {@awaited}?", detail: detail, accept: "Cover") {
      await Server.singing.cover(cue_seen, named)
    }
  }

  <div class="depths dark stack roll-call">
    <RingPicture ring={ring} has_chosen={has_chosen}>
      <text class="tally">"{has_chosen.count(it => it)} of {ring.size}"</text>
      <text y="26">"have chosen"</text>
    </RingPicture>
    <div class="centered" role="status">
      if @awaited.is_empty() {
        <p>"Everyone is away, so the verse waits for someone to come back and choose."</p>
      } else {
        if not @away.is_empty() { <p class="muted">"Away: {@away}."</p> }
        <p>"Waiting for {@awaited}."</p>
      }
    </div>
    if @may_go_on == true {
      <button on.click={await go_on()}>"Go on without them"</button>
      <button on.click={await cover()}>"Cover for them"</button>
    }
  </div>
}

fn awaited_singers(ring: [Singer], has_chosen: [Bool]) -> List<Singer> {
  var awaited = List<Singer>()
  for seat, singer in ring {
    if not has_chosen[seat] and not singer.is_away { awaited.push(singer) }
  }

  awaited
}

fn name_of(singer: Singer) -> Text {
  if singer.is_you { "you" } else { singer.name }
}
