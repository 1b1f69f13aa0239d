// Who has chosen in this verse, and a way past those who have wandered off.
import widgets/dialog
import ../../src/singers { Singer }
import ../../src/singing { Cue }
import ./ring_picture { RingPicture }
import ./words

pub view RollCall(cue: Cue, ring: [Singer], has_chosen: [Bool]) {
  live may_go_on = Server.singing.may_go_on(cue)
  live awaited = awaited_names(ring, has_chosen)

  fn go_on() {
    cue_seen = copy cue
    detail = "Anyone who hasn't chosen will hold their note."
    if await dialog.confirm("Go on without {@awaited}?", detail: detail, accept: "Go on") {
      await Server.singing.go_on(cue_seen)
    }
  }

  <div class="depths dark stack roll-call">
    <RingPicture ring={ring} has_chosen={has_chosen}>
      <text class="tally">"{has_chosen.count(it => it)} of {ring.size}"</text>
      <text y="26">"have chosen"</text>
    </RingPicture>
    <p class="centered" role="status">"Waiting for {@awaited}."</p>
    if @may_go_on == true {
      <button on.click={await go_on()}>"Go on without them"</button>
    }
  </div>
}

fn awaited_names(ring: [Singer], has_chosen: [Bool]) -> Text {
  var names = List<Text>()
  for seat, singer in ring {
    if not has_chosen[seat] {
      names.push(if singer.is_you { "you" } else { singer.name })
    }
  }

  words.list_names(names)
}
