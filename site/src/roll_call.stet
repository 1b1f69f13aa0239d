// Who has chosen in this verse, who is away, and two ways past those who have wandered off.
import widgets/dialog
import ../../src/singers { Singer }
import ../../src/singing { Cue }
import ./ring_picture { RingPicture }
import ./words

pub view RollCall(cue: Cue, ring: [Singer], has_chosen: [Bool]) {
  live missing = awaited_singers(ring, has_chosen)
  live awaited = words.list_names(@missing.map(name_of))
  live away = words.list_names(ring.filter(singer => singer.is_away).map(name_of))

  <div class="depths dark stack roll-call">
    <RingPicture ring={ring} has_chosen={has_chosen}>
      <text class="tally">"{has_chosen.count(it => it)} of {ring.size}"</text>
      <text y="26">"have chosen"</text>
    </RingPicture>
    <div class="centered" role="status">
      if @awaited.is_empty() {
        <p>"Everyone is away, so the verse waits for someone to come back and choose."</p>
      } else {
        if not @away.is_empty() { <p class="muted">"Away: {@away}."</p> }
        <p>"Waiting for {@awaited}."</p>
      }
    </div>
    <WaysPast key={cue.verse} cue={cue} missing={@missing}/>
  </div>
}

table Way | offer: Str           | question: Str   | accept: Str {
  go_on   | "Go on without them" | "Go on without" | "Go on"
  cover   | "Cover for them"     | "Cover for"     | "Cover"
}

table Way.detail(self) -> Str {
  :go_on => "They'll hold their note in this verse."
  :cover => "They'll be marked away, and sung for by ear from this verse until they come back."
}

// For one verse, so a question that's open as someone else ends it is closed.
view WaysPast(cue: Cue, missing: [Singer]) {
  live may_go_on = Server.singing.may_go_on(cue)

  action ask(way: Way) {
    skip if running for way

    named = missing.map(singer => singer.id)
    question = "{way.question} {words.list_names(missing.map(name_of))}?"
    if not await dialog.confirm(question, detail: way.detail(), accept: way.accept) { return }
    match way {
      :go_on => await Server.singing.go_on(cue, named)
      :cover => await Server.singing.cover(cue, named)
    }
  }

  // A question closes if its button goes. Someone's return can withdraw the offer, so the buttons
  // stay until the answer has been sent, and the server can say why nothing was done.
  if @may_go_on == true or ask.running {
    for way in Way.all { <button on.click={ask(way)}>{way.offer}</button> }
  }
}

fn awaited_singers(ring: [Singer], has_chosen: [Bool]) -> List<Singer> {
  var awaited = List<Singer>()
  for seat, singer in ring {
    if not has_chosen[seat] and not singer.is_away { awaited.push(singer) }
  }

  awaited
}

fn name_of(singer: Singer) -> Text {
  if singer.is_you { "you" } else { singer.name }
}
