// The first screen: your choirs, and the ways into another.
import router
import ../../src/choirs { ListedChoir }
import ../../src/invitations
import ./how_to_play { HowToPlay }
import ./layout { Field, GameLayout }

view HomeScreen() at "/" in GameLayout {
  live my_choirs = await Server.choirs.mine()

  <h1>"Your choirs"</h1>
  if @my_choirs.is_empty() {
    <p class="empty">"You aren't in a choir yet."</p>
  } else {
    <ul class="list choir-list">
      for choir in @my_choirs { <ChoirRow choir={choir}/> }
    </ul>
  }
  <div class="halves"><div class="stack"><FoundForm/><JoinForm/></div><HowToPlay/></div>
}

view ChoirRow(choir: ListedChoir) {
  <li>
    <div>
      <a href="/choirs/{choir.id}">{choir.title}</a>
      <small>"Hosted by {choir.host} · {choir.voice_count.with_noun("voice", "voices")}"</small>
      if choir.awaits_your_answer { <span class="status warning">"Are you still there?"</span> }
    </div>
    if choir.is_singing { <span class="status success">"Singing now"</span> }
  </li>
}

view FoundForm() {
  <form
    class="card"
    on.submit={
      id = await Server.choirs.found(form)
      router.push("/choirs/{id}")
    }
  >
    <h2>"Found a choir"</h2>
    <Field label="Choir name" name="title" required autocomplete="off"/>
    <button class="primary">"Found it"</button>
  </form>
}

view JoinForm() {
  <form
    class="card"
    on.submit={
      id = await Server.invitations.accept(form)
      router.push("/choirs/{id}")
    }
  >
    <h2>"Join your friends"</h2>
    <Field label="Invitation code" name="code" required autocomplete="off" spellcheck="false"/>
    <button>"Join them"</button>
  </form>
}
