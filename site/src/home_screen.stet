// The first screen: your choirs, and the ways into another.
import ../../src/choirs { ListedChoir }
import ./layout { Field, GameLayout }

view HomeScreen() at "/" in GameLayout {
  live my_choirs = await Server.choirs.mine()

  <h1>"Your choirs"</h1>
  if @my_choirs.is_empty() {
    <p class="empty">"You aren't in a choir yet."</p>
  } else {
    <ul class="list choir-list">
      for choir in @my_choirs { <ChoirRow choir={choir}/> }
    </ul>
  }
  <FoundForm/>
}

view ChoirRow(choir: ListedChoir) {
  <li>
    <div>
      {choir.title}
      <small>"Hosted by {choir.host} · {choir.voice_count.with_noun("voice", "voices")}"</small>
    </div>
  </li>
}

view FoundForm() {
  <form
    class="card"
    on.submit={
      _ = await Server.choirs.found(form)
      form.reset()
    }
  >
    <h2>"Found a choir"</h2>
    <Field label="Choir name" name="title" required autocomplete="off"/>
    <button class="primary">"Found it"</button>
  </form>
}
