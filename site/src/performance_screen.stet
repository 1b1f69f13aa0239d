// One performance: the stage while it lasts, and afterward its chart.
import ../../src/performances
import ./layout { GameLayout }
import ./stage { Stage }

view PerformanceScreen(id: Text, number: Int) at "/choirs/{id}/{number}" in GameLayout {
  live shown = await Server.performances.one(id, number)

  <title>"{@shown.title}, performance {number}"</title>
  <header>
    <hgroup>
      <h1>{@shown.title}</h1>
      <p>"Performance {number} · {@shown.hall.title}"</p>
    </hgroup>
    <a class="button ghost" href="/choirs/{id}">"Back to the choir"</a>
  </header>
  match @shown.progress {
    :singing(known) => <Stage shown={@shown} known={known}/>
    :finished(is_won) => <h2>
      if is_won { "The choir stayed afloat" } else { "The choir sank" }
    </h2>
  }
}
