// One performance: the stage while it lasts, and afterward its chart.
import router
import widgets/dialog
import ../../src/choirs
import ../../src/performances
import ./away { AwayNotice }
import ./finale { Finale }
import ./layout { GameLayout }
import ./move_pause { move_pause }
import ./next_performance { FollowTheHost, NextPerformance }
import ./stage { Stage }

view PerformanceScreen(id: Text, number: Int) at "/choirs/{id}/{number}" in GameLayout {
  live choir = await Server.choirs.one(id)
  live shown = await Server.performances.one(id, number)
  live pause = move_pause(@shown, is_choir_singing: @choir.under_way is not none)

  fn call_off() {
    (question, detail) = ("Call off this performance?", "It will end for everyone, with no chart.")
    if await dialog.confirm(question, detail: detail, accept: "Call it off", is_destructive: true) {
      await Server.performances.call_off(id, number)
      router.push("/choirs/{id}")
    }
  }

  <title>"{@choir.title}, performance {number}"</title>
  <FollowTheHost choir={@choir}/>
  <header>
    <hgroup>
      <h1>{@choir.title}</h1>
      <p>
        <span>"Performance {number} · {@shown.hall.title}"</span>
        " · "
        <span>"The host is {@choir.host}"</span>
      </p>
    </hgroup>
    if @choir.is_host and @shown.progress is :singing(_) {
      <button on.click={await call_off()}>"Call off"</button>
    }
    <a class="button" href="/choirs/{id}">"Back to the choir"</a>
  </header>
  <AwayNotice choir_id={id} ring={@choir.ring}/>
  match @shown.progress {
    :singing(known) => <Stage shown={@shown} known={known} pause={@pause}/>
    :called_off => <div class="depths dark stack centered">
      <p role="status">"The host called this performance off."</p>
      <NextPerformance choir={@choir}/>
    </div>
    :finished(drift) => <Finale choir={@choir} hall={@shown.hall} ring={@shown.ring} drift={drift}/>
  }
}
