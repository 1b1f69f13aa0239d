// Asking whether a choir's host is still there, and what follows from that.
import locale
import widgets/dialog
import widgets/toasts
import ../../src/choirs { ShownChoir, ShownQuestion }
import ../../src/hosting

pub view AskButton(choir: ShownChoir) {
  <div class="row">
    <button on.click={await Server.hosting.ask(choir.id)}>"Ask if the host is still there"</button>
    <small class="muted">"After seven days with no answer, another singer can take over."</small>
  </div>
}

pub view HostQuestion(choir: ShownChoir, question: ShownQuestion) {
  live subject = if choir.is_host { "you're" } else { "{choir.host} is" }
  live deadline = locale.date_time(question.deadline, date_style: :full)

  <div class="alert warning question">
    <div role="status">
      <p><strong>"{question.asker} has asked whether {@subject} still there."</strong></p>
      <p>"With no answer, any other singer can take over from {@deadline}."</p>
    </div>
    if choir.is_host {
      <button on.click={await Server.hosting.answer(choir.id)}>"I'm still here"</button>
    } else {
      <TakeOverButton choir={choir}/>
    }
  </div>
}

// Shows once the server's clock says that it's time.
view TakeOverButton(choir: ShownChoir) {
  live may_take_over = Server.hosting.may_take_over(choir.id)

  fn take_over() {
    host_seen = host_id(choir)
    detail = "You'll be its host at once, and {choir.host} will keep their place in the ring."
    if await dialog.confirm("Take over {choir.title}?", detail: detail, accept: "Take it over") {
      await Server.hosting.take_over(choir.id, host_seen)
    }
  }

  if @may_take_over == true { <button on.click={await take_over()}>"Take over"</button> }
}

// Announces a new host. That's how the slower of two who take over is told, if they were still
// confirming, since their dialog then closes and the server never hears from them.
pub view HostNews(choir: ShownChoir) {
  var last_seen = host_id(choir)

  task announce {
    restart on host_id(choir)

    if @last_seen == host_id(choir) { return }
    @last_seen = host_id(choir)
    toasts.show(
      if choir.is_host { "You're the host now." } else { "{choir.host} is the host now." }
    )
  }
}

fn host_id(choir: ShownChoir) -> Text {
  choir.ring.first_where(singer => singer.is_host)?.id else panic("the host is in the ring")
}
