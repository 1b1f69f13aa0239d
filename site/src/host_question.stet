// Asking whether a choir's host is still there, and what follows from that.
import locale
import ../../src/choirs { ShownChoir, ShownQuestion }
import ../../src/hosting

pub view AskButton(choir: ShownChoir) {
  <div class="row">
    <button on.click={await Server.hosting.ask(choir.id)}>"Ask if the host is still there"</button>
    <small class="muted">"After seven days with no answer, another singer can take over."</small>
  </div>
}

pub view HostQuestion(choir: ShownChoir, question: ShownQuestion) {
  live subject = if choir.is_host { "you're" } else { "{choir.host} is" }
  live deadline = locale.date_time(question.deadline, date_style: :full)

  <div class="alert warning question">
    <div role="status">
      <p><strong>"{question.asker} has asked whether {@subject} still there."</strong></p>
      <p>"With no answer, any other singer can take over from {@deadline}."</p>
    </div>
    if choir.is_host {
      <button on.click={await Server.hosting.answer(choir.id)}>"I'm still here"</button>
    }
  </div>
}
