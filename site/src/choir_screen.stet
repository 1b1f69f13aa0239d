// A choir between performances, where its singers gather and its host arranges them.
import browser
import icons { Icon }
import router
import widgets/dialog
import widgets/toasts
import ../../src/choirs { ShownChoir }
import ../../src/history
import ../../src/invitations
import ../../src/rings
import ./away { AwayNotice, StepAwayButton }
import ./history_table { HistoryTable }
import ./host_question { AskButton, HostNews, HostQuestion }
import ./layout { GameLayout }
import ./next_performance { FollowTheHost, NextPerformance }
import ./ring_editor { RingEditor, RingList }
import ./ring_picture { RingPicture }

view ChoirScreen(id: Text) at "/choirs/{id}" in GameLayout {
  live choir = await Server.choirs.one(id)
  live past = await Server.history.list(id)

  <title>{@choir.title}</title>
  <FollowTheHost choir={@choir}/>
  <header>
    <h1>{@choir.title}</h1>
    if @choir.under_way is none {
      if @choir.is_host { <DisbandButton choir={@choir}/> } else { <LeaveButton choir={@choir}/> }
    }
  </header>
  <HostNews choir={@choir}/>
  <AwayNotice choir_id={id} ring={@choir.ring}/>
  if @choir.question is some(question) { <HostQuestion choir={@choir} question={question}/> }
  <div class="halves">
    <div class="depths dark stack">
      <RingPicture ring={@choir.ring}/>
      <NextPerformance choir={@choir}/>
    </div>
    <div class="stack">
      <div class="card stack">
        <h2>"The ring"</h2>
        if @choir.is_host and @choir.under_way is none {
          <p class="muted">"Drag singers into place. The last stands beside the first."</p>
          <RingEditor choir={@choir}/>
        } else {
          <RingList choir={@choir}/>
        }
        <StepAwayButton choir_id={id} ring={@choir.ring}/>
        if not @choir.is_host and @choir.question is none { <AskButton choir={@choir}/> }
      </div>
      <InvitationCard choir={@choir}/>
    </div>
  </div>
  if not @past.is_empty() { <HistoryTable choir_id={id} past={@past}/> }
}

view InvitationCard(choir: ShownChoir) {
  fn copy_link() {
    if await Clipboard.write("{window.location.origin}/join/{choir.code}") {
      toasts.show("The link is copied.", kind: :success)
    } else {
      toasts.show("This browser wouldn't copy it. Send the code instead.", kind: :error)
    }
  }

  fn replace_code() {
    detail = "The old code and its link will stop working."
    if await dialog.confirm("Replace the code?", detail: detail, accept: "Replace") {
      await Server.invitations.replace(choir.id)
    }
  }

  <div class="card stack">
    <h2>"Invite friends"</h2>
    <p class="muted">"Send them the link, or read out this code."</p>
    <div class="row">
      <strong class="invitation-code">{choir.code}</strong>
      <button on.click={await copy_link()}><Icon name={icons.link}/>"Copy link"</button>
      if choir.is_host {
        <button on.click={await replace_code()}>"New code"</button>
      }
    </div>
  </div>
}

view LeaveButton(choir: ShownChoir) {
  fn leave() {
    detail = "You'll need an invitation to come back."
    if await dialog.confirm("Leave {choir.title}?", detail: detail, accept: "Leave") {
      await Server.rings.leave(choir.id)
      router.replace("/")
    }
  }

  <button on.click={await leave()}>"Leave choir"</button>
}

view DisbandButton(choir: ShownChoir) {
  fn disband() {
    (question, detail) = ("Disband {choir.title}?", "Its charts will be deleted for everyone.")
    if await dialog.confirm(question, detail: detail, accept: "Disband", is_destructive: true) {
      await Server.choirs.disband(choir.id)
      router.replace("/")
    }
  }

  <button on.click={await disband()}>"Disband choir"</button>
}
