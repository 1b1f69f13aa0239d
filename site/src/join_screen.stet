// Where an invitation's link leads.
import router
import ../../src/invitations
import ./layout { GameLayout }

view JoinScreen(code: Text) at "/join/{code}" in GameLayout {
  live invitation = await Server.invitations.read(code)

  <title>"Join {@invitation.title}"</title>
  <div class="depths dark stack centered">
    <p class="eyebrow">
      if @invitation.is_accepted { "You sing in" } else { "{@invitation.host} invites you to" }
    </p>
    <h1>{@invitation.title}</h1>
    <p class="muted">"{@invitation.voice_count.with_noun("voice", "voices")} so far"</p>
    <button
      class="primary"
      on.click={
        id = await Server.invitations.accept(code)
        router.replace("/choirs/{id}")
      }
    >
      if @invitation.is_accepted { "Go to the choir" } else { "Join the choir" }
    </button>
  </div>
}
