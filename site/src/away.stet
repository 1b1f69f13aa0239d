// Stepping away from a choir, and coming back.
import ../../src/presence
import ../../src/singers { Singer }

// Shows only to someone who is away.
pub view AwayNotice(choir_id: Str, ring: [Singer]) {
  if are_you_away(ring) {
    <div class="alert primary away-notice">
      <div role="status">
        <p><strong>"You're away."</strong></p>
        <p>"No verse waits for you. Unless you've chosen, your part is sung for you by ear."</p>
      </div>
      <button class="primary" on.click={await Server.presence.come_back(choir_id)}>
        "I'm back"
      </button>
    </div>
  }
}

// Shows only to someone who isn't.
pub view StepAwayButton(choir_id: Str, ring: [Singer]) {
  if not are_you_away(ring) {
    <div class="row step-away">
      <button on.click={await Server.presence.step_away(choir_id)}>"Step away"</button>
      <small class="muted">"The choir sings on, and your part is sung for you."</small>
    </div>
  }
}

fn are_you_away(ring: [Singer]) -> Bool { ring.any(singer => singer.is_you and singer.is_away) }
