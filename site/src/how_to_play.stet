// The game in a picture and a few rules, for visitors and for the first screen.
import ./chorister { Chorister }

// For a visitor it `is_folded`, since on a phone the sign-in form comes after it.
pub view HowToPlay(is_folded: Bool = false) {
  <div class="depths dark stack">
    <p class="eyebrow">"The Sinking Choir"</p>
    <h2>"Everyone agrees. Everyone is flat."</h2>
    <svg viewBox="0 0 400 130" aria-hidden="true">
      <line y1="23" x2="400" y2="23" stroke="#f2c879" stroke-dasharray="2 5"/>
      for seat in 0..5 {
        <g class="voice-{seat}" transform="translate({40 + 80 * seat} {38 + 11 * seat})">
          <Chorister/>
        </g>
      }
    </svg>
    <p>
      "You stand in a ring, all on the true note. In each of eight verses, some voices secretly drop a step. Sometimes they all do."
    </p>
    <p>
      "You hear only whether each neighbor is higher, lower or level. Then, with no talking, you go up, go down or hold."
    </p>
    <p>"The choir shares two uses of a tuning fork, which tells one singer their true pitch."</p>
    <p>
      "Once you've struck it, your stage and your notes keep track for you alone. Each verse shows your last reading plus your moves since, before that verse's own move. Later drops stay secret, so you may be flatter."
    </p>
    <p><strong>"You win together if every voice ends within one step of the true note."</strong></p>
    <details open={not is_folded}>
      <summary>"When someone is missing"</summary>
      <p>
        "You can step away at any time. No verse waits for you then, and unless you've chosen, your part is sung for you by ear: up if a neighbor is higher, and otherwise hold. A verse ends once everyone who isn't away has chosen, as long as one person has."
      </p>
      <p>
        "If someone hasn't chosen after a minute, anyone who has chosen can go on, which passes them over, so that they hold. Or they can cover, which marks them away and has them sung for from that verse."
      </p>
      <p>
        "You stay away, even into the next performance, until you say “I'm back”, choose, strike the fork or, as host, begin. If you were away when the verse began, you get a full minute from your first return."
      </p>
      <p>
        "Everyone sees who is away. Only your notes show what was sung for you, until the final chart marks each move that was sung for someone or passed over."
      </p>
    </details>
  </div>
}
