// The game in a picture and four rules, for visitors and for the first screen.
import ./chorister { Chorister }

pub view HowToPlay() {
  <div class="depths dark stack">
    <p class="eyebrow">"The Sinking Choir"</p>
    <h2>"Everyone agrees. Everyone is flat."</h2>
    <svg viewBox="0 0 400 130" aria-hidden="true">
      <line y1="23" x2="400" y2="23" stroke="#f2c879" stroke-dasharray="2 5"/>
      for seat in 0..5 {
        <g class="voice-{seat}" transform="translate({40 + 80 * seat} {38 + 11 * seat})">
          <Chorister/>
        </g>
      }
    </svg>
    <p>
      "You stand in a ring, all on the true note. In each of eight verses, some voices secretly drop a step. Sometimes they all do."
    </p>
    <p>
      "You hear only whether each neighbor is higher, lower or level. Then, with no talking, you go up, go down or hold."
    </p>
    <p>"The choir shares two uses of a tuning fork, which tells one singer their true pitch."</p>
    <p><strong>"You win together if every voice ends within one step of the true note."</strong></p>
  </div>
}
