// You between your two neighbors, who float above or below you as they sound.
import icons { Icon }
import ../../share/music { Comparison, Heard }
import ../../share/ring { left_of, right_of }
import ../../src/singers { Singer }
import ./chorister { Chorister }
import ./tones { Speaker }

pub view Trio(ring: [Singer], seat: Size, heard: Heard) {
  live left = left_of(seat, ring.size)
  live right = right_of(seat, ring.size)

  <div class="trio" aria-live="polite">
    <Figure seat={@left} height={heard.left}>
      <span>"{ring[@left].name} is "</span>
      <strong>{heard.left.name}</strong>
    </Figure>
    <Figure seat={seat} height={:level}>
      <button class="ghost small icon" aria-label="Listen" on.click={listen(heard)}>
        <Icon name={icons.volume_2}/>
      </button>
      <strong>"You"</strong>
    </Figure>
    <Figure seat={@right} height={heard.right}>
      <span>"{ring[@right].name} is "</span>
      <strong>{heard.right.name}</strong>
    </Figure>
  </div>
}

view Figure(seat: Size, height: Comparison, children: view()) {
  <figure class="voice-{seat} {height.name}">
    <div class="lane"><svg viewBox="-32 -36 64 84" aria-hidden="true"><Chorister/></svg></div>
    <figcaption>children()</figcaption>
  </figure>
}

// Plays the three from left to right. Your own voice always gets the same note, whatever its pitch.
fn listen(heard: Heard) {
  for i, height in [heard.left, :level, heard.right] {
    Speaker.sing([interval(height)], 550ms, delay: 600ms * i)
  }
}

table interval(height: Comparison) -> Int {
  :higher => 1
  :level  => 0
  :lower  => -1
}
