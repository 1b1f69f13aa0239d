// A singer in a robe, to go in an <svg>. The figure is about 56 wide and 76 high, with its collar
// at (0, 0), and its robe takes its color from `--voice`.
pub view Chorister(is_singing: Bool = true) {
  <path class="robe" d="M-13 -2 Q-24 10 -28 40 Q0 48 28 40 Q24 10 13 -2 Z"/>
  <path class="paper" d="M-16 -3 Q-17 10 0 12 Q17 10 16 -3 Z"/>
  <path class="paper" d="M-14 19 L0 23 L14 19 L14 32 L0 36 L-14 32 Z"/>
  <path class="line" d="M0 24 V35" opacity="0.3"/>
  <circle class="face" cy="-15" r="17"/>
  <path class="line" d="M-10 -19 q3.5 3.5 7 0 M3 -19 q3.5 3.5 7 0"/>
  if is_singing {
    <ellipse class="mouth" cy="-7.5" rx="3.4" ry="4.6"/>
  } else {
    <path class="line" d="M-3 -8 h6"/>
  }
}
