// The choir seen from above, turned so that you stand at the bottom and face the middle. The
// singer who follows you in the ring is then on your left.
import math { tau }
import ../../src/singers { Singer }
import ./chorister { Chorister }
import ./words { short_name }

const radius = 150.0

// In a performance, `has_chosen` says which seats get a tick. `children` is drawn in the middle.
pub view RingPicture(ring: [Singer], has_chosen: [Bool] = [], children: view()) {
  live own_seat = ring.find_where(singer => singer.is_you) else 0
  live scale = if ring.size <= 8 { 0.9 } else { 0.6 }

  <svg class="ring" viewBox="-210 -200 420 425" role="img" aria-label="The ring, from above">
    <circle class="floor" r={radius}/>
    children()
    for seat, singer in ring {
      angle = tau * F64(seat - @own_seat) / F64(ring.size)
      (x, y) = ((-radius * angle.sin()).round() + 0.0, (radius * angle.cos()).round() + 0.0)
      <g class="place voice-{seat}" transform="translate({x.to_fixed(0)} {y.to_fixed(0)})">
        <g transform="scale({@scale})">
          <g class.absent={singer.is_away}>
            <Chorister is_singing={has_chosen.get(seat) else (not singer.is_away)}/>
          </g>
          if has_chosen.get(seat) == true { <Tick/> }
        </g>
        if singer.is_away { <text class="away" y={26.0 * @scale}>"away"</text> }
        <text class="name" y={44.0 * @scale + 16.0}>{short_name(singer)}</text>
      </g>
    }
  </svg>
}

view Tick() {
  <g class="tick" transform="translate(25 -26)"><circle r="11"/><path d="M-5 0 l3.5 4 l6.5 -8"/></g>
}
