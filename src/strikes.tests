// Scenes of the fork's diamonds on the final chart.
import test_tabs { BoundingBox, css }
import server/scenarios { wait }
import ../share/music { Move }
import ./choirs { Gathering, gather }
import ./finale { marks_on }
import ./main { play }
import ./performances { begin_with }
import ./presence { send_away }
import ./singing { cue, sing, strike }
import ./stage { open_stage }
import ./rings

with scenarios, test_tabs

// Ann, Bo, Cy and Di, or else those, three more people and five stand-ins.
fn ring_of(size: Int) -> Gathering {
  larks = gather(["Ann", "Bo", "Cy", "Di", "Eve", "Fay", "Gus"][..min(size, 7)])
  for _ in 7..size { larks.host().send(Server.rings.add_stand_in(larks.id)) }
  larks
}

test "two who struck the fork in one verse, on one pitch, each have a diamond that's in the clear" {
  set_time_limit(2m)
  size = each(4, 12)
  play(() => {
    larks = ring_of(size)
    begin_with(larks, List.filled(8, [3]))
    strike(larks, 1, 1, 2)
    strike(larks, 0, 1, 1)
    for verse in 1..=8 {
      sing(larks, verse, List.filled(larks.singers.size, Move.hold))
    }

    cy = open_stage(larks, 2)
    for width in [390, 1280] {
      cy.resize(width, 800)
      for seat in [0, 1] {
        expect marks_on(cy, ".fork-mark.voice-{seat}") == ["1 at True"]
      }

      [first, second] = cy.bounding_boxes(css(".plot .fork-mark")) else panic("there are two")
      expect not first.overlaps(second)
    }
  })
}
