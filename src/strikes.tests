// Scenes of the fork's diamonds on the final chart.
import test_tabs { BoundingBox, css }
import server/scenarios { wait }
import ../share/music { Move }
import ./finale { marks_on }
import ./main { play }
import ./rings
import ./scenes/gathering {
  Gathering, begin_with, bring_back, choose, everyone_holds, gather, go_on, larks_singing,
  open_stage, send_away, strike,
}

with scenarios, test_tabs

// Ann, Bo, Cy and Di, or else those, three more people and five stand-ins.
fn ring_of(size: Int) -> Gathering {
  larks = gather(["Ann", "Bo", "Cy", "Di", "Eve", "Fay", "Gus"][..min(size, 7)])
  for _ in 7..size { larks.founder().send(Server.rings.add_stand_in(larks.id)) }
  larks
}

test "a singer who struck the fork in two verses has a diamond in the middle of each" {
  play(() => {
    larks = larks_singing([[3], [0, 1, 2, 3], [3]])
    strike(larks, 0, 1, 2)
    everyone_holds(larks, 1, 1)
    strike(larks, 0, 2, 1)
    everyone_holds(larks, 2, 8)

    cy = open_stage(larks, 2)
    for width in [390, 1280] {
      cy.resize(width, 800)
      expect marks_on(cy, ".fork-mark.voice-0") == ["1 at True", "2 at −1"]
      diamonds = cy.bounding_boxes(css(".plot .fork-mark"))
      verses = cy.bounding_boxes(css(".verses > span"))
      expect diamonds.size == 2
      for i, diamond in diamonds {
        expect (diamond.x + diamond.width / 2.0 - verses[i].x - verses[i].width / 2.0).abs() <= 1.0
      }
    }
  })
}

test "two who struck the fork in one verse, on one pitch, each have a diamond that's in the clear" {
  set_time_limit(2m)
  size = each(4, 12)
  play(() => {
    larks = ring_of(size)
    begin_with(larks, [[3]])
    strike(larks, 1, 1, 2)
    strike(larks, 0, 1, 1)
    everyone_holds(larks, 1, 8)

    cy = open_stage(larks, 2)
    for width in [390, 1280] {
      cy.resize(width, 800)
      for seat in [0, 1] {
        expect marks_on(cy, ".fork-mark.voice-{seat}") == ["1 at True"]
      }

      [first, second] = cy.bounding_boxes(css(".plot .fork-mark")) else panic("there are two")
      expect not first.overlaps(second)
    }
  })
}

// A cross's box is that of a square on its corner, and is mostly empty. This is what's drawn.
fn ink_of(mark: BoundingBox) -> BoundingBox {
  (x, y) = (mark.x + mark.width / 2.0, mark.y + mark.height / 2.0)
  BoundingBox { x: x - 5.5, y: y - 5.5, width: 11.0, height: 11.0 }
}

type SecondStrike = on_one_pitch | a_step_below | a_verse_later | not_made

// Ann strikes in verse 2, a step flat, and then Bo. Those who are sung for or passed over in it
// leave marks beside the diamonds, and a choir that sinks far makes the chart's rows short.
test "nothing on the chart hides a strike, and a strike hides nothing" {
  set_time_limit(5m)
  (size, second) = (each(4, 12), SecondStrike.all[each(0..4)])
  (unchosen, is_sinking) = each((0, true), (1, false), (2, true), (4, false))
  play(() => {
    larks = ring_of(size)
    everyone = List.filled_by(size, seat => Int(seat))
    var drops: List<List<Int>> = List.filled(8, if is_sinking { everyone } else { [3] })
    drops[0] = everyone
    drops[1] = [if second is :a_step_below { 1 } else { 3 }]
    begin_with(larks, drops)
    people = larks.singers.size
    for verse in 1..=8 {
      if verse == 2 { strike(larks, 0, 2, 2) }
      if second is not :not_made and verse == if second is :a_verse_later { 3 } else { 2 } {
        strike(larks, 1, verse, 1)
      }

      // In verse 2 the first of the ring don't choose, and the last person always does.
      missing = if verse == 2 { min(unchosen, people - 1) } else { 0 }
      move = if is_sinking and verse > 3 { Move.down } else { :hold }
      for seat in missing..people { choose(larks, seat, verse, move) }

      if missing > 1 { send_away(larks, [1]) }
      if missing > 0 {
        wait(1m)
        go_on(larks, people - 1, verse)
      }

      if missing > 1 { bring_back(larks, 1) }
    }

    cy = open_stage(larks, 2)
    for width in [390, 1280] {
      cy.resize(width, 800)
      expect marks_on(cy, ".fork-mark.voice-0") == ["2 at −1"]
      diamonds = cy.bounding_boxes(css(".plot .fork-mark"))
      expect diamonds.all(diamond => diamond.width >= 15.0)
      if second is not :not_made {
        expect not diamonds[0].overlaps(diamonds[1])
        expect marks_on(cy, ".fork-mark.voice-1") == [
          match second {
            :a_step_below => "2 at −2"
            :a_verse_later => if is_sinking { "3 at −2" } else { "3 at −1" }
            else => "2 at −1"
          },
        ]
      }

      if unchosen == 0 { continue }
      expect marks_on(cy, ".passed-over.voice-0") == ["2 at −1"]
      moves = cy.bounding_boxes(css(".plot :is(.sung-for, .passed-over)"))
      expect moves.all(mark => not diamonds.any(diamond => diamond.overlaps(ink_of(mark))))
    }
  })
}
