// Scenes of the final chart. finale.tests has the table and the encore that are shown with it.
import test_tabs { BoundingBox, BrowserTab, css }
import server/scenarios { becomes_true, wait }
import ../share/music { Move }
import ./main { play }
import ./rings
import ./scenes/gathering {
  Gathering, begin_with, bring_back, choose, everyone_holds, gather, go_on, larks_singing,
  open_stage, send_away, sing, strike,
}
import ./scenes/whole_performances { sing_through, sing_with_twelve, sing_without_di }

with scenarios, test_tabs

// ## The voices' lines

// The pitches along one voice's line: in each verse, as it was sung and once it had moved.
fn line_of(tab: BrowserTab, seat: Int) -> Text {
  points = tab.attribute(css("polyline.voice-{seat}"), "points") else ""
  pitches = points.words().list().map(point => {
    height = point.cut(',').1?.to_int() else panic("a point has a height")
    expect height % 100 == 0
    0 - height / 100
  })

  List.filled_by(8, i => "{pitches[4 * i + 1]}>{pitches[4 * i + 4]}").join(" ")
}

test "one voice that ends two steps flat sinks the choir, and the chart shows how" {
  play(() => {
    larks = larks_singing()
    cy = open_stage(larks, 2)
    sing_through(larks, :down)
    expect becomes_true(2s, () => cy.is_visible("The choir sank"))
    expect cy.texts(css(".summary")) == [
      "3 of 4 voices ended within one step of the true note. In verses 2 and 5 you all agreed, and were all wrong.",
    ]
    expect cy.texts(css(".pitches span")) == ["+1", "True", "−1", "−2", "−3"]
    expect cy.count(css("rect.unison")) == 2
    expect cy.count(css("rect.unison[x='10'], rect.unison[x='40']")) == 2
    expect cy.attribute(css(".plot .fork-mark.voice-0"), "style") == "left: 52.3%; top: 67.6%;"
    expect line_of(cy, 1) == "0>0 -1>-1 -2>-1 -1>-1 -2>-2 -2>-1 -1>-2 -3>-2"
  })
}

test "the chart of a full ring has every voice's line, whether it ended sharp or flat" {
  play(() => {
    bo = open_stage(sing_with_twelve(), 1)
    expect bo.count(css("polyline")) == 12
    expect List.filled_by(12, seat => line_of(bo, seat)) == [
      "0>0 0>0 0>0 0>0 0>1 1>2 2>3 2>3",                // Ann
      "-1>0 0>0 0>0 0>0 0>0 0>0 0>0 0>0",               // Bo
      "0>0 -1>-1 -1>-1 -1>-1 -1>-1 -1>-1 -1>-1 -1>-1",  // Cy
      "0>0 0>0 -1>0 0>1 1>1 1>1 1>1 1>1",               // Di
      "0>0 0>0 0>0 -1>0 0>0 0>0 0>0 0>-1",              // Eve
      "0>0 0>0 0>0 0>0 -1>-1 -2>-3 -3>-3 -3>-3",        // Fay
      "0>0 0>0 0>0 0>0 0>0 0>1 1>1 1>1",                // Gus
      "0>0 0>0 0>0 0>0 0>0 0>0 0>1 1>1",                // Echo
      "0>0 0>0 0>0 0>0 0>0 0>0 0>0 0>1",                // Marina
      "0>0 0>0 0>0 0>0 0>0 0>0 -1>0 0>1",               // Triton
      "0>0 0>0 0>0 0>0 0>0 0>0 0>1 1>1",                // Pearl
      "0>0 0>0 0>0 0>0 0>0 0>1 1>2 1>2",                // Neptune
    ]
    expect bo.texts(css(".pitches span")) == ["+3", "+2", "+1", "True", "−1", "−2", "−3"]
    expect bo.attribute(css(".plot svg"), "viewBox") == "0 -350 86 700"
    expect bo.attribute(css(".plot .fork-mark.voice-6"), "style") == "left: 75.6%; top: 36%;"

    // Lines on one pitch lie apart, and each stays close to the middle of its row, which is 100
    // high.
    shifts = List.filled_by(12, seat => bo.attribute(css("polyline.voice-{seat}"), "transform"))
    expect shifts == List.filled_by(12, seat => some("translate(0 {3 * seat - 16})"))
  })
}

test "voices that end one step flat still win, and one can be picked out" {
  play(() => {
    larks = larks_singing()
    sing_through(larks, :hold)
    cy = open_stage(larks, 2)
    expect cy.is_visible("The choir stayed afloat")
      and cy.has_text(css(".summary"), "4 of 4 voices")
    cy.click("Bo")
    expect cy.count(css("polyline.dimmed")) == 3 and cy.count(css(".dimmed.voice-1")) == 0
  })
}

test "playing it back moves across the chart, and then stops" {
  play(() => {
    larks = larks_singing()
    ann = open_stage(larks, 0)
    ann.click("Listen")
    sing_through(larks, :hold)
    wait(2s)
    ann.click("Hear it back")
    wait(2s)
    expect ann.attribute(css("rect.playing"), "x") == "20"
    wait(10s)
    expect ann.count(css("rect.playing")) == 0 and not ann.is_disabled("Hear it back")
  })
}

// ## Moves that weren't chosen

// The verse whose column each of these marks is in, and the pitch whose row it's in.
fn marks_on(tab: BrowserTab, selector: Str) -> List<Text> {
  (columns, rows) =
    (tab.bounding_boxes(css(".verses > span")), tab.bounding_boxes(css(".pitches span")))
  tab.bounding_boxes(css(".plot {selector}")).map(mark => {
    (x, y) = (mark.x + mark.width / 2.0, mark.y + mark.height / 2.0)
    column = columns.find_where(it => it.x <= x <= it.x + it.width) else panic("it's in no verse")
    row = rows.find_where(it => it.y - 5.0 <= y <= it.y + it.height + 5.0)
      else panic("it's on no pitch")
    "{column + 1} at {tab.texts(css(".pitches span"))[row]}"
  })
}

test "the chart and its table tell apart being passed over, being sung for and choosing" {
  play(() => {
    bo = open_stage(sing_without_di(), 1)
    expect marks_on(bo, ".passed-over.voice-3") == ["1 at −1"] and bo.count(css(".plot i")) == 8
    expect marks_on(bo, ".sung-for.voice-3") == List.filled_by(7, i => "{i + 2} at −2")
    expect bo.texts(css(".key span"))[3..] == ["Chosen", "Sung for", "Passed over"]
    expect bo.texts(css("td.origins"))[2..]
      == ["Chosen in verses 1–8", "Sung for in verses 2–8 Passed over in verse 1"]
    bo.click("Ann")
    expect bo.count(css(".plot i.dimmed")) == 8

    for width in [390, 660, 760, 920, 1100, 1280] {
      bo.resize(width, 800)
      edge = bo.bounding_box(css(".with-aside > :first-child"))
      expect bo.bounding_boxes(css("td .badge"))
        .all(it => it.x + it.width <= edge.x + edge.width + 1.0)
    }
  })
}

test "the chart marks all eight moves of singers who were away throughout, side by side" {
  play(() => {
    larks = larks_singing([[2, 3]], away: [2, 3])
    for verse in 1..=8 { sing(larks, verse, [:hold, :hold]) }
    bo = open_stage(larks, 1)
    for seat in [2, 3] {
      expect marks_on(bo, ".sung-for.voice-{seat}") == List.filled_by(8, i => "{i + 1} at −1")
    }

    marks = bo.bounding_boxes(css(".plot i"))
    expect marks.size == 16 and not marks[0].overlaps(marks[8])
    expect bo.texts(css("td.origins"))[3] == "Sung for in verses 1–8"
  })
}

// ## The fork's diamonds

// Ann, Bo, Cy and Di, or else those, three more people and five stand-ins.
fn ring_of(size: Int) -> Gathering {
  larks = gather(["Ann", "Bo", "Cy", "Di", "Eve", "Fay", "Gus"][..min(size, 7)])
  for _ in 7..size { larks.founder().send(Server.rings.add_stand_in(larks.id)) }
  larks
}

test "a singer who struck the fork in two verses has a diamond in the middle of each" {
  play(() => {
    larks = larks_singing([[3], [0, 1, 2, 3], [3]])
    strike(larks, 0, 1, 2)
    everyone_holds(larks, 1, 1)
    strike(larks, 0, 2, 1)
    everyone_holds(larks, 2, 8)

    cy = open_stage(larks, 2)
    for width in [390, 1280] {
      cy.resize(width, 800)
      expect marks_on(cy, ".fork-mark.voice-0") == ["1 at True", "2 at −1"]
      diamonds = cy.bounding_boxes(css(".plot .fork-mark"))
      verses = cy.bounding_boxes(css(".verses > span"))
      expect diamonds.size == 2
      for i, diamond in diamonds {
        expect (diamond.x + diamond.width / 2.0 - verses[i].x - verses[i].width / 2.0).abs() <= 1.0
      }
    }
  })
}

test "two who struck the fork in one verse, on one pitch, each have a diamond that's in the clear" {
  set_time_limit(2m)
  size = each(4, 12)
  play(() => {
    larks = ring_of(size)
    begin_with(larks, [[3]])
    strike(larks, 1, 1, 2)
    strike(larks, 0, 1, 1)
    everyone_holds(larks, 1, 8)

    cy = open_stage(larks, 2)
    for width in [390, 1280] {
      cy.resize(width, 800)
      for seat in [0, 1] {
        expect marks_on(cy, ".fork-mark.voice-{seat}") == ["1 at True"]
      }

      [first, second] = cy.bounding_boxes(css(".plot .fork-mark")) else panic("there are two")
      expect not first.overlaps(second)
    }
  })
}

// A cross's box is that of a square on its corner, and is mostly empty. This is what's drawn.
fn ink_of(mark: BoundingBox) -> BoundingBox {
  (x, y) = (mark.x + mark.width / 2.0, mark.y + mark.height / 2.0)
  BoundingBox { x: x - 5.5, y: y - 5.5, width: 11.0, height: 11.0 }
}

type SecondStrike = on_one_pitch | a_step_below | a_verse_later | not_made

// Ann strikes in verse 2, a step flat, and then Bo. Those who are sung for or passed over in it
// leave marks beside the diamonds, and a choir that sinks far makes the chart's rows short.
test "nothing on the chart hides a strike, and a strike hides nothing" {
  set_time_limit(5m)
  (size, second) = (each(4, 12), SecondStrike.all[each(0..4)])
  (unchosen, is_sinking) = each((0, true), (1, false), (2, true), (4, false))
  play(() => {
    larks = ring_of(size)
    everyone = List.filled_by(size, seat => Int(seat))
    var drops: List<List<Int>> = List.filled(8, if is_sinking { everyone } else { [3] })
    drops[0] = everyone
    drops[1] = [if second is :a_step_below { 1 } else { 3 }]
    begin_with(larks, drops)
    people = larks.singers.size
    for verse in 1..=8 {
      if verse == 2 { strike(larks, 0, 2, 2) }
      if second is not :not_made and verse == if second is :a_verse_later { 3 } else { 2 } {
        strike(larks, 1, verse, 1)
      }

      // In verse 2 the first of the ring don't choose, and the last person always does.
      missing = if verse == 2 { min(unchosen, people - 1) } else { 0 }
      move = if is_sinking and verse > 3 { Move.down } else { :hold }
      for seat in missing..people { choose(larks, seat, verse, move) }

      if missing > 1 { send_away(larks, [1]) }
      if missing > 0 {
        wait(1m)
        go_on(larks, people - 1, verse)
      }

      if missing > 1 { bring_back(larks, 1) }
    }

    cy = open_stage(larks, 2)
    for width in [390, 1280] {
      cy.resize(width, 800)
      expect marks_on(cy, ".fork-mark.voice-0") == ["2 at −1"]
      diamonds = cy.bounding_boxes(css(".plot .fork-mark"))
      expect diamonds.all(diamond => diamond.width >= 15.0)
      if second is not :not_made {
        expect not diamonds[0].overlaps(diamonds[1])
        expect marks_on(cy, ".fork-mark.voice-1") == [
          match second {
            :a_step_below => "2 at −2"
            :a_verse_later => if is_sinking { "3 at −2" } else { "3 at −1" }
            else => "2 at −1"
          },
        ]
      }

      if unchosen == 0 { continue }
      expect marks_on(cy, ".passed-over.voice-0") == ["2 at −1"]
      moves = cy.bounding_boxes(css(".plot :is(.sung-for, .passed-over)"))
      expect moves.all(mark => not diamonds.any(diamond => diamond.overlaps(ink_of(mark))))
    }
  })
}
