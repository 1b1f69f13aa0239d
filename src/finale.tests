// Scenes of the page once a performance is finished.
import test_tabs { BoundingBox, BrowserTab, css }
import server/scenarios { becomes_true, wait }
import ../share/music { Move }
import ./main { play }
import ./performances
import ./rings
import ./singing { Cue }
import ./scenes/accounts { joined }
import ./scenes/gathering {
  begin_next, begin_with, bring_back, call_off, choose, first_three_hold, gather, go_on,
  larks_singing, open_stage, send_away, sing,
}
import ./scenes/whole_performances { sing_through, sing_with_twelve, sing_without_di }

with scenarios, test_tabs

test "one voice that ends two steps flat sinks the choir, and the chart shows how" {
  play(() => {
    larks = larks_singing()
    cy = open_stage(larks, 2)
    sing_through(larks, :down)
    expect becomes_true(2s, () => cy.is_visible("The choir sank"))
    expect cy.texts(css(".summary")) == [
      "3 of 4 voices ended within one step of the true note. In verses 2 and 5 you all agreed, and were all wrong.",
    ]
    expect cy.texts(css(".pitches span")) == ["+1", "True", "−1", "−2", "−3"]
    expect cy.count(css("rect.unison")) == 2
    expect cy.count(css("rect.unison[x='10'], rect.unison[x='40']")) == 2
    expect cy.attribute(css(".plot .fork-mark.voice-0"), "style") == "left: 52.3%; top: 67.6%;"
    expect line_of(cy, 1) == "0>0 -1>-1 -2>-1 -1>-1 -2>-2 -2>-1 -1>-2 -3>-2"
  })
}

// The pitches along one voice's line: in each verse, as it was sung and once it had moved.
fn line_of(tab: BrowserTab, seat: Int) -> Text {
  points = tab.attribute(css("polyline.voice-{seat}"), "points") else ""
  pitches = points.words().list().map(point => {
    height = point.cut(',').1?.to_int() else panic("a point has a height")
    expect height % 100 == 0
    0 - height / 100
  })

  List.filled_by(8, i => "{pitches[4 * i + 1]}>{pitches[4 * i + 4]}").join(" ")
}

test "the chart of a full ring has every voice's line, whether it ended sharp or flat" {
  play(() => {
    bo = open_stage(sing_with_twelve(), 1)
    expect bo.count(css("polyline")) == 12
    expect List.filled_by(12, seat => line_of(bo, seat)) == [
      "0>0 0>0 0>0 0>0 0>1 1>2 2>3 2>3",                // Ann
      "-1>0 0>0 0>0 0>0 0>0 0>0 0>0 0>0",               // Bo
      "0>0 -1>-1 -1>-1 -1>-1 -1>-1 -1>-1 -1>-1 -1>-1",  // Cy
      "0>0 0>0 -1>0 0>1 1>1 1>1 1>1 1>1",               // Di
      "0>0 0>0 0>0 -1>0 0>0 0>0 0>0 0>-1",              // Eve
      "0>0 0>0 0>0 0>0 -1>-1 -2>-3 -3>-3 -3>-3",        // Fay
      "0>0 0>0 0>0 0>0 0>0 0>1 1>1 1>1",                // Gus
      "0>0 0>0 0>0 0>0 0>0 0>0 0>1 1>1",                // Echo
      "0>0 0>0 0>0 0>0 0>0 0>0 0>0 0>1",                // Marina
      "0>0 0>0 0>0 0>0 0>0 0>0 -1>0 0>1",               // Triton
      "0>0 0>0 0>0 0>0 0>0 0>0 0>1 1>1",                // Pearl
      "0>0 0>0 0>0 0>0 0>0 0>1 1>2 1>2",                // Neptune
    ]
    expect bo.texts(css(".pitches span")) == ["+3", "+2", "+1", "True", "−1", "−2", "−3"]
    expect bo.attribute(css(".plot svg"), "viewBox") == "0 -350 86 700"
    expect bo.attribute(css(".plot .fork-mark.voice-6"), "style") == "left: 75.6%; top: 36%;"

    // Lines on one pitch lie apart, and each stays close to the middle of its row, which is 100
    // high.
    shifts = List.filled_by(12, seat => bo.attribute(css("polyline.voice-{seat}"), "transform"))
    expect shifts == List.filled_by(12, seat => some("translate(0 {3 * seat - 16})"))
  })
}

test "a voice that ends sharp sinks the choir too, and the table has all twelve" {
  play(() => {
    bo = open_stage(sing_with_twelve(), 1)
    expect bo.is_visible("The choir sank")
    expect bo.texts(css(".summary")) == ["9 of 12 voices ended within one step of the true note."]
    expect bo.texts(css("td:not(.origins)")).chunks(5).list().map(row => row.join(", ")) == [
      "Ann, 1, 4, 0, 3 steps sharp",
      "You, 1, 1, 0, on the true note",
      "Cy, 1, 0, 0, 1 step flat",
      "Di, 1, 2, 0, 1 step sharp",
      "Eve, 1, 1, 1, 1 step flat",
      "Fay, 2, 0, 1, 3 steps flat",
      "Gus, 0, 1, 0, 1 step sharp",
      "Echo, 0, 1, 0, 1 step sharp",
      "Marina, 0, 1, 0, 1 step sharp",
      "Triton, 1, 2, 0, 1 step sharp",
      "Pearl, 0, 1, 0, 1 step sharp",
      "Neptune, 1, 3, 0, 2 steps sharp",
    ]
    expect bo.texts(css("td .danger")) == ["3 steps sharp", "3 steps flat", "2 steps sharp"]
    expect bo.texts(css("td.origins")) == List.filled_by(12, seat => {
      Text(
        if seat == 6 {
          "Chosen in verses 1–7 Passed over in verse 8"
        } else {
          "Chosen in verses 1–8"
        }
      )
    })
  })
}

test "voices that end one step flat still win, and one can be picked out" {
  play(() => {
    larks = larks_singing()
    sing_through(larks, :hold)
    cy = open_stage(larks, 2)
    expect cy.is_visible("The choir stayed afloat")
      and cy.has_text(css(".summary"), "4 of 4 voices")
    cy.click("Bo")
    expect cy.count(css("polyline.dimmed")) == 3 and cy.count(css(".dimmed.voice-1")) == 0
  })
}

test "the table counts each voice's drops and moves, and marks the one that sank" {
  play(() => {
    larks = larks_singing()
    sing_through(larks, :down)
    cy = open_stage(larks, 2)
    expect cy.texts(css("td:not(.origins)")).chunks(5).list().map(row => row.join(", ")) == [
      "Ann, 4, 4, 0, on the true note",
      "Bo, 4, 3, 1, 2 steps flat",
      "You, 4, 3, 0, 1 step flat",
      "Di, 4, 3, 0, 1 step flat",
    ]
    expect cy.texts(css("td .danger")) == ["2 steps flat"]
  })
}

test "an encore takes everyone along, and has both uses of the fork again" {
  play(() => {
    larks = larks_singing()
    sing_through(larks, :hold)
    (ann, bo) = (open_stage(larks, 0), open_stage(larks, 1))
    ann.click("Begin the performance")
    expect becomes_true(2s, () => bo.is_visible("Performance 2 · Cathedral"))
    expect bo.is_visible("Verse 1 of 8") and bo.is_visible("2 uses left for the choir")
  })
}

fn picked_hall(tab: BrowserTab) -> Text? {
  tab.attribute(css(".halls [aria-pressed=true]"), "aria-label")
}

test "an encore starts on the hall of the performance that's shown, and another can be picked" {
  play(() => {
    larks = larks_singing()
    sing_through(larks, :hold)
    ann = open_stage(larks, 0)
    expect picked_hall(ann) == "Cathedral"
    ann.click("Sunken abbey")
    ann.click("Begin the performance")
    expect becomes_true(2s, () => ann.is_visible("Performance 2 · Sunken abbey"))
    for verse in 1..=8 {
      holding = Server.singing.choose(Cue { choir_id: larks.id, number: 2, verse }, :hold)
      for singer in larks.singers { singer.send(holding) }
    }

    expect becomes_true(2s, () => ann.is_visible("Encore?")) and picked_hall(ann) == "Sunken abbey"
    ann.back()
    expect ann.is_visible("Performance 1 · Cathedral") and picked_hall(ann) == "Cathedral"
    ann.click("Back to the choir")
    expect picked_hall(ann) == "Chapel"
  })
}

// Someone who is there as it begins is taken along, and someone who comes later is shown the way.
test "however a performance ended, each of the choir's screens leads to the next" {
  (path, is_finished, is_open_first) = (each("", "/1"), each(true, false), each(true, false))
  play(() => {
    larks = larks_singing()
    if is_finished { sing_through(larks, :hold) } else { call_off(larks, 1) }

    begin = Server.performances.begin(larks.id, larks.ids(), :abbey)
    if not is_open_first { _ = larks.founder().send(begin) }
    bo = larks.singers[1].open_tab("/choirs/{larks.id}{path}")
    if is_open_first { _ = larks.founder().send(begin) } else { bo.click("Take your place") }
    expect becomes_true(2s, () => bo.is_visible("Performance 2 · Sunken abbey"))
  })
}

test "a newcomer sees the choir's record, and a chart of the ring as it was" {
  play(() => {
    (larks, (move, outcome, wins)) =
      (larks_singing(), each((Move.hold, "Stayed afloat", 1), (:down, "Sank", 0)))
    sing_through(larks, move)
    begin_next(larks)
    call_off(larks, 2)
    larks.singers[1].send(Server.rings.leave(larks.id))

    eve = joined("Eve").open_tab("/join/{larks.code}")
    eve.click("Join the choir")
    expect eve.is_visible("The choir stayed afloat in {wins} of the 1 that it finished.")
    expect eve.texts(css("td")).join(", ")
      == "No. 2, Sunken abbey, Called off, 4, No. 1, Cathedral, {outcome}, 4"
    eve.click("No. 1")
    expect eve.texts(css(".followable [aria-pressed]")) == ["Ann", "Bo", "Cy", "Di"]
  })
}

test "playing it back moves across the chart, and then stops" {
  play(() => {
    larks = larks_singing()
    ann = open_stage(larks, 0)
    ann.click("Listen")
    sing_through(larks, :hold)
    wait(2s)
    ann.click("Hear it back")
    wait(2s)
    expect ann.attribute(css("rect.playing"), "x") == "20"
    wait(10s)
    expect ann.count(css("rect.playing")) == 0 and not ann.is_disabled("Hear it back")
  })
}

// The verse whose column each of these marks is in, and the pitch whose row it's in.
pub fn marks_on(tab: BrowserTab, selector: Str) -> List<Text> {
  (columns, rows) =
    (tab.bounding_boxes(css(".verses > span")), tab.bounding_boxes(css(".pitches span")))
  tab.bounding_boxes(css(".plot {selector}")).map(mark => {
    (x, y) = (mark.x + mark.width / 2.0, mark.y + mark.height / 2.0)
    column = columns.find_where(it => it.x <= x <= it.x + it.width) else panic("it's in no verse")
    row = rows.find_where(it => it.y - 5.0 <= y <= it.y + it.height + 5.0)
      else panic("it's on no pitch")
    "{column + 1} at {tab.texts(css(".pitches span"))[row]}"
  })
}

test "the chart and its table tell apart being passed over, being sung for and choosing" {
  play(() => {
    bo = open_stage(sing_without_di(), 1)
    expect marks_on(bo, ".passed-over.voice-3") == ["1 at −1"] and bo.count(css(".plot i")) == 8
    expect marks_on(bo, ".sung-for.voice-3") == List.filled_by(7, i => "{i + 2} at −2")
    expect bo.texts(css(".key span"))[3..] == ["Chosen", "Sung for", "Passed over"]
    expect bo.texts(css("td.origins"))[2..]
      == ["Chosen in verses 1–8", "Sung for in verses 2–8 Passed over in verse 1"]
    bo.click("Ann")
    expect bo.count(css(".plot i.dimmed")) == 8

    for width in [390, 660, 760, 920, 1100, 1280] {
      bo.resize(width, 800)
      edge = bo.bounding_box(css(".with-aside > :first-child"))
      expect bo.bounding_boxes(css("td .badge"))
        .all(it => it.x + it.width <= edge.x + edge.width + 1.0)
    }
  })
}

test "the chart marks all eight moves of singers who were away throughout, side by side" {
  play(() => {
    larks = larks_singing([[2, 3]], away: [2, 3])
    for verse in 1..=8 { sing(larks, verse, [:hold, :hold]) }
    bo = open_stage(larks, 1)
    for seat in [2, 3] {
      expect marks_on(bo, ".sung-for.voice-{seat}") == List.filled_by(8, i => "{i + 1} at −1")
    }

    marks = bo.bounding_boxes(css(".plot i"))
    expect marks.size == 16 and not marks[0].overlaps(marks[8])
    expect bo.texts(css("td.origins"))[3] == "Sung for in verses 1–8"
  })
}

// Whether these are side by side, from left to right.
fn is_one_row(boxes: [BoundingBox]) -> Bool {
  every i in 1..boxes.size { boxes[i].y == boxes[0].y and boxes[i].x > boxes[i - 1].x }
}

// The last singer has the widest name that is shown in full, and all three kinds of move.
test "in a wide window the table has its headings once, and a row for each voice" {
  play(() => {
    larks = gather(["Ann", "Bo", "Cy", "WWWWWWWWWW"])
    begin_with(larks, [[3]])
    for verse in 1..=8 {
      first_three_hold(larks, verse, verse)
      wait(1m)
      if verse is 1 | 4 | 7 {
        choose(larks, 3, verse, :hold)
      } else if verse is 2 | 5 | 8 {
        go_on(larks, 0, verse)
      } else {
        send_away(larks, [3])
        bring_back(larks, 3)
      }
    }

    ann = open_stage(larks, 0)
    for width in [1100, 1220, 1280, 1920] {
      ann.resize(width, 800)
      expect ann.texts(css("th")) == ["Singer", "Dropped", "Went up", "Went down", "Moves", "Ended"]
      rows = ann.bounding_boxes(css("th, td")).chunks(6).list().map(is_one_row)
      expect rows == List.filled(5, true)
      edge = ann.bounding_box(css(".with-aside > :first-child"))
      expect ann.bounding_boxes(css("td .badge"))
        .all(it => it.x + it.width <= edge.x + edge.width + 1.0)
      expect not ann.overflows_horizontally(css(".encore"))
    }
  })
}
