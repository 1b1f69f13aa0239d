// Scenes of the table and the encore, once a performance is finished. chart.tests has its chart.
import test_tabs { BoundingBox, BrowserTab, css }
import server/scenarios { becomes_true, wait }
import ./main { play }
import ./singing { Cue }
import ./scenes/gathering {
  begin_with, bring_back, choose, first_three_hold, gather, go_on, larks_singing, open_stage,
  send_away,
}
import ./scenes/whole_performances { sing_through, sing_with_twelve }

with scenarios, test_tabs

// ## The table

test "a voice that ends sharp sinks the choir too, and the table has all twelve" {
  play(() => {
    bo = open_stage(sing_with_twelve(), 1)
    expect bo.is_visible("The choir sank")
    expect bo.texts(css(".summary")) == ["9 of 12 voices ended within one step of the true note."]
    expect bo.texts(css("td:not(.origins)")).chunks(5).list().map(row => row.join(", ")) == [
      "Ann, 1, 4, 0, 3 steps sharp",
      "You, 1, 1, 0, on the true note",
      "Cy, 1, 0, 0, 1 step flat",
      "Di, 1, 2, 0, 1 step sharp",
      "Eve, 1, 1, 1, 1 step flat",
      "Fay, 2, 0, 1, 3 steps flat",
      "Gus, 0, 1, 0, 1 step sharp",
      "Echo, 0, 1, 0, 1 step sharp",
      "Marina, 0, 1, 0, 1 step sharp",
      "Triton, 1, 2, 0, 1 step sharp",
      "Pearl, 0, 1, 0, 1 step sharp",
      "Neptune, 1, 3, 0, 2 steps sharp",
    ]
    expect bo.texts(css("td .danger")) == ["3 steps sharp", "3 steps flat", "2 steps sharp"]
    expect bo.texts(css("td.origins")) == List.filled_by(12, seat => {
      Text(
        if seat == 6 {
          "Chosen in verses 1–7 Passed over in verse 8"
        } else {
          "Chosen in verses 1–8"
        }
      )
    })
  })
}

test "the table counts each voice's drops and moves, and marks the one that sank" {
  play(() => {
    larks = larks_singing()
    sing_through(larks, :down)
    cy = open_stage(larks, 2)
    expect cy.texts(css("td:not(.origins)")).chunks(5).list().map(row => row.join(", ")) == [
      "Ann, 4, 4, 0, on the true note",
      "Bo, 4, 3, 1, 2 steps flat",
      "You, 4, 3, 0, 1 step flat",
      "Di, 4, 3, 0, 1 step flat",
    ]
    expect cy.texts(css("td .danger")) == ["2 steps flat"]
  })
}

// Whether these are side by side, from left to right.
fn is_one_row(boxes: [BoundingBox]) -> Bool {
  every i in 1..boxes.size { boxes[i].y == boxes[0].y and boxes[i].x > boxes[i - 1].x }
}

// The last singer has the widest name that is shown in full, and all three kinds of move.
test "in a wide window the table has its headings once, and a row for each voice" {
  play(() => {
    larks = gather(["Ann", "Bo", "Cy", "WWWWWWWWWW"])
    begin_with(larks, [[3]])
    for verse in 1..=8 {
      first_three_hold(larks, verse, verse)
      wait(1m)
      if verse is 1 | 4 | 7 {
        choose(larks, 3, verse, :hold)
      } else if verse is 2 | 5 | 8 {
        go_on(larks, 0, verse)
      } else {
        send_away(larks, [3])
        bring_back(larks, 3)
      }
    }

    ann = open_stage(larks, 0)
    for width in [1100, 1220, 1280, 1920] {
      ann.resize(width, 800)
      expect ann.texts(css("th")) == ["Singer", "Dropped", "Went up", "Went down", "Moves", "Ended"]
      rows = ann.bounding_boxes(css("th, td")).chunks(6).list().map(is_one_row)
      expect rows == List.filled(5, true)
      edge = ann.bounding_box(css(".with-aside > :first-child"))
      expect ann.bounding_boxes(css("td .badge"))
        .all(it => it.x + it.width <= edge.x + edge.width + 1.0)
      expect not ann.overflows_horizontally(css(".encore"))
    }
  })
}

// ## The encore

test "an encore has both uses of the fork again" {
  play(() => {
    larks = larks_singing()
    sing_through(larks, :hold)
    (ann, bo) = (open_stage(larks, 0), open_stage(larks, 1))
    ann.click("Begin the performance")
    expect becomes_true(2s, () => bo.is_visible("Performance 2 · Cathedral"))
    expect bo.is_visible("Verse 1 of 8") and bo.is_visible("2 uses left for the choir")
  })
}

fn picked_hall(tab: BrowserTab) -> Text? {
  tab.attribute(css(".halls [aria-pressed=true]"), "aria-label")
}

test "an encore starts on the hall of the performance that's shown, and another can be picked" {
  play(() => {
    larks = larks_singing()
    sing_through(larks, :hold)
    ann = open_stage(larks, 0)
    expect picked_hall(ann) == "Cathedral"
    ann.click("Sunken abbey")
    ann.click("Begin the performance")
    expect becomes_true(2s, () => ann.is_visible("Performance 2 · Sunken abbey"))
    for verse in 1..=8 {
      holding = Server.singing.choose(Cue { choir_id: larks.id, number: 2, verse }, :hold)
      for singer in larks.singers { singer.send(holding) }
    }

    expect becomes_true(2s, () => ann.is_visible("Encore?")) and picked_hall(ann) == "Sunken abbey"
    ann.back()
    expect ann.is_visible("Performance 1 · Cathedral") and picked_hall(ann) == "Cathedral"
    ann.click("Back to the choir")
    expect picked_hall(ann) == "Chapel"
  })
}
