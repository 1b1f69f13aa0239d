// Scenes of the page while a performance is under way.
import test_tabs { css, open_tab }
import server/scenarios { becomes_true, wait }
import ../share/music { Move }
import ./main { play }
import ./scenes/accounts { join_by_form }
import ./scenes/gathering {
  gather, larks_singing, moves_of, open_choir, open_stage, plan_drops, sing, strike,
}

with scenarios, test_tabs

test "a singer hears each neighbor on the right side, chooses, and sees who is left" {
  play(() => {
    larks = larks_singing()
    bo = open_stage(larks, 1)
    expect bo.texts(css(".trio figcaption")) == ["Cy is level", "You", "Ann is lower"]
    expect bo.texts(css(".trio .lower")) == ["Ann is lower"]
    bo.click("Go up")
    bo.click("Go down")
    expect bo.texts(css(".moves [aria-pressed=true]")) == ["Go down"]
    expect bo.is_visible("1 of 4") and bo.is_visible("Waiting for Ann, Cy and Di.")
    expect bo.texts(css(".place:has(.tick)")) == ["You"]

    sing(larks, 1, [:hold, :down, :hold, :hold])
    expect becomes_true(2s, () => bo.is_visible("Verse 2 of 8"))
    expect bo.texts(css(".trio figcaption")) == ["Cy is higher", "You", "Ann is level"]
    expect bo.count(css(".moves [aria-pressed=true]")) == 0
  })
}

test "on a slow connection, a singer can go back to the move that they chose first" {
  play(() => {
    larks = larks_singing()
    bo = open_stage(larks, 1)
    bo.set_network(:late_reply(1800ms))
    for label in ["Go up", "Go down", "Go up"] {
      bo.click(label)
      expect bo.texts(css(".moves [aria-pressed=true]")) == [label]
      wait(600ms)
    }

    wait(5s)
    expect moves_of(larks, 1)[0] == :chose(:up)
  })
}

table label_of(move: Move) -> Str {
  :up   => "Go up"
  :hold => "Hold"
  :down => "Go down"
}

// Any three presses are like these, once the buttons are renamed.
const press_patterns: [[Move; 3]] = [
  [:up, :up, :up],
  [:up, :up, :down],
  [:up, :down, :up],
  [:up, :down, :down],
  [:up, :down, :hold],
]

test "a singer's last press is their choice, however quick they are or slow the network is" {
  set_time_limit(2m)
  (presses, gap) = (press_patterns[each(0..press_patterns.size)], each(150ms, 600ms))
  play(() => {
    larks = larks_singing()
    bo = open_stage(larks, 1)
    bo.set_network(each(:ok, :late_request(5s), :late_reply(5s), :lost_request(1), :lost_reply(1)))
    for move in presses {
      bo.click(label_of(move))
      wait(gap)
    }

    wait(20s)
    expect moves_of(larks, 1)[0] == :chose(presses[2])
    expect bo.texts(css(".moves [aria-pressed=true]")) == [label_of(presses[2])]
  })
}

test "a change of mind that arrives after the verse has ended is refused, and says why" {
  play(() => {
    larks = larks_singing()
    ann = open_stage(larks, 0)
    ann.set_network(:late_request(2s))
    ann.click("Go down")
    sing(larks, 1, [:up, :hold, :hold, :hold])
    expect becomes_true(5s, () => ann.is_visible("The choir is on verse 2 now. Listen again."))
    expect moves_of(larks, 0) == [:chose(:up), :no_move]
  })
}

test "the fork's reading shows only to its user, and stays in their notes" {
  play(() => {
    larks = larks_singing()
    sing(larks, 1, [:hold, :up, :hold, :down])
    ann = open_stage(larks, 0)
    ann.click("Strike the fork")
    ann.click("Strike it")
    expect ann.is_visible("You are 2 steps flat") and not ann.is_visible("Strike the fork")

    bo = open_stage(larks, 1)
    expect bo.is_visible("Ann struck it in verse 2.") and bo.is_visible("1 use left for the choir")
    expect bo.count(css(".reading, .noted-reading")) == 0

    sing(larks, 2, [:up, :hold, :hold, :hold])
    ann.reload()
    expect ann.count(css(".reading")) == 0
    expect ann.texts(css(".notebook p")) == [
      "Bo higher", "Di higher", "Held",
      "Bo higher", "Di level", "Went up", "Fork: 2 steps flat",
      "Bo level", "Di lower", "By your moves: 1 step flat",
    ]
  })
}

test "a singer who is still deciding when another strikes the fork doesn't spend the last use" {
  play(() => {
    larks = larks_singing()
    bo = open_stage(larks, 1)
    bo.click("Strike the fork")
    strike(larks, 0, 1, 2)
    wait(2s)
    bo.click("Strike it")
    expect bo.has_text(css("body"), "Someone has just struck the fork.")
    wait(1s)
    bo.click("Strike the fork")
    expect bo.is_visible("Spend the choir's last use?")
    bo.click("Strike it")
    expect bo.is_visible("You are on the true note") and bo.is_visible("0 uses left for the choir")
    expect not open_stage(larks, 2).is_visible("Strike the fork")
  })
}

test "one person can sing with two stand-ins" {
  play(() => {
    larks = gather(["Ann"])
    ann = open_choir(larks, 0)
    expect ann.is_disabled("Begin the performance")
      and ann.has_text(css("main"), "needs 2 more voices")
    for _ in 0..2 { ann.click("Add a stand-in") }
    ann.click("Begin the performance")
    expect ann.is_visible("Waiting for you.") and ann.is_visible("2 of 3")
    ann.click("Hold")
    expect ann.is_visible("Verse 2 of 8")
  })
}

test "README.md's example goes from creating an account to a final chart" {
  play(() => {
    ann = open_tab("/")
    join_by_form(ann, "Ann")
    ann.type("Choir name", "Larks")
    ann.click("Found it")
    for _ in 0..2 { ann.click("Add a stand-in") }
    plan_drops([[2], [0], [1], [0, 1, 2], [1]])
    ann.click("Begin the performance")
    expect ann.texts(css(".trio figcaption")) == ["Echo is level", "You", "Marina is lower"]

    for verse in 1..=8 {
      expect ann.is_visible("Verse {verse} of 8")
      if verse is 4 | 8 {
        ann.click("Strike the fork")
        ann.click("Strike it")
      }

      is_flat = ann.is_visible("You are 1 step flat")
      expect is_flat == (verse == 4)
      wait(1s)
      ann.click(if is_flat or ann.count(css(".trio .higher")) > 0 { "Go up" } else { "Hold" })
    }

    expect ann.is_visible("The choir stayed afloat")
    expect ann.count(css("polyline")) == 3 and ann.count(css(".plot .fork-mark.voice-0")) == 2
  })
}

test "on a phone the fork comes before the moves, and on a wide screen it's beside them" {
  play(() => {
    ann = open_stage(larks_singing(), 0)
    for width in [320, 390, 800, 1280] {
      ann.resize(width, 800)
      (fork, moves) = (ann.bounding_box(css(".fork")), ann.bounding_box(css(".moves")))
      expect if width < 1280 {
        fork.y + fork.height <= moves.y
      } else {
        fork.x > moves.x + moves.width
      }

      expect not fork.overlaps(ann.bounding_box(css(".trio")))
      expect not ann.overflows_horizontally(css("html"))
    }
  })
}

// A ghost button has no fill until it's pointed at.
test "no button with words on it looks like plain text, on the stage or the choir's screen" {
  play(() => {
    larks = larks_singing()
    ann = open_stage(larks, 0)
    expect ann.is_visible("Call off") and ann.count(css("main .ghost:not(.icon)")) == 0
    ann.click("Back to the choir")
    expect ann.is_visible("New code") and ann.is_visible("Make Bo host")
    expect ann.count(css("main .ghost:not(.icon)")) == 0
  })
}
