// Scenes of the page keeping track of a singer's pitch after the fork.
import test_tabs { BrowserTab, css }
import server/scenarios { becomes_true, kill, start, wait }
import ../share/music { Move }
import ./main { play }
import ./scenes/accounts { joined }
import ./scenes/gathering {
  Gathering, first_three_hold, go_on, larks_singing, open_stage, send_away, sing, strike,
}

with scenarios, test_tabs

const everyone: List<Int> = [0, 1, 2, 3]

// Ann makes this move, and the others hold.
fn ann_sings(larks: Gathering, verse: Int, move: Move) {
  sing(larks, verse, [move, :hold, :hold, :hold])
}

// What the stage says of its singer's pitch, once it has caught up with this verse.
fn pitch_in(tab: BrowserTab, verse: Int) -> Text {
  expect becomes_true(2s, () => tab.is_visible("Verse {verse} of 8"))
  tab.texts(css(".reading, .tracked strong")).join(", ")
}

// Each verse so far in the notes, with its line about their pitch if it has one.
fn noted_pitches(tab: BrowserTab) -> List<Text> {
  lines = ".noted-reading, .noted-tracked"
  List.filled_by(tab.count(css(".notebook li:not(.ahead)")), i => {
    tab.texts(css(".notebook li:nth-child({i + 1}) :is({lines})")).join(", ")
  })
}

fn tells_no_pitch(tab: BrowserTab) -> Bool {
  ["flat", "sharp", "true note", "By your moves"].all(words => not tab.has_text(css("main"), words))
}

fn strike_on(tab: BrowserTab) {
  tab.click("Strike the fork")
  tab.click("Strike it")
}

test "from the verse of her strike, a singer's stage follows her moves, and her notes keep each" {
  play(() => {
    larks = larks_singing([everyone, everyone, [2]])
    ann = open_stage(larks, 0)
    ann_sings(larks, 1, :hold)
    expect pitch_in(ann, 2) == "" and tells_no_pitch(ann)
    strike_on(ann)

    var said = [pitch_in(ann, 2)].list()
    for i, move in [Move.up, :up, :hold, :down] {
      ann_sings(larks, i + 2, move)
      said.push(pitch_in(ann, i + 3))
    }

    expect said == [
      "You are 2 steps flat",
      "1 step flat",
      "on the true note",
      "on the true note",
      "1 step flat",
    ]
    expect noted_pitches(ann) == [
      "",
      "Fork: 2 steps flat",
      "By your moves: 1 step flat",
      "By your moves: on the true note",
      "By your moves: on the true note",
      "By your moves: 1 step flat",
    ]

    for verse in 6..=7 { ann_sings(larks, verse, :down) }
    expect pitch_in(ann, 8) == "3 steps flat"
    ann_sings(larks, 8, :hold)
    expect becomes_true(2s, () => ann.is_visible("The choir sank"))
    expect ann.texts(css("td .badge"))[0] == "3 steps flat" and ann.count(css(".tracked")) == 0
  })
}

test "choosing and a restart leave the line as it was, and nobody else has one" {
  play(() => {
    larks = larks_singing([everyone, everyone, [2]])
    ann_sings(larks, 1, :hold)
    strike(larks, 0, 2, 2)
    ann_sings(larks, 2, :up)
    ann = open_stage(larks, 0)
    expect pitch_in(ann, 3) == "1 step flat"
    for label in ["Go down", "Go up"] {
      ann.click(label)
      expect pitch_in(ann, 3) == "1 step flat"
    }

    kill()
    start([])
    ann.reload()
    expect pitch_in(ann, 3) == "1 step flat" and ann.is_visible("1 use left for the choir")
    expect noted_pitches(ann) == ["", "Fork: 2 steps flat", "By your moves: 1 step flat"]
    for seat in 1..4 {
      other = open_stage(larks, seat)
      expect other.is_visible("Ann struck it in verse 2.") and tells_no_pitch(other)
    }
  })
}

test "a singer who is being kept track of can strike again" {
  play(() => {
    larks = larks_singing([[2]])
    ann = open_stage(larks, 0)
    strike_on(ann)
    expect pitch_in(ann, 1) == "You are on the true note"
    ann_sings(larks, 1, :up)
    expect pitch_in(ann, 2) == "1 step sharp"
    ann_sings(larks, 2, :up)
    expect pitch_in(ann, 3) == "2 steps sharp"
    strike_on(ann)
    expect pitch_in(ann, 3) == "You are 2 steps sharp"
    ann_sings(larks, 3, :down)
    expect pitch_in(ann, 4) == "1 step sharp" and ann.is_visible("0 uses left for the choir")
  })
}

test "a move that's sung for a singer counts while she's away, and being passed over is holding" {
  play(() => {
    larks = larks_singing([[3], [1]])
    di = open_stage(larks, 3)
    strike_on(di)
    expect pitch_in(di, 1) == "You are 1 step flat"
    first_three_hold(larks, 1, 1)
    if each(true, false) {
      send_away(larks, [3])
      expect pitch_in(di, 2) == "on the true note"
      first_three_hold(larks, 2, 2)
      expect pitch_in(di, 3) == "on the true note" and di.is_visible("You're away.")
    } else {
      wait(1m)
      go_on(larks, 0, 1)
      expect pitch_in(di, 2) == "1 step flat"
    }
  })
}

test "two singers who strike each have their own line, and none in the next performance" {
  play(() => {
    larks = larks_singing([[0], [3]])
    (ann, bo) = (open_stage(larks, 0), open_stage(larks, 1))
    strike(larks, 0, 1, 2)
    strike(larks, 1, 1, 1)
    sing(larks, 1, [:up, :up, :hold, :hold])
    expect pitch_in(ann, 2) == "on the true note" and not ann.has_text(css("main"), "sharp")
    expect pitch_in(bo, 2) == "1 step sharp" and not bo.has_text(css("main"), "1 step flat")
    expect noted_pitches(bo) == ["Fork: on the true note", "By your moves: 1 step sharp"]

    ann.click("Call off")
    ann.click("Call it off")
    expect becomes_true(2s, () => bo.is_visible("The host called this performance off."))
    ann.click("Begin the performance")
    for tab in [ann, bo] { expect pitch_in(tab, 1) == "" and tells_no_pitch(tab) }
  })
}

// It's all level for Ann in verse 2, whether it drops Cy or everyone.
test "a later drop doesn't show in the line, which says so, until the singer strikes again" {
  (dropped, reading) = each(([2].list(), "on the true note"), (everyone, "1 step flat"))
  play(() => {
    larks = larks_singing([[2], dropped, [2]])
    strike(larks, 0, 1, 2)
    ann_sings(larks, 1, :hold)
    ann = open_stage(larks, 0)
    expect pitch_in(ann, 2) == "on the true note"
    expect ann.is_visible("Any drop since your last reading is secret, so you may be flatter.")
    ann_sings(larks, 2, :hold)
    expect pitch_in(ann, 3) == "on the true note"

    strike_on(ann)
    expect pitch_in(ann, 3) == "You are {reading}" and ann.count(css(".caveat")) == 0
    ann_sings(larks, 3, :hold)
    expect pitch_in(ann, 4) == reading
    expect noted_pitches(ann) == [
      "Fork: on the true note",
      "By your moves: on the true note",
      "Fork: {reading}",
      "By your moves: {reading}",
    ]
  })
}

test "the instructions explain keeping track, and what it leaves out" {
  play(() => {
    tab = joined("Ann").open_tab("/")
    for words in ["keep track for you", "last reading plus your moves", "Later drops stay secret"] {
      expect tab.has_text(css("main"), words)
    }
  })
}
