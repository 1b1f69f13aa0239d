// Scenes of the page while someone is away.
import test_tabs { BrowserTab, css }
import server/scenarios { becomes_true, wait }
import ./main { play }
import ./scenes/accounts { joined }
import ./scenes/gathering {
  first_three_hold, larks_at_rest, larks_singing, only_di, open_choir, open_stage, send_away,
}

with scenarios, test_tabs

fn away_in_list(tab: BrowserTab) -> List<Text> { tab.texts(css(".singer:has(.away) .singer-name")) }
fn away_in_picture(tab: BrowserTab) -> List<Text> { tab.texts(css(".place:has(.away) .name")) }

test "the choir's screen shows who is away, and offers them the way back" {
  play(() => {
    larks = larks_at_rest()
    (ann, di) = (open_choir(larks, 0), open_choir(larks, 3))
    expect not di.is_visible("You're away.") and not di.is_visible("I'm back")
    di.click("Step away")
    expect di.is_visible("You're away.") and not di.is_visible("Step away")
    expect becomes_true(2s, () => away_in_list(ann) == ["Di"] and away_in_picture(ann) == ["Di"])
    expect away_in_list(di) == ["Di"] and not ann.is_visible("I'm back")

    di.click("I'm back")
    expect di.is_visible("Step away") and not di.is_visible("You're away.")
    expect becomes_true(2s, () => away_in_list(ann).is_empty() and away_in_picture(ann).is_empty())
  })
}

test "the stage shows who is away, and a singer's notes mark what was sung for her" {
  play(() => {
    larks = larks_singing([[3], [0], [3]])
    (ann, di) = (open_stage(larks, 0), open_stage(larks, 3))
    di.click("Go down")
    di.click("Step away")
    expect becomes_true(2s, () => ann.is_visible("Away: Di.") and away_in_picture(ann) == ["Di"])
    first_three_hold(larks, 1, 2)
    wait(2s)
    expect di.is_visible("You're away.") and di.is_visible("Waiting for Ann, Bo and Cy.")
    expect di.texts(css(".notebook p")) == [
      "Ann higher", "Cy higher", "Went down",
      "Ann higher", "Cy higher", "Went up", "Sung for you",
      "Ann higher", "Cy higher",
    ]
    expect ann.is_visible("Verse 3 of 8") and not ann.is_visible("Sung for you")

    di.click(each("I'm back", "Hold"))
    expect not di.is_visible("You're away.") and di.is_visible("Sung for you")
    expect becomes_true(2s, () => not ann.is_visible("Away: Di."))
  })
}

test "the stage says so when everyone is away, and still does once it's called off" {
  play(() => {
    larks = larks_singing(only_di)
    ann = open_stage(larks, 0)
    send_away(larks, [0, 1, 2, 3])
    wait(2m)
    expect ann.is_visible(
      "Everyone is away, so the verse waits for someone to come back and choose."
    )
    expect not ann.is_visible("Cover for them") and not ann.is_visible("Go on without them")
    ann.click("Call off")
    ann.click("Call it off")
    ann.visit("/choirs/{larks.id}/1")
    expect ann.is_visible("You're away.")
  })
}

test "the instructions explain stepping away, covering and coming back" {
  play(() => {
    tab = joined("Ann").open_tab("/")
    for words in ["step away", "sung for you by ear", "can cover", "I'm back", "a full minute"] {
      expect tab.has_text(css("main"), words)
    }
  })
}
