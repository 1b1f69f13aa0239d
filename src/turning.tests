// Scenes of a move that's pressed just as the stage turns to a new verse.
import test_tabs { BrowserTab, css }
import server/scenarios { becomes_true, wait }
import ../share/music { Move }
import ./choirs { Gathering, gather }
import ./main { play }
import ./performances { begin_with, quartet }
import ./singing { known_to, sing }
import ./stage { open_stage }
import ./rings

with scenarios, test_tabs

fn moves_of(choir: Gathering, seat: Int) -> List<Move?> {
  known_to(choir, seat).heard.map(heard => heard.move)
}

// Returns within 10 ms of the stage's showing this verse.
fn wait_for_verse(tab: BrowserTab, verse: Int) {
  for _ in 0..500 {
    if tab.texts(css(".hearing h2")) == ["Verse {verse} of 8"] { return }
    wait(10ms)
  }

  panic("the stage never turned")
}

fn ann_and_stand_ins() -> Gathering {
  larks = gather(["Ann"])
  for _ in 0..2 { larks.host().send(Server.rings.add_stand_in(larks.id)) }
  begin_with(larks, List.filled(8, [1]))
  larks
}

test "with stand-ins, a quick change of mind isn't sung in the next verse" {
  delay = each(100ms, 300ms, 800ms)
  play(() => {
    larks = ann_and_stand_ins()
    ann = open_stage(larks, 0)
    ann.click("Go up")
    wait_for_verse(ann, 2)
    ann.hover("Go down")
    wait(delay)
    ann.pointer_down()
    ann.pointer_up()
    expect moves_of(larks, 0) == [some(:up), none] and ann.is_visible("Verse 2 of 8")

    wait(1500ms - delay)
    ann.click("Go down")
    expect moves_of(larks, 0) == [some(:up), some(:down), none] and ann.is_visible("Verse 3 of 8")
  })
}

test "with friends, a press just after the verse turns isn't saved, and the next one is" {
  play(() => {
    larks = quartet()
    ann = open_stage(larks, 0)
    ann.click("Go up")
    ann.focus("Go down")
    sing(larks, 1, [:up, :hold, :hold, :hold])
    wait_for_verse(ann, 2)
    wait(500ms)
    ann.press("enter")
    expect moves_of(larks, 0) == [some(:up), none] and ann.is_visible("0 of 4")

    wait(2s)
    ann.press("enter")
    expect moves_of(larks, 0) == [some(:up), some(:down)]
    open_stage(larks, 1).click("Hold")
    expect moves_of(larks, 1) == [some(:hold), some(:hold)]
  })
}
