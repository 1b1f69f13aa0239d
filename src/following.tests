// Scenes of a page that catches up with a performance that began while it wasn't looking.
import test_tabs { BrowserTab, css }
import server/scenarios { becomes_true, kill, start, wait }
import ./choirs { Gathering }
import ./main { play }
import ./performances { quartet }
import ./singing { Cue, cue, sing }
import ./stage { open_stage }

with scenarios, test_tabs

fn call_off(choir: Gathering, number: Int) {
  choir.host().send(Server.performances.call_off(choir.id, number))
}

fn begin_next(choir: Gathering) {
  _ = choir.host().send(Server.performances.begin(choir.id, choir.ids(), :abbey))
}

test "a singer whose stage is hidden as the host begins again is taken to the new one" {
  play(() => {
    larks = quartet()
    bo = open_stage(larks, 1)
    bo.hide()
    call_off(larks, 1)
    begin_next(larks)
    wait(5s)
    bo.show()
    expect becomes_true(2s, () => bo.is_visible("Performance 2 · Sunken abbey"))
  })
}

test "so is one who chose in the last verse, and was hidden through its end and an encore" {
  play(() => {
    larks = quartet()
    for verse in 1..=7 { sing(larks, verse, [:hold, :hold, :hold, :hold]) }
    bo = open_stage(larks, 1)
    bo.click("Hold")
    bo.hide()
    for seat in [0, 2, 3] {
      larks.singers[seat].send(Server.singing.choose(cue(larks, 8), :hold))
    }

    begin_next(larks)
    wait(5s)
    bo.show()
    expect becomes_true(2s, () => bo.is_visible("Performance 2 · Sunken abbey"))
  })
}
