// Scenes of a choir's record of its past performances.
import test_tabs { css }
import server/scenarios { becomes_true }
import ../share/music { Move }
import ./main { play }
import ./rings
import ./scenes/accounts { joined }
import ./scenes/gathering {
  begin_next, call_off, choose, everyone_holds, first_three_hold, larks_singing, open_stage,
}
import ./scenes/whole_performances { sing_through }

with scenarios, test_tabs

test "a newcomer sees the choir's record, and a chart of the ring as it was" {
  play(() => {
    (larks, (move, outcome, wins)) =
      (larks_singing(), each((Move.hold, "Stayed afloat", 1), (:down, "Sank", 0)))
    sing_through(larks, move)
    begin_next(larks)
    call_off(larks, 2)
    larks.singers[1].send(Server.rings.leave(larks.id))

    eve = joined("Eve").open_tab("/join/{larks.code}")
    eve.click("Join the choir")
    expect eve.is_visible("The choir stayed afloat in {wins} of the 1 that it finished.")
    expect eve.texts(css("td")).join(", ")
      == "No. 2, Sunken abbey, Called off, 4, No. 1, Cathedral, {outcome}, 4"
    eve.click("No. 1")
    expect eve.texts(css(".followable [aria-pressed]")) == ["Ann", "Bo", "Cy", "Di"]
  })
}

test "a performance that's called off in its last verse has no chart, and isn't counted" {
  play(() => {
    larks = larks_singing()
    everyone_holds(larks, 1, 7)
    first_three_hold(larks, 8, 8)
    di = open_stage(larks, 3)
    call_off(larks, 1)
    expect choose(larks, 3, 8, :hold) fails e and e.message == "This performance has ended."
    expect becomes_true(2s, () => di.is_visible("The host called this performance off."))
    expect di.count(css(".chart")) == 0

    di.click("Back to the choir")
    expect di.texts(css("td")) == ["No. 1", "Cathedral", "Called off", "4"]
    expect not di.has_text(css("main"), "stayed afloat")
  })
}
