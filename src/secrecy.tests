// Each of these plays a scene twice, changing only a secret, and fails if any route then sends
// another singer something different.
import server/scenarios { Reply }
import server/two_worlds
import ./choirs { Gathering, gather }
import ./main { play }
import ./performances { begin_with, quartet }
import ./singing { cue, sing, strike }

with scenarios

test "not even the host can tell what her neighbor has chosen" {
  set_time_limit(5m)
  two_worlds.run(play, worlds => {
    larks = quartet()
    bo = larks.singers[1]
    _ = worlds.secretly_either(
      owner: bo,
      outsiders: [larks.host()],
      () => bo.post_call(Server.singing.choose(cue(larks, 1), :up)),
      () => bo.post_call(Server.singing.choose(cue(larks, 1), :down)),
    )
    strike(larks, 0, 1, 2)
  })
}

test "a singer can't tell how far off a neighbor is, or what they chose in a verse that's ended" {
  set_time_limit(5m)
  two_worlds.run(play, worlds => {
    larks = quartet()
    di = larks.singers[3]
    sing(larks, 1, [:hold, :hold, :hold])
    _ = worlds.secretly_either(
      owner: di,
      outsiders: [larks.host(), larks.singers[1]],
      () => di.post_call(Server.singing.choose(cue(larks, 1), :up)),
      () => di.post_call(Server.singing.choose(cue(larks, 1), :hold)),
    )
    strike(larks, 0, 2, 2)
    strike(larks, 1, 2, 1)
  })
}

test "a singer can't tell whether the whole choir has dropped, or what the fork told a neighbor" {
  set_time_limit(5m)
  two_worlds.run(play, worlds => {
    larks = gather(["Ann", "Bo", "Cy", "Di", "Eve"])
    _ = worlds.secretly_either(
      owner: larks.host(),
      outsiders: [larks.singers[1]],
      () => begin_and_strike(larks, [3]),
      () => begin_and_strike(larks, [0, 1, 2, 3, 4]),
    )
  })
}

fn begin_and_strike(choir: Gathering, dropped: List<Int>) -> Reply {
  begin_with(choir, List.filled(8, dropped))
  choir.host().post_call(Server.singing.strike_fork(cue(choir, 1), 2))
}
