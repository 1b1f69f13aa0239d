// Performances that are sung to the end, for scenes of what comes after.
import server/scenarios { wait }
import ../../share/music { Move }
import ../rings
import ./gathering {
  Gathering, begin_with, cover, expect_no_going_on, first_three_hold, gather, go_on, larks_singing,
  only_di, sing, strike, who_is_away,
}
import ./timing { move_clock_to, server_time }

// The comments give the pitches after each verse, worked out by hand. Bo ends 2 flat by going down
// in verse 7, or 1 flat by holding.
pub fn sing_through(larks: Gathering, bos_seventh: Move) {
  sing(larks, 1, [:up, :hold, :hold, :hold])      // 0 0 0 0
  sing(larks, 2, [:hold, :hold, :hold, :hold])    // -1 -1 -1 -1
  sing(larks, 3, [:hold, :up, :hold, :hold])      // -1 -1 -1 -1
  sing(larks, 4, [:hold, :hold, :up, :up])        // -1 -1 -1 -1
  strike(larks, 0, 5, 2)                          // Ann hears -2.
  sing(larks, 5, [:up, :hold, :hold, :hold])      // -1 -2 -2 -2
  sing(larks, 6, [:up, :up, :hold, :up])          // 0 -1 -2 -2
  sing(larks, 7, [:hold, bos_seventh, :up, :up])  // -1 ? -2 -1
  sing(larks, 8, [:up, :up, :up, :hold])          // 0 ? -1 -1
}

// Seven people and five stand-ins. Ann climbs and ends sharp, with Neptune on her right following
// her, and Fay sinks. Gus strikes the fork when he's sharp, and sits out the last verse.
pub fn sing_with_twelve() -> Gathering {
  larks = gather(["Ann", "Bo", "Cy", "Di", "Eve", "Fay", "Gus"])
  for _ in 0..5 { larks.founder().send(Server.rings.add_stand_in(larks.id)) }
  begin_with(larks, [[1], [2], [3], [4], [5], [5], [9], [0, 11]])
  sing(larks, 1, [:hold, :up, :hold, :hold, :hold, :hold, :hold])
  sing(larks, 2, [:hold, :hold, :hold, :hold, :hold, :hold, :hold])
  sing(larks, 3, [:hold, :hold, :hold, :up, :hold, :hold, :hold])
  sing(larks, 4, [:hold, :hold, :hold, :up, :up, :hold, :hold])
  sing(larks, 5, [:up, :hold, :hold, :hold, :hold, :hold, :hold])
  sing(larks, 6, [:up, :hold, :hold, :hold, :hold, :down, :up])
  strike(larks, 6, 7, 2)
  sing(larks, 7, [:up, :hold, :hold, :hold, :hold, :hold, :hold])
  sing(larks, 8, [:up, :hold, :hold, :hold, :down, :hold])
  wait(1m)
  go_on(larks, 0, 8)
  larks
}

// Di never turns up. Bo goes on without her in verse 1, and covers for her in verse 2.
pub fn sing_without_di() -> Gathering {
  larks = larks_singing(only_di)
  began = server_time()
  first_three_hold(larks, 1, 1)
  move_clock_to(began + 59s)
  expect_no_going_on(larks, 1, 1)
  move_clock_to(began + 60s)
  go_on(larks, 1, 1)
  first_three_hold(larks, 2, 2)
  expect_no_going_on(larks, 1, 2)
  expect who_is_away(larks).is_empty()
  wait(1m)
  cover(larks, 1, 2)
  expect who_is_away(larks) == ["Di"]
  first_three_hold(larks, 3, 8)
  larks
}
