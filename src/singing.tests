import server/scenarios { kill, start }
import ./main { play }
import ./scenes/accounts { joined }
import ./scenes/gathering { cue, known_to, larks_singing, moves_of, sing, strike }
import ./scenes/timing { each_order, race }

with scenarios

test "four singers who choose at once end one verse, with every choice in it" {
  set_time_limit(5m)
  order = each_order(4)
  play(() => {
    larks = larks_singing()
    simulate(only: [], () => {
      moves = [Move.up, :hold, :down, :hold]
      _ = race(order, 0s, seat => {
        larks.singers[seat].post_call(Server.singing.choose(cue(larks, 1), moves[seat]))
      })

      for seat, move in moves { expect moves_of(larks, seat) == [:chose(move), :no_move] }
    })
  })
}

test "a choice that's sent again after a restart doesn't count in the next verse" {
  play(() => {
    larks = larks_singing()
    sing(larks, 1, [:up, :hold, :hold])
    (di, choosing) = (larks.singers[3], Server.singing.choose(cue(larks, 1), :up))
    same_call = di.with_header("idempotency-key", "first-try")
    same_call.send(choosing)
    known = known_to(larks, 3)
    kill()
    start([])
    same_call.send(choosing)
    expect di.send(choosing) fails e and e.message == "The choir is on verse 2 now. Listen again."
    expect known_to(larks, 3) == known and known.has_chosen == [false, false, false, false]
  })
}

test "a stranger can't choose, or strike the fork" {
  play(() => {
    (first, mal) = (cue(larks_singing(), 1), joined("Mal"))
    expect mal.send(Server.singing.choose(first, :down)) fails e and e.kind is :not_found
    expect mal.send(Server.singing.strike_fork(first, 2)) fails e and e.kind is :not_found
  })
}

// ## The fork

test "of three singers who race for the last use, one gets a reading" {
  set_time_limit(5m)
  (order, gap) = (each_order(3), each(0s, 1ms, 10ms))
  play(() => {
    larks = larks_singing()
    strike(larks, 3, 1, 2)
    simulate(only: [], () => {
      striking = Server.singing.strike_fork(cue(larks, 1), 1)
      replies = race(order, gap, seat => larks.singers[seat].post_call(striking))
      expect replies.count(reply => reply.contains("last use has been spent")) == 2
      for seat, reply in replies {
        expect (known_to(larks, seat).heard[0].reading is not none) == (reply.status() == 200)
      }
    })
  })
}

test "a use isn't wasted on an old verse, a second strike or a screen that's behind" {
  play(() => {
    larks = larks_singing()
    sing(larks, 1, [:hold, :hold, :hold, :hold])
    expect strike(larks, 0, 1, 2) fails e and e.message.contains("on verse 2 now")
    strike(larks, 0, 2, 2)
    expect strike(larks, 0, 2, 1) fails e and e.message.contains("already heard the fork")
    expect strike(larks, 1, 2, 2) fails e and e.message.contains("Someone has just struck")
    expect known_to(larks, 1).strikes.size == 1
  })
}

test "a strike spends one use, even if the server crashes or its disk fails" {
  play(() => {
    larks = larks_singing()
    same_call = larks.founder().with_header("idempotency-key", "first-strike")
    striking = Server.singing.strike_fork(cue(larks, 1), 2)
    _ = simulate(() => same_call.post_call(striking))
    same_call.send(striking)
    known = known_to(larks, 0)
    expect known.strikes.size == 1 and known.heard[0].reading == -1
  })
}
