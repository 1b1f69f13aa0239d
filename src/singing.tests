import tasks
import server/scenarios { kill, start }
import ./account { joined }
import ./choirs { Gathering }
import ./main { play }
import ./performances { Singing, quartet }

with scenarios

pub fn cue(choir: Gathering, verse: Int) -> Cue { Cue { choir_id: choir.id, number: 1, verse } }

// Has the singers choose in the order of the ring, for as many as there are moves.
pub fn sing(choir: Gathering, verse: Int, moves: [Move]) {
  for seat, move in moves {
    choir.singers[seat].send(Server.singing.choose(cue(choir, verse), move))
  }
}

pub fn known_to(choir: Gathering, seat: Int) -> Singing {
  shown = choir.singers[seat].send(Server.performances.one(choir.id, 1))
  :singing(known) = shown.progress else panic("the performance is over")
  known
}

test "four singers who choose at once end one verse, with every choice in it" {
  play(() => {
    larks = quartet()
    simulate(only: [], () => {
      moves = [Move.up, :hold, :down, :hold]
      _ = tasks.map_index(4, seat => {
        larks.singers[seat].post_call(Server.singing.choose(cue(larks, 1), moves[seat]))
      })

      for seat, move in moves {
        expect known_to(larks, seat).heard.map(heard => heard.move) == [some(move), none]
      }
    })
  })
}

test "a choice that's sent again after a restart doesn't count in the next verse" {
  play(() => {
    larks = quartet()
    sing(larks, 1, [:up, :hold, :hold])
    (di, choosing) = (larks.singers[3], Server.singing.choose(cue(larks, 1), :up))
    same_call = di.with_header("idempotency-key", "first-try")
    same_call.send(choosing)
    known = known_to(larks, 3)
    kill()
    start([])
    same_call.send(choosing)
    expect di.send(choosing) fails e and e.message == "The choir is on verse 2 now. Listen again."
    expect known_to(larks, 3) == known and known.has_chosen == [false, false, false, false]
  })
}

test "a stranger can't choose" {
  play(() => {
    choosing = Server.singing.choose(cue(quartet(), 1), :down)
    expect joined("Mal").send(choosing) fails e and e.kind is :not_found
  })
}
