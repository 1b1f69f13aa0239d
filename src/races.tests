// Different calls that overlap.
import server/scenarios { Reply }
import ./choirs
import ./invitations
import ./main { play }
import ./performances
import ./rings
import ./singing
import ./scenes/accounts { joined }
import ./scenes/gathering { cue, gather, known_to, larks_singing, moves_of, sing }
import ./scenes/timing { each_order, race }

with scenarios

fn worked(replies: [Reply]) -> List<Bool> { replies.map(reply => reply.status() == 200) }

test "a strike and a change of mind, as the verse ends, count in that verse or not at all" {
  set_time_limit(5m)
  (order, gap) = (each_order(3), each(0s, 10ms))
  play(() => {
    larks = larks_singing()
    sing(larks, 1, [:up, :hold, :hold])
    first = cue(larks, 1)
    replies = simulate(only: [], () => race(order, gap, i => match i {
      0 => larks.founder().post_call(Server.singing.strike_fork(first, 2))
      1 => larks.founder().post_call(Server.singing.choose(first, :down))
      else => larks.singers[3].post_call(Server.singing.choose(first, :hold))
    }))

    [struck, changed, true] = worked(replies) else panic("the last choice was refused")
    heard = known_to(larks, 0).heard
    expect heard.map(it => it.reading) == [if struck { some(-1) } else { none }, none]
    expect moves_of(larks, 0) == [if changed { :chose(:down) } else { :chose(:up) }, :no_move]
  })
}

test "a singer who asks to come back, as the host removes them, ends up outside" {
  set_time_limit(5m)
  (order, gap) = (each_order(2), each(0s, 10ms))
  play(() => {
    larks = gather(["Ann", "Bo", "Cy"])
    (bo, removing) = (larks.singers[1], Server.rings.remove(larks.id, larks.ids()[1]))
    bo.send(Server.rings.leave(larks.id))
    accepting = Server.invitations.accept(larks.code)
    replies = simulate(only: [], () => race(order, gap, i => {
      if i == 0 { larks.founder().post_call(removing) } else { bo.post_call(accepting) }
    }))

    expect worked(replies)[0] and larks.names() == ["Ann", "Cy"]
    expect bo.send(accepting) fails e and e.kind is :not_found
  })
}

test "a host who begins twice, as someone joins, gets one performance or one more singer" {
  set_time_limit(5m)
  (order, gap) = (each_order(3), each(0s, 10ms))
  play(() => {
    (larks, di) = (gather(["Ann", "Bo", "Cy"]), joined("Di"))
    beginning = Server.performances.begin(larks.id, larks.ids(), :chapel)
    accepting = Server.invitations.accept(larks.code)
    replies = simulate(only: [], () => race(order, gap, i => {
      if i == 2 { di.post_call(accepting) } else { larks.founder().post_call(beginning) }
    }))

    expect worked(replies).count(it => it) == 1
    shown = larks.founder().send(Server.choirs.one(larks.id))
    expect (shown.ring.size, shown.under_way)
      == if worked(replies)[2] { (4, none) } else { (3, some(1)) }
  })
}
