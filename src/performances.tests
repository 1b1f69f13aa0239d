import server/scenarios { anonymous }
import ./choirs
import ./history
import ./invitations
import ./main { play }
import ./rings
import ./singing
import ./scenes/accounts { joined, signed_in }
import ./scenes/gathering { cue, gather, larks_at_rest, larks_singing }

with scenarios

test "only the host begins, with three voices or more, and with the ring that they saw" {
  play(() => {
    larks = gather(["Ann", "Bo"])
    (ann, bo) = (larks.founder(), larks.singers[1])
    expect ann.send(Server.performances.begin(larks.id, larks.ids(), :chapel)) fails e
      and e.message == "A ring needs at least 3 voices."

    _ = joined("Cy").send(Server.invitations.accept(larks.code))
    beginning = Server.performances.begin(larks.id, larks.ids(), :chapel)
    expect bo.send(beginning) fails e and e.kind is :forbidden
    _ = joined("Di").send(Server.invitations.accept(larks.code))
    expect ann.send(beginning) fails e and e.message.contains("The ring has just changed.")
    expect ann.send(Server.performances.begin(larks.id, larks.ids(), :chapel)) == 1
  })
}

test "a performance is sung in the hall that the host picked, with drops drawn for it" {
  play(() => {
    (larks, hall) = (larks_at_rest(), each(Hall.chapel, :cathedral, :abbey))
    _ = larks.founder().send(Server.performances.begin(larks.id, larks.ids(), hall))
    expect Tide.draw.calls.map(call => (call.args.hall, call.args.ring_size)) == [(hall, 4)]
    expect larks.founder().send(Server.performances.one(larks.id, 1)).hall == hall
  })
}

test "while a choir sings, its ring is fixed and it can't begin again" {
  play(() => {
    larks = larks_singing()
    (ann, bo_id) = (larks.founder(), larks.ids()[1])
    replies = [
      ann.post_call(Server.performances.begin(larks.id, larks.ids(), :chapel)),
      ann.post_call(Server.choirs.disband(larks.id)),
      ann.post_call(Server.rings.move(larks.id, bo_id, none)),
      ann.post_call(Server.rings.remove(larks.id, bo_id)),
      larks.singers[1].post_call(Server.rings.leave(larks.id)),
      joined("Eve").post_call(Server.invitations.accept(larks.code)),
    ]
    expect replies.all(reply => reply.contains("The choir is singing."))
  })
}

test "a performance is hidden from strangers, admins and visitors" {
  play(() => {
    (larks, mal) = (larks_singing(), joined("Mal"))
    expect mal.send(Server.history.list(larks.id)) fails e and e.kind is :not_found
    reading = Server.performances.one(larks.id, 1)
    expect mal.send(reading) fails e and e.kind is :not_found
    expect signed_in("admin").send(reading) fails e and e.kind is :not_found
    expect anonymous().send(reading) fails e and e.kind is :signed_out
  })
}

test "a stranger who tries to change a choir isn't told that it's singing" {
  play(() => {
    (larks, mal) = (larks_singing(), joined("Mal"))
    bo_id = larks.ids()[1]
    replies = [
      mal.post_call(Server.performances.begin(larks.id, larks.ids(), :chapel)),
      mal.post_call(Server.choirs.disband(larks.id)),
      mal.post_call(Server.rings.move(larks.id, bo_id, none)),
      mal.post_call(Server.rings.add_stand_in(larks.id)),
      mal.post_call(Server.rings.remove(larks.id, bo_id)),
      mal.post_call(Server.rings.leave(larks.id)),
    ]
    expect replies.all(reply => reply.contains("You aren't in this choir"))
  })
}

test "only the host calls a performance off, and its screens can't act in the next" {
  play(() => {
    larks = larks_singing()
    (ann, bo, calling_off) =
      (larks.founder(), larks.singers[1], Server.performances.call_off(larks.id, 1))
    expect bo.send(calling_off) fails e and e.kind is :forbidden
    ann.send(calling_off)
    expect ann.send(Server.performances.begin(larks.id, larks.ids(), :chapel)) == 2
    for call in [calling_off, Server.singing.choose(cue(larks, 1), :up)] {
      expect ann.send(call) fails e and e.message == "This performance has ended."
    }
  })
}
