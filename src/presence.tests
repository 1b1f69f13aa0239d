import server/scenarios
import ./account { joined }
import ./choirs { Gathering, gather }
import ./main { play }
import ./hosting
import ./invitations
import ./performances
import ./rings

with scenarios

fn larks_at_rest() -> Gathering { gather(["Ann", "Bo", "Cy", "Di"]) }

pub fn send_away(choir: Gathering, seats: [Int]) {
  for seat in seats {
    choir.singers[seat].send(Server.presence.step_away(choir.id))
  }
}

pub fn bring_back(choir: Gathering, seat: Int) {
  choir.singers[seat].send(Server.presence.come_back(choir.id))
}

pub fn away_from(choir: Gathering) -> List<Text> {
  choir.ring().filter(singer => singer.is_away).map(singer => singer.name)
}

// ## Between performances

test "being away neither asks nor answers the host's question, and ends with leaving" {
  play(() => {
    larks = larks_at_rest()
    [ann, bo, _, di] = larks.singers else never
    send_away(larks, [1])
    bring_back(larks, 1)
    expect ann.send(Server.choirs.one(larks.id)).question is none
    bo.send(Server.hosting.ask(larks.id))
    asked = ann.send(Server.choirs.one(larks.id)).question else panic("Bo has asked")
    send_away(larks, [0])
    bring_back(larks, 0)
    send_away(larks, [0, 3])
    expect ann.send(Server.choirs.one(larks.id)).question == asked
    expect away_from(larks) == ["Ann", "Di"]

    di.send(Server.rings.leave(larks.id))
    _ = di.send(Server.invitations.accept(larks.code))
    expect away_from(larks) == ["Ann"]
    _ = ann.send(Server.performances.begin(larks.id, larks.ids(), :chapel))
    expect ann.send(Server.choirs.one(larks.id)).question is none and away_from(larks).is_empty()
  })
}

test "a stranger who steps away or comes back is answered as if there were no such choir" {
  play(() => {
    (larks, eve) = (larks_at_rest(), joined("Eve"))
    answers = [larks.id, "nowhere"].map(
      id => [
        eve.post_call(Server.presence.step_away(id)),
        eve.post_call(Server.presence.come_back(id)),
      ].map(reply => (reply.status(), reply.body))
    )
    expect answers[0] == answers[1] and answers[0].all(it => it.0 == 404)
    expect away_from(larks).is_empty()
  })
}

test "a host who is away keeps every power, and using them brings nobody back" {
  play(() => {
    larks = larks_at_rest()
    ([ann, bo, cy, di], ids) = (larks.singers, larks.ids()) else never
    send_away(larks, [0, 1, 1, 2, 3])
    bo.send(Server.hosting.ask(larks.id))
    ann.send(Server.hosting.answer(larks.id))
    _ = cy.send(Server.invitations.accept(larks.code))
    ann.send(Server.rings.add_stand_in(larks.id))
    ann.send(Server.rings.move(larks.id, "echo", ids[0]))
    ann.send(Server.invitations.replace(larks.id))
    expect ann.send(Server.performances.begin(larks.id, ids, :chapel)) fails _
    ann.send(Server.hosting.hand_on(larks.id, ids[1]))
    expect away_from(larks) == ["Ann", "Bo", "Cy", "Di"]

    bo.send(Server.rings.remove(larks.id, ids[3]))
    _ = di.send(Server.invitations.accept(bo.send(Server.choirs.one(larks.id)).code))
    expect away_from(larks) == ["Ann", "Bo", "Cy"]
  })
}
