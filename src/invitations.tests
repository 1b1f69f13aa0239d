import tasks
import server/scenarios
import ./account { joined }
import ./choirs { gather }
import ./main { play }

with scenarios

test "accepting an invitation twice leaves a singer in one place" {
  play(() => {
    larks = gather(["Ann", "Bo", "Cy"])
    expect larks.singers[1].send(Server.invitations.accept(larks.code.lower_ascii())) == larks.id
    expect larks.names() == ["Ann", "Bo", "Cy"]
  })
}

test "of three people who race for the last place, one gets it" {
  play(() => {
    larks = gather(["a", "b", "c", "d", "e", "f", "g", "h", "i", "j", "k"])
    latecomers = ["x", "y", "z"].map(name => joined(name))
    accepting = Server.invitations.accept(larks.code)
    replies = tasks.map_index(3, i => latecomers[i].post_call(accepting))
    expect replies.count(reply => reply.contains("The ring is full.")) == 2
    expect larks.ring().size == 12
  })
}

test "only the host replaces the code, and the old one then stops working" {
  play(() => {
    (larks, cy) = (gather(["Ann", "Bo"]), joined("Cy"))
    replacing = Server.invitations.replace(larks.id)
    expect larks.singers[1].send(replacing) fails e and e.kind is :forbidden
    larks.host().send(replacing)
    expect cy.send(Server.invitations.read(larks.code)) fails e and e.kind is :not_found
    expect cy.send(Server.invitations.accept(larks.code)) fails e and e.kind is :not_found
    new_code = larks.host().send(Server.choirs.one(larks.id)).code
    expect cy.send(Server.invitations.accept(new_code)) == larks.id
  })
}
