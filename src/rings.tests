import test_tabs { css }
import server/scenarios { wait }
import ./choirs
import ./invitations
import ./main { play }
import ./scenes/gathering { gather, larks_at_rest, open_choir }

with scenarios

test "the host moves a singer earlier, later or last" {
  play(() => {
    larks = larks_at_rest()
    [ann, bo, cy, di] = larks.ring() else never
    larks.founder().send(Server.rings.move(larks.id, di.id, bo.id))
    expect larks.names() == ["Ann", "Di", "Bo", "Cy"]
    larks.founder().send(Server.rings.move(larks.id, ann.id, cy.id))
    expect larks.names() == ["Di", "Bo", "Ann", "Cy"]
    larks.founder().send(Server.rings.move(larks.id, bo.id, none))
    expect larks.names() == ["Di", "Ann", "Cy", "Bo"]
  })
}

test "a singer can leave, but can't move or remove anyone" {
  play(() => {
    larks = gather(["Ann", "Bo", "Cy"])
    (bo, cy_id) = (larks.singers[1], larks.ring()[2].id)
    for call in [Server.rings.move(larks.id, cy_id, none), Server.rings.remove(larks.id, cy_id)] {
      expect bo.send(call) fails e and e.message == "Only the host can do that."
    }

    bo.send(Server.rings.leave(larks.id))
    expect larks.names() == ["Ann", "Cy"]
    expect bo.send(Server.choirs.one(larks.id)) fails e and e.kind is :not_found
  })
}

test "the host can't leave, or move someone who has gone" {
  play(() => {
    larks = gather(["Ann", "Bo", "Cy"])
    (host, bo_id) = (larks.founder(), larks.ring()[1].id)
    expect host.send(Server.rings.leave(larks.id)) fails e and e.message.contains("can't leave")
    host.send(Server.rings.remove(larks.id, bo_id))
    expect host.send(Server.rings.move(larks.id, bo_id, none)) fails e
      and e.message == "That singer is no longer in the choir."
    expect larks.names() == ["Ann", "Cy"]
  })
}

test "a singer who is removed can't come back with the last code that they saw" {
  play(() => {
    larks = gather(["Ann", "Bo", "Cy"])
    (host, bo) = (larks.founder(), larks.singers[1])
    host.send(Server.invitations.replace(larks.id))
    code = bo.send(Server.choirs.one(larks.id)).code
    host.send(Server.rings.remove(larks.id, larks.ids()[1]))
    expect bo.send(Server.invitations.read(code)) fails e and e.kind is :not_found
    expect bo.send(Server.invitations.accept(code)) fails e and e.kind is :not_found
    expect larks.names() == ["Ann", "Cy"]
  })
}

test "leaving just before being removed doesn't save the code" {
  play(() => {
    larks = gather(["Ann", "Bo"])
    (bo, removing) = (larks.singers[1], Server.rings.remove(larks.id, larks.ids()[1]))
    bo.send(Server.rings.leave(larks.id))
    larks.founder().send(removing)
    expect bo.send(Server.invitations.accept(larks.code)) fails e and e.kind is :not_found
  })
}

test "the code still works after a singer leaves, or a stand-in is removed" {
  play(() => {
    larks = gather(["Ann", "Bo"])
    (host, bo) = (larks.founder(), larks.singers[1])
    bo.send(Server.rings.leave(larks.id))
    host.send(Server.rings.add_stand_in(larks.id))
    host.send(Server.rings.remove(larks.id, "echo"))
    _ = bo.send(Server.invitations.accept(larks.code))
    expect larks.names() == ["Ann", "Bo"]
  })
}

test "the picture puts you at the bottom, and the next singer on your left" with test_tabs {
  play(() => {
    larks = larks_at_rest()
    bo = open_choir(larks, 1)
    places = ["You", "Cy", "Di", "Ann"].map(
      name => bo.attribute(css(".place", text: name), "transform") else ""
    )
    expect places
      == ["translate(0 150)", "translate(-150 0)", "translate(0 -150)", "translate(150 0)"]
  })
}

test "on the page, the host moves and removes singers, and another leaves" with test_tabs {
  play(() => {
    larks = gather(["Ann", "Bo", "Cy"])
    ann = open_choir(larks, 0)
    ann.focus("Move Bo")
    for key in ["space", "down", "space"] { ann.press(key) }
    expect ann.texts(css(".singer-name")) == ["Ann", "Cy", "Bo"]
    expect larks.names() == ["Ann", "Cy", "Bo"]
    wait(1s)
    ann.click("Remove Cy")
    expect ann.is_visible("The choir will get a new invitation code.")
    ann.click("Remove")
    new_code = larks.founder().send(Server.choirs.one(larks.id)).code
    expect ann.texts(css(".invitation-code")) == [new_code] and new_code != larks.code

    bo = open_choir(larks, 1)
    expect not bo.is_visible("Move Bo") and not bo.is_visible("Disband choir")
    bo.click("Leave choir")
    bo.click("Leave")
    expect bo.is_visible("You aren't in a choir yet.") and larks.names() == ["Ann"]
    wait(1s)
    ann.click("Disband choir")
    ann.click("Disband")
    expect ann.is_visible("You aren't in a choir yet.")
  })
}

test "someone who leaves while the host is asked about removing them has only left" with test_tabs {
  play(() => {
    larks = larks_at_rest()
    (ann, di) = (open_choir(larks, 0), larks.singers[3])
    ann.click("Remove Di")
    expect ann.is_visible("Remove Di from the choir?")
    di.send(Server.rings.leave(larks.id))
    wait(2s)
    expect ann.has_text(css("body"), "This page changed before you could answer")
    expect di.send(Server.invitations.accept(larks.code)) == larks.id
  })
}

test "only the host adds stand-ins, of whom there are five" {
  play(() => {
    larks = gather(["Ann", "Bo"])
    adding = Server.rings.add_stand_in(larks.id)
    expect larks.singers[1].send(adding) fails e and e.kind is :forbidden
    for _ in 0..5 { larks.founder().send(adding) }
    expect larks.names() == ["Ann", "Bo", "Echo", "Marina", "Triton", "Pearl", "Neptune"]
    expect larks.founder().send(adding) fails e and e.message.contains("Every stand-in")
  })
}

test "a stand-in is offered only while the ring has room" with test_tabs {
  play(() => {
    larks = gather(["a", "b", "c", "d", "e", "f", "g", "h", "i", "j", "k"])
    host = open_choir(larks, 0)
    host.click("Add a stand-in")
    expect not host.is_visible("Add a stand-in") and host.is_visible("The ring is full.")
    larks.singers[1].send(Server.rings.leave(larks.id))
    wait(2s)
    expect host.is_visible("Add a stand-in") and not host.is_visible("The ring is full.")
  })
}
