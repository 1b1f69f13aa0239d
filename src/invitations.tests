import test_tabs { css, open_tab }
import server/scenarios { becomes_true }
import ./choirs
import ./main { play }
import ./scenes/accounts { join_by_form, joined }
import ./scenes/gathering { gather, open_choir }
import ./scenes/timing { each_order, race }

with scenarios

test "accepting an invitation twice leaves a singer in one place" {
  play(() => {
    larks = gather(["Ann", "Bo", "Cy"])
    expect larks.singers[1].send(Server.invitations.accept(larks.code.lower_ascii())) == larks.id
    expect larks.names() == ["Ann", "Bo", "Cy"]
  })
}

test "of three people who race for the last place, one gets it" {
  set_time_limit(5m)
  order = each_order(3)
  play(() => {
    larks = gather(["a", "b", "c", "d", "e", "f", "g", "h", "i", "j", "k"])
    latecomers = ["x", "y", "z"].map(name => joined(name))
    accepting = Server.invitations.accept(larks.code)
    replies = simulate(only: [], () => race(order, 0s, i => latecomers[i].post_call(accepting)))
    expect replies.count(reply => reply.contains("The ring is full.")) == 2
    expect larks.ring().size == 12
    winner = replies.find_where(reply => reply.status() == 200) else panic("nobody got in")
    expect larks.names()[11] == ["x", "y", "z"][winner]
  })
}

test "only the host replaces the code, and the old one then stops working" {
  play(() => {
    (larks, cy) = (gather(["Ann", "Bo"]), joined("Cy"))
    replacing = Server.invitations.replace(larks.id)
    expect larks.singers[1].send(replacing) fails e and e.kind is :forbidden
    larks.founder().send(replacing)
    expect cy.send(Server.invitations.read(larks.code)) fails e and e.kind is :not_found
    expect cy.send(Server.invitations.accept(larks.code)) fails e and e.kind is :not_found
    new_code = larks.founder().send(Server.choirs.one(larks.id)).code
    expect cy.send(Server.invitations.accept(new_code)) == larks.id
  })
}

test "one friend joins by the link and another by the code, as the host watches" with test_tabs {
  play(() => {
    larks = gather(["Ann"])
    ann = open_choir(larks, 0)
    ann.click("Copy link")
    expect (ann.copied() else "").ends_with("/join/{larks.code}")

    bo = open_tab("/join/{larks.code}", browser: "Bo's phone")
    join_by_form(bo, "Bo")
    expect bo.is_visible("Ann invites you to") and bo.is_visible("1 voice so far")
    bo.click("Join the choir")
    expect bo.address() == "/choirs/{larks.id}"

    cy = joined("Cy").open_tab("/")
    cy.type("Invitation code", "wrong")
    cy.click("Join them")
    expect cy.is_visible("No choir has that code. Ask the host for a new invitation.")
    cy.type("Invitation code", ann.texts(css(".invitation-code"))[0])
    cy.click("Join them")
    expect becomes_true(2s, () => ann.texts(css(".singer-name")) == ["Ann", "Bo", "Cy"])
  })
}

test "an invitation's button is centered under its words" with test_tabs {
  play(() => {
    bo = joined("Bo").open_tab("/join/{gather(["Ann"]).code}")
    (button, panel) = (bo.bounding_box("Join the choir"), bo.bounding_box(css(".depths")))
    expect (button.x + button.width / 2.0 - panel.x - panel.width / 2.0).abs() < 1.0
  })
}
