import bytes
import codec
import test_tabs { css, open_tab }
import server/scenarios { anonymous }
import ./invitations
import ./main { play }
import ./scenes/accounts { join_by_form, joined, signed_in }
import ./scenes/gathering { gather }

with scenarios

test "a newcomer founds a choir, which has to have a name" with test_tabs {
  play(() => {
    tab = open_tab("/")
    join_by_form(tab, "Ann")
    expect tab.is_visible("You aren't in a choir yet.")
    tab.type("Choir name", " ")
    tab.click("Found it")
    expect tab.is_visible("Name your choir, in up to 60 characters.")
    tab.type("Choir name", "Larks")
    tab.click("Found it")
    expect tab.texts(css("h1")) == ["Larks"]
    tab.click("The Sinking Choir")
    expect tab.texts(css(".choir-list small")) == ["Hosted by Ann · 1 voice"]
    expect joined("Bo").send(Server.choirs.mine()).is_empty()
  })
}

test "a choir is hidden from strangers, admins and visitors" {
  play(() => {
    reading = Server.choirs.one(gather(["Ann", "Bo"]).id)
    expect joined("Mal").send(reading) fails e and e.kind is :not_found
    expect signed_in("admin").send(reading) fails e and e.kind is :not_found
    expect anonymous().send(reading) fails e and e.kind is :signed_out
  })
}

test "only the host disbands a choir, which ends its invitation too" {
  play(() => {
    larks = gather(["Ann", "Bo"])
    bo = larks.singers[1]
    expect bo.send(Server.choirs.disband(larks.id)) fails e and e.kind is :forbidden
    larks.founder().send(Server.choirs.disband(larks.id))
    expect bo.send(Server.choirs.mine()).is_empty()
    expect bo.send(Server.invitations.accept(larks.code)) fails e and e.kind is :not_found
  })
}

test "a person can sing in 100 choirs, and has to give one up to found or join another" {
  set_time_limit(2m)
  play(() => {
    (larks, bo) = (gather(["Ann"]), joined("Bo"))
    ids = List.filled_by(100, i => bo.send(Server.choirs.found("Choir {i}")))
    (founding, accepting) = (Server.choirs.found("Wrens"), Server.invitations.accept(larks.code))
    for call in [founding, accepting] {
      expect bo.send(call) fails e
        and e.message == "You're in 100 choirs, which is the limit. Leave or disband one first."
    }

    bo.send(Server.choirs.disband(ids[0]))
    for _ in 0..2 { expect bo.send(accepting) == larks.id }
    expect bo.send(Server.choirs.mine()).size == 100
  })
}

test "a choir that was saved before anyone could be away opens with nobody away" {
  row =
    "86310c6c2dce3c7378c59590ae6443616e6e42626f426379446563686f454c61726b730143616e6e454c41524b53e0"
  choir = bytes.read_row<Choir>(codec.from_hex(row) else never) else panic("it's unread")
  expect choir.ring == ["ann", "bo", "cy", "echo"] and choir.away.is_empty()
}
