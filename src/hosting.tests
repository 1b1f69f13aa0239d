import test_tabs { BrowserTab, css }
import server/scenarios { becomes_true, kill, move_clock, start, wait }
import ./choirs { ShownQuestion }
import ./history
import ./invitations
import ./main { play }
import ./people
import ./performances
import ./presence
import ./rings
import ./singing
import ./scenes/accounts { invited, joined }
import ./scenes/gathering {
  Gathering, call_off, choose, cue, everyone_holds, gather, known_to, larks_at_rest, larks_singing,
  open_choir, open_stage, send_away, sing, strike, who_is_away,
}
import ./scenes/timing { each_order, move_clock_to, race, set_date }
import ./scenes/whole_performances { sing_through }

with scenarios

// Everyone who has the host's badge.
fn hosts_on(tab: BrowserTab) -> List<Text> { tab.texts(css(".singer:has(.host) .singer-name")) }

// ## Handing on

test "a choir that's handed on keeps its ring, its code and its record, and obeys its new host" {
  play(() => {
    larks = larks_singing()
    sing_through(larks, :hold)
    ([ann, bo, _, _], ids) = (larks.singers, larks.ids()) else never
    record = ann.send(Server.history.list(larks.id))
    chart = ann.send(Server.performances.one(larks.id, 1)).progress
    ann.send(Server.hosting.hand_on(larks.id, ids[1]))

    shown = bo.send(Server.choirs.one(larks.id))
    expect shown.is_host and shown.code == larks.code and larks.ids() == ids
    expect bo.send(Server.history.list(larks.id)) == record and record.size == 1
    expect bo.send(Server.performances.one(larks.id, 1)).progress == chart
    replies = [
      ann.post_call(Server.performances.begin(larks.id, ids, :chapel)),
      ann.post_call(Server.rings.remove(larks.id, ids[2])),
      ann.post_call(Server.choirs.disband(larks.id)),
      ann.post_call(Server.hosting.hand_on(larks.id, ids[2])),
    ]
    expect replies.all(reply => reply.contains("Only the host can do that."))
    expect bo.send(Server.rings.leave(larks.id)) fails e and e.message.contains("can't leave")

    ann.send(Server.rings.leave(larks.id))
    expect bo.send(Server.performances.begin(larks.id, ids[1..], :chapel)) == 2
    expect bo.send(Server.performances.one(larks.id, 2)).ring.map(it => it.name)
      == ["Bo", "Cy", "Di"]
  })
}

test "only the host hands a choir on, and only to another person in its ring" {
  play(() => {
    (larks, eve) = (larks_at_rest(), joined("Eve"))
    ([ann, bo, _, _], ids) = (larks.singers, larks.ids()) else never
    ann.send(Server.rings.add_stand_in(larks.id))
    eve_id = eve.send(Server.choirs.one(eve.send(Server.choirs.found("Owls")))).ring[0].id
    expect ann.send(Server.hosting.hand_on(larks.id, "echo")) fails e
      and e.message == "A stand-in can't be the host."
    expect ann.send(Server.hosting.hand_on(larks.id, ids[0])) fails e
      and e.message == "You're the host already."
    expect ann.send(Server.hosting.hand_on(larks.id, eve_id)) fails e
      and e.message == "That singer is no longer in the choir."
    expect bo.send(Server.hosting.hand_on(larks.id, ids[2])) fails e and e.kind is :forbidden
    expect eve.send(Server.hosting.hand_on(larks.id, eve_id)) fails e and e.kind is :not_found
    expect ann.send(Server.choirs.one(larks.id)).is_host
  })
}

test "handing on in the middle of a verse changes only who can call it off" {
  play(() => {
    larks = larks_singing()
    [ann, _, cy, di] = larks.singers else never
    everyone_holds(larks, 1, 2)
    strike(larks, 1, 3, 2)
    choose(larks, 2, 3, :up)
    known = List.filled_by(4, seat => known_to(larks, seat))
    wait(40s)
    ann.send(Server.hosting.hand_on(larks.id, larks.ids()[3]))

    expect List.filled_by(4, seat => known_to(larks, seat)) == known
    expect known.map(it => it.heard.size) == [3, 3, 3, 3] and known[2].heard[2].move == :up
    expect known.map(it => it.heard[2].reading) == [none, some(-2), none, none]
    expect not cy.send(Server.singing.may_go_on(cue(larks, 3)))
    wait(20s)
    expect cy.send(Server.singing.may_go_on(cue(larks, 3)))

    calling_off = Server.performances.call_off(larks.id, 1)
    expect ann.send(calling_off) fails e and e.kind is :forbidden
    choose(larks, 0, 3, :down)
    di.send(calling_off)
  })
}

test "the host hands on after confirming, and every open screen follows" with test_tabs {
  play(() => {
    larks = larks_singing()
    sing_through(larks, :hold)
    larks.founder().send(Server.rings.add_stand_in(larks.id))
    (ann, bo) = (open_choir(larks, 0), open_choir(larks, 1))
    (cy, di) = (larks.singers[2].open_tab("/"), open_stage(larks, 3))
    expect ann.count(css("button", text: "Make host")) == 3 and not bo.is_visible("Make Cy host")
    expect di.is_visible("The host is Ann")
    ann.click("Make Bo host")
    expect ann.is_visible("Hand Larks to Bo?")
    ann.click("Cancel")
    expect hosts_on(ann) == ["Ann"]

    wait(1s)
    ann.click("Make Bo host")
    ann.click("Hand it on")
    wait(2s)
    expect hosts_on(ann) == ["Bo"] and hosts_on(bo) == ["Bo"]
    expect cy.is_visible("Hosted by Bo · 5 voices") and di.is_visible("The host is Bo")
    for power in [
      "Begin the performance",
      "Disband choir",
      "New code",
      "Remove Cy",
      "Make Cy host",
    ] {
      expect bo.is_visible(power) and not ann.is_visible(power)
    }

    expect ann.is_visible("Leave choir") and bo.is_visible("Remove Ann")
  })
}

test "the page offers handing on during a performance, and the stage follows" with test_tabs {
  play(() => {
    larks = larks_singing()
    (ann, anns_stage, di) = (open_choir(larks, 0), open_stage(larks, 0), open_stage(larks, 3))
    expect anns_stage.is_visible("Call off") and not di.is_visible("Call off")
    ann.click("Make Di host")
    ann.click("Hand it on")
    expect becomes_true(
      2s,
      () => di.is_visible("Call off") and not anns_stage.is_visible("Call off"),
    )
  })
}

// ## Asking

fn question_in(choir: Gathering) -> ShownQuestion? {
  choir.founder().send(Server.choirs.one(choir.id)).question
}

test "the host can't ask about herself, and nobody answers for her" {
  play(() => {
    larks = larks_at_rest()
    [ann, bo, cy, _] = larks.singers else never
    expect ann.send(Server.hosting.ask(larks.id)) fails e and e.kind is :forbidden
    expect question_in(larks) is none
    bo.send(Server.hosting.ask(larks.id))
    for singer in [bo, cy] {
      expect singer.send(Server.hosting.answer(larks.id)) fails e and e.kind is :forbidden
    }

    expect question_in(larks)?.asker == "Bo"
  })
}

test "a question outlasts all but an answer, a beginning or a new host" {
  ending = each("answer", "begin", "hand on")
  play(() => {
    larks = larks_singing()
    ([ann, bo, cy, di], ids) = (larks.singers, larks.ids()) else never
    bo.send(Server.hosting.ask(larks.id))
    asked = question_in(larks) else panic("Bo has asked")
    wait(1m)
    for singer in [bo, cy] { singer.send(Server.hosting.ask(larks.id)) }
    sing(larks, 1, [:hold, :hold, :hold, :hold])
    call_off(larks, 1)
    di.send(Server.rings.leave(larks.id))
    _ = di.send(Server.invitations.accept(larks.code))
    ann.send(Server.rings.move(larks.id, ids[2], none))
    ann.send(Server.rings.add_stand_in(larks.id))
    ann.send(Server.invitations.replace(larks.id))
    ann.send(Server.rings.remove(larks.id, ids[1]))
    expect ann.send(Server.performances.begin(larks.id, ids, :chapel)) fails _
    expect question_in(larks) == asked

    match ending {
      "answer" => ann.send(Server.hosting.answer(larks.id))
      "begin" => _ = ann.send(Server.performances.begin(larks.id, larks.ids(), :chapel))
      else => ann.send(Server.hosting.hand_on(larks.id, ids[2]))
    }

    expect question_in(larks) is none
  })
}

test "everyone sees who asked and the deadline, until the host answers" with test_tabs {
  play(() => {
    larks = gather(["Ann", "Bo", "Cy"])
    _ = larks.founder().send(Server.choirs.found("Owls"))
    (ann, bo, cy) = (larks.founder().open_tab("/"), open_choir(larks, 1), open_choir(larks, 2))
    set_date(1, "20:00:00")
    bo.click("Ask if the host is still there")
    wait(2s)
    expect cy.texts(css(".question p")) == [
      "Bo has asked whether Ann is still there.",
      "With no answer, any other singer can take over from Monday, March 8, 2027 at 8:00 PM.",
    ]
    expect not cy.is_visible("Ask if the host is still there")
      and not cy.is_visible("I'm still here")
    expect ann.texts(css(".choir-list li:has(.warning) a")) == ["Larks"]
    expect not larks.singers[2].open_tab("/").is_visible("Are you still there?")
    expect ann.is_visible("Are you still there?")

    ann.click("Larks")
    expect ann.is_visible("Bo has asked whether you're still there.")
    ann.click("I'm still here")
    expect becomes_true(2s, () => cy.count(css(".question")) == 0)
    expect cy.is_visible("Ask if the host is still there")
    expect not ann.is_visible("Ask if the host is still there")
    ann.click("The Sinking Choir")
    expect not ann.is_visible("Are you still there?")
  })
}

// ## Taking over

const too_soon = "The host has seven days to answer, and they aren't up yet."
const nothing_asked = "The host has no question to answer."

// Ann hosts Bo, Cy and Di, and Bo's question has stood for seven days.
fn abandoned() -> Gathering {
  larks = larks_at_rest()
  larks.singers[1].send(Server.hosting.ask(larks.id))
  move_clock(168h)
  larks
}

fn hosts_of(choir: Gathering) -> List<Text> {
  choir.ring().filter(singer => singer.is_host).map(singer => singer.name)
}

test "a stranger who asks or takes over is answered as if there were no such choir" {
  play(() => {
    (larks, eve) = (abandoned(), joined("Eve"))
    ann_id = larks.ids()[0]
    answers = [larks.id, "nowhere"].map(
      id => [
        eve.post_call(Server.hosting.ask(id)),
        eve.post_call(Server.hosting.take_over(id, ann_id)),
        eve.post_call(Server.hosting.may_take_over(id)),
        eve.post_call(Server.hosting.answer(id)),
      ].map(reply => (reply.status(), reply.body))
    )
    expect answers[0] == answers[1] and answers[0].all(it => it.0 == 404)
    expect hosts_of(larks) == ["Ann"]
  })
}

test "seven days after the first asking, one of two who try at once takes over" {
  set_time_limit(5m)
  (order, gap) = (each_order(2), each(0s, 10ms))
  play(() => {
    larks = larks_at_rest()
    [_, bo, cy, di] = larks.singers else never
    taking_over = Server.hosting.take_over(larks.id, larks.ids()[0])
    expect bo.send(taking_over) fails e and e.message == nothing_asked
    set_date(1, "20:00:00")
    bo.send(Server.hosting.ask(larks.id))
    set_date(4, "12:00:00")
    cy.send(Server.hosting.ask(larks.id))
    bo.send(Server.rings.leave(larks.id))
    kill()
    start([])
    asked = question_in(larks) else panic("Bo has asked")
    expect asked.asker == "Bo" and "{asked.deadline}".starts_with("2027-03-08T20:00:00")

    move_clock_to(asked.deadline - 1s)
    expect not cy.send(Server.hosting.may_take_over(larks.id))
    expect cy.send(taking_over) fails e and e.message == too_soon
    move_clock_to(asked.deadline)
    replies = simulate(only: [], () => race(order, gap, i => {
      if i == 0 { cy.post_call(taking_over) } else { di.post_call(taking_over) }
    }))

    (winner, loser) = if replies[0].status() == 200 { (0, 1) } else { (1, 0) }
    name = ["Cy", "Di"][winner]
    expect replies[winner].status() == 200 and hosts_of(larks) == [name]
    expect replies[loser].contains("{name} has just become the host.")
    expect question_in(larks) is none and larks.names() == ["Ann", "Cy", "Di"]
  })
}

test "a host who answers late keeps the choir, and the next question takes seven days again" {
  play(() => {
    larks = abandoned()
    [ann, bo, cy, _] = larks.singers else never
    taking_over = Server.hosting.take_over(larks.id, larks.ids()[0])
    wait(24h)
    expect hosts_of(larks) == ["Ann"] and ann.send(Server.choirs.mine())[0].awaits_your_answer
    expect ann.send(taking_over) fails e and e.kind is :forbidden
    expect not ann.send(Server.hosting.may_take_over(larks.id))
    expect cy.send(Server.hosting.answer(larks.id)) fails e and e.kind is :forbidden
    ann.send(Server.hosting.answer(larks.id))
    expect bo.send(taking_over) fails e and e.message == nothing_asked

    bo.send(Server.hosting.ask(larks.id))
    move_clock(168h - 1s)
    expect bo.send(taking_over) fails e and e.message == too_soon
    move_clock(1s)
    bo.send(taking_over)
    expect hosts_of(larks) == ["Bo"]
  })
}

test "a newcomer takes over at once from a host who stepped away, and nothing else changes" {
  play(() => {
    (larks, eve) = (larks_at_rest(), joined("Eve"))
    larks.singers[1].send(Server.hosting.ask(larks.id))
    send_away(larks, [0])
    move_clock(168h)
    _ = eve.send(Server.invitations.accept(larks.code))
    eve.send(Server.hosting.take_over(larks.id, larks.ids()[0]))

    expect hosts_of(larks) == ["Eve"] and question_in(larks) is none
    expect eve.send(Server.choirs.one(larks.id)).code == larks.code
    expect larks.names() == ["Ann", "Bo", "Cy", "Di", "Eve"] and who_is_away(larks) == ["Ann"]
  })
}

test "staff may disable a host who has been asked, and the seven days run on" {
  play(() => {
    (larks, (sam, _)) = (gather(["Ann", "Bo"]), invited("sam", :staff))
    ann_id = larks.ids()[0]
    _ = sam.send(Server.invitations.accept(larks.code))
    sam.send(Server.hosting.ask(larks.id))
    move_clock(24h)
    sam.send(Server.people.set_disabled(ann_id, true))
    expect larks.founder().send(Server.hosting.answer(larks.id)) fails e and e.kind is :signed_out
    move_clock(144h)
    sam.send(Server.hosting.take_over(larks.id, ann_id))
    expect sam.send(Server.choirs.one(larks.id)).is_host
  })
}

test "a singer takes over from a host who left in the middle of a performance" {
  play(() => {
    larks = larks_at_rest()
    ([ann, bo, cy, _], ids) = (larks.singers, larks.ids()) else never
    taking_over = Server.hosting.take_over(larks.id, ids[0])
    bo.send(Server.hosting.ask(larks.id))
    move_clock(24h)
    _ = ann.send(Server.performances.begin(larks.id, ids, :chapel))
    expect question_in(larks) is none
    cy.send(Server.hosting.ask(larks.id))
    move_clock(144h)
    expect bo.send(taking_over) fails e and e.message == too_soon

    move_clock(24h)
    known = known_to(larks, 1)
    bo.send(taking_over)
    expect known_to(larks, 1) == known
    expect bo.send(Server.choirs.one(larks.id)).code == larks.code
    bo.send(Server.performances.call_off(larks.id, 1))
    bo.send(Server.rings.remove(larks.id, ids[0]))
    expect bo.send(Server.performances.begin(larks.id, ids[1..], :chapel)) == 2
  })
}

test "of a taking over and the host's own answer, handing on or beginning, just one works" {
  set_time_limit(5m)
  (order, gap, hosts_move) = (each_order(2), each(0s, 10ms), each("answer", "hand on", "begin"))
  play(() => {
    larks = abandoned()
    ([ann, bo, _, _], ids) = (larks.singers, larks.ids()) else never
    replies = simulate(only: [], () => race(order, gap, i => {
      if i == 0 {
        return bo.post_call(Server.hosting.take_over(larks.id, ids[0]))
      }

      match hosts_move {
        "answer" => ann.post_call(Server.hosting.answer(larks.id))
        "hand on" => ann.post_call(Server.hosting.hand_on(larks.id, ids[2]))
        else => ann.post_call(Server.performances.begin(larks.id, ids, :chapel))
      }
    }))

    expect replies.count(reply => reply.status() == 200) == 1 and question_in(larks) is none
    anns_pick = if hosts_move == "hand on" { "Cy" } else { "Ann" }
    expect hosts_of(larks) == [if replies[0].status() == 200 { "Bo" } else { anns_pick }]
  })
}

test "the page offers taking over when it's time, and tells the slower of two" with test_tabs {
  play(() => {
    larks = larks_at_rest()
    larks.singers[1].send(Server.hosting.ask(larks.id))
    move_clock(168h - 10s)
    (ann, cy, di) = (open_choir(larks, 0), open_choir(larks, 2), open_choir(larks, 3))
    wait(5s)
    expect not cy.is_visible("Take over")
    wait(10s)
    expect ann.is_visible("I'm still here") and not ann.is_visible("Take over")
    for tab in [cy, di] { tab.click("Take over") }
    expect cy.is_visible("Take over Larks?") and hosts_of(larks) == ["Ann"]

    // Cy wins either while Di is still confirming, or while her request is on its way.
    has_confirmed = each(true, false)
    if has_confirmed {
      di.set_network(:late_request(2s), only: "/_calls/hosting/take_over")
      di.click("Take it over")
    }

    cy.click("Take it over")
    wait(3s)
    expect di.is_visible("Cy is the host now.") and cy.is_visible("You're the host now.")
    expect di.is_visible("Cy has just become the host.") == has_confirmed
    for tab in [ann, cy, di] {
      expect hosts_on(tab) == ["Cy"] and tab.count(css(".question")) == 0
    }

    expect cy.is_visible("Begin the performance") and ann.is_visible("Leave choir")
  })
}

test "long names fit a phone, wherever the host or the asker is named" with test_tabs {
  play(() => {
    larks = gather(["Ann"])
    [asker, heir] = ["W", "M"].map(letter => joined(letter.repeat(60))) else never
    for singer in [asker, heir] { _ = singer.send(Server.invitations.accept(larks.code)) }
    _ = larks.founder().send(Server.performances.begin(larks.id, larks.ids(), :chapel))
    larks.founder().send(Server.hosting.hand_on(larks.id, larks.ids()[2]))
    asker.send(Server.hosting.ask(larks.id))
    asker.send(Server.presence.step_away(larks.id))
    for singer in [asker, heir] {
      tab = singer.open_tab("/")
      tab.resize(390, 800)
      for path in ["/", "/choirs/{larks.id}", "/choirs/{larks.id}/1"] {
        tab.visit(path)
        expect not tab.overflows_horizontally(css("html"))
      }
    }
  })
}
