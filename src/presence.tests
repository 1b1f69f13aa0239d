import server/scenarios { wait }
import ../share/music { Move }
import ./choirs
import ./hosting
import ./invitations
import ./main { play }
import ./performances
import ./rings
import ./singing { Cue }
import ./scenes/accounts { joined }
import ./scenes/gathering {
  Gathering, bring_back, call_off, chart_of, choose, cue, everyone_holds, expect_no_going_on,
  first_three_hold, known_to, larks_at_rest, larks_singing, moves_of, only_di, send_away, sing,
  strike, verse_of, who_is_away,
}
import ./scenes/timing { each_order, race }

with scenarios

// ## Between performances

test "being away neither asks nor answers the host's question, and ends with leaving" {
  play(() => {
    larks = larks_at_rest()
    [ann, bo, _, di] = larks.singers else never
    send_away(larks, [1])
    bring_back(larks, 1)
    expect ann.send(Server.choirs.one(larks.id)).question is none
    bo.send(Server.hosting.ask(larks.id))
    asked = ann.send(Server.choirs.one(larks.id)).question else panic("Bo has asked")
    send_away(larks, [0])
    bring_back(larks, 0)
    send_away(larks, [0, 3])
    expect ann.send(Server.choirs.one(larks.id)).question == asked
    expect who_is_away(larks) == ["Ann", "Di"]

    di.send(Server.rings.leave(larks.id))
    _ = di.send(Server.invitations.accept(larks.code))
    expect who_is_away(larks) == ["Ann"]
    _ = ann.send(Server.performances.begin(larks.id, larks.ids(), :chapel))
    expect ann.send(Server.choirs.one(larks.id)).question is none and who_is_away(larks).is_empty()
  })
}

test "a stranger who steps away, comes back or covers is answered as if there were no such choir" {
  play(() => {
    (larks, eve) = (larks_singing(only_di), joined("Eve"))
    first_three_hold(larks, 1, 1)
    wait(1m)
    answers = [larks.id, "nowhere"].map(
      id => [
        eve.post_call(Server.presence.step_away(id)),
        eve.post_call(Server.presence.come_back(id)),
        eve.post_call(Server.singing.cover(Cue { choir_id: id, number: 1, verse: 1 }, [])),
      ].map(reply => (reply.status(), reply.body))
    )
    expect answers[0] == answers[1] and answers[0].all(it => it.0 == 404)
    expect who_is_away(larks).is_empty()
  })
}

test "a host who is away keeps every power, and using them brings nobody back" {
  play(() => {
    larks = larks_at_rest()
    ([ann, bo, cy, di], ids) = (larks.singers, larks.ids()) else never
    send_away(larks, [0, 1, 1, 2, 3])
    bo.send(Server.hosting.ask(larks.id))
    ann.send(Server.hosting.answer(larks.id))
    _ = cy.send(Server.invitations.accept(larks.code))
    ann.send(Server.rings.add_stand_in(larks.id))
    ann.send(Server.rings.move(larks.id, "echo", ids[0]))
    ann.send(Server.invitations.replace(larks.id))
    expect ann.send(Server.performances.begin(larks.id, ids, :chapel)) fails _
    ann.send(Server.hosting.hand_on(larks.id, ids[1]))
    expect who_is_away(larks) == ["Ann", "Bo", "Cy", "Di"]

    bo.send(Server.rings.remove(larks.id, ids[3]))
    _ = di.send(Server.invitations.accept(bo.send(Server.choirs.one(larks.id)).code))
    expect who_is_away(larks) == ["Ann", "Bo", "Cy"]
  })
}

// ## In a performance

// Only the chart has the pitches, so this has everyone hold to the end.
fn pitches_after(choir: Gathering, verse: Int) -> List<Int> {
  for seat in 0..4 { bring_back(choir, seat) }
  everyone_holds(choir, verse_of(choir), 8)
  chart_of(choir).voices.map(voice => voice.steps[verse - 1].after)
}

test "no verse waits for a singer who is away, whose part is sung by ear" {
  play(() => {
    larks = larks_singing(only_di, away: [3])
    (ann, di) = (larks.founder(), larks.singers[3])
    owls = di.send(Server.choirs.found("Owls"))
    for verse in 1..=8 {
      sing(larks, verse, [:hold, :hold])
      expect verse_of(larks) == verse
      choose(larks, 2, verse, :hold)
    }

    chart = chart_of(larks)
    expect chart.is_won and chart.voices[3].steps.all(it => it.during == -1 and it.after == 0)
    expect chart.voices.map(voice => voice.steps.count(step => step.is_sung_for)) == [0, 0, 0, 8]
    expect ann.send(Server.performances.begin(larks.id, larks.ids(), :chapel)) == 2
    expect who_is_away(larks) == ["Di"] and not di.send(Server.choirs.one(owls)).ring[0].is_away
  })
}

test "a choice that was made before stepping away stands, and only its singer's notes show it" {
  play(() => {
    larks = larks_singing([[3], [0], [3]])
    choose(larks, 3, 1, :down)
    send_away(larks, [3])
    first_three_hold(larks, 1, 2)
    expect moves_of(larks, 3) == [:chose(:down), :sung_for(:up), :no_move]
    for seat in 0..3 {
      expect moves_of(larks, seat) == [:chose(:hold), :chose(:hold), :no_move]
    }

    expect pitches_after(larks, 1)[3] == -2 and chart_of(larks).voices[3].steps[1].after == -1
  })
}

test "stepping away ends a verse that was waiting only for that singer" {
  play(() => {
    larks = larks_singing(only_di)
    first_three_hold(larks, 1, 1)
    send_away(larks, [3, 3])
    expect verse_of(larks) == 2 and pitches_after(larks, 1) == [0, 0, 0, 0]
  })
}

test "a choir whose people are all away waits, until one of them chooses" {
  is_called_off = each(true, false)
  play(() => {
    larks = larks_singing([[0], [3]])
    [ann, bo, _, _] = larks.singers else never
    send_away(larks, [0, 1, 2, 3])
    wait(1h)
    expect_no_going_on(larks, 0, 1)
    choose(larks, 1, 1, :down)
    expect verse_of(larks) == 2 and who_is_away(larks) == ["Ann", "Cy", "Di"]
    if is_called_off {
      call_off(larks, 1)
      expect who_is_away(larks) == ["Ann", "Cy", "Di"]
    } else {
      choose(larks, 1, 2, :hold)
      expect verse_of(larks) == 3 and pitches_after(larks, 1) == [0, -1, 0, 0]
    }
  })
}

test "a choice that races the end of its verse brings its singer back, or changes nothing" {
  set_time_limit(5m)
  (order, gap) = (each_order(2), each(0s, 10ms))
  play(() => {
    larks = larks_singing(only_di, away: [3])
    sing(larks, 1, [:hold, :hold])
    replies = simulate(only: [], () => race(order, gap, i => {
      larks.singers[2 + i].post_call(Server.singing.choose(cue(larks, 1), [Move.hold, :down][i]))
    }))

    is_accepted = replies[1].status() == 200
    expect replies[0].status() == 200 and (is_accepted or replies[1].contains("on verse 2 now"))
    expect verse_of(larks) == 2 and known_to(larks, 0).has_chosen == [false, false, false, false]
    expect who_is_away(larks).size == if is_accepted { 0 } else { 1 }
    expect pitches_after(larks, 1)[3] == if is_accepted { -2 } else { 0 }
  })
}

test "a part that's sung by ear ignores the fork, and striking it brings a singer back" {
  play(() => {
    larks = larks_singing([[0, 1, 2, 3], [3]])
    strike(larks, 3, 1, 2)
    send_away(larks, [3])
    expect strike(larks, 3, 1, 1) fails e and e.message.contains("already heard the fork")
    first_three_hold(larks, 1, 1)
    expect moves_of(larks, 3)[0] == :sung_for(:hold) and who_is_away(larks) == ["Di"]
    expect List.filled_by(4, seat => known_to(larks, seat).heard[0].reading)
      == [none, none, none, some(-1)]

    strike(larks, 3, 2, 1)
    first_three_hold(larks, 2, 2)
    expect who_is_away(larks).is_empty() and known_to(larks, 0).strikes.size == 2
    expect verse_of(larks) == 2
  })
}
