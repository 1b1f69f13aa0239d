// Going on without the missing, and covering for them.
import test_tabs { BrowserTab, css }
import server/scenarios { becomes_true, kill, start, wait }
import ../share/music { Move }
import ./main { play }
import ./presence
import ./singing
import ./scenes/gathering {
  Gathering, NotedMove, bring_back, chart_of, choose, cover, cue, expect_no_going_on,
  first_three_hold, go_on, larks_singing, may_go_on, moves_of, only_di, open_stage, send_away, sing,
  strike, verse_of, who_is_away,
}
import ./scenes/timing { each_order, move_clock_to, race, server_time }
import ./scenes/whole_performances { sing_without_di }

with scenarios

// ## The minute

test "a singer who has chosen may go on without the rest, once each verse has had a minute" {
  play(() => {
    larks = larks_singing()
    (bo, cy) = (larks.singers[1], larks.singers[2])
    for verse in 1..=2 {
      going_on = Server.singing.go_on(cue(larks, verse), larks.ids())
      sing(larks, verse, [:up, :down])
      wait(55s)
      expect bo.send(going_on) fails e and e.message.contains("give the others a minute")
      wait(5s)
      expect cy.send(going_on) fails e and e.message.contains("Make your own choice first")
      bo.send(going_on)
      expect larks.founder().send(going_on) fails e and e.message.contains("Listen again")
    }

    expect moves_of(larks, 1) == [:chose(:down), :chose(:down), :no_move]
    expect moves_of(larks, 2) == [:no_move, :no_move, :no_move]
  })
}

test "someone who was away as a verse began has a minute from their first return, and no more" {
  (by_fork, is_covered) = (each(false, true), each(false, true))
  play(() => {
    larks = larks_singing(only_di, away: [3])
    ann = larks.founder()
    first_three_hold(larks, 1, 2)
    sing(larks, 3, [:hold, :hold])
    wait(50s)
    if by_fork { strike(larks, 3, 3, 2) } else { bring_back(larks, 3) }
    returned = server_time()
    wait(2s)
    send_away(larks, [3])
    wait(2s)
    bring_back(larks, 3)
    wait(1s)
    choose(larks, 2, 3, :hold)
    kill()
    start([])

    move_clock_to(returned + 59s)
    expect_no_going_on(larks, 0, 3)
    move_clock_to(returned + 60s)
    expect may_go_on(larks, 0, 3)
    if is_covered {
      cover(larks, 0, 3)
      expect moves_of(larks, 3)[2] == :sung_for(:up) and who_is_away(larks) == ["Di"]
    } else {
      go_on(larks, 0, 3)
      expect moves_of(larks, 3)[2] == :no_move and who_is_away(larks).is_empty()
    }
  })
}

test "someone who was there as a verse began gets no more time by stepping away in it" {
  play(() => {
    larks = larks_singing(only_di)
    began = server_time()
    sing(larks, 1, [:hold])
    wait(50s)
    send_away(larks, [2])
    wait(4s)
    bring_back(larks, 2)
    move_clock_to(began + 60s)
    expect_no_going_on(larks, 1, 1)
    cover(larks, 0, 1)
    expect verse_of(larks) == 2 and who_is_away(larks) == ["Bo", "Cy", "Di"]
  })
}

test "nobody gets a fresh minute even if everyone steps away in the middle of a verse" {
  play(() => {
    larks = larks_singing(only_di)
    send_away(larks, [0, 1, 2, 3])
    wait(1h)
    for seat in 0..4 { bring_back(larks, seat) }
    sing(larks, 1, [:hold])
    cover(larks, 0, 1)
    expect verse_of(larks) == 2 and who_is_away(larks) == ["Bo", "Cy", "Di"]
  })
}

test "the minute runs while the server is down, so a singer can cover as soon as it's up" {
  play(() => {
    larks = larks_singing(only_di)
    choose(larks, 0, 1, :hold)
    kill()
    wait(61s)
    start([])
    cover(larks, 0, 1)
    expect who_is_away(larks) == ["Bo", "Cy", "Di"]
    expect List.filled_by(4, seat => moves_of(larks, seat)[0])
      == [:chose(:hold), :sung_for(:hold), :sung_for(:hold), :sung_for(:up)]
  })
}

// ## What becomes of the missing

test "going on passes a singer over once, and covering has her sung for from that very verse" {
  play(() => {
    chart = chart_of(sing_without_di())
    expect chart.is_won and chart.voices.map(voice => voice.final_pitch()) == [0, 0, 0, -1]
    expect chart.voices[3].steps.map(it => (it.during, it.move, it.is_sung_for, it.after))
      == [(-1, none, false, -1)] + List.filled(7, (-2, some(Move.up), true, -1))
  })
}

test "a singer who chose and stepped away may go on or cover, and stays away" {
  is_covered = each(false, true)
  play(() => {
    larks = larks_singing(only_di, away: [3])
    sing(larks, 1, [:down, :hold])
    send_away(larks, [0])
    wait(1m)
    expect_no_going_on(larks, 3, 1)
    if is_covered { cover(larks, 0, 1) } else { go_on(larks, 0, 1) }

    expect who_is_away(larks).join(" ") == if is_covered { "Ann Cy Di" } else { "Ann Di" }
    expect List.filled_by(4, seat => moves_of(larks, seat)[0]) == [
      :chose(:down),
      :chose(:hold),
      if is_covered { :sung_for(:hold) } else { :no_move },
      :sung_for(:up),
    ]
  })
}

// ## The stage's two questions

table Way | offer: Str           | question: Str   | accept: Str {
  go_on   | "Go on without them" | "Go on without" | "Go on"
  cover   | "Cover for them"     | "Cover for"     | "Cover"
}

table Way.detail(self) -> Str {
  :go_on => "They'll hold their note in this verse."
  :cover => "They'll be marked away, and sung for by ear from this verse until they come back."
}

// Ann goes down and Di holds in verse 1, and 65 seconds pass.
fn choose_and_wait(larks: Gathering) {
  choose(larks, 0, 1, :down)
  choose(larks, 3, 1, :hold)
  wait(65s)
}

fn ask(tab: BrowserTab, way: Way, names: Str) {
  tab.click(way.offer)
  expect tab.is_visible("{way.question} {names}?")
}

test "after a minute a singer goes on without the host, who then calls it off" with test_tabs {
  play(() => {
    larks = larks_singing()
    bo = open_stage(larks, 1)
    bo.click("Hold")
    expect not bo.is_visible("Go on without them") and not bo.is_visible("Call off")
    wait(65s)
    bo.click("Go on without them")
    expect bo.is_visible("Go on without Ann, Cy and Di?")
    bo.click("Go on")
    expect bo.is_visible("Verse 2 of 8") and not bo.is_visible("Go on without them")

    ann = open_stage(larks, 0)
    expect ann.is_visible("Didn't choose")
    ann.click("Call off")
    ann.click("Call it off")
    expect ann.is_visible("Begin the performance")
    expect becomes_true(2s, () => bo.is_visible("The host called this performance off."))
  })
}

test "the stage offers covering with going on, and tells those who were covered for"
    with test_tabs {
  play(() => {
    larks = larks_singing(only_di, away: [3])
    (bo, cy) = (open_stage(larks, 1), open_stage(larks, 2))
    sing(larks, 1, [:hold, :hold])
    wait(50s)
    bring_back(larks, 3)
    wait(55s)
    expect not bo.is_visible("Cover for them") and not bo.is_visible("Go on without them")
    wait(10s)
    expect bo.is_visible("Go on without them") and not cy.is_visible("Cover for them")
    bo.click("Cover for them")
    expect bo.is_visible("Cover for Cy and Di?") and who_is_away(larks).is_empty()
    bo.click("Cover")
    expect bo.is_visible("Verse 2 of 8") and bo.is_visible("Away: Cy and Di.")
    expect bo.is_visible("Waiting for Ann and you.") and not bo.is_visible("Cover for them")
    expect becomes_true(2s, () => cy.is_visible("I'm back") and cy.is_visible("Sung for you"))
  })
}

test "canceling either question does nothing, and it can be asked again" with test_tabs {
  play(() => {
    larks = larks_singing(only_di)
    sing(larks, 1, [:down, :hold])
    wait(65s)
    ann = open_stage(larks, 0)
    for way in [Way.cover, :go_on] {
      ask(ann, way, "Cy and Di")
      ann.click("Cancel")
      wait(1s)
    }

    expect verse_of(larks) == 1 and ann.is_visible("Verse 1 of 8") and who_is_away(larks).is_empty()
    expect Way.all.all(way => ann.is_visible(way.offer))

    ask(ann, :go_on, "Cy and Di")
    ann.click("Go on")
    expect ann.is_visible("Verse 2 of 8") and who_is_away(larks).is_empty()
    expect List.filled_by(4, seat => moves_of(larks, seat)[0])
      == [:chose(:down), :chose(:hold), :no_move, :no_move]
  })
}

test "while one answer is on its way, the other question can be asked, and the same one can't"
    with test_tabs {
  (way, other) = each((Way.go_on, Way.cover), (:cover, :go_on))
  play(() => {
    larks = larks_singing(only_di)
    choose_and_wait(larks)
    ann = open_stage(larks, 0)
    ask(ann, way, "Bo and Cy")
    expect ann.is_visible(way.detail())
    ann.set_network(:late_request(5s))
    ann.click(way.accept)
    wait(1s)
    ann.click(way.offer)
    expect ann.count(css("dialog[open]")) == 0
    ask(ann, other, "Bo and Cy")

    wait(10s)
    ann.set_network(:ok)
    ann.click(other.accept)
    expect ann.has_text(css("body"), "The choir is on verse 2 now.") and verse_of(larks) == 2
    expect who_is_away(larks).join(" ") == if way is :cover { "Bo Cy" } else { "" }
  })
}

test "a question that's open as the verse ends is closed, and does nothing in the next"
    with test_tabs {
  way = each(Way.go_on, :cover)
  play(() => {
    larks = larks_singing(only_di)
    choose_and_wait(larks)
    ann = open_stage(larks, 0)
    ask(ann, way, "Bo and Cy")
    send_away(larks, [1, 2])
    wait(2s)
    expect ann.has_text(css("body"), "This page changed before you could answer")
    expect ann.is_visible("Verse 2 of 8") and ann.count(css("dialog[open]")) == 0
  })
}

// ## Only the people who were named

const nothing_done = "Nothing was done, because someone else has come back and hasn't chosen. Look at who the verse is waiting for, and try again."

test "nothing is done if someone who wasn't named comes back, even as the answer is on its way"
    with test_tabs {
  (way, is_answered_first) = (each(Way.go_on, :cover), each(false, true))
  play(() => {
    larks = larks_singing(only_di)
    send_away(larks, [1])
    choose_and_wait(larks)
    ann = open_stage(larks, 0)
    ask(ann, way, "Cy")
    if is_answered_first {
      ann.set_network(:late_request(1500ms))
      ann.click(way.accept)
    }

    bring_back(larks, 1)
    wait(2s)
    if not is_answered_first { ann.click(way.accept) }
    expect ann.is_visible("Verse 1 of 8") and who_is_away(larks).is_empty()
    expect List.filled_by(4, seat => moves_of(larks, seat)[0])
      == [:chose(:down), :no_move, :no_move, :chose(:hold)]
    expect ann.has_text(css("body"), nothing_done)

    wait(1s)
    ask(ann, way, "Bo and Cy")
    ann.click(way.accept)
    expect ann.is_visible("Verse 2 of 8")
    expect who_is_away(larks).join(" ") == if way is :cover { "Bo Cy" } else { "" }
  })
}

test "nothing is done if the verse waits for as many people as were named, but not the same"
    with test_tabs {
  way = each(Way.go_on, :cover)
  play(() => {
    larks = larks_singing(only_di)
    send_away(larks, [1])
    choose_and_wait(larks)
    ann = open_stage(larks, 0)
    ask(ann, way, "Cy")
    bring_back(larks, 1)
    choose(larks, 2, 1, :hold)
    wait(2s)
    expect ann.texts(css(".roll-call [role=status] p")) == ["Waiting for Bo."]
    ann.click(way.accept)
    expect ann.has_text(css("body"), nothing_done)
    expect verse_of(larks) == 1 and ann.is_visible("Verse 1 of 8") and who_is_away(larks).is_empty()
  })
}

// He has a minute of his own then, so the offer is withdrawn while the question is open.
test "the reason is given too if the one who comes back was away as the verse began"
    with test_tabs {
  way = each(Way.go_on, :cover)
  play(() => {
    larks = larks_singing(only_di, away: [1])
    choose_and_wait(larks)
    ann = open_stage(larks, 0)
    ask(ann, way, "Cy")
    bring_back(larks, 1)
    wait(5s)
    ann.click(way.accept)
    expect ann.has_text(css("body"), nothing_done) and not ann.is_visible(way.offer)
    expect ann.is_visible("Verse 1 of 8") and who_is_away(larks).is_empty()

    wait(1m)
    ask(ann, way, "Bo and Cy")
  })
}

test "if someone who was named has since chosen or stepped away, it goes ahead for the rest"
    with test_tabs {
  (way, has_chosen) = (each(Way.go_on, :cover), each(true, false))
  play(() => {
    larks = larks_singing(only_di)
    choose_and_wait(larks)
    ann = open_stage(larks, 0)
    ask(ann, way, "Bo and Cy")
    if has_chosen { choose(larks, 1, 1, :up) } else { send_away(larks, [1]) }

    wait(2s)
    ann.click(way.accept)
    expect ann.is_visible("Verse 2 of 8")
    expect List.filled_by(4, seat => moves_of(larks, seat)[0]) == [
      :chose(:down),
      if has_chosen { :chose(:up) } else { :sung_for(:hold) },
      if way is :cover { :sung_for(:hold) } else { :no_move },
      :chose(:hold),
    ]
    away = who_is_away(larks)
    expect away.has("Bo") == not has_chosen and away.has("Cy") == (way is :cover)
  })
}

// ## Races

test "two who go on, as the last singer chooses, end one verse between them" {
  set_time_limit(5m)
  (order, gap) = (each_order(3), each(0s, 10ms))
  play(() => {
    larks = larks_singing()
    sing(larks, 1, [:up, :hold, :hold])
    wait(1m)
    (going_on, choosing) = (
      Server.singing.go_on(cue(larks, 1), larks.ids()),
      Server.singing.choose(cue(larks, 1), :down),
    )
    replies = simulate(only: [], () => race(order, gap, i => {
      if i == 2 {
        larks.singers[3].post_call(choosing)
      } else {
        larks.singers[i].post_call(going_on)
      }
    }))

    expect replies.count(reply => reply.status() == 200) == 1
    expect replies.count(reply => reply.contains("on verse 2 now")) == 2
    sung = if replies[2].status() == 200 { NotedMove.chose(:down) } else { :no_move }
    expect moves_of(larks, 3) == [sung, :no_move]
  })
}

test "of covering, going on and the missing singer's own choice, just one ends the verse" {
  set_time_limit(5m)
  (order, gap) = (each_order(3), each(0s, 10ms))
  play(() => {
    larks = larks_singing(only_di)
    first_three_hold(larks, 1, 1)
    wait(1m)
    (first, everyone) = (cue(larks, 1), larks.ids())
    replies = simulate(only: [], () => race(order, gap, i => match i {
      0 => larks.singers[0].post_call(Server.singing.cover(first, everyone))
      1 => larks.singers[1].post_call(Server.singing.go_on(first, everyone))
      else => larks.singers[3].post_call(Server.singing.choose(first, :down))
    }))

    expect replies.count(reply => reply.contains("on verse 2 now")) == 2
    winner = replies.find_where(reply => reply.status() == 200) else panic("all were refused")
    sung: [NotedMove] = [:sung_for(:up), :no_move, :chose(:down)]
    expect moves_of(larks, 3) == [sung[winner], :no_move]
    expect who_is_away(larks).size == if winner == 0 { 1 } else { 0 }
  })
}

test "someone who comes back as others go on and cover without naming him is left alone" {
  set_time_limit(5m)
  (order, gap) = (each_order(3), each(0s, 10ms))
  play(() => {
    larks = larks_singing(only_di)
    send_away(larks, [1])
    choose_and_wait(larks)
    (first, only_cy) = (cue(larks, 1), [larks.ids()[2]])
    replies = simulate(only: [], () => race(order, gap, i => match i {
      0 => larks.singers[0].post_call(Server.singing.cover(first, only_cy))
      1 => larks.singers[3].post_call(Server.singing.go_on(first, only_cy))
      else => larks.singers[1].post_call(Server.presence.come_back(larks.id))
    }))

    // He's sung for if the verse ended while he was away, and otherwise it still waits for him.
    if replies[..2].any(reply => reply.status() == 200) {
      expect moves_of(larks, 1) == [:sung_for(:hold), :no_move]
    } else {
      expect moves_of(larks, 1) == [:no_move]
      expect replies[..2].all(reply => reply.contains(nothing_done))
    }

    expect who_is_away(larks).join(" ") == if replies[0].status() == 200 { "Cy" } else { "" }
  })
}
