// Going on and covering reach only the people whom their question named.
import test_tabs { BrowserTab, css }
import server/scenarios { wait }
import ./main { play }
import ./presence
import ./singing
import ./scenes/gathering {
  Gathering, bring_back, choose, cue, larks_singing, moves_of, only_di, open_stage, send_away, sing,
  verse_of, who_is_away,
}
import ./scenes/timing { each_order, race }

with scenarios, test_tabs

table Way | offer: Str           | question: Str   | accept: Str {
  go_on   | "Go on without them" | "Go on without" | "Go on"
  cover   | "Cover for them"     | "Cover for"     | "Cover"
}

table Way.detail(self) -> Str {
  :go_on => "They'll hold their note in this verse."
  :cover => "They'll be marked away, and sung for by ear from this verse until they come back."
}

const nothing_done = "Nothing was done, because someone else has come back and hasn't chosen. Look at who the verse is waiting for, and try again."

// Ann goes down and Di holds in verse 1, and 65 seconds pass.
fn choose_and_wait(larks: Gathering) {
  choose(larks, 0, 1, :down)
  choose(larks, 3, 1, :hold)
  wait(65s)
}

fn ask(tab: BrowserTab, way: Way, names: Str) {
  tab.click(way.offer)
  expect tab.is_visible("{way.question} {names}?")
}

test "canceling either question does nothing, and it can be asked again" {
  play(() => {
    larks = larks_singing(only_di)
    sing(larks, 1, [:down, :hold])
    wait(65s)
    ann = open_stage(larks, 0)
    for way in [Way.cover, :go_on] {
      ask(ann, way, "Cy and Di")
      ann.click("Cancel")
      wait(1s)
    }

    expect verse_of(larks) == 1 and ann.is_visible("Verse 1 of 8") and who_is_away(larks).is_empty()
    expect Way.all.all(way => ann.is_visible(way.offer))

    ask(ann, :go_on, "Cy and Di")
    ann.click("Go on")
    expect ann.is_visible("Verse 2 of 8") and who_is_away(larks).is_empty()
    expect List.filled_by(4, seat => moves_of(larks, seat)[0])
      == [:chose(:down), :chose(:hold), :no_move, :no_move]
  })
}

test "nothing is done if someone who wasn't named comes back, even as the answer is on its way" {
  (way, is_answered_first) = (each(Way.go_on, :cover), each(false, true))
  play(() => {
    larks = larks_singing(only_di)
    send_away(larks, [1])
    choose_and_wait(larks)
    ann = open_stage(larks, 0)
    ask(ann, way, "Cy")
    if is_answered_first {
      ann.set_network(:late_request(1500ms))
      ann.click(way.accept)
    }

    bring_back(larks, 1)
    wait(2s)
    if not is_answered_first { ann.click(way.accept) }
    expect ann.is_visible("Verse 1 of 8") and who_is_away(larks).is_empty()
    expect List.filled_by(4, seat => moves_of(larks, seat)[0])
      == [:chose(:down), :no_move, :no_move, :chose(:hold)]
    expect ann.has_text(css("body"), nothing_done)

    wait(1s)
    ask(ann, way, "Bo and Cy")
    ann.click(way.accept)
    expect ann.is_visible("Verse 2 of 8")
    expect who_is_away(larks).join(" ") == if way is :cover { "Bo Cy" } else { "" }
  })
}

test "nothing is done if the verse waits for as many people as were named, but not the same" {
  way = each(Way.go_on, :cover)
  play(() => {
    larks = larks_singing(only_di)
    send_away(larks, [1])
    choose_and_wait(larks)
    ann = open_stage(larks, 0)
    ask(ann, way, "Cy")
    bring_back(larks, 1)
    choose(larks, 2, 1, :hold)
    wait(2s)
    expect ann.texts(css(".roll-call [role=status] p")) == ["Waiting for Bo."]
    ann.click(way.accept)
    expect ann.has_text(css("body"), nothing_done)
    expect verse_of(larks) == 1 and ann.is_visible("Verse 1 of 8") and who_is_away(larks).is_empty()
  })
}

// He has a minute of his own then, so the offer is withdrawn while the question is open.
test "the reason is given too if the one who comes back was away as the verse began" {
  way = each(Way.go_on, :cover)
  play(() => {
    larks = larks_singing(only_di, away: [1])
    choose_and_wait(larks)
    ann = open_stage(larks, 0)
    ask(ann, way, "Cy")
    bring_back(larks, 1)
    wait(5s)
    ann.click(way.accept)
    expect ann.has_text(css("body"), nothing_done) and not ann.is_visible(way.offer)
    expect ann.is_visible("Verse 1 of 8") and who_is_away(larks).is_empty()

    wait(1m)
    ask(ann, way, "Bo and Cy")
  })
}

test "if someone who was named has since chosen or stepped away, it goes ahead for the rest" {
  (way, has_chosen) = (each(Way.go_on, :cover), each(true, false))
  play(() => {
    larks = larks_singing(only_di)
    choose_and_wait(larks)
    ann = open_stage(larks, 0)
    ask(ann, way, "Bo and Cy")
    if has_chosen { choose(larks, 1, 1, :up) } else { send_away(larks, [1]) }

    wait(2s)
    ann.click(way.accept)
    expect ann.is_visible("Verse 2 of 8")
    expect List.filled_by(4, seat => moves_of(larks, seat)[0]) == [
      :chose(:down),
      if has_chosen { :chose(:up) } else { :sung_for(:hold) },
      if way is :cover { :sung_for(:hold) } else { :no_move },
      :chose(:hold),
    ]
    away = who_is_away(larks)
    expect away.has("Bo") == not has_chosen and away.has("Cy") == (way is :cover)
  })
}

test "while one answer is on its way, the other question can be asked, and the same one can't" {
  (way, other) = each((Way.go_on, Way.cover), (:cover, :go_on))
  play(() => {
    larks = larks_singing(only_di)
    choose_and_wait(larks)
    ann = open_stage(larks, 0)
    ask(ann, way, "Bo and Cy")
    expect ann.is_visible(way.detail())
    ann.set_network(:late_request(5s))
    ann.click(way.accept)
    wait(1s)
    ann.click(way.offer)
    expect ann.count(css("dialog[open]")) == 0
    ask(ann, other, "Bo and Cy")

    wait(10s)
    ann.set_network(:ok)
    ann.click(other.accept)
    expect ann.has_text(css("body"), "The choir is on verse 2 now.") and verse_of(larks) == 2
    expect who_is_away(larks).join(" ") == if way is :cover { "Bo Cy" } else { "" }
  })
}

test "a question that's open as the verse ends is closed, and does nothing in the next" {
  way = each(Way.go_on, :cover)
  play(() => {
    larks = larks_singing(only_di)
    choose_and_wait(larks)
    ann = open_stage(larks, 0)
    ask(ann, way, "Bo and Cy")
    send_away(larks, [1, 2])
    wait(2s)
    expect ann.has_text(css("body"), "This page changed before you could answer")
    expect ann.is_visible("Verse 2 of 8") and ann.count(css("dialog[open]")) == 0
  })
}

test "someone who comes back as others go on and cover without naming him is left alone" {
  set_time_limit(5m)
  (order, gap) = (each_order(3), each(0s, 10ms))
  play(() => {
    larks = larks_singing(only_di)
    send_away(larks, [1])
    choose_and_wait(larks)
    (first, only_cy) = (cue(larks, 1), [larks.ids()[2]])
    replies = simulate(only: [], () => race(order, gap, i => match i {
      0 => larks.singers[0].post_call(Server.singing.cover(first, only_cy))
      1 => larks.singers[3].post_call(Server.singing.go_on(first, only_cy))
      else => larks.singers[1].post_call(Server.presence.come_back(larks.id))
    }))

    // He's sung for if the verse ended while he was away, and otherwise it still waits for him.
    if replies[..2].any(reply => reply.status() == 200) {
      expect moves_of(larks, 1) == [:sung_for(:hold), :no_move]
    } else {
      expect moves_of(larks, 1) == [:no_move]
      expect replies[..2].all(reply => reply.contains(nothing_done))
    }

    expect who_is_away(larks).join(" ") == if replies[0].status() == 200 { "Cy" } else { "" }
  })
}
