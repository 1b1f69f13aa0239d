// Scenes of a move that's pressed just as the stage turns to a new verse, and of the pause then.
import test_tabs { BrowserTab, css }
import server/scenarios { becomes_true, wait }
import ./choirs
import ./main { play }
import ./rings
import ./scenes/gathering {
  Gathering, NotedMove, begin_next, begin_with, call_off, choose, everyone_holds, gather, go_on,
  larks_singing, moves_of, open_stage, send_away, sing,
}

with scenarios, test_tabs

// Returns within 10 ms of the stage's showing this verse.
fn wait_for_verse(tab: BrowserTab, verse: Int) {
  for _ in 0..500 {
    if tab.texts(css(".hearing h2")) == ["Verse {verse} of 8"] { return }
    wait(10ms)
  }

  panic("the stage never turned")
}

fn ann_and_stand_ins() -> Gathering {
  larks = gather(["Ann"])
  for _ in 0..2 { larks.founder().send(Server.rings.add_stand_in(larks.id)) }
  begin_with(larks, [[1]])
  larks
}

test "with stand-ins, a quick change of mind isn't sung in the next verse" {
  delay = each(100ms, 300ms, 800ms)
  play(() => {
    larks = ann_and_stand_ins()
    ann = open_stage(larks, 0)
    ann.click("Go up")
    wait_for_verse(ann, 2)
    ann.hover("Go down")
    wait(delay)
    ann.pointer_down()
    ann.pointer_up()
    expect moves_of(larks, 0) == [:chose(:up), :no_move] and ann.is_visible("Verse 2 of 8")

    wait(1500ms - delay)
    ann.click("Go down")
    expect moves_of(larks, 0) == [:chose(:up), :chose(:down), :no_move]
      and ann.is_visible("Verse 3 of 8")
  })
}

test "with friends, a press just after the verse turns isn't saved, and the next one is" {
  play(() => {
    larks = larks_singing()
    ann = open_stage(larks, 0)
    ann.click("Go up")
    ann.focus("Go down")
    sing(larks, 1, [:up, :hold, :hold, :hold])
    wait_for_verse(ann, 2)
    wait(500ms)
    ann.press("enter")
    expect moves_of(larks, 0) == [:chose(:up), :no_move] and ann.is_visible("0 of 4")

    wait(2s)
    ann.press("enter")
    expect moves_of(larks, 0) == [:chose(:up), :chose(:down)]
    open_stage(larks, 1).click("Hold")
    expect moves_of(larks, 1) == [:chose(:hold), :chose(:hold)]
  })
}

// ## Double presses

test "the last singer's choice counts once, whatever the network does" {
  play(() => {
    larks = larks_singing()
    sing(larks, 1, [:up, :hold, :hold])
    di = open_stage(larks, 3)
    di.set_network(each(:ok, :lost_request(1), :lost_reply(1), :repeat(5s)))
    di.double_click("Go up")
    wait(45s)
    expect moves_of(larks, 3) == [:chose(:up), :no_move]
    expect di.is_visible("Verse 2 of 8")
  })
}

test "the last singer's second tap on Enter doesn't count in the next verse" {
  play(() => {
    larks = larks_singing()
    sing(larks, 1, [:up, :hold, :hold])
    di = open_stage(larks, 3)
    di.set_network(each(:ok, :late_reply(100ms), :late_reply(2s)))
    di.press_in("Go up", "enter")
    wait(each(150ms, 400ms))
    di.press("enter")
    wait(10s)
    expect moves_of(larks, 3) == [:chose(:up), :no_move]
  })
}

// ## Every way to press, and every way for the stage to turn

type Device = mouse | finger | enter | space

// A step lets a timer run out if that's nearly due, so a test aims well before it presses.
fn Device.aim(self, tab: BrowserTab, label: Str) {
  if self is :mouse { tab.hover(label) }
  if self is :enter | :space { tab.focus(label) }
}

fn Device.go_down(self, tab: BrowserTab, label: Str) {
  match self {
    :mouse => tab.pointer_down()
    :finger => tab.finger_down(label, 20.0, 20.0)
    :enter | :space => tab.key_down(@name)
  }
}

fn Device.come_up(self, tab: BrowserTab) {
  match self {
    :mouse => tab.pointer_up()
    :finger => tab.finger_up()
    :enter | :space => {
      tab.key_repeat(@name)
      tab.key_up(@name)
    }
  }
}

// When a press begins, from the stage's turning, and how long it's held.
const presses: [(Duration, Duration)] = [
  (-100ms, 300ms),
  (-100ms, 2s),
  (0s, 50ms),
  (850ms, 50ms),
  (850ms, 400ms),
  (1100ms, 50ms),
  (1100ms, 2s),
]

test "a press counts in a verse just if it begins over a second after the stage turned to it" {
  set_time_limit(5m)
  (device, (begins, lasts)) = (Device.all[each(0..4)], presses[each(0..presses.size)])
  play(() => {
    larks = larks_singing()
    sing(larks, 1, [:up, :hold, :hold])
    ann = open_stage(larks, 0)
    device.aim(ann, "Go down")
    if begins < 0s { device.go_down(ann, "Go down") }
    choose(larks, 3, 1, :hold)
    wait_for_verse(ann, 2)
    if begins >= 0s {
      wait(begins)
      device.go_down(ann, "Go down")
    }

    wait(lasts)
    device.come_up(ann)
    wait(2s)
    expect moves_of(larks, 0)[1] == if begins > 1s { :chose(:down) } else { :no_move }

    device.aim(ann, "Hold")
    device.go_down(ann, "Hold")
    device.come_up(ann)
    expect moves_of(larks, 0)[1] == :chose(:hold)
  })
}

test "a press that's dragged off its button isn't saved, and doesn't spoil one in the next verse" {
  play(() => {
    larks = larks_singing()
    ann = open_stage(larks, 0)
    ann.hover("Go down")
    ann.pointer_down()
    ann.point_at(css(".hearing h2"), 5.0, 5.0)
    ann.pointer_up()
    expect moves_of(larks, 0) == [:no_move]

    everyone_holds(larks, 1, 1)
    wait(3s)
    ann.press_in("Go up", "enter")
    expect moves_of(larks, 0) == [:chose(:hold), :chose(:up)]
  })
}

type Turning = last_choice | stepping_away | going_on | shown_again | online_again | two_verses

test "however the stage turns, its moves are unavailable for a second, in place and in focus" {
  set_time_limit(5m)
  turning = Turning.all[each(0..Turning.all.size)]
  play(() => {
    larks = larks_singing()
    sing(larks, 1, [:up, :hold, :hold])
    ann = open_stage(larks, 0)
    ann.focus("Go down")
    place = ann.bounding_box(css(".moves"))
    if turning is :shown_again { ann.hide() }
    if turning is :online_again { ann.set_network(:offline) }
    wait(1m)
    match turning {
      :stepping_away => send_away(larks, [3])
      :going_on => go_on(larks, 1, 1)
      else => choose(larks, 3, 1, :hold)
    }

    if turning is :shown_again | :online_again { wait(5s) }
    if turning is :shown_again { ann.show() }
    if turning is :online_again { ann.set_network(:ok) }
    wait_for_verse(ann, 2)
    if turning is :two_verses {
      wait(600ms)
      sing(larks, 2, [:hold, :hold, :hold, :hold])
      wait_for_verse(ann, 3)
    }

    wait(900ms)
    expect ann.count(css(".moves [aria-disabled=true]")) == 3 and ann.is_focused("Go down")
    expect ann.bounding_box(css(".moves")) == place
    ann.press("enter")
    wait(150ms)
    expect ann.count(css(".moves [aria-disabled=true]")) == 0
    expect moves_of(larks, 0).last() == :no_move
    wait(500ms)
    ann.press("enter")
    expect moves_of(larks, 0).last() == :chose(:down)
  })
}

// ## A stage that's opened, or swapped for another

test "opening or reloading the stage has no pause, even just after the verse has turned" {
  is_reloaded = each(true, false)
  play(() => {
    larks = larks_singing()
    ann = open_stage(larks, 0)
    if not is_reloaded { ann.click("Back to the choir") }
    sing(larks, 1, [:up, :hold, :hold, :hold])
    if is_reloaded {
      wait_for_verse(ann, 2)
      ann.reload()
    } else {
      ann.click("Take your place")
    }

    expect ann.count(css(".moves [aria-disabled=true]")) == 0
    ann.click("Hold")
    expect moves_of(larks, 0) == [:chose(:up), :chose(:hold)]
  })
}

test "Back opens the stage on the verse that was left, and there's a pause if that then turns" {
  has_turned = each(false, true)
  play(() => {
    larks = larks_singing()
    ann = open_stage(larks, 0)
    ann.click("Back to the choir")
    if has_turned { sing(larks, 1, [:up, :hold, :hold, :hold]) }
    wait(3s)
    ann.set_network(:late_reply(300ms), only: "performances/one")
    ann.back()
    expect ann.is_visible("Verse 1 of 8") and ann.count(css(".moves [aria-disabled=true]")) == 0
    if has_turned { wait_for_verse(ann, 2) }
    wait(500ms)
    ann.press_in("Go down", "enter")
    wait(2s)
    expect moves_of(larks, 0).last() == if has_turned { NotedMove.no_move } else { :chose(:down) }
  })
}

test "a press that was meant for the old stage doesn't count in the one that replaces it" {
  play(() => {
    larks = larks_singing()
    bo = open_stage(larks, 1)
    for number in 1..=3 {
      bo.set_network(:offline)
      call_off(larks, number)
      begin_next(larks)
      bo.set_network(:ok)
      expect becomes_true(2s, () => bo.is_visible("Performance {number + 1} · Sunken abbey"))
      bo.press_in("Go up", "enter")
      wait(2s)
      expect bo.is_visible("0 of 4")
      bo.press_in("Go up", "enter")
      expect bo.is_visible("1 of 4")
    }
  })
}

test "the stage of an encore opens with no pause" {
  play(() => {
    larks = ann_and_stand_ins()
    everyone_holds(larks, 1, 7)
    ann = open_stage(larks, 0)
    ann.click("Hold")
    ann.click("Begin the performance")
    expect ann.is_visible("Verse 1 of 8") and ann.count(css(".moves [aria-disabled=true]")) == 0
  })
}

test "another choir's stage opens with no pause, and a press there counts in that choir alone" {
  play(() => {
    larks = larks_singing()
    bo = larks.singers[1]
    owls = Gathering { id: bo.send(Server.choirs.found("Owls")), code: "", singers: [bo] }
    for _ in 0..2 { bo.send(Server.rings.add_stand_in(owls.id)) }
    begin_with(owls, [[1]])

    tab = open_stage(larks, 1)
    for label in ["The Sinking Choir", "Owls", "Take your place"] { tab.click(label) }
    expect tab.is_visible("Verse 1 of 8") and tab.count(css(".moves [aria-disabled=true]")) == 0
    tab.press_in("Hold", "enter")
    expect tab.is_visible("Verse 2 of 8") and moves_of(owls, 0) == [:chose(:hold), :no_move]
    expect moves_of(larks, 1) == [:no_move]
  })
}
