// Scenes of a page that catches up with a performance that began while it wasn't looking.
import test_tabs { BrowserTab }
import server/scenarios { becomes_true, kill, start, wait }
import ./main { play }
import ./scenes/gathering {
  Gathering, begin_next, call_off, choose, everyone_holds, larks_singing, open_stage, sing,
}

with scenarios, test_tabs

test "a singer whose stage is hidden as the host begins again is taken to the new one" {
  play(() => {
    larks = larks_singing()
    bo = open_stage(larks, 1)
    bo.hide()
    call_off(larks, 1)
    begin_next(larks)
    wait(5s)
    bo.show()
    expect becomes_true(2s, () => bo.is_visible("Performance 2 · Sunken abbey"))
  })
}

test "so is one who chose in the last verse, and was hidden through its end and an encore" {
  play(() => {
    larks = larks_singing()
    everyone_holds(larks, 1, 7)
    bo = open_stage(larks, 1)
    bo.click("Hold")
    bo.hide()
    for seat in [0, 2, 3] { choose(larks, seat, 8, :hold) }

    begin_next(larks)
    wait(5s)
    bo.show()
    expect becomes_true(2s, () => bo.is_visible("Performance 2 · Sunken abbey"))
  })
}

// ## Every screen, and every way to fall behind

type Screen = choir | stage | called_off | chart
type Lapse = in_view | hidden | offline | restart

// What has become of the performance that began meanwhile.
type Sequel = under_way | called_off | followed_by_another

fn open_screen(larks: Gathering, screen: Screen) -> BrowserTab {
  if screen is :called_off { call_off(larks, 1) }
  if screen is :chart { everyone_holds(larks, 1, 8) }

  larks.singers[1].open_tab("/choirs/{larks.id}{if screen is :choir { "" } else { "/1" }}")
}

test "a page that catches up is taken to a performance that began meanwhile, if it's under way" {
  set_time_limit(5m)
  (screen, lapse) = (Screen.all[each(0..4)], Lapse.all[each(0..4)])
  sequel = if lapse is :hidden | :offline { Sequel.all[each(0..3)] } else { :under_way }
  play(() => {
    larks = larks_singing()
    bo = open_screen(larks, screen)
    opened = bo.address()
    match lapse {
      :in_view => {}
      :hidden => bo.hide()
      :offline => bo.set_network(:offline)
      :restart => {
        kill()
        start([])
      }
    }

    if screen is :choir | :stage { call_off(larks, 1) }
    begin_next(larks)
    if sequel is not :under_way { call_off(larks, 2) }
    if sequel is :followed_by_another { begin_next(larks) }
    if lapse is :hidden | :offline { wait(45s) }
    if lapse is :hidden { bo.show() }
    if lapse is :offline { bo.set_network(:ok) }
    wait(5s)
    expect bo.address() == match sequel {
      :under_way => "/choirs/{larks.id}/2"
      :called_off => opened
      :followed_by_another => "/choirs/{larks.id}/3"
    }

    expect bo.is_visible("Verse 1 of 8") == (sequel is not :called_off)
  })
}

test "someone who opens an old performance after the new one has begun stays there" {
  way = each("a link", "a reload", "Back")
  play(() => {
    larks = larks_singing()
    everyone_holds(larks, 1, 7)
    cy = open_stage(larks, 2)
    cy.click("Back to the choir")
    sing(larks, 8, [:hold, :hold, :hold, :hold])
    begin_next(larks)
    expect becomes_true(2s, () => cy.is_visible("Performance 2 · Sunken abbey"))
    if way == "Back" {
      for _ in 0..2 { cy.back() }
    } else {
      cy.click("Back to the choir")
      cy.click("No. 1")
    }

    if way == "a reload" { cy.reload() }
    cy.hide()
    wait(5s)
    cy.show()
    wait(5s)
    expect cy.is_visible("Performance 1 · Cathedral") and cy.is_visible("The choir sank")
    expect cy.is_visible("Take your place")
  })
}

test "a press that was meant for the old stage doesn't count in the one that replaces it" {
  play(() => {
    larks = larks_singing()
    bo = open_stage(larks, 1)
    for number in 1..=3 {
      bo.set_network(:offline)
      call_off(larks, number)
      begin_next(larks)
      bo.set_network(:ok)
      expect becomes_true(2s, () => bo.is_visible("Performance {number + 1} · Sunken abbey"))
      bo.press_in("Go up", "enter")
      wait(2s)
      expect bo.is_visible("0 of 4")
      bo.press_in("Go up", "enter")
      expect bo.is_visible("1 of 4")
    }
  })
}
