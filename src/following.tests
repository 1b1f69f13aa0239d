// Scenes of a page following the host into a performance that has begun.
import test_tabs { BrowserTab }
import server/scenarios { becomes_true, kill, start, wait }
import ./main { play }
import ./scenes/gathering {
  Gathering, begin_next, call_off, choose, everyone_holds, gather, larks_singing, open_choir,
  open_stage, sing,
}
import ./scenes/whole_performances { sing_through }

with scenarios, test_tabs

test "when the host begins, everyone in the choir's screen is taken to the stage" {
  play(() => {
    larks = gather(["Ann", "Bo", "Cy"])
    (ann, bo) = (open_choir(larks, 0), open_choir(larks, 1))
    expect not bo.is_visible("Begin the performance")
    ann.click("Sunken abbey")
    ann.click("Begin the performance")
    expect becomes_true(2s, () => ann.is_visible("Verse 1 of 8") and bo.is_visible("Verse 1 of 8"))
    expect bo.is_visible("Performance 1 · Sunken abbey")

    cy = larks.singers[2].open_tab("/")
    expect cy.is_visible("Singing now")
    cy.click("Larks")
    cy.click("Take your place")
    expect cy.is_visible("Verse 1 of 8")
  })
}

fn end_performance(larks: Gathering, is_finished: Bool) {
  if is_finished { sing_through(larks, :hold) } else { call_off(larks, 1) }
}

test "however a performance ended, someone who then opens the choir's screen is taken to the next" {
  is_finished = each(true, false)
  play(() => {
    larks = larks_singing()
    end_performance(larks, is_finished)
    bo = open_choir(larks, 1)
    begin_next(larks)
    expect becomes_true(2s, () => bo.is_visible("Performance 2 · Sunken abbey"))
  })
}

test "a singer who chose in the last verse, and was hidden through its end, follows an encore" {
  play(() => {
    larks = larks_singing()
    everyone_holds(larks, 1, 7)
    bo = open_stage(larks, 1)
    bo.click("Hold")
    bo.hide()
    for seat in [0, 2, 3] { choose(larks, seat, 8, :hold) }
    begin_next(larks)
    wait(5s)
    bo.show()
    expect becomes_true(2s, () => bo.is_visible("Performance 2 · Sunken abbey"))
  })
}

// ## Every screen, and every way to fall behind

// An `ended_stage` was open as the performance was called off, and `called_off` is opened later.
type Screen = choir | stage | ended_stage | called_off | chart
type Lapse = in_view | hidden_briefly | hidden | offline | restart

// What has become of the performance that began meanwhile.
type Sequel = under_way | called_off | followed_by_another

fn open_screen(larks: Gathering, screen: Screen) -> BrowserTab {
  if screen is :called_off { call_off(larks, 1) }
  if screen is :chart { everyone_holds(larks, 1, 8) }
  tab = if screen is :choir { open_choir(larks, 1) } else { open_stage(larks, 1) }
  if screen is :ended_stage {
    call_off(larks, 1)
    expect becomes_true(2s, () => tab.is_visible("The host called this performance off."))
  }

  tab
}

test "a page that catches up is taken to a performance that began meanwhile, if it's under way" {
  set_time_limit(5m)
  (screen, lapse) = (Screen.all[each(0..Screen.all.size)], Lapse.all[each(0..Lapse.all.size)])
  sequel = if lapse is :hidden | :offline { Sequel.all[each(0..3)] } else { :under_way }
  play(() => {
    larks = larks_singing()
    bo = open_screen(larks, screen)
    opened = bo.address()
    match lapse {
      :in_view => {}
      :hidden_briefly | :hidden => bo.hide()
      :offline => bo.set_network(:offline)
      :restart => {
        kill()
        start([])
      }
    }

    if screen is :choir | :stage { call_off(larks, 1) }
    begin_next(larks)
    if sequel is not :under_way { call_off(larks, 2) }
    if sequel is :followed_by_another { begin_next(larks) }
    if lapse is :hidden | :offline { wait(45s) }
    if lapse is :hidden_briefly { wait(5s) }
    if lapse is :hidden_briefly | :hidden { bo.show() }
    if lapse is :offline { bo.set_network(:ok) }

    wait(2s)
    if lapse is :in_view | :hidden_briefly { expect bo.is_visible("Performance 2 · Sunken abbey") }

    wait(3s)
    expect bo.address() == match sequel {
      :under_way => "/choirs/{larks.id}/2"
      :called_off => opened
      :followed_by_another => "/choirs/{larks.id}/3"
    }

    expect bo.is_visible("Verse 1 of 8") == (sequel is not :called_off)
  })
}

// ## Arriving after it has begun

test "however a performance ended, each of the choir's screens shows a latecomer the next" {
  (path, is_finished) = (each("", "/1"), each(true, false))
  play(() => {
    larks = larks_singing()
    end_performance(larks, is_finished)
    begin_next(larks)
    bo = larks.singers[1].open_tab("/choirs/{larks.id}{path}")
    bo.click("Take your place")
    expect becomes_true(2s, () => bo.is_visible("Performance 2 · Sunken abbey"))
  })
}

test "someone who opens an old performance after the new one has begun stays there" {
  way = each("a link", "a reload", "Back")
  play(() => {
    larks = larks_singing()
    everyone_holds(larks, 1, 7)
    cy = open_stage(larks, 2)
    cy.click("Back to the choir")
    sing(larks, 8, [:hold, :hold, :hold, :hold])
    begin_next(larks)
    expect becomes_true(2s, () => cy.is_visible("Performance 2 · Sunken abbey"))
    if way == "Back" {
      for _ in 0..2 { cy.back() }
    } else {
      cy.click("Back to the choir")
      cy.click("No. 1")
    }

    if way == "a reload" { cy.reload() }
    cy.hide()
    wait(5s)
    cy.show()
    wait(5s)
    expect cy.is_visible("Performance 1 · Cathedral") and cy.is_visible("The choir sank")
    expect cy.is_visible("Take your place")
  })
}
