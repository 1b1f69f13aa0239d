// Each of these plays a scene twice, changing only a secret, and fails if any route then sends
// another singer something different.
import server/scenarios { Reply, TestClient, checkpoint, move_clock, wait }
import server/two_worlds
import ./hosting
import ./invitations
import ./main { play }
import ./reset
import ./rings
import ./scenes/accounts { joined, mailed_code }
import ./scenes/gathering {
  DropPlan, Gathering, begin_next, begin_with, bring_back, call_off, choose, cover, cue, gather,
  go_on, known_to, larks_at_rest, larks_singing, plan_drops, send_away, sing, strike,
}

with scenarios

// two_worlds tries only the writes that it has seen work, so this has an outsider use the rarer
// ones, away from the secret.
fn use_rare_writes(outsider: TestClient, helper_name: Str) {
  (helper, id) = (joined(helper_name), outsider.send(Server.choirs.found("Wrens")))
  _ = helper.send(Server.invitations.accept(outsider.send(Server.choirs.one(id)).code))
  wrens = Gathering { id, code: "", singers: [outsider, helper] }
  outsider.send(Server.rings.add_stand_in(id))
  outsider.send(Server.rings.move(id, "echo", none))
  begin_with(wrens, [[0]])
  strike(wrens, 0, 1, 2)
  sing(wrens, 1, [:hold])
  wait(1m)
  go_on(wrens, 0, 1)
  sing(wrens, 2, [:hold])
  wait(1m)
  cover(wrens, 0, 2)
  send_away(wrens, [0])
  bring_back(wrens, 0)
  outsider.send(Server.hosting.hand_on(id, wrens.ids()[1]))
  outsider.send(Server.hosting.ask(id))
  move_clock(168h)
  outsider.send(Server.hosting.take_over(id, wrens.ids()[1]))

  owls = helper.send(Server.choirs.found("Owls"))
  _ = outsider.send(Server.invitations.accept(helper.send(Server.choirs.one(owls)).code))
  outsider.send(Server.rings.leave(owls))

  since = checkpoint()
  helper.send(Server.reset.send_link("{helper_name}@example.com"))
  outsider.send(Server.reset.set_password(mailed_code(helper_name, since), "a-new-password"))
}

test "not even the host can tell what her neighbor has chosen" {
  set_time_limit(5m)
  two_worlds.run(play, worlds => {
    larks = larks_singing()
    bo = larks.singers[1]
    _ = worlds.secretly_either(
      owner: bo,
      outsiders: [larks.founder()],
      () => bo.post_call(Server.singing.choose(cue(larks, 1), :up)),
      () => bo.post_call(Server.singing.choose(cue(larks, 1), :down)),
    )
    strike(larks, 0, 1, 2)
    expect go_on(larks, 0, 1) fails _
    use_rare_writes(larks.founder(), "fay")
  })
}

test "a singer can't tell how far off a neighbor is, or what they chose in a verse that's ended" {
  set_time_limit(5m)
  two_worlds.run(play, worlds => {
    larks = larks_singing()
    di = larks.singers[3]
    sing(larks, 1, [:hold, :hold, :hold])
    _ = worlds.secretly_either(
      owner: di,
      outsiders: [larks.founder(), larks.singers[1]],
      () => di.post_call(Server.singing.choose(cue(larks, 1), :up)),
      () => di.post_call(Server.singing.choose(cue(larks, 1), :hold)),
    )
    strike(larks, 0, 2, 2)
    strike(larks, 1, 2, 1)
    for seat, name in ["fay", "gus"] {
      expect go_on(larks, seat, 2) fails _
      use_rare_writes(larks.singers[seat], name)
    }
  })
}

test "a singer can't tell whether the whole choir has dropped, or what the fork told a neighbor" {
  set_time_limit(5m)
  two_worlds.run(play, worlds => {
    larks = gather(["Ann", "Bo", "Cy", "Di", "Eve"])
    _ = worlds.secretly_either(
      owner: larks.founder(),
      outsiders: [larks.singers[1]],
      () => begin_and_strike(larks, [3]),
      () => begin_and_strike(larks, [0, 1, 2, 3, 4]),
    )
    expect go_on(larks, 1, 1) fails _
    use_rare_writes(larks.singers[1], "fay")
  })
}

fn begin_and_strike(choir: Gathering, dropped: List<Int>) -> Reply {
  begin_with(choir, [dropped])
  choir.founder().post_call(Server.singing.strike_fork(cue(choir, 1), 2))
}

test "becoming the host, in either way, doesn't show a singer the drops or the old host's reading" {
  set_time_limit(5m)
  two_worlds.run(play, worlds => {
    larks = gather(["Ann", "Bo", "Cy", "Di", "Eve"])
    ([ann, bo, ..], ids) = (larks.singers, larks.ids()) else never
    _ = worlds.secretly_either(
      owner: ann,
      outsiders: [bo],
      () => begin_and_strike(larks, [3]),
      () => begin_and_strike(larks, [0, 1, 2, 3, 4]),
    )
    bo.send(Server.hosting.ask(larks.id))
    move_clock(168h)
    bo.send(Server.hosting.take_over(larks.id, ids[0]))
    bo.send(Server.hosting.hand_on(larks.id, ids[0]))
    ann.send(Server.hosting.hand_on(larks.id, ids[1]))
    expect go_on(larks, 1, 1) fails _
    use_rare_writes(bo, "fay")
  })
}

// Ann begins a performance for five, which drops either Cy or everyone. It's all level for her.
fn begin_with_secret_drops(edit worlds: two_worlds.Worlds) -> Gathering {
  larks = gather(["Ann", "Bo", "Cy", "Di", "Eve"])
  cy = larks.singers[2]
  _ = worlds.secretly_either(
    owner: cy,
    outsiders: [larks.founder()],
    () => set_tide(cy, [[2]]),
    () => set_tide(cy, [[0, 1, 2, 3, 4]]),
  )
  begin_next(larks)
  strike(larks, 2, 1, 2)
  expect known_to(larks, 2).heard[0].reading == -1
  larks
}

// A secret has to be set by a call of its owner's, so this makes one.
fn set_tide(owner: TestClient, drops: DropPlan) -> Reply {
  plan_drops(drops)
  owner.post_call(Server.choirs.mine())
}

test "the host can't tell who has dropped, from beginning it to going on without the rest" {
  set_time_limit(5m)
  two_worlds.run(play, worlds => {
    larks = begin_with_secret_drops(edit worlds)
    sing(larks, 1, [:hold])
    expect go_on(larks, 0, 1) fails _
    wait(1m)
    go_on(larks, 0, 1)
    strike(larks, 2, 2, 1)  // With a use left, Ann could fairly hear her own pitch.
    use_rare_writes(larks.founder(), "fay")
  })
}

test "calling a performance off doesn't show the host its drops" {
  set_time_limit(5m)
  two_worlds.run(play, worlds => {
    larks = begin_with_secret_drops(edit worlds)
    sing(larks, 1, [:hold, :hold, :hold, :hold, :hold])
    call_off(larks, 1)
    use_rare_writes(larks.founder(), "fay")
  })
}

test "going on, and then calling it off, shows nobody what a distant singer chose" {
  set_time_limit(5m)
  two_worlds.run(play, worlds => {
    larks = larks_singing()
    (bo, di) = (larks.singers[1], larks.singers[3])
    _ = worlds.secretly_either(
      owner: di,
      outsiders: [bo],
      () => di.post_call(Server.singing.choose(cue(larks, 1), :up)),
      () => di.post_call(Server.singing.choose(cue(larks, 1), :down)),
    )
    choose(larks, 1, 1, :hold)
    expect go_on(larks, 1, 1) fails _
    wait(1m)
    go_on(larks, 1, 1)
    strike(larks, 1, 2, 2)

    // Di can see her choice only until it's called off.
    _ = (known_to(larks, 1), known_to(larks, 3))
    call_off(larks, 1)
    use_rare_writes(bo, "fay")
  })
}

// Di is sung up if she has dropped, and holds if Cy has. It's all level for Ann either way.
test "nobody else learns what was sung for a singer, whether she stepped away or was covered for" {
  set_time_limit(5m)
  is_covered = each(false, true)
  two_worlds.run(play, worlds => {
    larks = gather(["Ann", "Bo", "Cy", "Di", "Eve"])
    [ann, _, _, di, eve] = larks.singers else never
    _ = worlds.secretly_either(
      owner: di,
      outsiders: [ann],
      () => set_tide(di, [[3]]),
      () => set_tide(di, [[2]]),
    )
    begin_next(larks)
    sing(larks, 1, [:hold, :hold, :hold])
    choose(larks, 4, 1, :hold)
    wait(1m)
    if is_covered { cover(larks, 0, 1) } else { send_away(larks, [3]) }

    expect known_to(larks, 3).heard[0].is_sung_for
    use_rare_writes(ann, "fay")
  })
}

test "a host who is away, and is sung for, can't tell who has dropped" {
  set_time_limit(5m)
  two_worlds.run(play, worlds => {
    larks = begin_with_secret_drops(edit worlds)
    send_away(larks, [0])
    for seat in 1..5 { choose(larks, seat, 1, :hold) }
    strike(larks, 2, 2, 1)  // With a use left, Ann could fairly hear her own pitch.
    expect known_to(larks, 0).heard[0].is_sung_for
    use_rare_writes(larks.founder(), "fay")
  })
}

// Verse 1 drops Cy, and the rest drop either Cy or everyone. It's all level for Ann either way.
test "a singer who has struck the fork can't tell whether a later verse drops her" {
  set_time_limit(5m)
  two_worlds.run(play, worlds => {
    larks = gather(["Ann", "Bo", "Cy", "Di", "Eve"])
    [ann, bo, ..] = larks.singers else never
    _ = worlds.secretly_either(
      owner: bo,
      outsiders: [ann],
      () => set_tide(bo, [[2], [2]]),
      () => set_tide(bo, [[2], [0, 1, 2, 3, 4]]),
    )
    begin_next(larks)
    strike(larks, 0, 1, 2)
    sing(larks, 1, [:hold, :hold, :hold, :hold, :hold])
    strike(larks, 1, 2, 1)  // With a use left, Ann could fairly hear her own pitch.
    expect known_to(larks, 1).heard[1].reading is not none
    use_rare_writes(ann, "fay")
  })
}

test "a singer who has left can't tell what the choir has sung since" {
  set_time_limit(5m)
  two_worlds.run(play, worlds => {
    larks = larks_at_rest()
    di = larks.singers[3]
    di.send(Server.rings.leave(larks.id))
    _ = worlds.secretly(owner: larks.founder(), outsiders: [di], () => {
      begin_with(larks, [[0]])
      larks.founder().post_call(Server.performances.call_off(larks.id, 1))
    })

    use_rare_writes(di, "fay")
  })
}
