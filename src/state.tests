// These tests break each rule in `State.rules` on purpose. The mutations never do, so nothing else
// would notice if a rule were weakened or removed.

// Returns whether the rules let `user_id` make this edit, starting from a State in which Ann
// hosts a choir that has been singing for 30 seconds.
fn is_allowed(user_id: Str, role: Int = 0, make_edit: fn(edit State)) -> Bool {
  var before = State {}
  before.choirs.insert("1", anns_choir(["ann", "bo", "cy"]))
  before.put_performance("1", 1, sample_game())
  var after = copy before, tx = saved_state.fake_tx(user_id, saved_at, role)
  make_edit(edit after)
  saved_state.run_rules(before, after, edit tx)
  tx.broken_rule is none  // It's an Error, whose text() is the rule's message, or else its name.
}

const began = Moment.epoch()
const saved_at = began + 30s

fn new_game(dropped: List<Int>) -> Performance {
  Performance(["ann", "bo", "cy"], :chapel, List.filled(8, dropped), began) catch _ { never }
}

// Only Ann has chosen.
fn sample_game() -> Performance {
  var game = new_game([0])
  game.choose(0, 1, :up, began) catch _ { never }
  game
}

fn may_play<E>(user_id: Str, turn: fn(edit Performance) fails E) -> Bool {
  var game = sample_game()
  turn(edit game)
  is_allowed(user_id, it => it.put_performance("1", 1, game))
}

fn anns_choir(ring: List<Text>) -> Choir {
  Choir { title: "Larks", host_id: "ann", code: "LARKS", ring }
}

test "only staff can set someone else's name" {
  expect is_allowed("ann", current => current.names.put("ann", "Ann"))
  expect not is_allowed("bo", current => current.names.put("ann", "Ann"))
  expect is_allowed("bo", Role.staff.rank(), current => current.names.put("ann", "Ann"))
}

test "only the host changes a choir" {
  user_id = each("ann", "bo", "di", "")
  is_host = user_id == "ann"
  expect is_allowed(user_id, it => it.choirs.put("2", Choir {
    ..anns_choir(["ann"]),
    code: "OWLS",
  })) == is_host

  expect is_allowed(user_id, it => it.choirs.put("1", anns_choir(["bo", "ann", "cy"]))) == is_host
  expect is_allowed(user_id, it => it.choirs.remove("1")) == is_host
}

test "anyone else may only put themselves in a ring, or take themselves out" {
  expect is_allowed("di", it => it.choirs.put("1", anns_choir(["ann", "bo", "cy", "di"])))
  expect is_allowed("bo", it => it.choirs.put("1", anns_choir(["ann", "cy"])))

  choir = anns_choir(["ann", "bo", "cy"])
  tampered = each(
    anns_choir(["ann", "bo", "cy", "di"]),
    anns_choir(["ann", "bo"]),
    anns_choir(["bo", "ann", "cy"]),
    Choir { ..choir, host_id: "bo" },
    Choir { ..anns_choir(["ann", "cy"]), code: "MINE" },
  )
  expect not is_allowed("bo", it => it.choirs.put("1", tampered))
}

test "the host begins a performance afresh, and it lasts as long as its choir" {
  expect is_allowed("ann", it => it.put_performance("1", 2, new_game([0])))
  expect not is_allowed("bo", it => it.put_performance("1", 2, new_game([0])))
  expect not is_allowed("ann", it => it.put_performance("1", 2, sample_game()))
  expect not is_allowed("ann", it => it.performances.remove(("1", 1)))
}

test "not even the host can change the drops" {
  expect may_play("ann", (edit game) => { game = new_game([0]) })
  expect not may_play("ann", (edit game) => { game = new_game([1]) })
}

test "nobody chooses, or strikes the fork, for someone else" {
  user_id = each("ann", "bo", "mal")
  expect may_play(user_id, game => game.choose(1, 1, :up, saved_at)) == (user_id == "bo")
  expect may_play(user_id, game => game.strike_fork(1, 1, 2)) == (user_id == "bo")
}

test "nobody is passed over before they've had a minute" {
  expect not may_play("ann", game => game.go_on(0, 1, began + 1m))
}
