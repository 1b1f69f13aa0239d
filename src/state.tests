// These tests break each rule in `State.rules` on purpose. The mutations never do, so nothing else
// would notice if a rule were weakened or removed.

import ../share/music { Move, Strike }
import ./performance { nobody }

// Returns the name of the rule that stops `user_id` from making this edit, or else "".
fn objection(before: State, user_id: Str, role: Int = 0, make_edit: fn(edit State)) -> Text {
  var after = copy before, tx = saved_state.fake_tx(user_id, saved_at, role)
  make_edit(edit after)
  saved_state.run_rules(before, after, edit tx)
  if tx.broken_rule is some(broken) { "{broken.text()}" } else { "" }
}

// A State in which Ann's choir has given, or is giving, this performance.
fn with_game(game: Performance) -> State {
  var state = State {}
  state.choirs.insert("1", anns_choir(game.ring))
  state.put_performance("1", 1, game)
  state
}

// Ann's choir has called off its first performance.
fn resting() -> State { with_game(called_off_game()) }

fn called_off_game() -> Performance {
  var game = sample_game()
  game.call_off() catch _ { never }
  game
}

fn is_allowed(user_id: Str, role: Int = 0, make_edit: fn(edit State)) -> Bool {
  objection(resting(), user_id, role, make_edit).is_empty()
}

fn objection_to_turn(user_id: Str, was: Performance, next: Performance) -> Text {
  objection(with_game(was), user_id, it => it.put_performance("1", 1, next))
}

const began = Moment.epoch()
const saved_at = began + 30s

fn new_game(dropped: List<Int>) -> Performance {
  Performance(["ann", "bo", "cy"], :chapel, List.filled(8, dropped), nobody, began) catch _ {
    never
  }
}

// It has been sung for 30 seconds, and only Ann has chosen.
fn sample_game() -> Performance {
  var game = new_game([0])
  game.choose(0, 1, :up, nobody, began) catch _ { never }
  game
}

fn may_play<E>(user_id: Str, turn: fn(edit Performance) fails E) -> Bool {
  var game = sample_game()
  turn(edit game)
  objection_to_turn(user_id, sample_game(), game).is_empty()
}

fn anns_choir(ring: List<Text>) -> Choir {
  Choir { title: "Larks", host_id: "ann", code: "LARKS", ring, performance_count: 1 }
}

test "only staff can set someone else's name" {
  expect is_allowed("ann", current => current.names.put("ann", "Ann"))
  expect not is_allowed("bo", current => current.names.put("ann", "Ann"))
  expect is_allowed("bo", Role.staff.rank(), current => current.names.put("ann", "Ann"))
}

test "no account has a stand-in's id" {
  expect objection(State {}, "echo", it => it.names.put("echo", "Ann"))
    == "no account has a stand-in's id"
}

test "only the host changes a choir" {
  user_id = each("ann", "bo", "di", "")
  is_host = user_id == "ann"
  expect is_allowed(user_id, it => it.choirs.put("2", Choir {
    ..anns_choir(["ann"]),
    code: "OWLS",
    performance_count: 0,
  })) == is_host

  expect is_allowed(user_id, it => it.choirs.put("1", anns_choir(["bo", "ann", "cy"]))) == is_host
  expect objection(resting(), user_id, it => disband(edit it))
    == if is_host {
      ""
    } else {
      "only the host changes a choir, apart from what any singer may do"
    }
}

fn disband(edit state: State) {
  state.choirs.remove("1")
  state.performances.remove(("1", 1))
}

test "anyone else may only put themselves in a ring, or take themselves out" {
  expect is_allowed("di", it => it.choirs.put("1", anns_choir(["ann", "bo", "cy", "di"])))
  expect is_allowed("bo", it => it.choirs.put("1", anns_choir(["ann", "cy"])))

  choir = anns_choir(["ann", "bo", "cy"])
  tampered = each(
    anns_choir(["ann", "bo", "cy", "di"]),
    anns_choir(["ann", "bo"]),
    anns_choir(["bo", "ann", "cy"]),
    Choir { ..choir, host_id: "bo" },
    Choir { ..anns_choir(["ann", "cy"]), code: "MINE" },
  )
  expect not is_allowed("bo", it => it.choirs.put("1", tampered))
}

test "the host can put a stand-in in a ring, but not another person" {
  (id, expected) = each(("echo", ""), ("di", "nobody is put in a ring by someone else"))
  grown = anns_choir(["ann", "bo", "cy", id])
  founded = Choir { ..anns_choir(["ann", id]), code: "OWLS", performance_count: 0 }
  expect objection(resting(), "ann", it => it.choirs.put("1", grown)) == expected
  expect objection(resting(), "ann", it => it.choirs.put("2", founded)) == expected
}

// Ann's choir is resting, and Di hosts this many of her own.
fn with_dis_choirs(count: Int) -> State {
  var state = resting()
  for i in 0..count { state.choirs.insert("di {i}", dis_choir("DI{i}")) }
  state
}

fn dis_choir(code: Str) -> Choir { Choir { title: "Wrens", host_id: "di", code, ring: ["di"] } }

test "nobody enters more choirs than the limit, but anyone who is over it keeps theirs" {
  count = each(99, 100, 101)
  (state, joined) = (with_dis_choirs(count), anns_choir(["ann", "bo", "cy", "di"]))
  expected = if count < 100 { "" } else { "nobody enters more choirs than the limit" }
  expect objection(state, "di", it => it.choirs.put("new", dis_choir("NEW"))) == expected
  expect objection(state, "di", it => it.choirs.put("1", joined)) == expected
  expect objection(state, "di", it => it.choirs.put("di 0", dis_choir("NEW"))) == ""
}

test "removing a person ends the code that they know" {
  without_bo = anns_choir(["ann", "cy"])
  expect objection(resting(), "ann", it => it.choirs.put("1", without_bo))
    == "removing a person ends the code that they know"
  expect is_allowed("ann", it => it.choirs.put("1", Choir { ..without_bo, code: "NEW" }))
}

fn encore(ring: List<Text> = ["ann", "bo", "cy"], now: Moment = saved_at) -> Performance {
  Performance(ring, :chapel, List.filled(8, [0]), nobody, now) catch _ { never }
}

fn set_count(edit state: State, count: Int) {
  _ = state.choirs.update("1", choir => { choir.performance_count = count })
}

fn begin(edit state: State, number: Int, game: Performance) {
  set_count(edit state, number)
  state.put_performance("1", number, game)
}

test "the host begins a performance afresh, and it lasts as long as its choir" {
  rule = "the host begins a performance afresh, and it lasts as long as its choir"
  expect is_allowed("ann", it => begin(edit it, 2, encore()))
  expect not is_allowed("bo", it => begin(edit it, 2, encore()))
  expect objection(resting(), "bo", it => it.put_performance("1", 2, encore())) == rule
  expect objection(resting(), "ann", it => it.performances.remove(("1", 1))) == rule

  var chosen = encore(), struck = encore(), called_off = encore(), dropless = encore()
  chosen.choose(0, 1, :up, nobody, saved_at)
  struck.strike_fork(0, 1, 2)
  called_off.call_off()
  performance.forge_drops(edit dropless, [[0], [0], [0], [0], [0], [0], [0], [3]])
  for stale in [chosen, struck, called_off, dropless, encore(now: saved_at - 1m)] {
    expect objection(resting(), "ann", it => begin(edit it, 2, stale)) == rule
  }
}

test "a new performance is its choir's next, and has its ring" {
  rule = "a new performance is its choir's next, and has its ring"
  other_ring: List<Text> =
    each(["ann", "cy", "bo"], ["ann", "bo", "mal"], ["ann", "bo", "cy", "di"])
  expect objection(resting(), "ann", it => begin(edit it, 2, encore(ring: other_ring))) == rule
  expect objection(resting(), "ann", it => begin(edit it, 3, encore())) == rule
  expect objection(resting(), "ann", it => it.put_performance("1", 2, encore())) == rule
  expect objection(resting(), "ann", it => {
    set_count(edit it, 2)
    it.performances.put(("1", 2), Private("another choir", encore()))
  }) == rule
}

test "a choir counts its performances, and takes them with it" {
  rule = "a choir counts its performances, and takes them with it"
  count = each(0, 2)
  expect objection(resting(), "ann", it => set_count(edit it, count)) == rule
  expect objection(resting(), "ann", it => it.choirs.remove("1")) == rule
  expect objection(State {}, "ann", it => it.choirs.put("1", anns_choir(["ann"]))) == rule
}

test "while a choir sings, its ring is fixed and it can't begin again" {
  (singing, rule) =
    (with_game(sample_game()), "while a choir sings, its ring is fixed and it can't begin again")
  (user_id, changed) = each(
    ("ann", anns_choir(["bo", "ann", "cy"])),
    ("bo", anns_choir(["ann", "cy"])),
    ("di", anns_choir(["ann", "bo", "cy", "di"])),
  )
  expect objection(singing, user_id, it => it.choirs.put("1", changed)) == rule
  expect objection(singing, "ann", it => begin(edit it, 2, encore())) == rule
  expect objection(singing, "ann", it => disband(edit it)) == rule

  new_code = Choir { ..anns_choir(["ann", "bo", "cy"]), code: "NEW" }
  expect objection(singing, "ann", it => it.choirs.put("1", new_code)) == ""
}

test "not even the host can change the drops" {
  expect may_play("ann", (edit game) => { game = new_game([0]) })
  expect not may_play("ann", (edit game) => { game = new_game([1]) })
}

test "nobody chooses, or strikes the fork, for someone else" {
  user_id = each("ann", "bo", "mal")
  expect may_play(user_id, game => game.choose(1, 1, :up, nobody, saved_at)) == (user_id == "bo")
  expect may_play(user_id, game => game.strike_fork(1, 1, 2)) == (user_id == "bo")
}

test "nobody is passed over before they've had a minute" {
  expect not may_play("ann", game => game.go_on(0, 1, copy game.ring, nobody, began + 1m))
}

test "nobody picks a stand-in's move, not even the host" {
  // Echo has dropped, so it should go up. Marina should hold.
  was = Performance(["ann", "echo", "marina"], :chapel, List.filled(8, [1]), nobody, began - 1m)
  var next = copy was
  next.choose(0, 1, :hold, nobody, saved_at)
  expect objection_to_turn("ann", was, next) == ""

  (seat, move) = each((1, some(Move.hold)), (1, some(:down)), (1, none), (2, some(:up)))
  performance.forge_move(edit next, 1, seat, move)
  expect objection_to_turn("ann", was, next) == "a stand-in's move follows from what it hears"
}

test "only the host calls a performance off, and nobody changes its hall" {
  user_id = each("ann", "bo", "mal", "")
  var called_off = sample_game(), moved = sample_game()
  called_off.call_off()
  expect objection_to_turn(user_id, sample_game(), called_off)
    == if user_id == "ann" { "" } else { "only the host calls a performance off" }

  performance.forge_hall(edit moved, :abbey)
  expect objection_to_turn(user_id, sample_game(), moved) == "what has been sung is never rewritten"
}

// Ann and Bo have chosen in the second verse, which began a minute before `saved_at`.
fn waiting_for_cy() -> Performance {
  var game = new_game([0])
  for seat in 0..3 { game.choose(seat, 1, :hold, nobody, saved_at - 1m) }
  for seat in 0..2 { game.choose(seat, 2, :up, nobody, saved_at - 1m) }
  game
}

const in_its_verse = "a choice or a fork counts once, in its own verse"

test "the fork isn't struck for an earlier verse or a later one, or twice in one" {
  (was, verse) = (waiting_for_cy(), each(0, 1, 2, 3))
  var next = copy was
  performance.forge_strike(edit next, Strike { seat: 1, verse })
  expect objection_to_turn("bo", was, next) == if verse == 2 { "" } else { in_its_verse }
  performance.forge_strike(edit next, Strike { seat: 1, verse })
  expect objection_to_turn("bo", was, next) == in_its_verse
}

test "the choice that ends a verse isn't carried into the next" {
  var next = waiting_for_cy()
  next.choose(2, 2, :down, nobody, saved_at)
  expect objection_to_turn("cy", waiting_for_cy(), next) == ""
  performance.forge_choice(edit next, 2, :down)
  expect objection_to_turn("cy", waiting_for_cy(), next) == in_its_verse
}

test "only a singer who has chosen goes on, and the last choice can't leave a verse open" {
  rule = "a verse is ended by the last that it waits for, or by one who goes on"
  var gone_on = waiting_for_cy(), stuck = waiting_for_cy()
  gone_on.go_on(0, 2, copy gone_on.ring, nobody, saved_at)
  (user_id, has_chosen) = each(("ann", true), ("bo", true), ("cy", false), ("mal", false))
  expect objection_to_turn(user_id, waiting_for_cy(), gone_on) == if has_chosen { "" } else { rule }
  performance.forge_choice(edit stuck, 2, :hold)
  expect objection_to_turn("cy", waiting_for_cy(), stuck) == rule
}

test "a choir never passes to a stand-in" {
  var state = resting()
  choir = anns_choir(["ann", "bo", "echo"])
  state.choirs.put("1", choir)
  (host_id, expected) = each(("bo", ""), ("echo", "a choir never passes to a stand-in"))
  expect objection(state, "ann", it => it.choirs.put("1", Choir { ..choir, host_id })) == expected
}

test "a change of host ends the question, and changes nothing else" {
  rule = "a change of host ends the question, and changes nothing else"
  bos = Choir { ..anns_choir(["ann", "bo", "cy"]), host_id: "bo" }
  tampered = each(
    Choir { ..bos, code: "NEW" },
    Choir { ..bos, title: "Owls" },
    Choir { ..bos, ring: ["bo", "cy"] },
    Choir { ..bos, question: bos_question },
  )
  expect objection(resting(), "ann", it => it.choirs.put("1", tampered)) == rule

  singing = with_game(sample_game())
  expect objection(singing, "ann", it => it.choirs.put("1", bos)) == ""
  expect objection(singing, "ann", it => {
    it.choirs.put("1", bos)
    it.put_performance("1", 1, called_off_game())
  }) == rule
}

const bos_question = Question { asker_id: "bo", asked_at: saved_at }

fn with_question(question: Question?) -> State {
  var state = resting()
  set_question(edit state, question)
  state
}

fn set_question(edit state: State, question: Question?) {
  _ = state.choirs.update("1", choir => { choir.question = question })
}

test "a question keeps the name of the singer who asked, and the time" {
  rule = "a question keeps the name of the singer who asked, and the time"
  expect is_allowed("bo", it => set_question(edit it, bos_question))
  (user_id, asker_id, asked_at) = each(
    ("bo", "bo", saved_at - 1s),
    ("bo", "bo", saved_at + 1s),
    ("cy", "bo", saved_at),
    ("ann", "ann", saved_at),
    ("mal", "mal", saved_at),
  )
  forged = Question { asker_id, asked_at }
  expect objection(resting(), user_id, it => set_question(edit it, forged)) == rule

  standing = with_question(Question { asker_id: "cy", asked_at: began })
  expect objection(standing, "ann", it => set_question(edit it, forged)) == rule
  expect objection(standing, "bo", it => set_question(edit it, bos_question)) != ""
}

test "a question ends just with an answer, a beginning or a new host" {
  rule = "a question ends just with an answer, a beginning or a new host"
  asked = with_question(bos_question)
  expect objection(asked, "ann", it => set_question(edit it, none)) == ""
  expect objection(asked, "bo", it => set_question(edit it, none)) != ""
  expect objection(asked, "bo", it => it.choirs.put("1", anns_choir(["ann", "cy"]))) != ""
  expect objection(asked, "ann", it => it.choirs.put("1", anns_choir(["bo", "ann", "cy"]))) == rule
  expect objection(asked, "ann", it => begin(edit it, 2, encore())) == rule
  expect objection(asked, "ann", it => {
    begin(edit it, 2, encore())
    set_question(edit it, none)
  }) == ""
}

test "a host loses a choir only by choice, or by seven days' silence" {
  rule = "a host loses a choir only by choice, or by seven days' silence"
  bos = Choir { ..anns_choir(["ann", "bo", "cy"]), host_id: "bo" }
  expect objection(resting(), "bo", it => it.choirs.put("1", bos)) == rule

  (age, expected) = each((-168h, rule), (0s, rule), (168h - 1ms, rule), (168h, ""), (9000h, ""))
  asked = with_question(Question { asker_id: "di", asked_at: saved_at - age })
  expect objection(asked, "bo", it => it.choirs.put("1", bos)) == expected
  expect objection(asked, "ann", it => it.choirs.put("1", bos)) == ""
  expect objection(asked, "cy", it => it.choirs.put("1", bos))
    == "only the host changes a choir, apart from what any singer may do"
}

test "a stranger can't join and take over in one change" {
  abandoned = with_question(Question { asker_id: "bo", asked_at: saved_at - 168h })
  mals = Choir { ..anns_choir(["ann", "bo", "cy", "mal"]), host_id: "mal" }
  expect objection(abandoned, "mal", it => it.choirs.put("1", mals))
    == "only the host changes a choir, apart from what any singer may do"
}

// ## Being away

const goes_fairly = "I become away only by my own wish, or after a minute"

fn set_away(edit state: State, ids: [Text]) {
  _ = state.choirs.update("1", choir => { choir.away = Set.of(ids) })
}

test "nobody, not even the host, marks someone else away or brings them back" {
  user_id = each("ann", "bo", "cy", "mal")
  expect objection(resting(), user_id, it => set_away(edit it, ["bo"]))
    == if user_id == "bo" { "" } else { goes_fairly }

  var without_bo = resting()
  set_away(edit without_bo, ["bo"])
  expect objection(without_bo, user_id, it => set_away(edit it, []))
    == if user_id == "bo" { "" } else { "only I can bring myself back" }
}

test "stepping away neither asks nor answers whether the host is still there" {
  (user_id, was, next) = each<(Text, Question?, Question?)>(
    ("bo", none, some(bos_question)),
    ("ann", some(bos_question), none),
  )
  expect objection(with_question(was), user_id, it => set_question(edit it, next)) == ""
  expect objection(with_question(was), user_id, it => {
    set_question(edit it, next)
    set_away(edit it, [user_id])
  }) != ""
}

// As `objection_to_turn`, where these people are away before the turn, and these after it.
fn objection_with_away(
  user_id: Str,
  was: Performance,
  was_away: [Text],
  next: Performance,
  away: [Text],
) -> Text {
  var state = with_game(was)
  set_away(edit state, was_away)
  objection(state, user_id, it => {
    set_away(edit it, away)
    it.put_performance("1", 1, next)
  })
}

// The performance, once its verse has been made to end as if these people were away.
fn ended(take game: Performance, away: [Text]) -> Performance {
  performance.forge_ending(edit game, Set.of(away), saved_at)
  game
}

test "my part is sung by ear just when I'm away and haven't chosen" {
  rule = "my part is sung by ear just when I'm away and haven't chosen"
  (was, sung_for_cy) = (waiting_for_cy(), ended(waiting_for_cy(), ["cy"]))
  expect objection_with_away("cy", was, [], sung_for_cy, ["cy"]) == ""
  expect objection_with_away("ann", was, [], sung_for_cy, []) == rule
  expect objection_with_away("cy", was, [], ended(was, []), ["cy"]) == rule

  var steered = copy sung_for_cy, mislabeled = copy sung_for_cy, unmarked = copy sung_for_cy
  performance.forge_move(edit steered, 2, 2, :down)
  performance.forge_sung_for(edit mislabeled, 2, [1, 2])
  performance.forge_sung_for(edit unmarked, 2, [])
  for forged in [steered, mislabeled, unmarked] {
    expect objection_with_away("cy", was, ["bo"], forged, ["bo", "cy"]) == rule
  }

  var rewritten = copy was
  performance.forge_sung_for(edit rewritten, 1, [0])
  expect objection_to_turn("ann", was, rewritten) == "what has been sung is never rewritten"
}

test "no verse ends unless a person has chosen in it" {
  everyone: List<Text> = ["ann", "bo", "cy"]
  expect objection_with_away("cy", encore(), ["ann", "bo"], ended(encore(), everyone), everyone)
    == "no verse ends unless a person has chosen in it"
}

test "stepping away passes nobody over" {
  var late = encore(now: saved_at - 1m)
  late.choose(0, 1, :up, nobody, saved_at)
  expect objection_with_away("bo", late, [], ended(late, ["bo"]), ["bo"])
    == "a verse is ended by the last that it waits for, or by one who goes on"
}

// A verse that began two minutes ago without Cy. Only Ann has chosen.
fn begun_without_cy() -> Performance {
  (away, start) = (Set.of<Text>(["cy"]), saved_at - 2m)
  var game = Performance(["ann", "bo", "cy"], :chapel, List.filled(8, [0]), away, start)
  game.choose(0, 1, :up, away, start)
  game
}

fn returned(take game: Performance, at: Moment) -> Performance {
  performance.forge_return(edit game, "cy", at)
  game
}

test "a minute runs from the verse's start, or a first return" {
  (was, rule) = (begun_without_cy(), "a minute runs from the verse's start, or a first return")
  expect objection_with_away("cy", was, ["cy"], returned(was, saved_at), []) == ""
  expect objection_with_away("cy", was, ["cy"], returned(was, saved_at + 1s), []) == rule
  expect objection_with_away("ann", was, ["cy"], returned(was, saved_at), ["cy"]) == rule
  back = returned(was, saved_at - 5s)
  expect objection_with_away("cy", back, ["cy"], returned(was, saved_at), []) == rule
  expect objection_to_turn("ann", back, was) == rule

  var forgetful = each(copy was, ended(was, ["cy"]))
  performance.forge_began_away(edit forgetful, nobody)
  expect objection_with_away("ann", was, ["cy"], forgetful, ["cy"]) == rule
}

test "someone who has come back isn't passed over until a minute after that" {
  rule = "nobody is passed over before they've had a minute"
  (age, expected) = each((0s, rule), (1m - 1ms, rule), (1m, ""))
  was = returned(begun_without_cy(), saved_at - age)
  expect objection_to_turn("ann", was, ended(was, [])) == expected
}

test "only a singer who has chosen covers, as a verse ends, for one who had a minute and didn't" {
  (was, covered) = (waiting_for_cy(), ended(waiting_for_cy(), ["cy"]))
  expect objection_with_away("bo", was, [], covered, ["cy"]) == ""
  expect objection_with_away("mal", was, [], covered, ["cy"]) == goes_fairly
  expect objection_with_away("bo", was, [], was, ["cy"]) == goes_fairly
  expect objection_with_away("bo", was, [], ended(was, ["ann", "cy"]), ["ann", "cy"]) == goes_fairly

  both: List<Text> = ["bo", "cy"]
  (early, late) = (sample_game(), returned(begun_without_cy(), saved_at - 1m))
  just_back = returned(begun_without_cy(), saved_at - 59_999ms)
  expect objection_with_away("ann", late, [], ended(late, both), both) == ""
  for (user_id, game) in [("bo", late), ("ann", early), ("ann", just_back)] {
    expect objection_with_away(user_id, game, [], ended(game, both), both) == goes_fairly
  }
}
