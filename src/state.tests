// These tests break each rule in `State.rules` on purpose. The mutations never do, so nothing else
// would notice if a rule were weakened or removed.

// Returns whether the rules let `user_id` make this edit, starting from a State in which Ann
// hosts a choir.
fn is_allowed(user_id: Str, role: Int = 0, make_edit: fn(edit State)) -> Bool {
  var before = State {}
  before.choirs.insert("1", anns_choir(["ann", "bo", "cy"]))
  var after = copy before, tx = saved_state.fake_tx(user_id, Moment.epoch(), role)
  make_edit(edit after)
  saved_state.run_rules(before, after, edit tx)
  tx.broken_rule is none  // It's an Error, whose text() is the rule's message, or else its name.
}

fn anns_choir(ring: List<Text>) -> Choir {
  Choir { title: "Larks", host_id: "ann", code: "LARKS", ring }
}

test "only staff can set someone else's name" {
  expect is_allowed("ann", current => current.names.put("ann", "Ann"))
  expect not is_allowed("bo", current => current.names.put("ann", "Ann"))
  expect is_allowed("bo", Role.staff.rank(), current => current.names.put("ann", "Ann"))
}

test "only the host changes a choir" {
  user_id = each("ann", "bo", "di", "")
  is_host = user_id == "ann"
  expect is_allowed(user_id, it => it.choirs.put("2", Choir {
    ..anns_choir(["ann"]),
    code: "OWLS",
  })) == is_host

  expect is_allowed(user_id, it => it.choirs.put("1", anns_choir(["bo", "ann", "cy"]))) == is_host
  expect is_allowed(user_id, it => it.choirs.remove("1")) == is_host
}

test "anyone else may only put themselves in a ring, or take themselves out" {
  expect is_allowed("di", it => it.choirs.put("1", anns_choir(["ann", "bo", "cy", "di"])))
  expect is_allowed("bo", it => it.choirs.put("1", anns_choir(["ann", "cy"])))

  choir = anns_choir(["ann", "bo", "cy"])
  tampered = each(
    anns_choir(["ann", "bo", "cy", "di"]),
    anns_choir(["ann", "bo"]),
    anns_choir(["bo", "ann", "cy"]),
    Choir { ..choir, host_id: "bo" },
    Choir { ..anns_choir(["ann", "cy"]), code: "MINE" },
  )
  expect not is_allowed("bo", it => it.choirs.put("1", tampered))
}
