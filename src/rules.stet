// The rules that `State.rules` tests after every change, under what each of them guards.
// state.tests breaks each one on purpose.
//
// `guard_rule` and `keeps_rule` both stop a change that breaks their rule. After `keeps_rule`, a
// `proved require` also has the prover show that no route or job could.
part of state

// ## Accounts

fn guard_accounts(before: State, after: State, edit tx: Tx) {
  only_own_name = after.names.all_changes(before.names, (id, _, _) => id == tx.user_id)
  tx.guard_rule(
    "only staff can set someone else's name",
    only_own_name or tx.role >= Role.staff.rank(),
  )

  // Every account is given a name as it's made.
  is_person = after.names.all_changes(before.names, (id, _, _) => not is_stand_in(id))
  tx.guard_rule("no account has a stand-in's id", is_person)
}

// ## Changing the host

fn guard_host(before: State, after: State, edit tx: Tx) {
  stays_mine = all_choir_edits(before, after, (was, next) => {
    next.host_id == was.host_id
      or was.host_id == tx.user_id
      or (was.question is some(question) and tx.now - question.asked_at >= 168h)
  })

  kept_host =
    tx.keeps_rule("a host loses a choir only by choice, or by seven days' silence", stays_mine)
  proved require kept_host

  // A founder is an account, and no account has a stand-in's id.
  to_a_person = all_choir_edits(before, after, (was, next) => {
    next.host_id == was.host_id or not is_stand_in(next.host_id)
  })

  kept_person = tx.keeps_rule("a choir never passes to a stand-in", to_a_person)
  proved require kept_person

  keeps_choir = all_choir_edits(before, after, (was, next) => {
    next.host_id == was.host_id or is_only_new_host(was, next)
  })

  keeps_performances = after.performances.all_changes(before.performances, (key, _, _) => {
    (some(was), some(next)) = (before.choirs.get(key.0), after.choirs.get(key.0)) else return true
    next.host_id == was.host_id
  })

  kept_the_rest = tx.keeps_rule(
    "a change of host ends the question, and changes nothing else",
    keeps_choir and keeps_performances,
  )
  proved require kept_the_rest
}

fn is_only_new_host(was: Choir, next: Choir) -> Bool {
  was.ring.has(next.host_id) and next == Choir { ..was, host_id: next.host_id, question: none }
}

// ## Asking whether the host is still there

fn guard_question(before: State, after: State, edit tx: Tx) {
  asks_now = after.choirs.all_changes(before.choirs, (_, old_choir, new_choir) => {
    asked = new_choir?.question else return true
    was = old_choir else return false
    if was.question is some(standing) { return asked == standing }
    asked == Question { asker_id: tx.user_id, asked_at: tx.now }
      and was.ring.has(tx.user_id)
      and was.host_id != tx.user_id
  })

  kept_asking =
    tx.keeps_rule("a question keeps the name of the singer who asked, and the time", asks_now)
  proved require kept_asking

  ends_by_host = all_choir_edits(before, after, (was, next) => {
    if next.host_id != was.host_id or next.performance_count != was.performance_count {
      return next.question is none
    }

    is_answer = was.host_id == tx.user_id and next == Choir { ..was, question: none }
    was.question is none or next.question is not none or is_answer
  })

  kept_question =
    tx.keeps_rule("a question ends just with an answer, a beginning or a new host", ends_by_host)
  proved require kept_question
}

// ## The ring

fn guard_ring(before: State, after: State, edit tx: Tx) {
  by_choice = all_newcomers(before, after, id => id == tx.user_id)
  kept_choice = tx.keeps_rule("nobody is put in a ring by someone else", by_choice)
  proved require kept_choice

  has_room =
    all_newcomers(before, after, id => after.choirs.count_by(it => it.singer, id) <= most_choirs)
  kept_room = tx.keeps_rule("nobody enters more choirs than the limit", has_room)
  proved require kept_room

  // Every singer has seen the code, and it's all that they would need to come back.
  removal_lasts = all_choir_edits(before, after, (was, next) => {
    next.code != was.code
      or was.ring.all(id => next.ring.has(id) or id == tx.user_id or is_stand_in(id))
  })

  kept_removal = tx.keeps_rule("removing a person ends the code that they know", removal_lasts)
  proved require kept_removal

  ring_is_fixed = after.choirs.all_changes(before.choirs, (id, old_choir, new_choir) => {
    was = old_choir else return true
    not is_under_way(before, id, was.performance_count)
      or (new_choir is some(next)
        and next.ring == was.ring
        and next.performance_count == was.performance_count)
  })

  kept_ring =
    tx.keeps_rule("while a choir sings, its ring is fixed and it can't begin again", ring_is_fixed)
  proved require kept_ring
}

// Tests each person who has entered a ring, as its founder or by joining.
fn all_newcomers(before: State, after: State, is_fair: pure fn(Text) -> Bool) -> Bool {
  after.choirs.all_changes(before.choirs, (_, old_choir, new_choir) => {
    newcomers(old_choir, new_choir).all(id => is_fair(id))
  })
}

fn newcomers(old_choir: Choir?, new_choir: Choir?) -> List<Text> {
  next = new_choir else return []
  next.ring.filter(id => not is_stand_in(id) and old_choir?.ring.has(id) != true)
}

fn is_under_way(state: State, choir_id: Str, number: Int) -> Bool {
  row = state.performances.get((choir_id, number)) else return false
  row.owner == choir_id and not open(row).is_over()
}

// ## Who is away

fn guard_presence(before: State, after: State, edit tx: Tx) {
  goes_fairly = after.choirs.all_changes(before.choirs, (choir_id, old_choir, new_choir) => {
    next = new_choir else return true
    latest = (choir_id, next.performance_count)
    next.away.all(id => {
      if old_choir?.away.has(id) == true or id == tx.user_id { return true }
      (some(was), some(sung)) =
        (before.performances.get(latest), after.performances.get(latest)) else return false
      performance.covers_for(id, tx.user_id, tx.now, open(was), open(sung))
    })
  })

  kept_going = tx.keeps_rule("I become away only by my own wish, or after a minute", goes_fairly)
  proved require kept_going

  returns_willingly = all_choir_edits(before, after, (was, next) => {
    was.away.all(id => next.away.has(id) or id == tx.user_id or not next.ring.has(id))
  })

  kept_returning = tx.keeps_rule("only I can bring myself back", returns_willingly)
  proved require kept_returning
}

// ## Beginning, calling off and keeping performances

fn guard_performances(before: State, after: State, edit tx: Tx) {
  // With this, the count names the only performance that can be under way.
  count_is_right = after.choirs.all_changes(before.choirs, (id, old_choir, new_choir) => {
    next = new_choir else return after.performances.count_under(id) == 0
    was = old_choir else return next.performance_count == 0
    latest = (id, next.performance_count)
    next.performance_count == was.performance_count
      or (after.performances.has(latest) and not before.performances.has(latest))
  })

  kept_count =
    tx.keeps_rule("a choir counts its performances, and takes them with it", count_is_right)
  proved require kept_count

  host_begins = after.performances.all_changes(before.performances, (key, old_row, new_row) => {
    (old_row is not none and new_row is not none)
      or (before.choirs.get(key.0)?.host_id == tx.user_id
        and if new_row is some(row) {
          after.choirs.get(key.0) is some(choir) and open(row).is_fresh(choir.away, tx.now)
        } else {
          not after.choirs.has(key.0)
        })
  })

  kept_beginning = tx.keeps_rule(
    "the host begins a performance afresh, and it lasts as long as its choir",
    host_begins,
  )
  proved require kept_beginning

  fits_choir = after.performances.all_changes(before.performances, (key, old_row, new_row) => {
    row = new_row else return true
    row.owner == key.0 and (old_row is not none or is_next_for_choir(before, after, key, open(row)))
  })

  kept_fit = tx.keeps_rule("a new performance is its choir's next, and has its ring", fits_choir)
  proved require kept_fit

  host_calls_off = all_performance_edits(before, after, (choir_id, was, next) => {
    next.is_called_off == was.is_called_off or before.choirs.get(choir_id)?.host_id == tx.user_id
  })

  kept_calling_off = tx.keeps_rule("only the host calls a performance off", host_calls_off)
  proved require kept_calling_off

  past_is_fixed = all_turns(before, after, performance.keeps_the_past)
  kept_past = tx.keeps_rule("what has been sung is never rewritten", past_is_fixed)
  proved require kept_past
}

fn is_next_for_choir(before: State, after: State, key: (Text, Int), game: Performance) -> Bool {
  (choir_id, number) = key
  (some(was), some(next)) =
    (before.choirs.get(choir_id), after.choirs.get(choir_id)) else return false
  number - 1 == was.performance_count
    and number == next.performance_count
    and game.ring == was.ring
    and game.ring == next.ring
}

// ## Moves and strikes

fn guard_moves(before: State, after: State, edit tx: Tx) {
  own_choice =
    all_turns(before, after, (was, next) => performance.chooses_only_for(tx.user_id, was, next))
  kept_choices = tx.keeps_rule("nobody chooses for another person", own_choice)
  proved require kept_choices

  by_ear = all_turns(before, after, performance.stand_ins_sing_by_ear)
  kept_stand_ins = tx.keeps_rule("a stand-in's move follows from what it hears", by_ear)
  proved require kept_stand_ins

  only_the_away = all_turns_with_away(before, after, performance.sings_only_for)
  kept_covers =
    tx.keeps_rule("my part is sung by ear just when I'm away and haven't chosen", only_the_away)
  proved require kept_covers

  own_strike =
    all_turns(before, after, (was, next) => performance.strikes_only_for(tx.user_id, was, next))
  kept_strikes = tx.keeps_rule("nobody strikes the fork for someone else", own_strike)
  proved require kept_strikes

  in_its_verse = all_turns(before, after, performance.counts_in_its_verse)
  kept_verse = tx.keeps_rule("a choice or a fork counts once, in its own verse", in_its_verse)
  proved require kept_verse
}

// ## When a verse ends

fn guard_verse_endings(before: State, after: State, edit tx: Tx) {
  is_on_time = all_turns_with_away(before, after, (away, was, next) => {
    performance.keeps_time(tx.user_id, tx.now, away, was, next)
  })

  kept_time = tx.keeps_rule("a minute runs from the verse's start, or a first return", is_on_time)
  proved require kept_time

  has_waited =
    all_turns(before, after, (was, next) => performance.waits_for_everyone(tx.now, was, next))
  kept_waiting = tx.keeps_rule("nobody is passed over before they've had a minute", has_waited)
  proved require kept_waiting

  someone_chose = all_turns(before, after, performance.has_a_chooser)
  kept_chooser = tx.keeps_rule("no verse ends unless a person has chosen in it", someone_chose)
  proved require kept_chooser

  by_a_chooser = all_turns_with_away(before, after, (away, was, next) => {
    performance.is_ended_by_a_chooser(tx.user_id, away, was, next)
  })

  kept_ending = tx.keeps_rule(
    "a verse is ended by the last that it waits for, or by one who goes on",
    by_a_chooser,
  )
  proved require kept_ending
}

// ## The rows that a change has edited
// Each of these tests a row as it was and as it will be, and skips any that's added or removed.

fn all_choir_edits(before: State, after: State, is_fair: pure fn(Choir, Choir) -> Bool) -> Bool {
  after.choirs.all_changes(before.choirs, (_, old_choir, new_choir) => {
    (some(was), some(next)) = (old_choir, new_choir) else return true
    is_fair(was, next)
  })
}

// The test is also given the id of the performance's choir.
fn all_performance_edits(
  before: State,
  after: State,
  is_fair: pure fn(Text, Performance, Performance) -> Bool,
) -> Bool {
  after.performances.all_changes(before.performances, (key, old_row, new_row) => {
    (some(was), some(next)) = (old_row, new_row) else return true
    is_fair(key.0, open(was), open(next))
  })
}

// For a test in fair_play.stet.
fn all_turns(
  before: State,
  after: State,
  is_fair: pure fn(Performance, Performance) -> Bool,
) -> Bool {
  all_performance_edits(before, after, (_, was, next) => is_fair(was, next))
}

// The same, for one that has to know who is away after the change.
fn all_turns_with_away(
  before: State,
  after: State,
  is_fair: pure fn(Away, Performance, Performance) -> Bool,
) -> Bool {
  all_performance_edits(before, after, (choir_id, was, next) => {
    after.choirs.get(choir_id) is some(choir) and is_fair(choir.away, was, next)
  })
}

fn open(row: Private<Performance>) -> read Performance {
  row.read(private_rows.read_as(row.owner)) else panic("a row's owner can read it")
}
