// What the server saves, and the rules that it follows. Rows are held in memory, and each change is
// synced to a log on disk before the reply is sent.
import server/members
import server/private_rows { Private }
import server/saved_state
import server/store
import ../share/ring { Away }
import ./choir { Choir, Question }
import ./performance { Performance }
import ./roles { Role }
import ./stand_ins { is_stand_in }

// A form shows the message that follows each `where`.
pub type UserName = Text
  where not it.is_blank() and it.char_count() <= 100, "Enter a name of up to 100 characters."

// Without a limit, one account could make its own list of choirs too large for the server to send.
pub const most_choirs = 100

pub data ChoirIndexes { singer: store.Index<Text>, code: store.Index<Text> }

pub ChoirIndexes is store.Indexes<Text, Choir> {
  fn add_keys(edit self, _id: Text, choir: Choir) {
    claim every id: Text {
      @singer.has(id) == (old @singer.has(id) or choir.ring.has(id))
    }

    claim every code: Text {
      @code.has(code) == (old @code.has(code) or code == choir.code)
    }

    @code.add_unique(choir.code)
    for singer_id in choir.ring { @singer.add(singer_id) }
  }
}

pub type State {
  // By user id. Show these to others, and not email addresses.
  pub names: store.Table<Text, UserName> = store.Table(),
  pub choirs: store.Table<Text, Choir, store.InMemory, ChoirIndexes> = store.Table(),  // by id

  // By the choir's id and the performance's number. Each row's owner is its choir.
  pub performances: store.Table<(Text, Int), Private<Performance>> = store.Table(),
}

pub State is store.Tables

pub fn State.put_performance(edit self, choir_id: Str, number: Int, take game: Performance) {
  @performances.put((choir_id, number), Private(choir_id, game))
}

// For claims, which may look inside any row.
pub spec fn State.saved_performance(self, choir_id: Str, number: Int) -> Performance? {
  try (try @performances.row((choir_id, number))).read(private_rows.read_as(choir_id))
}

pub const database = saved_state.Database<State>.new()

// Users sign in with an email address that they've shown is theirs. Their session is in a cookie.
pub const store_options: saved_state.Options = saved_state.Options {
  members: members.Options {
    token_transport: :cookie,
    names: :confirmed_emails,
    // So that an admin who leaves can be removed by another. Any admin can then demote or disable
    // the rest, so say that in your README.
    top_role: Role.admin.rank(),
  },
}

pub State is saved_state.Stored {
  keeps_members = true
  keeps_jobs = true
  staff_role = Role.staff.rank()  // The lowest rank for an export that takes `Staff`.

  // This runs after every change, whichever mutation, job or sign-up made it. If a rule is broken,
  // nothing is saved. state.tests breaks each one on purpose.
  fn rules(before: State, after: State, edit tx: saved_state.Tx) {
    // A new table won't compile until it's listed here. Give it a rule, or write `name: _`.
    State { names, choirs, performances } = after

    only_own_name = names.all_changes(before.names, (member_id, _, _) => member_id == tx.user_id)
    tx.guard_rule(
      "only staff can set someone else's name",
      only_own_name or tx.role >= Role.staff.rank(),
    )

    // Every account is given a name as it's made.
    is_person = names.all_changes(before.names, (member_id, _, _) => not is_stand_in(member_id))
    tx.guard_rule("no account has a stand-in's id", is_person)

    only_host = choirs.all_changes(before.choirs, (_, old_choir, new_choir) => {
      may_change_choir(tx.user_id, old_choir, new_choir)
    })

    kept_only_host =
      tx.keeps_rule("only the host changes a choir, apart from what any singer may do", only_host)
    proved require kept_only_host

    stays_mine = choirs.all_changes(before.choirs, (_, old_choir, new_choir) => {
      (some(was), some(next)) = (old_choir, new_choir) else return true
      next.host_id == was.host_id
        or was.host_id == tx.user_id
        or (was.question is some(question) and tx.now - question.asked_at >= 168h)
    })

    kept_host =
      tx.keeps_rule("a host loses a choir only by choice, or by seven days' silence", stays_mine)
    proved require kept_host

    // A founder is an account, and no account has a stand-in's id.
    to_a_person = choirs.all_changes(before.choirs, (_, old_choir, new_choir) => {
      (some(was), some(next)) = (old_choir, new_choir) else return true
      next.host_id == was.host_id or not is_stand_in(next.host_id)
    })

    kept_person = tx.keeps_rule("a choir never passes to a stand-in", to_a_person)
    proved require kept_person

    keeps_choir = choirs.all_changes(before.choirs, (_, old_choir, new_choir) => {
      (some(was), some(next)) = (old_choir, new_choir) else return true
      next.host_id == was.host_id or is_only_new_host(was, next)
    })

    keeps_performances = performances.all_changes(before.performances, (key, _, _) => {
      (some(was), some(next)) = (before.choirs.get(key.0), choirs.get(key.0)) else return true
      next.host_id == was.host_id
    })

    kept_the_rest = tx.keeps_rule(
      "a change of host ends the question, and changes nothing else",
      keeps_choir and keeps_performances,
    )
    proved require kept_the_rest

    asks_now = choirs.all_changes(before.choirs, (_, old_choir, new_choir) => {
      asked = new_choir?.question else return true
      was = old_choir else return false
      if was.question is some(standing) { return asked == standing }
      asked == Question { asker_id: tx.user_id, asked_at: tx.now }
        and was.ring.has(tx.user_id)
        and was.host_id != tx.user_id
    })

    kept_asking =
      tx.keeps_rule("a question keeps the name of the singer who asked, and the time", asks_now)
    proved require kept_asking

    ends_by_host = choirs.all_changes(before.choirs, (_, old_choir, new_choir) => {
      (some(was), some(next)) = (old_choir, new_choir) else return true
      if next.host_id != was.host_id or next.performance_count != was.performance_count {
        return next.question is none
      }

      is_answer = was.host_id == tx.user_id and next == Choir { ..was, question: none }
      was.question is none or next.question is not none or is_answer
    })

    kept_question =
      tx.keeps_rule("a question ends just with an answer, a beginning or a new host", ends_by_host)
    proved require kept_question

    by_choice = choirs.all_changes(before.choirs, (_, old_choir, new_choir) => {
      newcomers(old_choir, new_choir).all(id => id == tx.user_id)
    })

    kept_choice = tx.keeps_rule("nobody is put in a ring by someone else", by_choice)
    proved require kept_choice

    has_room = choirs.all_changes(before.choirs, (_, old_choir, new_choir) => {
      newcomers(old_choir, new_choir).all(id => choirs.count_by(it => it.singer, id) <= most_choirs)
    })

    kept_room = tx.keeps_rule("nobody enters more choirs than the limit", has_room)
    proved require kept_room

    goes_fairly = choirs.all_changes(before.choirs, (choir_id, old_choir, new_choir) => {
      next = new_choir else return true
      latest = (choir_id, next.performance_count)
      next.away.all(id => {
        if old_choir?.away.has(id) == true or id == tx.user_id { return true }
        (some(was), some(sung)) =
          (before.performances.get(latest), performances.get(latest)) else return false
        performance.covers_for(id, tx.user_id, tx.now, open(was), open(sung))
      })
    })

    kept_going = tx.keeps_rule("I become away only by my own wish, or after a minute", goes_fairly)
    proved require kept_going

    returns_willingly = choirs.all_changes(before.choirs, (_, old_choir, new_choir) => {
      (some(was), some(next)) = (old_choir, new_choir) else return true
      was.away.all(id => next.away.has(id) or id == tx.user_id or not next.ring.has(id))
    })

    kept_returning = tx.keeps_rule("only I can bring myself back", returns_willingly)
    proved require kept_returning

    // Every singer has seen the code, and it's all that they would need to come back.
    removal_lasts = choirs.all_changes(before.choirs, (_, old_choir, new_choir) => {
      (some(was), some(next)) = (old_choir, new_choir) else return true
      next.code != was.code
        or was.ring.all(id => next.ring.has(id) or id == tx.user_id or is_stand_in(id))
    })

    kept_removal = tx.keeps_rule("removing a person ends the code that they know", removal_lasts)
    proved require kept_removal

    ring_is_fixed = choirs.all_changes(before.choirs, (id, old_choir, new_choir) => {
      was = old_choir else return true
      not is_under_way(before, id, was.performance_count)
        or (new_choir is some(next)
          and next.ring == was.ring
          and next.performance_count == was.performance_count)
    })

    kept_ring = tx.keeps_rule(
      "while a choir sings, its ring is fixed and it can't begin again",
      ring_is_fixed,
    )
    proved require kept_ring

    // With this, the count names the only performance that can be under way.
    count_is_right = choirs.all_changes(before.choirs, (id, old_choir, new_choir) => {
      next = new_choir else return performances.count_under(id) == 0
      was = old_choir else return next.performance_count == 0
      latest = (id, next.performance_count)
      next.performance_count == was.performance_count
        or (performances.has(latest) and not before.performances.has(latest))
    })

    kept_count =
      tx.keeps_rule("a choir counts its performances, and takes them with it", count_is_right)
    proved require kept_count

    host_begins = performances.all_changes(before.performances, (key, old_row, new_row) => {
      (old_row is not none and new_row is not none)
        or (before.choirs.get(key.0)?.host_id == tx.user_id
          and if new_row is some(row) {
            choirs.get(key.0) is some(choir) and open(row).is_fresh(choir.away, tx.now)
          } else {
            not choirs.has(key.0)
          })
    })

    kept_beginning = tx.keeps_rule(
      "the host begins a performance afresh, and it lasts as long as its choir",
      host_begins,
    )
    proved require kept_beginning

    fits_choir = performances.all_changes(before.performances, (key, old_row, new_row) => {
      row = new_row else return true
      row.owner == key.0
        and (old_row is not none or is_next_for_choir(before, after, key, open(row)))
    })

    kept_fit = tx.keeps_rule("a new performance is its choir's next, and has its ring", fits_choir)
    proved require kept_fit

    past_is_fixed = all_turns(before, after, performance.keeps_the_past)
    kept_past = tx.keeps_rule("what has been sung is never rewritten", past_is_fixed)
    proved require kept_past

    own_choice =
      all_turns(before, after, (was, next) => performance.chooses_only_for(tx.user_id, was, next))
    kept_choices = tx.keeps_rule("nobody chooses for another person", own_choice)
    proved require kept_choices

    by_ear = all_turns(before, after, performance.stand_ins_sing_by_ear)
    kept_stand_ins = tx.keeps_rule("a stand-in's move follows from what it hears", by_ear)
    proved require kept_stand_ins

    only_the_away = all_turns_with_away(before, after, performance.sings_only_for)
    kept_covers =
      tx.keeps_rule("my part is sung by ear just when I'm away and haven't chosen", only_the_away)
    proved require kept_covers

    own_strike =
      all_turns(before, after, (was, next) => performance.strikes_only_for(tx.user_id, was, next))
    kept_strikes = tx.keeps_rule("nobody strikes the fork for someone else", own_strike)
    proved require kept_strikes

    is_on_time = all_turns_with_away(
      before,
      after,
      (away, was, next) => performance.keeps_time(tx.user_id, tx.now, away, was, next),
    )
    kept_time = tx.keeps_rule("a minute runs from the verse's start, or a first return", is_on_time)
    proved require kept_time

    has_waited =
      all_turns(before, after, (was, next) => performance.waits_for_everyone(tx.now, was, next))
    kept_waiting = tx.keeps_rule("nobody is passed over before they've had a minute", has_waited)
    proved require kept_waiting

    someone_chose = all_turns(before, after, performance.has_a_chooser)
    kept_chooser = tx.keeps_rule("no verse ends unless a person has chosen in it", someone_chose)
    proved require kept_chooser

    by_a_chooser = all_turns_with_away(
      before,
      after,
      (away, was, next) => performance.is_ended_by_a_chooser(tx.user_id, away, was, next),
    )
    kept_ending = tx.keeps_rule(
      "a verse is ended by the last that it waits for, or by one who goes on",
      by_a_chooser,
    )
    proved require kept_ending

    in_its_verse = all_turns(before, after, performance.counts_in_its_verse)
    kept_verse = tx.keeps_rule("a choice or a fork counts once, in its own verse", in_its_verse)
    proved require kept_verse

    host_calls_off = performances.all_changes(before.performances, (key, old_row, new_row) => {
      (some(was), some(next)) = (old_row, new_row) else return true
      open(next).is_called_off == open(was).is_called_off
        or before.choirs.get(key.0)?.host_id == tx.user_id
    })

    kept_calling_off = tx.keeps_rule("only the host calls a performance off", host_calls_off)
    proved require kept_calling_off
  }
}

// Tests each performance that a change has edited.
fn all_turns(
  before: State,
  after: State,
  is_fair: pure fn(Performance, Performance) -> Bool,
) -> Bool {
  after.performances.all_changes(before.performances, (_, old_row, new_row) => {
    (some(was), some(next)) = (old_row, new_row) else return true
    is_fair(open(was), open(next))
  })
}

// The same, for a test that has to know who is away after the change.
fn all_turns_with_away(
  before: State,
  after: State,
  is_fair: pure fn(Away, Performance, Performance) -> Bool,
) -> Bool {
  after.performances.all_changes(before.performances, (key, old_row, new_row) => {
    (some(was), some(next)) = (old_row, new_row) else return true
    after.choirs.get(key.0) is some(choir) and is_fair(choir.away, open(was), open(next))
  })
}

fn open(row: Private<Performance>) -> read Performance {
  row.read(private_rows.read_as(row.owner)) else panic("a row's owner can read it")
}

fn is_under_way(state: State, choir_id: Str, number: Int) -> Bool {
  row = state.performances.get((choir_id, number)) else return false
  row.owner == choir_id and not open(row).is_over()
}

fn is_next_for_choir(before: State, after: State, key: (Text, Int), game: Performance) -> Bool {
  (choir_id, number) = key
  (some(was), some(next)) =
    (before.choirs.get(choir_id), after.choirs.get(choir_id)) else return false
  number - 1 == was.performance_count
    and number == next.performance_count
    and game.ring == was.ring
    and game.ring == next.ring
}

// The people who have entered a ring, as its founder or by joining.
fn newcomers(old_choir: Choir?, new_choir: Choir?) -> List<Text> {
  next = new_choir else return []
  next.ring.filter(id => not is_stand_in(id) and old_choir?.ring.has(id) != true)
}

fn is_only_new_host(was: Choir, next: Choir) -> Bool {
  was.ring.has(next.host_id) and next == Choir { ..was, host_id: next.host_id, question: none }
}

// A singer may join, leave, ask whether the host is still there, take over, or change who is away.
// Other rules say when.
fn may_change_choir(user_id: Str, old_choir: Choir?, new_choir: Choir?) -> Bool {
  was = old_choir else return new_choir?.host_id == user_id
  if was.host_id == user_id { return true }
  now = new_choir else return false
  if now.host_id == user_id and is_only_new_host(was, now) { return true }
  if (now.title, now.host_id, now.code) != (was.title, was.host_id, was.code) { return false }
  if now.performance_count != was.performance_count { return false }
  if now.question != was.question {
    return was.question is none and now.ring == was.ring and now.away == was.away
  }

  now.ring == was.ring
    or now.ring == was.ring.filter(id => id != user_id)
    or was.ring == now.ring.filter(id => id != user_id)
}
