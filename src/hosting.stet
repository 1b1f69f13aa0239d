// Changing a choir's host. All of this works during a performance too.
import calls
import server/backend { Now, Tx, User }
import ./access
import ./account
import ./choir { Choir, Question }
import ./stand_ins { is_stand_in }
import ./state { State }

// The choir, if the user sings in it and isn't its host.
spec fn as_singer(db: State, user: User, choir_id: Str) -> Choir? {
  choir = try db.choirs.row(choir_id)
  if choir.ring.has(user.id) and choir.host_id != user.id { choir } else { none }
}

spec fn is_seven_days_old(question: Question?, now: Moment) -> Bool {
  question is some(asked) and (now - asked.asked_at).ms() >= 7 * 24 * 60 * 60 * 1000
}

// Whether the choir has this host and this question, and all else is as it was.
spec fn sets_only_hosting(
  before: State,
  after: State,
  choir_id: Text,
  host_id: Text,
  question: Question?,
) -> Bool {
  before.choirs.row(choir_id) is some(was)
    and after.choirs.row(choir_id) is some(next)
    and (next.host_id, next.question) == (host_id, question)
    and (next.title, next.code, next.ring) == (was.title, was.code, was.ring)
    and (next.performance_count, next.away) == (was.performance_count, was.away)
    and after.choirs.differs_only_at(before.choirs, choir_id)
    and identical(after.performances, before.performances)
}

export mutation hand_on(user: User, edit db: State, choir_id: Text, singer_id: Text) {
  claim succeeds
    == ((old db).choirs.row(choir_id) is some(was)
      and was.host_id == user.id
      and was.ring.has(singer_id)
      and singer_id != user.id
      and not is_stand_in(singer_id))
  claim if succeeds { sets_only_hosting(old db, db, choir_id, singer_id, none) }

  var choir = access.hosted_choir(db, user, choir_id)
  choir.pass_to(singer_id)
  db.choirs.put(choir_id, choir)
}

// Asks whether the host is still there. While that question stands, asking again changes nothing.
export mutation ask(user: User, edit db: State, edit tx: Tx, choir_id: Text) {
  claim succeeds == (as_singer(old db, user, choir_id) is not none)
  claim if as_singer(old db, user, choir_id) is some(was) {
    question = was.question else Question { asker_id: user.id, asked_at: tx.now }
    sets_only_hosting(old db, db, choir_id, was.host_id, question)
  }

  var choir = access.choir_hosted_by_another(db, user, choir_id)
  if choir.question is not none { return }
  choir.question = Question { asker_id: user.id, asked_at: tx.now }
  db.choirs.put(choir_id, choir)
}

// The host says "I'm still here".
export mutation answer(user: User, edit db: State, choir_id: Text) {
  claim succeeds == ((old db).choirs.row(choir_id)?.host_id == user.id)
  claim if succeeds { sets_only_hosting(old db, db, choir_id, user.id, none) }

  var choir = access.hosted_choir(db, user, choir_id)
  choir.question = none
  db.choirs.put(choir_id, choir)
}

// A query that takes the time is run every two seconds, so this is kept apart from `choirs.one`.
export query may_take_over(user: User, db: State, now: Now, choir_id: Text) -> Bool {
  claim if db.choirs.row(choir_id) is some(saved) and saved.ring.has(user.id) {
    succeeds and result == (saved.host_id != user.id and is_seven_days_old(saved.question, now))
  } else {
    fails
  }

  choir = access.choir(db, user, choir_id)
  choir.host_id != user.id and choir.may_be_taken_over(now)
}

// `host_seen` is the id of the host that the singer was shown, so one who is too late is told why.
export mutation take_over(
  user: User,
  edit db: State,
  edit tx: Tx,
  choir_id: Text,
  host_seen: Text,
) {
  claim succeeds
    == (as_singer(old db, user, choir_id) is some(was)
      and was.host_id == host_seen
      and is_seven_days_old(was.question, tx.now)
      and not is_stand_in(user.id))
  claim if succeeds { sets_only_hosting(old db, db, choir_id, user.id, none) }

  var choir = access.choir_hosted_by_another(db, user, choir_id)
  if choir.host_id != host_seen {
    fail calls.invalid("{account.name_of(db, choir.host_id)} has just become the host.")
  }

  if choir.question is none { fail calls.invalid("The host has no question to answer.") }
  if not choir.may_be_taken_over(tx.now) {
    fail calls.invalid("The host has seven days to answer, and they aren't up yet.")
  }

  choir.pass_to(user.id)
  db.choirs.put(choir_id, choir)
}
