// What the server saves, and the rules that it follows. Rows are held in memory, and each change is
// synced to a log on disk before the reply is sent.
part rules

import server/members
import server/private_rows { Private }
import server/saved_state { Tx }
import server/store
import ../share/ring { Away }
import ./choir { Choir, Question }
import ./performance { Performance }
import ./roles { Role }
import ./stand_ins { is_stand_in }

// A form shows the message that follows each `where`.
pub type UserName = Text
  where not it.is_blank() and it.char_count() <= 100, "Enter a name of up to 100 characters."

// Without a limit, one account could make its own list of choirs too large for the server to send.
pub const most_choirs = 100

pub data ChoirIndexes { singer: store.Index<Text>, code: store.Index<Text> }

pub ChoirIndexes is store.Indexes<Text, Choir> {
  fn add_keys(edit self, _id: Text, choir: Choir) {
    claim every id: Text {
      @singer.has(id) == (old @singer.has(id) or choir.ring.has(id))
    }

    claim every code: Text {
      @code.has(code) == (old @code.has(code) or code == choir.code)
    }

    @code.add_unique(choir.code)
    for singer_id in choir.ring { @singer.add(singer_id) }
  }
}

pub type State {
  // By user id. Show these to others, and not email addresses.
  pub names: store.Table<Text, UserName> = store.Table(),
  pub choirs: store.Table<Text, Choir, store.InMemory, ChoirIndexes> = store.Table(),  // by id

  // By the choir's id and the performance's number. Each row's owner is its choir.
  pub performances: store.Table<(Text, Int), Private<Performance>> = store.Table(),
}

pub State is store.Tables

pub fn State.put_performance(edit self, choir_id: Str, number: Int, take game: Performance) {
  @performances.put((choir_id, number), Private(choir_id, game))
}

// For claims, which may look inside any row.
pub spec fn State.saved_performance(self, choir_id: Str, number: Int) -> Performance? {
  try (try @performances.row((choir_id, number))).read(private_rows.read_as(choir_id))
}

pub const database = saved_state.Database<State>.new()

// Users sign in with an email address that they've shown is theirs. Their session is in a cookie.
pub const store_options: saved_state.Options = saved_state.Options {
  members: members.Options {
    token_transport: :cookie,
    names: :confirmed_emails,
    // So that an admin who leaves can be removed by another. Any admin can then demote or disable
    // the rest.
    top_role: Role.admin.rank(),
  },
}

pub State is saved_state.Stored {
  keeps_members = true
  keeps_jobs = true
  staff_role = Role.staff.rank()  // The lowest rank for an export that takes `Staff`.

  // This runs after every change, whichever mutation, job or sign-up made it. If a rule is broken,
  // nothing is saved. The `guard_` functions are in rules.stet.
  fn rules(before: State, after: State, edit tx: Tx) {
    // A new table won't compile until it's listed here. Give it a rule, if it needs one.
    State { names: _, choirs: _, performances: _ } = after

    guard_accounts(before, after, edit tx)

    // The rules below narrow this one. It's here because `rules` has to have a `proved require` of
    // its own, for those in the functions that it calls to be proved of each route.
    only_host = after.choirs.all_changes(before.choirs, (_, old_choir, new_choir) => {
      may_change_choir(tx.user_id, old_choir, new_choir)
    })

    kept_only_host =
      tx.keeps_rule("only the host changes a choir, apart from what any singer may do", only_host)
    proved require kept_only_host

    guard_host(before, after, edit tx)
    guard_question(before, after, edit tx)
    guard_ring(before, after, edit tx)
    guard_presence(before, after, edit tx)
    guard_performances(before, after, edit tx)
    guard_moves(before, after, edit tx)
    guard_verse_endings(before, after, edit tx)
  }
}

// A singer may join, leave, ask whether the host is still there, take over, or change who is away.
// Other rules say when.
fn may_change_choir(user_id: Str, old_choir: Choir?, new_choir: Choir?) -> Bool {
  was = old_choir else return new_choir?.host_id == user_id
  if was.host_id == user_id { return true }
  next = new_choir else return false
  if next.host_id == user_id and is_only_new_host(was, next) { return true }
  if (next.title, next.host_id, next.code) != (was.title, was.host_id, was.code) { return false }
  if next.performance_count != was.performance_count { return false }
  if next.question != was.question {
    return was.question is none and next.ring == was.ring and next.away == was.away
  }

  next.ring == was.ring
    or next.ring == was.ring.filter(id => id != user_id)
    or was.ring == next.ring.filter(id => id != user_id)
}
