// What the server saves, and the rules that it follows. Rows are held in memory, and each change is
// synced to a log on disk before the reply is sent.
import server/members
import server/private_rows { Private }
import server/saved_state
import server/store
import ./choir { Choir }
import ./performance { Performance }
import ./roles { Role }

// A form shows the message that follows each `where`.
pub type UserName = Text
  where not it.is_blank() and it.char_count() <= 100, "Enter a name of up to 100 characters."

pub data ChoirIndexes { singer: store.Index<Text>, code: store.Index<Text> }

pub ChoirIndexes is store.Indexes<Text, Choir> {
  fn add_keys(edit self, _id: Text, choir: Choir) {
    @code.add_unique(choir.code)
    for singer_id in choir.ring { @singer.add(singer_id) }
  }
}

pub type State {
  // By user id. Show these to others, and not email addresses.
  pub names: store.Table<Text, UserName> = store.Table(),
  pub choirs: store.Table<Text, Choir, store.InMemory, ChoirIndexes> = store.Table(),  // by id

  // By the choir's id and the performance's number. Each row's owner is its choir.
  pub performances: store.Table<(Text, Int), Private<Performance>> = store.Table(),
}

pub State is store.Tables

pub fn State.put_performance(edit self, choir_id: Str, number: Int, take game: Performance) {
  @performances.put((choir_id, number), Private(choir_id, game))
}

pub const database = saved_state.Database<State>.new()

// Users sign in with an email address that they've shown is theirs. Their session is in a cookie.
pub const store_options: saved_state.Options = saved_state.Options {
  members: members.Options {
    token_transport: :cookie,
    names: :confirmed_emails,
    // So that an admin who leaves can be removed by another. Any admin can then demote or disable
    // the rest, so say that in your README.
    top_role: Role.admin.rank(),
  },
}

pub State is saved_state.Stored {
  keeps_members = true
  keeps_jobs = true
  staff_role = Role.staff.rank()  // The lowest rank for an export that takes `Staff`.

  // This runs after every change, whichever mutation, job or sign-up made it. If a rule is broken,
  // nothing is saved. state.tests breaks each one on purpose.
  fn rules(before: State, after: State, edit tx: saved_state.Tx) {
    // A new table won't compile until it's listed here. Give it a rule, or write `name: _`.
    State { names, choirs, performances: _ } = after

    only_own_name = names.all_changes(before.names, (member_id, _, _) => member_id == tx.user_id)
    tx.guard_rule(
      "only staff can set someone else's name",
      only_own_name or tx.role >= Role.staff.rank(),
    )

    only_host = choirs.all_changes(before.choirs, (_, old_choir, new_choir) => {
      may_change_choir(tx.user_id, old_choir, new_choir)
    })

    tx.guard_rule("only the host changes a choir, apart from joining and leaving", only_host)
  }
}

fn may_change_choir(user_id: Str, old_choir: Choir?, new_choir: Choir?) -> Bool {
  was = old_choir else return new_choir?.host_id == user_id
  if was.host_id == user_id { return true }
  now = new_choir else return false
  (now.title, now.host_id, now.code) == (was.title, was.host_id, was.code)
    and now.ring.has(user_id) != was.ring.has(user_id)
    and now.ring.filter(id => id != user_id) == was.ring.filter(id => id != user_id)
}
