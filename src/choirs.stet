// Founding a choir, looking at the ones that you sing in, and disbanding one.
import server/backend { After, Tx, User }
import ./access
import ./account
import ./choir { Choir, Title }
import ./invitation_code
import ./singers { Singer }
import ./state { State }

pub data ListedChoir {
  key id: Text,
  title: Text,
  host: Text,
  voice_count: Int,
  is_singing: Bool,
  awaits_your_answer: Bool,
}

// Who asked whether the host is still there, and from when the choir can be taken over.
pub data ShownQuestion { asker: Text, deadline: Moment }

// `under_way` is the number of the performance that's being sung.
pub data ShownChoir {
  id: Text,
  title: Text,
  host: Text,
  code: Text,
  ring: List<Singer>,
  is_host: Bool,
  under_way: Int?,
  question: ShownQuestion?,
}

// Gives the newest first.
export query mine(user: User, db: State) -> List<ListedChoir> {
  access.own_choirs(db, user).reversed().map(((id, choir)) => ListedChoir {
    id,
    title: choir.title,
    host: account.name_of(db, choir.host_id),
    voice_count: choir.ring.size,
    is_singing: access.is_singing(db, id),
    awaits_your_answer: choir.host_id == user.id and choir.question is not none,
  })
}

export query one(user: User, db: State, id: Text) -> ShownChoir {
  choir = access.choir(db, user, id)
  ShownChoir {
    id,
    title: choir.title,
    host: account.name_of(db, choir.host_id),
    code: choir.code,
    ring: singers.describe(db, user, choir, choir.ring),
    is_host: choir.host_id == user.id,
    under_way: if access.is_singing(db, id) { choir.performance_count } else { none },
    question: choir.question.map(question => ShownQuestion {
      asker: account.name_of(db, question.asker_id),
      deadline: question.deadline(),
    }),
  }
}

// Returns the new choir's id.
export mutation found(_: User, title: Title) -> After<Founding, Text> {
  After(Founding { title, code: invitation_code.draw() })
}

data Founding { title: Title, code: Text }

Founding is backend.Change {
  fn save(self, user: User, edit db: State, edit tx: Tx) -> Text {
    access.check_room_for_a_choir(db, user)
    id = tx.new_id()
    db.choirs.insert(id, Choir { title: @title, host_id: user.id, code: @code, ring: [user.id] })
    id
  }
}

export mutation disband(user: User, edit db: State, id: Text) {
  _ = access.hosted_choir(db, user, id)
  access.check_resting(db, id)
  db.choirs.remove(id)
  _ = db.performances.remove_range(:under(id))
}
