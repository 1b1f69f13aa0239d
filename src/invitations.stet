// Joining a choir by its invitation code.
import server/backend { After, Tx, User }
import ./access
import ./account
import ./invitation_code
import ./state { State }

// What someone may know of a choir before they join it.
pub data Invitation { title: Text, host: Text, voice_count: Int, is_accepted: Bool }

export query read(user: User, db: State, code: Text) -> Invitation {
  (_, choir) = access.inviting_choir(db, code)
  Invitation {
    title: choir.title,
    host: account.name_of(db, choir.host_id),
    voice_count: choir.ring.size,
    is_accepted: choir.ring.has(user.id),
  }
}

// Returns the choir's id. Someone who is in it already keeps their place.
export mutation accept(user: User, edit db: State, code: Text) -> Text {
  // The rules on saved changes can't see a request, so only this ties joining to the code.
  claim if succeeds {
    (old db).choirs.row(result)?.code == invitation_code.tidy(code)
      and db.choirs.differs_only_at(old db.choirs, result)
      and db.choirs.row(result) is some(joined)
      and joined.ring.has(user.id)
  }

  var (id, choir) = access.inviting_choir(db, code)
  if choir.ring.has(user.id) { return id }
  access.check_resting(db, id)
  access.check_room_for_a_choir(db, user)
  choir.add(user.id)
  db.choirs.put(id, choir)
  id
}

// Ends the old code, for when it has reached the wrong person.
export mutation replace(_: User, choir_id: Text) -> After<NewCode, ()> {
  After(NewCode { choir_id, code: invitation_code.draw() })
}

data NewCode { choir_id: Text, code: Text }

NewCode is backend.Change {
  fn save(self, user: User, edit db: State, edit _tx: Tx) {
    var choir = access.hosted_choir(db, user, @choir_id)
    choir.replace_code(@code)
    db.choirs.put(@choir_id, choir)
  }
}
