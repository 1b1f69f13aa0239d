import server/access_test { Customer }
import server/scenarios { TestClient, anonymous, move_clock, wait }
import server/two_worlds
import ../share/hall { Hall }
import ./choirs
import ./hosting
import ./invitations
import ./main { play }
import ./people
import ./performances
import ./rings
import ./singing
import ./scenes/accounts { invited, joined, signed_in }

// This fails if a user can see or change what's another's, or use what's only for staff. It finds
// each export by itself. What the app means to share is listed here.
test "each route keeps users apart" with scenarios {
  set_time_limit(5m)
  access_test.run(play, set_up_users, [
    :shared("/_calls/account/join"),
    :shared("/_calls/reset/*"),
    // An invitation works for whoever has its code.
    :shared_input("POST /_calls/invitations/read", "code"),
    :shared_input("POST /_calls/invitations/accept", "code"),
  ])
}

// The test above lets a `:shared` route send anything. This one plays a scene twice, changing only
// a secret, and fails if any route then sends an outsider something different.
test "only staff can tell what a member's email address is" with scenarios {
  set_time_limit(5m)
  two_worlds.run(play, worlds => {
    (admin, (bo, _)) = (signed_in("admin"), invited("bo"))
    sing_alone(bo)
    _ = worlds.secretly_either(
      owner: admin,
      outsiders: [bo, anonymous()],
      () => admin.post_call(Server.people.invite("Ann", "ann@example.com", :member)),
      () => admin.post_call(Server.people.invite("Ann", "amy@example.com", :member)),
    )
  })
}

// Gives an outsider a performance of their own, so that the game's routes work for them.
fn sing_alone(host: TestClient) {
  id = host.send(Server.choirs.found("Wrens"))
  for _ in 0..2 { host.send(Server.rings.add_stand_in(id)) }
  ring = host.send(Server.choirs.one(id)).ring.map(singer => singer.id)
  _ = host.send(Server.performances.begin(id, ring, :chapel))
}

// List what a lower role may use after `except`, so that a route that's added later is refused too.
const only_for_admins = """
  /_calls/people/* except /_calls/people/list /_calls/people/invite /_calls/people/withdraw
  /_calls/people/set_disabled
  """

// This is called for each of two users, on one server. If the test can't make an export work, it
// prints a line to add here, and a release waits for that.
fn set_up_users(name: Str) -> Customer {
  (user, signed_out, admin) = (joined(name), joined("old-{name}"), signed_in("admin"))
  expect signed_out.post("/_calls/sign_out", "").status() == 204
  ((clerk, _), (leaver, leaver_id)) =
    (invited("clerk-{name}", :staff), invited("left-{name}", :staff))
  friend = joined("friend-{name}")
  use_choir(user, friend, leaver)
  use_performance(user, friend, leaver)
  Customer {
    people: [user, friend],
    staff: [copy admin, copy clerk],  // They may see every user's data.
    staff_only: ["/_calls/people/*"],
    refused: [(signed_out, "/_calls/account/my_name"), (clerk, only_for_admins)],
    leavers: [(leaver, admin.new_call(Server.people.set_disabled(leaver_id, true)))],
  }
}

// Sends one call that works to each route that the test can't work out by itself.
fn use_choir(host: TestClient, friend: TestClient, leaver: TestClient) {
  id = host.send(Server.choirs.found("Larks"))
  accepting = Server.invitations.accept(host.send(Server.choirs.one(id)).code)
  for singer in [friend, leaver] { _ = singer.send(accepting) }
  ring = host.send(Server.choirs.one(id)).ring
  host.send(Server.rings.move(id, ring[0].id, ring[0].id))
  host.send(Server.rings.remove(id, ring[1].id))
  returning = Server.invitations.accept(host.send(Server.choirs.one(id)).code)
  _ = friend.send(returning)
  friend.send(Server.rings.leave(id))
  _ = friend.send(returning)
  friend.send(Server.hosting.ask(id))
  host.send(Server.hosting.answer(id))
  host.send(Server.hosting.hand_on(id, ring[1].id))
  host.send(Server.hosting.ask(id))
  move_clock(168h)
  host.send(Server.hosting.take_over(id, ring[1].id))
}

// The same for a performance, which needs a choir of its own, since it fixes the ring.
fn use_performance(host: TestClient, friend: TestClient, leaver: TestClient) {
  id = host.send(Server.choirs.found("Owls"))
  accepting = Server.invitations.accept(host.send(Server.choirs.one(id)).code)
  for singer in [friend, leaver] { _ = singer.send(accepting) }
  ring = host.send(Server.choirs.one(id)).ring.map(singer => singer.id)
  for hall in [Hall.cathedral, :abbey] {
    abandoned = host.send(Server.performances.begin(id, ring, hall))
    host.send(Server.performances.call_off(id, abandoned))
  }

  number = host.send(Server.performances.begin(id, ring, :chapel))
  cue = singing.Cue { choir_id: id, number, verse: 1 }
  host.send(Server.singing.choose(cue, :up))
  host.send(Server.singing.strike_fork(cue, 2))
  wait(61s)
  host.send(Server.singing.go_on(cue, ring))
  second = singing.Cue { ..cue, verse: 2 }
  host.send(Server.singing.choose(second, :up))
  wait(61s)
  host.send(Server.singing.cover(second, ring))
}
