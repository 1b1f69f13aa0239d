// A choir for a scene, and what its singers do and are told. A singer is named by their seat, so in
// the Larks Ann is 0, Bo is 1, Cy is 2 and Di is 3. The founder does whatever takes a host.
import test_tabs { BrowserTab }
import server/scenarios { TestClient }
import ../../share/drift { Drift }
import ../../share/music { Move }
import ../choirs
import ../invitations
import ../performances { Singing }
import ../presence
import ../singers { Singer }
import ../singing { Cue }
import ../tide { Tide }
import ./accounts { joined }

// A choir called Larks, and a client for each of its people, in the order that they joined.
pub data Gathering { id: Text, code: Text, singers: List<TestClient> }

// The first of them founds it.
pub fn gather(names: [Str]) -> Gathering {
  singers = names.map(name => joined(name))
  id = singers[0].send(Server.choirs.found("Larks"))
  code = singers[0].send(Server.choirs.one(id)).code
  for singer in singers[1..] { _ = singer.send(Server.invitations.accept(code)) }
  Gathering { id, code, singers }
}

// The first host, who stays the founder whoever the choir passes to.
pub fn Gathering.founder(self) -> TestClient { @singers[0] }

pub fn Gathering.ring(self) -> List<Singer> { @founder().send(Server.choirs.one(@id)).ring }
pub fn Gathering.ids(self) -> List<Text> { @ring().map(singer => singer.id) }
pub fn Gathering.names(self) -> List<Text> { @ring().map(singer => singer.name) }

pub fn larks_at_rest() -> Gathering { gather(["Ann", "Bo", "Cy", "Di"]) }

// ## Beginning and calling off

// The seats that drop, verse by verse. The last entry stands for all the verses that are left.
pub type DropPlan = List<List<Int>> where 1 <= it.size <= 8

const varied_drops: DropPlan = [[0], [0, 1, 2, 3], [1], [2, 3], [0, 1, 2, 3], [3], [0, 2], [1]]
pub const only_di: DropPlan = [[3]]

// Ann, Bo, Cy and Di, in verse 1 of their first performance. Those in `away` were away as it began.
pub fn larks_singing(drops: DropPlan = varied_drops, away: [Int] = []) -> Gathering {
  larks = larks_at_rest()
  send_away(larks, away)
  begin_with(larks, drops)
  larks
}

// Begins a performance in the cathedral.
pub fn begin_with(choir: Gathering, drops: DropPlan) {
  plan_drops(drops)
  _ = choir.founder().send(Server.performances.begin(choir.id, choir.ids(), :cathedral))
}

// Sets the drops of the next performance to begin.
pub fn plan_drops(drops: DropPlan) {
  Tide.draw.answer_next(List.filled_by(8, i => drops[min(i, drops.size - 1)]))
}

// Begins a performance in the sunken abbey. Its drops are random, unless they've been planned.
pub fn begin_next(choir: Gathering) {
  _ = choir.founder().send(Server.performances.begin(choir.id, choir.ids(), :abbey))
}

pub fn call_off(choir: Gathering, number: Int) {
  choir.founder().send(Server.performances.call_off(choir.id, number))
}

// ## Singing, in the first performance

pub fn cue(choir: Gathering, verse: Int) -> Cue { Cue { choir_id: choir.id, number: 1, verse } }

pub fn choose(choir: Gathering, seat: Int, verse: Int, move: Move) {
  choir.singers[seat].send(Server.singing.choose(cue(choir, verse), move))
}

// Has the singers choose in the order of the ring, for as many as there are moves.
pub fn sing(choir: Gathering, verse: Int, moves: [Move]) {
  for seat, move in moves { choose(choir, seat, verse, move) }
}

pub fn everyone_holds(choir: Gathering, first_verse: Int, last_verse: Int) {
  holds = List.filled(choir.singers.size, Move.hold)
  for verse in first_verse..=last_verse { sing(choir, verse, holds) }
}

// In the Larks, that's everyone but Di.
pub fn first_three_hold(choir: Gathering, first_verse: Int, last_verse: Int) {
  for verse in first_verse..=last_verse { sing(choir, verse, [:hold, :hold, :hold]) }
}

pub fn strike(choir: Gathering, seat: Int, verse: Int, uses_seen: Int) {
  choir.singers[seat].send(Server.singing.strike_fork(cue(choir, verse), uses_seen))
}

// This names the whole ring, as does `cover`.
pub fn go_on(choir: Gathering, seat: Int, verse: Int) {
  choir.singers[seat].send(Server.singing.go_on(cue(choir, verse), choir.ids()))
}

pub fn cover(choir: Gathering, seat: Int, verse: Int) {
  choir.singers[seat].send(Server.singing.cover(cue(choir, verse), choir.ids()))
}

// ## Being away

pub fn send_away(choir: Gathering, seats: [Int]) {
  for seat in seats {
    choir.singers[seat].send(Server.presence.step_away(choir.id))
  }
}

pub fn bring_back(choir: Gathering, seat: Int) {
  choir.singers[seat].send(Server.presence.come_back(choir.id))
}

pub fn who_is_away(choir: Gathering) -> List<Text> {
  choir.ring().filter(singer => singer.is_away).map(singer => singer.name)
}

// ## What the server says of the first performance

pub fn known_to(choir: Gathering, seat: Int) -> Singing {
  shown = choir.singers[seat].send(Server.performances.one(choir.id, 1))
  :singing(known) = shown.progress else panic("the performance is over")
  known
}

pub fn verse_of(choir: Gathering) -> Int { known_to(choir, 0).heard.size }

// There's no move if they haven't chosen yet, or were passed over.
pub type NotedMove = chose(Move) | sung_for(Move) | no_move

// What a singer's own notes say that they did, verse by verse.
pub fn moves_of(choir: Gathering, seat: Int) -> List<NotedMove> {
  known_to(choir, seat).heard.map(heard => match (heard.move, heard.is_sung_for) {
    (some(move), false) => NotedMove.chose(move)
    (some(move), true) => :sung_for(move)
    (none, false) => :no_move
    (none, true) => panic("a part that's sung for someone has a move")
  })
}

pub fn chart_of(choir: Gathering) -> Drift {
  :finished(drift) = choir.founder().send(Server.performances.one(choir.id, 1)).progress
    else panic("it's unfinished")
  drift
}

pub fn may_go_on(choir: Gathering, seat: Int, verse: Int) -> Bool {
  choir.singers[seat].send(Server.singing.may_go_on(cue(choir, verse)))
}

// Neither going on nor covering is offered or accepted.
pub fn expect_no_going_on(choir: Gathering, seat: Int, verse: Int) {
  expect not may_go_on(choir, seat, verse)
  for call in [
    Server.singing.go_on(cue(choir, verse), choir.ids()),
    Server.singing.cover(cue(choir, verse), choir.ids()),
  ] {
    expect choir.singers[seat].send(call) fails e
      and e.message == "Make your own choice first, and give the others a minute."
  }

  expect verse_of(choir) == verse
}

// ## Opening the page

pub fn open_choir(choir: Gathering, seat: Int) -> BrowserTab {
  choir.singers[seat].open_tab("/choirs/{choir.id}")
}

pub fn open_stage(choir: Gathering, seat: Int) -> BrowserTab {
  choir.singers[seat].open_tab("/choirs/{choir.id}/1")
}
