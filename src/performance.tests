import bytes
import codec

const start = Moment.epoch()
pub const nobody: Away = Set()

// Ann, Bo, Cy and Di, of whom these seats drop in every verse.
fn quartet(dropped: List<Int>) -> Performance {
  Performance(["ann", "bo", "cy", "di"], :chapel, List.filled(verse_count, dropped), nobody, start)
}

fn Performance.sing(edit self, moves: [Move]) {
  verse = @verse()
  for seat, move in moves { @choose(seat, verse, move, nobody, start) }
}

// What each singer hears now, on their left and on their right.
fn Performance.sounds(self) -> List<Text> {
  List.filled_by(@ring.size, seat => {
    heard = @heard_by(seat, @verse())
    "{heard.left.name} {heard.right.name}"
  })
}

test "two voices aren't a ring" {
  expect Performance(["ann", "bo"], :chapel, List.filled(verse_count, [0]), nobody, start) fails _
}

test "a dropped voice is heard by its two neighbors, across the ends of the list" {
  expect quartet([0]).sounds() == ["higher higher", "level lower", "level level", "lower level"]
}

test "no choice is heard until the last is made, and one can be changed until then" {
  var game = quartet([0, 1, 2, 3])
  game.sing([:down, :hold, :hold])
  game.choose(0, 1, :up, nobody, start)
  expect game.verse() == 1 and game.sounds().all(sound => sound == "level level")
  game.choose(3, 1, :down, nobody, start)
  expect game.sounds() == ["lower lower", "level higher", "lower level", "higher higher"]
  expect game.choose(0, each(0, 1, 3), :up, nobody, start) fails e
    and e.message.contains("on verse 2 now")
}

test "a choir can agree perfectly, and sink" {
  var game = quartet([0, 1, 2, 3])
  for _ in 0..verse_count {
    expect game.sounds().all(sound => sound == "level level")
    game.sing([:hold, :hold, :hold, :hold])
  }

  expect game.is_finished() and not game.is_won() and game.pitch_after(0, 8) == -8
  expect game.choose(0, each(8, 9), :up, nobody, start) fails e and e.message.contains("has ended")
}

test "one voice that ends two steps out, either way, loses it for everyone" {
  (move, times) = (each(Move.up, Move.down), each(0, 1, 2))
  var game = quartet([0])
  for verse in 1..=verse_count {
    expect not game.is_won()
    game.sing([:up, :hold, :hold, if verse > verse_count - times { move } else { :hold }])
  }

  expect game.is_won() == (times < 2)
}

test "a stand-in goes up to a higher neighbor, holds otherwise, and can't hear the choir sink" {
  var game = Performance(["ann", "echo", "marina"], :chapel, List.filled(8, [1]), nobody, start)
  game.sing([:down])
  expect game.sung == [[some(:down), some(:up), some(:hold)]]

  game = Performance(["ann", "echo", "marina"], :chapel, List.filled(8, [0, 1, 2]), nobody, start)
  game.sing([:up])
  expect game.sung == [[some(:up), some(:hold), some(:hold)]]
}

test "going on is due at exactly a minute, keeps each choice, and has stand-ins sing" {
  var game = Performance(["ann", "bo", "echo"], :chapel, List.filled(8, [2]), nobody, start)
  game.choose(0, 1, :down, nobody, start + 30s)
  expect game.go_on(0, 1, copy game.ring, nobody, start + each(-1m, 59_999ms)) fails _
  expect game.go_on(1, 1, copy game.ring, nobody, start + 1m) fails _
  game.go_on(0, 1, copy game.ring, nobody, start + each(1m, 1000h))
  expect game.sung == [[some(:down), none, some(:up)]]
}

test "someone who began the verse away has a minute from their first return, to the millisecond" {
  var game = Performance(["ann", "bo", "cy"], :chapel, List.filled(8, [2]), Set.of(["cy"]), start)
  game.choose(0, 1, :hold, Set.of(["cy"]), start)
  for time in [50s, 54s] {
    for id in ["bo", "cy"] { game.note_return(id, start + time) }
  }

  expect not game.may_go_on(0, nobody, start + 109_999ms)
    and game.may_go_on(0, nobody, start + 110s)

  // Her minute holds nobody up while she's away again, or once she has chosen.
  expect game.may_go_on(0, Set.of(["cy"]), start + 60s)
  game.choose(2, 1, :hold, nobody, start + 55s)
  expect not game.may_go_on(0, nobody, start + 59_999ms) and game.may_go_on(0, nobody, start + 60s)
}

data Turn { is_dropped: Bool, move: Move }

test "a performance matches a model that keeps each pitch" (verses: [[Turn; 4]; 8]) {
  // Each verse has to drop someone, so the singers take turns at that too.
  drops =
    List.filled_by(8, i => [0, 1, 2, 3].filter(seat => verses[i][seat].is_dropped or seat == i % 4))
  var game = Performance(["ann", "bo", "cy", "di"], :chapel, drops, nobody, start), pitches = [0; 4]
  words = ["lower", "level", "higher"]
  for i, turns in verses {
    for seat in drops[i] { pitches[seat] -= 1 }
    for seat, turn in turns {
      gaps = [1, 3].map(offset => (pitches[(seat + offset) % 4] - pitches[seat]).clamp(-1, 1))
      expect game.sounds()[seat] == "{words[gaps[0] + 1]} {words[gaps[1] + 1]}"
      game.choose(seat, i + 1, turn.move, nobody, start)
    }

    for seat, turn in turns { pitches[seat] += turn.move.step }
  }

  expect List.filled_by(4, seat => game.pitch_after(seat, 8)) == pitches.list()
}

// ## Changes that the game's own methods can't make

// For state.tests, which can't reach the private fields.
pub fn forge_move(edit game: Performance, verse: Int, seat: Int, move: Move?) {
  game.sung[verse - 1][seat] = move
}

pub fn forge_choice(edit game: Performance, seat: Int, move: Move) { game.chosen[seat] = move }

pub fn forge_sung_for(edit game: Performance, verse: Int, seats: List<Int>) {
  game.sung_for[verse - 1] = seats
}

pub fn forge_ending(edit game: Performance, away: Away, now: Moment) { game.end_verse(away, now) }
pub fn forge_return(edit game: Performance, id: Str, at: Moment) { game.first_returns[id] = at }
pub fn forge_began_away(edit game: Performance, away: Away) { game.began_away = away }
pub fn forge_strike(edit game: Performance, strike: Strike) { game.strikes.push(strike) }
pub fn forge_drops(edit game: Performance, drops: Drops) { game.drops = drops }
pub fn forge_hall(edit game: Performance, hall: Hall) { game.hall = hall }

test "a verse that has ended isn't rewritten, and a use of the fork isn't given back" {
  var was = quartet([0])
  was.strike_fork(0, 1, 2)
  was.sing([:up, :hold, :hold, :hold])
  expect keeps_the_past(was, was)
  expect not keeps_the_past(was, Performance { ..was, strikes: [] })
  expect not keeps_the_past(was, Performance { ..was, sung: [nothing_chosen(4)] })
  expect not keeps_the_past(Performance { ..was, is_called_off: true }, was)
}

test "a verse doesn't end early, or with a choice that wasn't made" {
  was = quartet([0])
  (now, is_due) = each((start + 59s, false), (start + 60s, true))
  var next = copy was
  next.end_verse(nobody, now)
  expect waits_for_everyone(now, was, next) == is_due and chooses_only_for("ann", was, next)
  next.sung[0][1] = :down
  expect not chooses_only_for("ann", was, next)
}

test "a performance that was saved before anyone could be away opens, and can be sung on" {
  // Cy drops in every verse. Ann went up and went on, Bo struck the fork, and Ann has chosen again.
  row = "88310c5f17ae1b2c4b1b4c8c6ff386c5d26443616e6e42626f426379446563686f6164c06348e0e0c07ee400"
    + "64c0ac84e0e0e0a102380ccde00101c0d5c668410241024102410241024102410241021b00879303"
  var game = bytes.read_row<Performance>(codec.from_hex(row) else never) else panic("it's unread")
  expect game.sung == [[some(:up), none, none, some(:hold)]] and game.verse() == 2
  expect not game.may_go_on(0, nobody, start + 119s) and game.may_go_on(0, nobody, start + 2m)
  game.choose(1, 2, :hold, Set.of(["cy"]), start + 2m)
  expect [1, 2].map(verse => game.heard_by(2, verse).is_sung_for) == [false, true]
}
