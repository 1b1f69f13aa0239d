// The game itself, with no server in it.
//
// No pitch is stored. Each is worked out from the drops and from the verses that have ended, so a
// choice can't be heard early, and a verse's choices can only take effect together.
//
// Being away outlasts a performance, so the choir keeps that, and passes it in as `away`.
part fair_play
part truth

import calls
import server/store
import ../share/drift { Drift, Step, Voice }
import ../share/hall { Hall }
import ../share/music { Heard, Move, Strike, fork_uses, time_to_choose, verse_count }
import ../share/ring { Away, Ring, fewest_voices, left_of, right_of }
import ./stand_ins { is_stand_in }

// For each verse, the seats whose voices drop as it begins.
pub type Drops = List<List<Int>>
  where it.size == verse_count and it.all(seats => not seats.is_empty())

// A seat that isn't in the ring would drop nobody.
pub fn drops_only_within(ring_size: Size, drops: Drops) -> Bool {
  drops.all(seats => seats.all(seat => 0 <= seat < ring_size))
}

// One verse's choices, by seat. It's none for a singer who hasn't chosen.
type Moves = List<Move?>

// The secrets are private fields, so other modules only get what `heard_by` and `drift` give out.
pub type Performance {
  pub readonly ring: Ring,
  pub readonly hall: Hall,
  pub readonly verse_began: Moment,
  pub readonly strikes: List<Strike> = [],
  pub readonly is_called_off: Bool = false,
  drops: Drops,
  sung: List<Moves>,  // the verses that have ended
  chosen: Moves,      // the verse that's being sung

  // For each verse, the seats of the people whose part was sung for them.
  sung_for: List<List<Int>> = List.filled(verse_count, []),

  // Who was away as this verse began, and when each of them first came back in it.
  began_away: Away = Set(),
  first_returns: Map<Text, Moment> = Map(),
}
  where ring.size >= fewest_voices
    and strikes.size <= fork_uses
    and sung.size <= verse_count
    and chosen.size == ring.size
    and sung.all(moves => moves.size == ring.size)
    and sung_for.size == verse_count

pub Performance is store.Row

pub fn Performance.new(
  take ring: Ring,
  hall: Hall,
  take drops: Drops,
  take away: Away,
  now: Moment,
) -> Performance {
  require drops_only_within(ring.size, drops)
  claim succeeds == (ring.size >= 3)
  claim if succeeds {
    result.is_fresh(away, now)
      and result.ring == ring
      and result.hall == hall
      and result.drops == drops
  }

  check_enough_voices(ring)
  chosen = nothing_chosen(ring.size)
  Performance { ring, hall, verse_began: now, drops, sung: [], chosen, began_away: away }
}

pub fn check_enough_voices(ring: Ring) {
  if ring.size < fewest_voices {
    fail calls.invalid("A ring needs at least {fewest_voices} voices.")
  }
}

fn nothing_chosen(size: Size) -> Moves { List.filled(size, none) }

// ## What the whole choir knows

pub fn Performance.is_finished(self) -> Bool { @sung.size == verse_count }

pub fn Performance.is_over(self) -> Bool {
  claim result == (@sung.size == 8 or @is_called_off)

  @is_finished() or @is_called_off
}

// The verse that's being sung, or else the last one.
pub fn Performance.verse(self) -> Int {
  claim result == if @sung.size == 8 { 8 } else { @sung.size + 1 }

  min(@sung.size + 1, verse_count)
}

// A stand-in never keeps the choir waiting.
pub fn Performance.has_chosen(self, seat: Size) -> Bool {
  require seat < @ring.size
  claim if is_stand_in(@ring[seat]) { result } else { result == (@chosen[seat] is not none) }

  @chosen[seat] is not none or is_stand_in(@ring[seat])
}

fn Performance.has_own_choice(self, seat: Size) -> Bool {
  require seat < @ring.size

  @has_chosen(seat) and not is_stand_in(@ring[seat])
}

fn Performance.is_waiting_for(self, seat: Size, away: Away) -> Bool {
  require seat < @ring.size

  not @has_chosen(seat) and not away.has(@ring[seat])
}

// This is false until the end, so it gives nothing away.
pub fn Performance.is_won(self) -> Bool {
  claim result
    == (@sung.size == 8 and every seat in 0..@ring.size { @pitch_after(seat, 8).abs() <= 1 })

  @is_finished()
    and every seat in 0..@ring.size { music.is_in_tune(@pitch_after(seat, verse_count)) }
}

pub fn Performance.drift(self) -> Drift? {
  claim (result is none) == (@sung.size < 8)
  claim if result is some(chart) { @is_charted_as(chart) }

  if not @is_finished() { return none }
  voices = List.filled_by(@ring.size, seat => Voice {
    steps: List.filled_by(verse_count, i => @step(seat, i + 1)),
  })

  Drift { voices, strikes: @strikes, is_won: @is_won() }
}

fn Performance.step(self, seat: Size, verse: Size) -> Step {
  Step {
    is_dropped: @drop(seat, verse) == 1,
    during: @pitch_during(seat, verse),
    move: @sung[verse - 1][seat],
    is_sung_for: @was_sung_for(seat, verse),
    after: @pitch_after(seat, verse),
  }
}

fn Performance.was_sung_for(self, seat: Size, verse: Size) -> Bool {
  verse <= @sung.size and @sung_for[verse - 1].has(seat)
}

// ## Pitches

// Where a voice stood when a verse had ended. Verse 0 is the start.
fn Performance.pitch_after(self, seat: Size, verse: Size) -> Int {
  require seat < @ring.size and verse <= @sung.size

  moved = @sung[..verse].sum(moves => moves[seat]?.step else 0)
  moved - @drops[..verse].count(seats => seats.has(seat))
}

// Where a voice stood while a verse was sung, which is after its drop and before its adjustment.
fn Performance.pitch_during(self, seat: Size, verse: Size) -> Int {
  require seat < @ring.size and 1 <= verse <= @verse()

  @pitch_after(seat, verse - 1) - @drop(seat, verse)
}

fn Performance.drop(self, seat: Size, verse: Size) -> Int {
  if @drops[verse - 1].has(seat) { 1 } else { 0 }
}

// ## What one singer knows

pub fn Performance.heard_by(self, seat: Size, verse: Size) -> Heard {
  require seat < @ring.size and 1 <= verse <= @verse()
  claim (result.reading is not none) == @strikes.has(Strike { seat, verse })
  claim if result.reading is some(pitch) { pitch == @pitch_during(seat, verse) }
  claim @is_heard_as(seat, verse, result)

  own = @pitch_during(seat, verse)
  Heard {
    verse,
    left: music.compare(@pitch_during(left_of(seat, @ring.size), verse), own),
    right: music.compare(@pitch_during(right_of(seat, @ring.size), verse), own),
    move: if verse <= @sung.size { @sung[verse - 1][seat] } else { @chosen[seat] },
    is_sung_for: @was_sung_for(seat, verse),
    reading: if @strikes.has(Strike { seat, verse }) { own } else { none },
  }
}

// ## Singing

// `verse` is the one that the singer was shown. The last singer to choose ends it.
pub fn Performance.choose(edit self, seat: Size, verse: Int, move: Move, away: Away, now: Moment) {
  require seat < @ring.size and not away.has(@ring[seat])  // Choosing brings a singer back.
  spec is_person = not is_stand_in(old @ring[seat])
  spec is_last = every other in 0..(old @ring).size {
    other == seat or (old self).has_chosen(other) or away.has((old @ring)[other])
  }

  claim succeeds == (not old @is_over() and verse == old @sung.size + 1)
  claim if succeeds and not is_last { @sung == old @sung and @chosen[seat] == move }
  claim if succeeds and is_last and is_person {
    @sung.size == verse and @sung[verse - 1][seat] == move and not @sung_for[verse - 1].has(seat)
  }

  claim if succeeds { is_fair_turn(@ring[seat], now, away, old self, self) }

  @check_singing(verse)
  @chosen[seat] = move
  @end_verse_if_ready(away, now)
}

// A verse ends as soon as it's waiting for nobody, provided that a person has chosen in it.
pub fn Performance.end_verse_if_ready(edit self, away: Away, now: Moment) {
  require not @is_over()
  claim if (old self).is_ready(away) {
    @sung.size == old @sung.size + 1
  } else {
    identical(self, old self)
  }

  claim every id: Text {
    if away.has(id) { is_fair_turn(id, now, away, old self, self) }
  }

  claim keeps_every_choice(old self, self)

  is_waiting = any seat in 0..@ring.size { @is_waiting_for(seat, away) }
  if not is_waiting and any seat in 0..@ring.size { @has_own_choice(seat) } {
    @end_verse(away, now)
  }
}

// Starts the minute of someone who was away as the verse began. Only their first return does.
pub fn Performance.note_return(edit self, singer_id: Str, now: Moment) {
  claim @has_noted_return(old self, singer_id, now)
  claim identical(self, Performance { ..old self, first_returns: @first_returns })
  claim adds_only_return_of(singer_id, now, old self, self)

  if @began_away.has(singer_id) and not @first_returns.has(singer_id) {
    @first_returns[singer_id] = now
  }
}

fn Performance.has_had_time(self, singer_id: Str, now: Moment) -> Bool {
  if not @began_away.has(singer_id) { return now - @verse_began >= time_to_choose }
  @first_returns.get(singer_id) is some(returned) and now - returned >= time_to_choose
}

pub fn Performance.may_go_on(self, seat: Size, away: Away, now: Moment) -> Bool {
  require seat < @ring.size
  claim result
    == (@chosen[seat] is not none
      and not is_stand_in(@ring[seat])
      and (now - @verse_began).ms() >= 60_000
      and every other, id in @ring {
        @chosen[other] is not none or is_stand_in(id) or away.has(id) or had_a_minute(self, id, now)
      })

  @has_own_choice(seat)
    and now - @verse_began >= time_to_choose
    and every other, id in @ring { not @is_waiting_for(other, away) or @has_had_time(id, now) }
}

// Ends the verse without those that it's waiting for, whose voices hold. `named` has the ids of the
// people whom the singer was asked about.
pub fn Performance.go_on(
  edit self,
  seat: Size,
  verse: Int,
  named: [Text],
  away: Away,
  now: Moment,
) {
  require seat < @ring.size
  spec is_current = not old @is_over() and verse == old @sung.size + 1
  claim succeeds
    == (is_current
      and (old self).may_go_on(seat, away, now)
      and (old self).waits_only_for(named, away))
  claim if succeeds { @passes_over_only(named, verse) }
  claim if fails { identical(self, old self) } else { @sung.size == verse }
  claim if succeeds { is_fair_turn(@ring[seat], now, away, old self, self) }
  claim keeps_every_choice(old self, self)

  @check_may_go_on(seat, verse, named, away, now)
  @end_verse(away, now)
}

// Ends the verse too, but those that it's waiting for become away, and so are sung for in it.
pub fn Performance.cover(
  edit self,
  seat: Size,
  verse: Int,
  named: [Text],
  edit away: Away,
  now: Moment,
) {
  require seat < @ring.size
  spec is_current = not old @is_over() and verse == old @sung.size + 1
  claim succeeds
    == (is_current
      and (old self).may_go_on(seat, old away, now)
      and (old self).waits_only_for(named, old away))
  claim if succeeds { @passes_over_only([], verse) }
  claim if fails {
    identical(self, old self) and identical(away, old away)
  } else {
    @sung.size == verse
  }

  claim if succeeds { is_fair_turn(@ring[seat], now, away, old self, self) }
  claim keeps_every_choice(old self, self)
  claim if succeeds {
    every id: Text {
      away.has(id) == ((old away).has(id) or (old self).lacks_choice_of(id))
    }
  }

  // This is in the words of `State.rules`, which keeps the proof about the saved change short.
  claim every id: Text {
    if away.has(id) and not (old away).has(id) { covers_for(id, @ring[seat], now, old self, self) }
  }

  @check_may_go_on(seat, verse, named, away, now)
  for other, id in @ring {
    invariant every anyone: Text {
      away.has(anyone)
        == ((old away).has(anyone)
          or any earlier in 0..other { @ring[earlier] == anyone and not @has_chosen(earlier) })
    }

    if not @has_chosen(other) { away.add(id) }
  }

  @end_verse(away, now)
}

fn Performance.check_may_go_on(
  self,
  seat: Size,
  verse: Int,
  named: [Text],
  away: Away,
  now: Moment,
) {
  require seat < @ring.size

  @check_singing(verse)
  if any other, id in @ring { @is_waiting_for(other, away) and not named.has(id) } {
    fail calls.invalid(
      "Nothing was done, because someone else has come back and hasn't chosen. Look at who the verse is waiting for, and try again."
    )
  }

  if not @may_go_on(seat, away, now) {
    fail calls.invalid("Make your own choice first, and give the others a minute.")
  }
}

// `uses_seen` is how many uses the singer thought were left, so nobody spends the last unawares.
pub fn Performance.strike_fork(edit self, seat: Size, verse: Int, uses_seen: Int) {
  spec is_current = not old @is_over() and verse == old @sung.size + 1
  spec is_new = not (old @strikes).has(Strike { seat, verse })
  claim succeeds == (is_current and is_new and 0 < uses_seen and uses_seen == 2 - old @strikes.size)
  claim if succeeds { @strikes == old @strikes + [Strike { seat, verse }] }
  claim @strikes.size <= 2
  claim identical(self, Performance { ..old self, strikes: @strikes })

  @check_singing(verse)
  uses_left = fork_uses - @strikes.size
  if uses_left == 0 { fail calls.invalid("The fork's last use has been spent.") }
  if @strikes.has(Strike { seat, verse }) {
    fail calls.invalid("You've already heard the fork in this verse.")
  }

  if uses_left != uses_seen {
    fail calls.invalid("Someone has just struck the fork. Strike it again to spend the last use.")
  }

  @strikes.push(Strike { seat, verse })
}

pub fn Performance.call_off(edit self) {
  @check_not_over()
  @is_called_off = true
}

fn Performance.check_not_over(self) {
  if @is_over() { fail calls.invalid("This performance has ended.") }
}

fn Performance.check_singing(self, verse: Int) {
  @check_not_over()
  if verse != @verse() {
    fail calls.invalid("The choir is on verse {@verse()} now. Listen again.")
  }
}

fn Performance.end_verse(edit self, away: Away, now: Moment) {
  moves = List.filled_by(@ring.size, seat => @final_choice(seat, away))
  seats: List<Int> = List.filled_by(@ring.size, seat => seat)
  @sung_for[@sung.size] = seats.filter(seat => @needs_singing_for(seat, away))
  @sung.push(moves)
  @chosen = nothing_chosen(@ring.size)
  @verse_began = now
  @began_away = away
  @first_returns.clear()
}

fn Performance.needs_singing_for(self, seat: Size, away: Away) -> Bool {
  require seat < @ring.size

  away.has(@ring[seat]) and not @has_chosen(seat)
}

fn Performance.final_choice(self, seat: Size, away: Away) -> Move? {
  require seat < @ring.size and not @is_finished()
  claim result
    == if is_stand_in(@ring[seat]) or @needs_singing_for(seat, away) {
      some(move_by_ear(self, seat))
    } else {
      @chosen[seat]
    }

  if is_stand_in(@ring[seat]) or @needs_singing_for(seat, away) {
    return stand_ins.choose(@heard_by(seat, @verse()))
  }

  @chosen[seat]
}
