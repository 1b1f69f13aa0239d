// Plays whole performances beside a plain model, which keeps each voice's pitch. The model is
// written from NOTES.md, and calls none of the game's helpers.
import random
import ../share/drift { Drift, Step, Voice }
import ../share/music { Comparison, Heard, Move, Strike }
import ../share/tracking { tracked_pitch }
import ./performance { Performance }

data ModelVoice {
  is_stand_in: Bool,
  is_away: Bool = false,
  minute_began: Moment? = none,  // none until they've been there in this verse
  pitch: Int = 0,
  supposed_pitch: Int? = none,  // set by the fork, and then moved by everything but a drop
  heard: List<Heard> = [],
  tracked: List<Int?> = [],  // by verse
  steps: List<Step> = [],
}

data Model { voices: List<ModelVoice>, strikes: List<Strike> = [], now: Moment = Moment.epoch() }

fn Model.begin_verse(edit self, verse: Int, dropped: [Int]) {
  for seat in dropped { @voices[seat].pitch -= 1 }
  pitches = @voices.map(voice => voice.pitch)
  size = pitches.size
  for seat, own in pitches {
    (left, right) = (pitches[(seat + 1) % size] - own, pitches[(seat + size - 1) % size] - own)
    heard = Heard {
      verse,
      left: sound_of(left),
      right: sound_of(right),
      move: none,
      is_sung_for: false,
      reading: none,
    }

    @voices[seat].heard.push(heard)
    @voices[seat].tracked.push(@voices[seat].supposed_pitch)
    @voices[seat].minute_began = if @voices[seat].is_away { none } else { @now }
  }
}

fn sound_of(gap: Int) -> Comparison { [Comparison.lower, :level, :higher][gap.clamp(-1, 1) + 1] }

fn ModelVoice.is_awaited(self, verse: Int) -> Bool {
  not @is_stand_in and not @is_away and @heard[verse - 1].move is none
}

fn Model.awaited(self, verse: Int) -> List<ModelVoice> {
  @voices.filter(it => it.is_awaited(verse))
}

fn Model.has_everyone_chosen(self, verse: Int) -> Bool {
  @awaited(verse).is_empty() and @voices.any(voice => voice.heard[verse - 1].move is not none)
}

fn Model.may_go_on(self, seat: Int, verse: Int) -> Bool {
  @voices[seat].heard[verse - 1].move is not none
    and @awaited(verse).all(voice => @now - (voice.minute_began else never) >= 60s)
}

fn Model.come_back(edit self, seat: Int) {
  @voices[seat].is_away = false
  if @voices[seat].minute_began is none { @voices[seat].minute_began = @now }
}

fn Model.away(self, ring: [Text]) -> Set<Text> {
  Set.of(ring.filter(id => @voices[ring.find(id) else never].is_away))
}

fn Model.end_verse(edit self, verse: Int, dropped: [Int]) {
  for seat, edit voice in @voices {
    edit heard = voice.heard[verse - 1]
    heard.is_sung_for = voice.is_away and heard.move is none
    if voice.is_stand_in or heard.is_sung_for {
      heard.move = if [heard.left, heard.right].has(:higher) { :up } else { :hold }
    }

    during = voice.pitch
    if heard.move == :up { voice.pitch += 1 }
    if heard.move == :down { voice.pitch -= 1 }
    voice.supposed_pitch = voice.supposed_pitch.map(pitch => pitch + voice.pitch - during)
    step = Step {
      is_dropped: dropped.has(seat),
      during,
      move: heard.move,
      is_sung_for: heard.is_sung_for,
      after: voice.pitch,
    }

    voice.steps.push(step)
  }
}

fn Model.chart(self) -> Drift {
  Drift {
    voices: @voices.map(voice => Voice { steps: voice.steps }),
    strikes: @strikes,
    is_won: @voices.all(voice => voice.pitch is -1..=1),
  }
}

// A ring of this size, with up to five stand-ins anywhere in it, and at least one person.
fn draw_ring(edit rng: random.Rng, size: Size) -> List<Text> {
  var ring = ["echo", "marina", "triton", "pearl", "neptune"].map(name => Text(name))
  ring.truncate(rng.below(min(size, 6)))
  while ring.size < size { ring.push("person {ring.size}") }
  rng.shuffle(edit ring)
  ring
}

fn draw_seats(edit rng: random.Rng, size: Size) -> List<Int> {
  var seats: List<Int> = List.filled_by(size, seat => seat)
  rng.shuffle(edit seats)
  seats.truncate(1 + rng.below(size))
  seats
}

// A question may name anyone, since people come and go while it's open.
fn draw_named(edit rng: random.Rng, ring: [Text]) -> List<Text> {
  var named = List<Text>()
  for id in ring {
    if rng.below(6) > 0 { named.push(id) }
  }

  named
}

// People choose in any order, change their minds, reach for the fork, step away and come back,
// until all who are there have chosen or one of them goes on or covers for the rest.
fn sing_verse(edit game: Performance, edit model: Model, edit rng: random.Rng, verse: Int) {
  while not model.has_everyone_chosen(verse) {
    expect_same_hearing(game, model)
    model.now += 10s * rng.below(3)
    (seat, now) = (rng.below(model.voices.size), model.now)
    if model.voices[seat].is_stand_in { continue }
    (id, heard) = (game.ring[seat], model.voices[seat].heard[verse - 1])
    expect game.may_go_on(seat, model.away(game.ring), now) == model.may_go_on(seat, verse)
    named = draw_named(edit rng, game.ring)
    is_waiting_for_another = any other, voice in model.voices {
      voice.is_awaited(verse) and not named.has(game.ring[other])
    }

    match rng.below(16) {
      0 if heard.reading is none and model.strikes.size < 2 => {
        game.strike_fork(seat, verse, 2 - model.strikes.size)
        game.note_return(id, now)
        model.come_back(seat)
        model.strikes.push(Strike { seat, verse })
        edit voice = model.voices[seat]
        voice.heard[verse - 1].reading = voice.pitch
        voice.tracked[verse - 1] = voice.pitch
        voice.supposed_pitch = voice.pitch
      }
      1 | 2 if is_waiting_for_another => {
        var away = model.away(game.ring)
        before = copy game
        expect game.go_on(seat, verse, named, away, now) fails _
        expect game.cover(seat, verse, named, edit away, now) fails _
        expect game == before and away.same_as(model.away(game.ring))
      }
      1 if model.may_go_on(seat, verse) =>
        return game.go_on(seat, verse, named, model.away(game.ring), now)
      2 if model.may_go_on(seat, verse) => {
        var away = model.away(game.ring)
        game.cover(seat, verse, named, edit away, now)
        for edit voice in model.voices {
          if not voice.is_stand_in and voice.heard[verse - 1].move is none { voice.is_away = true }
        }

        expect away.same_as(model.away(game.ring))
        return
      }
      3..=6 => {
        model.voices[seat].is_away = true
        game.end_verse_if_ready(model.away(game.ring), now)
      }
      7..=9 => {
        model.come_back(seat)
        game.note_return(id, now)
      }
      else => {
        move = Move.all[rng.below(3)]
        model.come_back(seat)
        model.voices[seat].heard[verse - 1].move = move
        game.choose(seat, verse, move, model.away(game.ring), now)
      }
    }
  }
}

fn expect_same_hearing(game: Performance, model: Model) {
  for seat, voice in model.voices {
    notes = List.filled_by(game.verse(), i => game.heard_by(seat, i + 1))
    expect notes == voice.heard
    expect List.filled_by(notes.size, i => tracked_pitch(notes, i + 1)) == voice.tracked
  }
}

test "a ring of any size, with stand-ins and absent singers, matches the model" (seed: u64) {
  var rng = random.new(seed)
  for size in 3..=12 {
    ring = draw_ring(edit rng, size)
    drops = List.filled_by(8, _ => draw_seats(edit rng, size))
    var game = Performance(ring, :chapel, drops, Set(), Moment.epoch())
    var model = Model { voices: ring.map(id => ModelVoice { is_stand_in: not id.has(' ') }) }
    for verse in 1..=8 {
      expect game.drift() is none
      model.begin_verse(verse, drops[verse - 1])
      sing_verse(edit game, edit model, edit rng, verse)
      model.end_verse(verse, drops[verse - 1])
    }

    expect_same_hearing(game, model)
    expect game.drift() == model.chart()
  }
}
