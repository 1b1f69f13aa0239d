// Plays whole performances beside a plain model, which keeps each voice's pitch. The model is
// written from NOTES.md, and calls none of the game's helpers.
import random
import ../share/drift { Drift, Step, Voice }
import ../share/music { Comparison, Heard, Move, Strike }
import ./performance { Performance }

data ModelVoice {
  is_stand_in: Bool,
  pitch: Int = 0,
  heard: List<Heard> = [],
  steps: List<Step> = [],
}

data Model { voices: List<ModelVoice>, strikes: List<Strike> = [] }

fn Model.begin_verse(edit self, verse: Int, dropped: [Int]) {
  for seat in dropped { @voices[seat].pitch -= 1 }
  pitches = @voices.map(voice => voice.pitch)
  size = pitches.size
  for seat, own in pitches {
    (left, right) = (pitches[(seat + 1) % size] - own, pitches[(seat + size - 1) % size] - own)
    heard = Heard { verse, left: sound_of(left), right: sound_of(right), move: none, reading: none }
    @voices[seat].heard.push(heard)
  }
}

fn sound_of(gap: Int) -> Comparison { [Comparison.lower, :level, :higher][gap.clamp(-1, 1) + 1] }

fn Model.has_everyone_chosen(self, verse: Int) -> Bool {
  @voices.all(voice => voice.is_stand_in or voice.heard[verse - 1].move is not none)
}

fn Model.end_verse(edit self, verse: Int, dropped: [Int]) {
  for seat, edit voice in @voices {
    edit heard = voice.heard[verse - 1]
    if voice.is_stand_in {
      heard.move = if [heard.left, heard.right].has(:higher) { :up } else { :hold }
    }

    during = voice.pitch
    if heard.move == :up { voice.pitch += 1 }
    if heard.move == :down { voice.pitch -= 1 }
    step = Step { is_dropped: dropped.has(seat), during, move: heard.move, after: voice.pitch }
    voice.steps.push(step)
  }
}

fn Model.chart(self) -> Drift {
  Drift {
    voices: @voices.map(voice => Voice { steps: voice.steps }),
    strikes: @strikes,
    is_won: @voices.all(voice => voice.pitch is -1..=1),
  }
}

// A ring of this size, with up to five stand-ins anywhere in it, and at least one person.
fn draw_ring(edit rng: random.Rng, size: Size) -> List<Text> {
  var ring = ["echo", "marina", "triton", "pearl", "neptune"].map(name => Text(name))
  ring.truncate(rng.below(min(size, 6)))
  while ring.size < size { ring.push("person {ring.size}") }
  rng.shuffle(edit ring)
  ring
}

fn draw_seats(edit rng: random.Rng, size: Size) -> List<Int> {
  var seats: List<Int> = List.filled_by(size, seat => seat)
  rng.shuffle(edit seats)
  seats.truncate(1 + rng.below(size))
  seats
}

// People choose in any order, change their minds and reach for the fork, until all have chosen or
// one of them goes on without the rest.
fn sing_verse(edit game: Performance, edit model: Model, edit rng: random.Rng, verse: Int) {
  began = game.verse_began
  while not model.has_everyone_chosen(verse) {
    expect_same_hearing(game, model)
    seat = rng.below(model.voices.size)
    if model.voices[seat].is_stand_in { continue }
    edit voice = model.voices[seat]
    edit heard = voice.heard[verse - 1]
    match rng.below(16) {
      0 if heard.reading is none and model.strikes.size < 2 => {
        game.strike_fork(seat, verse, 2 - model.strikes.size)
        model.strikes.push(Strike { seat, verse })
        heard.reading = voice.pitch
      }
      1 if heard.move is not none => return game.go_on(seat, verse, began + 1m)
      else => {
        move = Move.all[rng.below(3)]
        game.choose(seat, verse, move, began)
        heard.move = move
      }
    }
  }
}

fn expect_same_hearing(game: Performance, model: Model) {
  for seat, voice in model.voices {
    expect List.filled_by(game.verse(), i => game.heard_by(seat, i + 1)) == voice.heard
  }
}

test "a ring of any size, with stand-ins and absent singers, matches the model" (seed: u64) {
  var rng = random.new(seed)
  for size in 3..=12 {
    ring = draw_ring(edit rng, size)
    drops = List.filled_by(8, _ => draw_seats(edit rng, size))
    var game = Performance(ring, :chapel, drops, Moment.epoch())
    var model = Model { voices: ring.map(id => ModelVoice { is_stand_in: not id.has(' ') }) }
    for verse in 1..=8 {
      expect game.drift() is none
      model.begin_verse(verse, drops[verse - 1])
      sing_verse(edit game, edit model, edit rng, verse)
      model.end_verse(verse, drops[verse - 1])
    }

    expect_same_hearing(game, model)
    expect game.drift() == model.chart()
  }
}
