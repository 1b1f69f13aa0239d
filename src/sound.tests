// Scenes of which notes the page sends to be played, in steps from the true note.
import test_tabs { css }
import server/scenarios { wait }
import ../site/src/tones { Speaker }
import ./main { play }
import ./scenes/gathering { larks_singing, open_stage, sing }

with scenarios, test_tabs, Speaker = Silence {}

type Silence {}

Silence is Speaker {
  fn sing(self, _pitches: [Int], _length: Duration, _delay: Duration) {}
  fn ring_fork(self, _length: Duration) {}
}

fn chords_sent() -> List<List<Int>> { Speaker.sing.calls.map(call => call.args.pitches) }
fn delays_sent() -> List<Duration> { Speaker.sing.calls.map(call => call.args.delay) }

test "Listen plays the three voices as they're shown, and a singer's own is always the same" {
  (seat, shown, left, right) =
    each((0, "Bo is lower, You, Di is level", -1, 0), (1, "Cy is higher, You, Ann is higher", 1, 1))
  play(() => {
    tab = open_stage(larks_singing([[1]]), seat)
    tab.click("Listen")
    expect tab.texts(css(".trio figcaption")).join(", ") == shown
    expect chords_sent() == [[left], [0], [right]] and delays_sent() == [0s, 600ms, 1200ms]
    expect Speaker.ring_fork.calls.is_empty()
  })
}

test "Hear it back plays each verse as it was sung, and then the end with the true note" {
  play(() => {
    larks = larks_singing([[1]])
    sing(larks, 1, [:hold, :hold, :hold, :hold])
    for verse in 2..=8 { sing(larks, verse, [:hold, :up, :hold, :hold]) }
    open_stage(larks, 0).click("Hear it back")

    // Each verse lasts 900 ms, and this listens in the middle of it.
    wait(450ms)
    var expected: List<List<Int>> = []
    for verse in 1..=8 {
      expected.push(if verse == 1 { [0, -1, 0, 0] } else { [0, -2, 0, 0] })
      expect chords_sent() == expected and Speaker.ring_fork.calls.is_empty()
      wait(900ms)
    }

    expected.push([0, -1, 0, 0])
    expect chords_sent() == expected and Speaker.ring_fork.calls.size == 1
    wait(10s)
    expect delays_sent() == List.filled(9, 0s) and Speaker.ring_fork.calls.size == 1
  })
}
