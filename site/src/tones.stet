// The game's sounds, which play only when someone asks for them. A step is a semitone.
import browser

const true_note_hertz = 293.66

// A browser allows sound only after a click or a key press, so this is made for the first note.
var audio: AudioContext? = none

// This is a port so that a test can hear what's played.
pub port Speaker {
  // Sings these pitches together, starting after `delay`.
  sing(pitches: [Int], length: Duration, delay: Duration)

  // Sounds the true note, in the fork's pure tone.
  ring_fork(length: Duration)
}

pub data WebAudio {}

pub WebAudio is Speaker {
  fn sing(self, pitches: [Int], length: Duration, delay: Duration) {
    for i, pitch in pitches {
      // Real voices never quite match, and without that a unison would sound like one voice.
      wobble = 0.03 * F64(i % 5 - 2)
      play(F64(pitch) + wobble, :triangle, 0.3 / F64(pitches.size), length, delay)
    }
  }

  fn ring_fork(self, length: Duration) { play(0.0, :sine, 0.15, length, 0s) }
}

fn play(pitch: F64, wave: OscillatorType, loudness: F64, length: Duration, delay: Duration) {
  if @audio is none and window.supports("AudioContext") { @audio = AudioContext() }
  context = @audio else return
  start = context.current_time + seconds(delay)
  end = start + seconds(length)

  volume = GainNode(context, gain: 0.0)
  volume.gain.set_target_at_time(loudness, start, 0.04)
  volume.gain.set_target_at_time(0.0, end - 0.1, 0.06)
  volume.connect(context.destination)

  tone = OscillatorNode(context, frequency: true_note_hertz, detune: 100.0 * pitch, type: wave)
  tone.connect(volume)
  tone.start(start)
  tone.stop(end + 0.4)
}

fn seconds(duration: Duration) -> F64 { F64(duration.ms()) / 1000.0 }
