// The end of a performance: the verdict, and the drift that nobody could hear.
import icons { Icon }
import ../../share/drift { Drift }
import ../../share/hall { Hall }
import ../../share/music { is_in_tune, verse_count }
import ../../src/choirs { ShownChoir }
import ../../src/singers { Singer }
import ./drift_chart { DriftChart }
import ./next_performance { NextPerformance }
import ./tones { Speaker }
import ./voice_table { VoiceTable }
import ./words { list_names, short_name }

pub view Finale(choir: ShownChoir, hall: Hall, ring: [Singer], drift: Drift) {
  var followed: Int? = none
  var playing: Int? = none

  // Sings each verse as it really sounded, and then the last chord against the true note.
  action play_back() {
    skip if running

    for verse in 1..=verse_count {
      @playing = verse
      Speaker.sing(drift.voices.map(voice => voice.pitch_during(verse)), 900ms, delay: 0s)
      await sleep(900ms)
    }

    @playing = verse_count + 1
    Speaker.sing(drift.voices.map(voice => voice.final_pitch()), 2s, delay: 0s)
    Speaker.ring_fork(3s)
    await sleep(3s)
    @playing = none
  }

  <div class="depths dark stack">
    <hgroup class="centered" role="status">
      <h2 class.won={drift.is_won}>
        if drift.is_won { "The choir stayed afloat" } else { "The choir sank" }
      </h2>
      <p class="summary">{summarize(drift)}</p>
    </hgroup>
    <div class="row followable" role="group" aria-label="Follow one voice, or hear them all">
      for seat, singer in ring {
        <button
          class="small voice-{seat}"
          aria-pressed={@followed == seat}
          on.click={@followed = if @followed == seat { none } else { seat }}
        >
          <span class="swatch"></span>
          {short_name(singer)}
        </button>
      }
      <button class="small" disabled={play_back.running} on.click={play_back()}>
        <Icon name={icons.volume_2}/>"Hear it back"
      </button>
    </div>
    <DriftChart drift={drift} followed={@followed} playing={@playing}/>
  </div>
  <div class="with-aside">
    <div><VoiceTable ring={ring} drift={drift}/></div>
    <div class="depths dark stack encore">
      <h2 class="eyebrow centered">"Encore?"</h2>
      <NextPerformance choir={choir} first_pick={hall}/>
    </div>
  </div>
}

fn summarize(drift: Drift) -> Text {
  in_tune = drift.voices.count(voice => is_in_tune(voice.final_pitch()))
  ending = "{in_tune} of {drift.voices.size} voices ended within one step of the true note."
  var fooled = List<Text>()
  for verse in 1..=verse_count {
    if drift.is_false_unison(verse) { fooled.push("{verse}") }
  }

  if fooled.is_empty() { return ending }
  noun = if fooled.size == 1 { "verse" } else { "verses" }
  "{ending} In {noun} {list_names(fooled)} you all agreed, and were all wrong."
}
