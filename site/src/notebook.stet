// What a singer has heard and done in each verse, so that they needn't remember it.
import ../../share/music { Heard, verse_count }
import ../../share/ring { left_of, right_of }
import ../../share/tracking { tracked_pitch }
import ../../src/singers { Singer }
import ./words { describe_move, describe_pitch, short_name }

pub view Notebook(ring: [Singer], seat: Size, verses: [Heard]) {
  live left = short_name(ring[left_of(seat, ring.size)])
  live right = short_name(ring[right_of(seat, ring.size)])

  <hgroup><h2>"Your notes"</h2><p>"Only you can see these."</p></hgroup>
  <ol class="notebook">
    for heard in verses {
      <li aria-current={if heard.verse == verses.size { "step" }}>
        <small>"Verse {heard.verse}"</small>
        <p>"{@left} {heard.left.name}"</p>
        <p>"{@right} {heard.right.name}"</p>
        if heard.move is not none or heard.verse < verses.size {
          <p><strong>{describe_move(heard.move)}</strong></p>
        }
        if heard.is_sung_for { <p><span class="badge warning">"Sung for you"</span></p> }
        if heard.reading is some(pitch) {
          <p class="noted-reading">"Fork: {describe_pitch(pitch)}"</p>
        } else if tracked_pitch(verses, heard.verse) is some(pitch) {
          <p class="noted-tracked">"By your moves: " <span>{describe_pitch(pitch)}</span></p>
        }
      </li>
    }
    for verse in verses.size + 1..=verse_count {
      <li class="ahead"><small>"Verse {verse}"</small></li>
    }
  </ol>
}
