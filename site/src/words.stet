// How the page puts the game into words.
import unicode
import ../../share/drift { Origin }
import ../../share/music { Move }
import ../../src/singers { Singer }

// One line for each verse.
pub const hymn: [Str] = [
  "We gathered where the tide was low,",
  "And took our note, and took it slow.",
  "The water crept across the floor;",
  "We heard our neighbors, nothing more.",
  "It reached the knee, it reached the sleeve,",
  "And no one thought it time to leave.",
  "For who could say that we were wrong,",
  "When all agreed upon the song?",
]

pub table describe_move(move: Move?) -> Str {
  some(:up)   => "Went up"
  some(:hold) => "Held"
  some(:down) => "Went down"
  none        => "Didn't choose"
}

pub table describe_origin(origin: Origin) -> Str {
  :chosen      => "Chosen"
  :sung_for    => "Sung for"
  :passed_over => "Passed over"
}

pub fn describe_pitch(pitch: Int) -> Text {
  if pitch == 0 { return "on the true note" }
  "{pitch.abs().with_noun("step", "steps")} {if pitch < 0 { "flat" } else { "sharp" }}"
}

expect [-2, 0, 1].map(describe_pitch) == ["2 steps flat", "on the true note", "1 step sharp"]

pub fn name_or_you(singer: Singer) -> Text {
  if singer.is_you { "You" } else { singer.name }
}

// A name that fits under a figure.
pub fn short_name(singer: Singer) -> Text {
  unicode.truncate(unicode.trim(name_or_you(singer)), 10)
}

pub fn list_names(names: [Text]) -> Text {
  if names.size <= 2 { return names.join(" and ") }
  "{names[..names.size - 1].join(", ")} and {names[names.size - 1]}"
}

expect list_names(["Ann"]) == "Ann"
expect list_names(["Ann", "Bo", "Cy"]) == "Ann, Bo and Cy"

// Verses that follow one another are given as a run. They have to be in order.
pub fn list_verses(verses: [Int]) -> Text {
  firsts = verses.filter(verse => not verses.has(verse - 1))
  lasts = verses.filter(verse => not verses.has(verse + 1))
  runs = List.filled_by(firsts.size, i => {
    if firsts[i] == lasts[i] { "{firsts[i]}" } else { "{firsts[i]}–{lasts[i]}" }
  })

  "{if verses.size == 1 { "verse" } else { "verses" }} {runs.join(", ")}"
}

expect list_verses([3]) == "verse 3"
expect list_verses([1, 2, 4, 6, 7, 8]) == "verses 1–2, 4, 6–8"
