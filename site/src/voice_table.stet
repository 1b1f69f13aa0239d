// How each voice fared in a finished performance.
import fields
import extra/data_table
import ../../share/drift { Drift, Origin, Voice }
import ../../share/music { is_in_tune }
import ../../src/singers { Singer }
import ./words { describe_origin, describe_pitch, list_verses, short_name }

data Tally { seat: Int, name: Text, drops: Int, ups: Int, downs: Int, origins: Text, pitch: Int }

Tally is fields.Fields

pub view VoiceTable(ring: [Singer], drift: Drift) {
  live columns = [
    data_table.column("name", "Singer"),
    data_table.column("drops", "Dropped"),
    data_table.column("ups", "Went up"),
    data_table.column("downs", "Went down"),
    data_table.column("origins", "Moves", sortable: false, cell_class: "origins"),
    data_table.column("pitch", "Ended", cell_class: "card-top"),
  ]
  live table = data_table.table(tally(ring, drift), row => "{row.seat}", @columns)

  <data_table.Table table={@table} label="Each voice" class="in-pane">
    view cell(row, field) {
      match field {
        "name" => <span><span class="swatch voice-{row.seat}"></span>" {row.name}"</span>
        "pitch" => <span class="badge {if is_in_tune(row.pitch) { "success" } else { "danger" }}">
          {describe_pitch(row.pitch)}
        </span>
        else => "{@table.cell_text(row, field)}"
      }
    }
  </data_table.Table>
}

fn tally(ring: [Singer], drift: Drift) -> List<Tally> {
  List.filled_by(ring.size, seat => {
    voice = drift.voices[seat]
    Tally {
      seat,
      name: short_name(ring[seat]),
      drops: voice.steps.count(step => step.is_dropped),
      ups: voice.steps.count(step => step.move == :up),
      downs: voice.steps.count(step => step.move == :down),
      origins: list_origins(voice),
      pitch: voice.final_pitch(),
    }
  })
}

fn list_origins(voice: Voice) -> Text {
  var phrases = List<Text>()
  for origin in Origin.all {
    verses = voice.verses_with(origin)
    if not verses.is_empty() {
      phrases.push("{describe_origin(origin)} in {list_verses(verses)}")
    }
  }

  phrases.join("\n")
}
