// How each voice fared in a finished performance.
import fields
import extra/data_table
import ../../share/drift { Drift }
import ../../share/music { is_in_tune }
import ../../src/singers { Singer }
import ./words { describe_pitch, short_name }

data Tally { seat: Int, name: Text, drops: Int, ups: Int, downs: Int, pitch: Int }

Tally is fields.Fields

pub view VoiceTable(ring: [Singer], drift: Drift) {
  live columns = [
    data_table.column("name", "Singer"),
    data_table.column("drops", "Dropped"),
    data_table.column("ups", "Went up"),
    data_table.column("downs", "Went down"),
    data_table.column("pitch", "Ended", cell_class: "card-top"),
  ]
  live table = data_table.table(tally(ring, drift), row => "{row.seat}", @columns)

  <data_table.Table table={@table} label="Each voice">
    view cell(row, field) {
      match field {
        "name" => <span><span class="swatch voice-{row.seat}"></span>" {row.name}"</span>
        "pitch" => <span class="badge {if is_in_tune(row.pitch) { "success" } else { "danger" }}">
          {describe_pitch(row.pitch)}
        </span>
        else => "{@table.cell_text(row, field)}"
      }
    }
  </data_table.Table>
}

fn tally(ring: [Singer], drift: Drift) -> List<Tally> {
  List.filled_by(ring.size, seat => {
    voice = drift.voices[seat]
    Tally {
      seat,
      name: short_name(ring[seat]),
      drops: voice.steps.count(step => step.is_dropped),
      ups: voice.steps.count(step => step.move == :up),
      downs: voice.steps.count(step => step.move == :down),
      pitch: voice.final_pitch(),
    }
  })
}
