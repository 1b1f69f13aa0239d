// A choir's past performances, each of which leads to its chart.
import extra/data_table
import ../../src/history { PastPerformance }

pub view HistoryTable(choir_id: Str, past: List<PastPerformance>) {
  live columns = [
    data_table.column("number", "Number", width: 120),
    data_table.column("hall", "Hall"),
    data_table.column("outcome", "Outcome", cell_class: "card-top"),
    data_table.column("voice_count", "Voices"),
  ]
  live table = data_table.table(
    past,
    row => "{row.number}",
    @columns,
    default_sort: "-number",
    is_paged: false,
  )
  live won = past.count(row => row.outcome is :won)
  live finished = past.count(row => row.outcome is not :called_off)

  <hgroup>
    <h2>"Past performances"</h2>
    if @finished > 0 {
      <p>"The choir stayed afloat in {@won} of the {@finished} that it finished."</p>
    }
  </hgroup>
  <data_table.Table table={@table} label="Past performances" style.max-height="28rem">
    view cell(row, field) {
      match field {
        "number" => <a class="row-link" href="/choirs/{choir_id}/{row.number}">
          "No. {row.number}"
        </a>
        "hall" => "{row.hall.title}"
        "outcome" => match row.outcome {
          :won => <span class="badge success">"Stayed afloat"</span>
          :lost => <span class="badge danger">"Sank"</span>
          :called_off => <span class="badge">"Called off"</span>
        }
        else => "{@table.cell_text(row, field)}"
      }
    }
  </data_table.Table>
}
