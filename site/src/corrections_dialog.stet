// A measurement's corrections, newest first, which anyone may open from its row.
import fields
import locale
import time { Date }
import extra/data_table
import widgets/dialog
import ../../share/ratings { Flow }
import ../../src/measurements { History, Recorded }
import ../../src/rows { Finding }
import ./wording

data Row { number: Int, day: Date, by: Text }
Row is fields.Fields

pub view CorrectionsDialog(recorded: Recorded, on.close) {
  live history = Server.measurements.history(recorded.station_id, recorded.id)

  <dialog.Dialog aria-label="Corrections" class="roomy" on.close={on.close()}>
    <h2>"Corrections"</h2>
    <p class="muted">
      "It now stands at {wording.metres(recorded.finding.level)} on {locale.date(recorded.finding.taken_on)}."
    </p>
    if @history is some(history) {
      if not history.corrections.is_empty() { <CorrectionsTable history={history}/> }
      if history.earlier_corrector is some(name) {
        <p>"{name} corrected this before corrections were kept, so the old values aren't known."</p>
      }
    }
    <footer><button type="button" on.click={on.close()}>"Close"</button></footer>
  </dialog.Dialog>
}

view CorrectionsTable(history: History) {
  live rows = List.filled_by(history.corrections.size, i => Row {
    number: i,
    day: history.corrections[i].day,
    by: history.corrections[i].by,
  })

  live columns = [
    data_table.column("day", "Day", sortable: false),
    data_table.column("by", "By", sortable: false),
    data_table.column("changes", "What changed", cell_class: "wrap", has_data: false),
  ]
  live table = data_table.table(@rows, row => "{row.number}", @columns)

  <data_table.Table table={@table} label="Corrections">
    view cell(row, field) {
      made = history.corrections.get(row.number) else return
      match field {
        "day" => "{locale.date(row.day)}"
        "changes" => <div>
          for line in changes(made.before, made.after) { <div class="change">{line}</div> }
        </div>
        else => "{@table.cell_text(row, field)}"
      }
    }
  </data_table.Table>
  if @table.page_count > 1 { <data_table.Footer table={@table}/> }
}

// Returns a line for each value that differs.
fn changes(before: Finding, after: Finding) -> List<Text> {
  Finding { taken_on, level, flow, note } = before
  var lines = List<Text>()
  if taken_on != after.taken_on {
    lines.push("Date from {locale.date(taken_on)} to {locale.date(after.taken_on)}")
  }

  if level != after.level {
    lines.push("Level from {wording.metres(level)} to {wording.metres(after.level)}")
  }

  if flow != after.flow {
    lines.push("Flow from {flow_text(flow)} to {flow_text(after.flow)}")
  }

  if note != after.note {
    lines.push("Notes from {note_text(note)} to {note_text(after.note)}")
  }

  lines
}

fn flow_text(flow: Flow?) -> Text { flow.map(it => "{it} m³/s") else "blank" }

fn note_text(note: Str) -> Text {
  if note.is_empty() { "blank" } else { "“{note}”" }
}
