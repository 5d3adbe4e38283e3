// The table of measurements that a station's page and To check both draw, with the buttons that
// correct each, accept it, strike it out and show its corrections.
import calls
import fields
import locale
import time { Date }
import extra/data_table
import ../../share/bands { Level }
import ../../share/ratings { CubicMetresPerSecond, Flow, Percent }
import ../../src/measurements { ListedMeasurement, Recorded }
import ./corrections_dialog { CorrectionsDialog }
import ./wording

pub data Row {
  id: Text,
  taken_on: Date,
  station: Text?,  // This is only given in a list of several stations' measurements.
  level: Level,
  flow: Flow?,
  expected: CubicMetresPerSecond?,
  difference: Percent?,
  status: Text,  // Each table has its own words for whether it counts.
  author: Text,
  note: Text,
}

pub Row is fields.Fields

pub fn Row.new(listed: ListedMeasurement, status: Text, station: Text? = none) -> Row {
  finding = listed.recorded.finding
  Row {
    id: listed.recorded.id,
    taken_on: finding.taken_on,
    station,
    level: finding.level,
    flow: finding.flow,
    expected: listed.figures?.expected,
    difference: listed.figures?.difference,
    status,
    author: listed.author,
    note: finding.note,
  }
}

pub const date_column = data_table.column("taken_on", "Date")
pub const author_column = data_table.column("author", "By", cell_class: "person")
pub const buttons_column = data_table.actions_column("Changes", width: 240)

pub const figure_columns: List<data_table.Column> = [
  data_table.column("level", "Level (m)"),
  data_table.column("flow", "Flow (m³/s)"),
  data_table.column("expected", "Expected"),
  data_table.column("difference", "Difference"),
]

// `rows` has one for each of `listed`. The caller opens the form to correct one, since that needs
// its station.
pub view MeasurementsTable(
  label: Str,
  empty: Str,
  columns: List<data_table.Column>,
  listed: List<ListedMeasurement>,
  rows: List<Row>,
  is_hydrologist: Bool,
  on.correct: Recorded,
) {
  var history_of: Recorded? = none
  live table = data_table.table(rows, row => row.id, columns)

  <data_table.Table table={@table} label={label} empty={empty}>
    view cell(row, field) {
      found = with_id(listed, row.id) else return
      match field {
        "taken_on" => "{locale.date(row.taken_on)}"
        "station" => if row.station is some(name) {
          <div>
            <a href="/stations/{found.recorded.station_id}">{name}</a>
            <Remarks listed={found}/>
          </div>
        }
        "level" => "{row.level}"
        "flow" => if row.flow is some(flow) { "{flow}" }
        "expected" => if row.expected is some(flow) { "{flow}" }
        "difference" => if row.difference is some(percent) { "{wording.difference(percent)}" }
        "status" => <span class.danger={found.verdict is :flow_overdue | :queried}>
          {row.status}
        </span>
        "note" => <Remarks listed={found}/>
        "actions" => <Buttons
          listed={found}
          station_name={row.station}
          is_hydrologist={is_hydrologist}
          on.correct={on.correct(found.recorded)}
          on.history={@history_of = found.recorded}
        />
        else => "{@table.cell_text(row, field)}"
      }
    }
  </data_table.Table>
  if @table.page_count > 1 { <data_table.Footer table={@table}/> }

  // This follows the measurement, and stays open if that leaves the list.
  if @history_of is some(opened) {
    <CorrectionsDialog
      recorded={with_id(listed, opened.id)?.recorded else opened}
      on.close={@history_of = none}
    />
  }
}

pub fn with_id(listed: [ListedMeasurement], id: Str) -> read ListedMeasurement? {
  from listed

  listed.first_where(it => it.recorded.id == id)
}

view Remarks(listed: ListedMeasurement) {
  <div>
    {listed.recorded.finding.note}
    if listed.went_for is some(band_name) {
      <small class="muted aside">"Went for {band_name}"</small>
    }
    if listed.corrected_by is some(name) {
      <small class="muted aside">"Corrected by {name}"</small>
    }
    if listed.accepted_by is some(name) {
      <small class="muted aside">"Accepted by {name}"</small>
    }
  </div>
}

view Buttons(
  listed: ListedMeasurement,
  station_name: Text?,
  is_hydrologist: Bool,
  on.correct,
  on.history,
) {
  live recorded = listed.recorded
  live decision = calls.deciding_on(@recorded)
  live acceptance = calls.deciding_on(listed.gauging)
  live place = station_name.map(name => " at {name}") else ""
  live which = "{@recorded.finding.level} m{@place} on {locale.date(@recorded.finding.taken_on)}"

  <div class="changes">
    if listed.corrected_by is not none {
      <button class="ghost small" aria-label="History of {@which}" on.click={on.history()}>
        "History"
      </button>
    }
    <div class="together">
      if listed.may_correct {
        <button class="ghost small" aria-label="Correct {@which}" on.click={on.correct()}>
          "Correct"
        </button>
      }
      if is_hydrologist {
        if listed.verdict is :queried {
          <button
            class="ghost small"
            aria-label="Accept {@which}"
            on.click={await Server.measurements.accept(@acceptance.seen)}
          >
            "Accept"
          </button>
        }
        if listed.accepted_by is not none {
          <button
            class="ghost small"
            aria-label="Withdraw the acceptance of {@which}"
            on.click={await Server.measurements.withdraw_acceptance(@acceptance.seen)}
          >
            "Withdraw"
          </button>
        }
        verb = if @recorded.is_struck_out { "Restore" } else { "Strike out" }
        <button
          class="ghost small"
          aria-label="{verb} {@which}"
          on.click={
            await Server.measurements.set_struck_out(@decision.seen, not @recorded.is_struck_out)
          }
        >
          {verb}
        </button>
      }
    </div>
  </div>
}
