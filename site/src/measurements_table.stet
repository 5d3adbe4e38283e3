// A station's measurements, with the buttons that correct each, accept it, strike it out and show
// its corrections.
import browser
import calls
import csv
import fields
import locale
import time { Date }
import extra/data_table
import ../../share/bands { Level }
import ../../share/ratings { CubicMetresPerSecond, Flow, Percent }
import ../../src/measurements { ListedMeasurement }
import ../../src/surveys { Survey }
import ./corrections_dialog { CorrectionsDialog }
import ./finding_form { CorrectMeasurement }
import ./wording

data Row {
  id: Text,
  taken_on: Date,
  level: Level,
  flow: Flow?,
  expected: CubicMetresPerSecond?,
  difference: Percent?,
  band: Text,
  author: Text,
  note: Text,
}

Row is fields.Fields

fn Row.new(listed: ListedMeasurement, survey: Survey) -> Row {
  finding = listed.recorded.finding
  Row {
    id: listed.recorded.id,
    taken_on: finding.taken_on,
    level: finding.level,
    flow: finding.flow,
    expected: listed.figures?.expected,
    difference: listed.figures?.difference,
    band: credit(listed, survey),
    author: listed.author,
    note: finding.note,
  }
}

// Says which band a measurement counts toward, or why it doesn't count.
fn credit(listed: ListedMeasurement, survey: Survey) -> Text {
  match listed.verdict {
    :struck_out => "Struck out"
    :in_future => "In the future"
    :too_old => "Too old"
    :old_channel => "Old channel"
    :flow_overdue => "No flow"
    :queried => "Queried"
    :counts => wording.band_name_at(survey.station.bands, listed.recorded.finding.level)
  }
}

// Downloads them all for a spreadsheet, where the rating curve is fitted.
pub fn download(listed: [ListedMeasurement], survey: Survey) {
  var sheet = csv.Writer.for_people(',')
  sheet.write_row([
    "Date",
    "Level (m)",
    "Flow (m³/s)",
    "Counts toward",
    "By",
    "Notes",
    "Expected flow (m³/s)",
    "Difference",
  ])
  for row in listed.map(it => Row(it, survey)) {
    flow = row.flow.map(it => "{it}") else ""
    expected = row.expected.map(it => "{it}") else ""

    // A spreadsheet only reads a hyphen as a minus.
    difference = row.difference.map(it => wording.difference(it, minus: "-")) else ""
    sheet.write_row([
      "{row.taken_on}",
      "{row.level}",
      flow,
      row.band,
      row.author,
      row.note,
      expected,
      difference,
    ])
  }

  // Without the mark at the start, Excel garbles the ³.
  Files.download(File(["\u{feff}{sheet.take_text()}"], "{survey.station.name} measurements.csv"))
}

pub view MeasurementsTable(listed: List<ListedMeasurement>, survey: Survey, is_hydrologist: Bool) {
  var correcting_id: Text? = none
  var history_id: Text? = none
  live columns = [
    data_table.column("taken_on", "Date"),
    data_table.column("level", "Level (m)"),
    data_table.column("flow", "Flow (m³/s)"),
    data_table.column("expected", "Expected"),
    data_table.column("difference", "Difference"),
    data_table.column("band", "Counts toward"),
    data_table.column("author", "By", cell_class: "person"),
    data_table.column("note", "Notes", sortable: false, cell_class: "wrap"),
    data_table.actions_column("Changes", width: 240),
  ]
  live rows = listed.map(it => Row(it, survey))
  live table = data_table.table(@rows, row => row.id, @columns)

  <data_table.Table table={@table} label="Measurements" empty="Nothing has been measured here yet.">
    view cell(row, field) {
      found = listed.first_where(it => it.recorded.id == row.id) else return
      match field {
        "taken_on" => "{locale.date(row.taken_on)}"
        "level" => "{row.level}"
        "flow" => if row.flow is some(flow) { "{flow}" }
        "expected" => if row.expected is some(flow) { "{flow}" }
        "difference" => if row.difference is some(percent) { "{wording.difference(percent)}" }
        "band" => <span class.danger={found.verdict is :flow_overdue | :queried}>{row.band}</span>
        "note" => <Remarks listed={found}/>
        "actions" => <Buttons
          listed={found}
          is_hydrologist={is_hydrologist}
          on.correct={@correcting_id = row.id}
          on.history={@history_id = row.id}
        />
        else => "{@table.cell_text(row, field)}"
      }
    }
  </data_table.Table>
  if @table.page_count > 1 { <data_table.Footer table={@table}/> }
  if listed.first_where(it => it.recorded.id == @correcting_id) is some(found) {
    <CorrectMeasurement
      recorded={found.recorded}
      fixed={found.fixed}
      is_accepted={found.accepted_by is not none}
      station={survey.station}
      on.close={@correcting_id = none}
    />
  }
  if listed.first_where(it => it.recorded.id == @history_id) is some(found) {
    <CorrectionsDialog recorded={found.recorded} on.close={@history_id = none}/>
  }
}

pub view Remarks(listed: ListedMeasurement) {
  <div>
    {listed.recorded.finding.note}
    if listed.went_for is some(band_name) {
      <small class="muted aside">"Went for {band_name}"</small>
    }
    if listed.corrected_by is some(name) {
      <small class="muted aside">"Corrected by {name}"</small>
    }
    if listed.accepted_by is some(name) {
      <small class="muted aside">"Accepted by {name}"</small>
    }
  </div>
}

// Give `station_name` in a list that has several stations' measurements.
pub view Buttons(
  listed: ListedMeasurement,
  station_name: Text? = none,
  is_hydrologist: Bool,
  on.correct,
  on.history,
) {
  live recorded = listed.recorded
  live decision = calls.deciding_on(@recorded)
  live acceptance = calls.deciding_on(listed.gauging)
  live place = station_name.map(name => " at {name}") else ""
  live which = "{@recorded.finding.level} m{@place} on {locale.date(@recorded.finding.taken_on)}"

  <div class="changes">
    if listed.corrected_by is not none {
      <button class="ghost small" aria-label="History of {@which}" on.click={on.history()}>
        "History"
      </button>
    }
    <div class="together">
      if listed.may_correct {
        <button class="ghost small" aria-label="Correct {@which}" on.click={on.correct()}>
          "Correct"
        </button>
      }
      if is_hydrologist {
        if listed.verdict is :queried {
          <button
            class="ghost small"
            aria-label="Accept {@which}"
            on.click={await Server.measurements.accept(@acceptance.seen)}
          >
            "Accept"
          </button>
        }
        if listed.accepted_by is not none {
          <button
            class="ghost small"
            aria-label="Withdraw the acceptance of {@which}"
            on.click={await Server.measurements.withdraw_acceptance(@acceptance.seen)}
          >
            "Withdraw"
          </button>
        }
        verb = if @recorded.is_struck_out { "Restore" } else { "Strike out" }
        <button
          class="ghost small"
          aria-label="{verb} {@which}"
          on.click={
            await Server.measurements.set_struck_out(@decision.seen, not @recorded.is_struck_out)
          }
        >
          {verb}
        </button>
      }
    </div>
  </div>
}
