// The measurements that are queried or have no flow, with the buttons that deal with each.
import fields
import locale
import time { Date }
import extra/data_table
import ../../share/bands { Level }
import ../../share/ratings { CubicMetresPerSecond, Flow, Percent }
import ../../src/account
import ../../src/measurements { Recorded }
import ../../src/surveys
import ../../src/to_check { ToCheck }
import ./corrections_dialog { CorrectionsDialog }
import ./finding_form { CorrectMeasurement }
import ./layout { Shell }
import ./measurements_table { Buttons, Remarks }
import ./wording

data Row {
  id: Text,
  taken_on: Date,
  station: Text,
  level: Level,
  flow: Flow?,
  expected: CubicMetresPerSecond?,
  difference: Percent?,
  problem: Text,
  author: Text,
}

Row is fields.Fields

fn Row.new(waiting: ToCheck) -> Row {
  listed = waiting.listed
  Row {
    id: listed.recorded.id,
    taken_on: listed.recorded.finding.taken_on,
    station: waiting.station_name,
    level: listed.recorded.finding.level,
    flow: listed.recorded.finding.flow,
    expected: listed.figures?.expected,
    difference: listed.figures?.difference,
    problem: problem(waiting),
    author: listed.author,
  }
}

fn problem(waiting: ToCheck) -> Text {
  if waiting.listed.verdict is :queried { return "Queried" }
  day = locale.date(waiting.last_day else return "No flow")
  if waiting.listed.verdict is :flow_overdue {
    "No flow, last day was {day}"
  } else {
    "No flow, last day is {day}"
  }
}

view ToCheckScreen() at "/to-check" in Shell {
  live waiting = await Server.to_check.list()
  live is_hydrologist = await Server.account.is_hydrologist()
  var correcting: Recorded? = none
  var tracing: Recorded? = none
  live columns = [
    data_table.column("taken_on", "Date"),
    data_table.column("station", "Station", cell_class: "wrap"),
    data_table.column("level", "Level (m)"),
    data_table.column("flow", "Flow (m³/s)"),
    data_table.column("expected", "Expected"),
    data_table.column("difference", "Difference"),
    data_table.column("problem", "Problem", cell_class: "wrap"),
    data_table.column("author", "By", cell_class: "person"),
    data_table.actions_column("Changes", width: 240),
  ]
  live rows = @waiting.map(it => Row(it))
  live table = data_table.table(@rows, row => row.id, @columns)

  <title>"To check"</title>
  <hgroup>
    <h1>"To check"</h1>
    <p>
      "{if @is_hydrologist { "Everyone's" } else { "Your" }} measurements that are queried or have no flow."
    </p>
  </hgroup>
  <data_table.Table table={@table} label="To check" empty="There's nothing to check.">
    view cell(row, field) {
      listed = @waiting.first_where(it => it.listed.recorded.id == row.id)?.listed else return
      match field {
        "taken_on" => "{locale.date(row.taken_on)}"
        "station" => <div>
          <a href="/stations/{listed.recorded.station_id}">{row.station}</a>
          <Remarks listed={listed}/>
        </div>
        "level" => "{row.level}"
        "flow" => if row.flow is some(flow) { "{flow}" }
        "expected" => if row.expected is some(flow) { "{flow}" }
        "difference" => if row.difference is some(percent) { "{wording.difference(percent)}" }
        "problem" => <span class.danger={listed.verdict is not :counts}>{row.problem}</span>
        "actions" => <Buttons
          listed={listed}
          station_name={row.station}
          is_hydrologist={@is_hydrologist}
          on.correct={@correcting = listed.recorded}
          on.history={@tracing = listed.recorded}
        />
        else => "{@table.cell_text(row, field)}"
      }
    }
  </data_table.Table>
  if @table.page_count > 1 { <data_table.Footer table={@table}/> }
  if @correcting is some(recorded) {
    <Correcting station_id={recorded.station_id} id={recorded.id} on.close={@correcting = none}/>
  }
  if @tracing is some(opened) {
    latest = @waiting.first_where(it => it.listed.recorded.id == opened.id)?.listed.recorded
    <CorrectionsDialog recorded={latest else opened} on.close={@tracing = none}/>
  }
}

// This asks for the measurement by itself, so that the form stays open if it leaves the list.
view Correcting(station_id: Text, id: Text, on.close) {
  live survey = Server.surveys.one(station_id)
  live measured = Server.measurements.at_station(station_id)

  if @survey is some(survey) and @measured?.first_where(it => it.recorded.id == id) is some(found) {
    <CorrectMeasurement
      recorded={found.recorded}
      fixed={found.fixed}
      is_accepted={found.accepted_by is not none}
      station={survey.station}
      on.close={on.close()}
    />
  }
}
