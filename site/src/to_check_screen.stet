// The measurements that are queried or have no flow, with the buttons that deal with each.
import locale
import extra/data_table
import ../../src/account
import ../../src/measurements { Recorded }
import ../../src/surveys
import ../../src/to_check { ToCheck }
import ./finding_form { CorrectMeasurement }
import ./layout { Shell }
import ./measurements_table {
  MeasurementsTable, Row, author_column, buttons_column, date_column, figure_columns, with_id,
}

const columns = [date_column, data_table.column("station", "Station", cell_class: "wrap")]
  + figure_columns
  + [data_table.column("status", "Problem", cell_class: "wrap"), author_column, buttons_column]

fn problem(waiting: ToCheck) -> Text {
  if waiting.listed.verdict is :queried { return "Queried" }
  day = locale.date(waiting.last_day else return "No flow")
  if waiting.listed.verdict is :flow_overdue {
    "No flow, last day was {day}"
  } else {
    "No flow, last day is {day}"
  }
}

view ToCheckScreen() at "/to-check" in Shell {
  live waiting = await Server.to_check.list()
  live is_hydrologist = await Server.account.is_hydrologist()
  var correcting: Recorded? = none
  live listed = @waiting.map(it => it.listed)
  live rows = @waiting.map(it => Row(it.listed, status: problem(it), station: it.station_name))

  <title>"To check"</title>
  <hgroup>
    <h1>"To check"</h1>
    <p>
      "{if @is_hydrologist { "Everyone's" } else { "Your" }} measurements that are queried or have no flow."
    </p>
  </hgroup>
  <MeasurementsTable
    label="To check"
    empty="There's nothing to check."
    columns={columns}
    listed={@listed}
    rows={@rows}
    is_hydrologist={@is_hydrologist}
    on.correct={@correcting = value}
  />
  if @correcting is some(opened) {
    <Correcting station_id={opened.station_id} id={opened.id} on.close={@correcting = none}/>
  }
}

// This asks for the measurement by itself, so that the form stays open if it leaves the list.
view Correcting(station_id: Text, id: Text, on.close) {
  live survey = Server.surveys.one(station_id)
  live measured = Server.measurements.at_station(station_id)

  if @survey is some(survey)
      and @measured is some(measured)
      and with_id(measured, id) is some(found) {
    <CorrectMeasurement listed={found} station={survey.station} on.close={on.close()}/>
  }
}
