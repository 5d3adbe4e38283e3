// A station's measurements, as a table on its page and as a download.
import browser
import csv
import extra/data_table
import ../../src/measurements { ListedMeasurement, Recorded }
import ../../src/surveys { Survey }
import ./finding_form { CorrectMeasurement }
import ./measurements_table {
  MeasurementsTable, Row, author_column, buttons_column, date_column, figure_columns, with_id,
}
import ./wording

const columns = [date_column] + figure_columns + [
  data_table.column("status", "Counts toward"),
  author_column,
  data_table.column("note", "Notes", sortable: false, cell_class: "wrap"),
  buttons_column,
]

fn row_for(listed: ListedMeasurement, survey: Survey) -> Row {
  Row(listed, status: credit(listed, survey))
}

// Says which band a measurement counts toward, or why it doesn't count.
fn credit(listed: ListedMeasurement, survey: Survey) -> Text {
  match listed.verdict {
    :struck_out => "Struck out"
    :in_future => "In the future"
    :too_old => "Too old"
    :old_channel => "Old channel"
    :flow_overdue => "No flow"
    :queried => "Queried"
    :counts => wording.band_name_at(survey.station.bands, listed.recorded.finding.level)
  }
}

pub view StationMeasurements(
  listed: List<ListedMeasurement>,
  survey: Survey,
  is_hydrologist: Bool,
) {
  var correcting: Recorded? = none
  live rows = listed.map(it => row_for(it, survey))

  <MeasurementsTable
    label="Measurements"
    empty="Nothing has been measured here yet."
    columns={columns}
    listed={listed}
    rows={@rows}
    is_hydrologist={is_hydrologist}
    on.correct={@correcting = value}
  />
  if @correcting is some(opened) and with_id(listed, opened.id) is some(found) {
    <CorrectMeasurement listed={found} station={survey.station} on.close={@correcting = none}/>
  }
}

// Downloads them all for a spreadsheet, where the rating curve is fitted.
pub fn download(listed: [ListedMeasurement], survey: Survey) {
  var sheet = csv.Writer.for_people(',')
  sheet.write_row([
    "Date",
    "Level (m)",
    "Flow (m³/s)",
    "Counts toward",
    "By",
    "Notes",
    "Expected flow (m³/s)",
    "Difference",
  ])
  for row in listed.map(it => row_for(it, survey)) {
    flow = row.flow.map(it => "{it}") else ""
    expected = row.expected.map(it => "{it}") else ""

    // A spreadsheet only reads a hyphen as a minus.
    difference = row.difference.map(it => wording.difference(it, minus: "-")) else ""
    sheet.write_row([
      "{row.taken_on}",
      "{row.level}",
      flow,
      row.status,
      row.author,
      row.note,
      expected,
      difference,
    ])
  }

  // Without the mark at the start, Excel garbles the ³.
  Files.download(File(["\u{feff}{sheet.take_text()}"], "{survey.station.name} measurements.csv"))
}
