// Everyone's latest visits, in a table.
import fields
import locale
import extra/data_table { DataTable }
import ../../src/visit_log { LoggedVisit, Outcome }
import ./layout { Shell }
import ./wording

data Row {
  id: Text,
  station_id: Text,
  station: Text,
  claimed_at: Moment,
  holder: Text,
  band: Text,
  outcome: Text,
  may_record: Bool,
}

Row is fields.Fields

fn Row.new(visit: LoggedVisit) -> Row {
  Row {
    id: visit.id,
    station_id: visit.station_id,
    station: visit.station_name,
    claimed_at: visit.claimed_at,
    holder: visit.holder,
    band: visit.band_name,
    outcome: describe(visit.outcome),
    may_record: visit.may_record,
  }
}

fn describe(outcome: Outcome) -> Text {
  match outcome {
    :open => "Under way"
    :released(by) => "Released by {by}"
    :measured(level) => "Found {wording.metres(level)}"
  }
}

view VisitLogScreen() at "/visits" in Shell {
  live visits = await Server.visit_log.latest()
  live rows = @visits.map(visit => Row(visit))
  live columns = [
    data_table.column("station", "Station", filter: true),
    data_table.column("claimed_at", "Claimed"),
    data_table.column("holder", "By", filter: true),
    data_table.column("band", "Went for"),
    data_table.column("outcome", "Outcome"),
    data_table.actions_column("Result", width: 130),
  ]
  live table = data_table.table(@rows, row => row.id, @columns)

  <title>"Visits"</title>
  <h1>"Visits"</h1>
  <DataTable table={@table} label="Visits" empty="Nobody has claimed a visit yet.">
    view cell(row, field) {
      match field {
        "station" => <a href="/stations/{row.station_id}">{row.station}</a>
        "claimed_at" => "{locale.date_time(row.claimed_at)}"
        "actions" => if row.may_record { <a href="/visits/{row.id}">"Enter result"</a> }
        else => "{@table.cell_text(row, field)}"
      }
    }
  </DataTable>
}
