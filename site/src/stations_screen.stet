// Every station, in a table.
import fields
import icons { Icon }
import extra/data_table { DataTable }
import ../../share/gaps { total_remaining }
import ../../src/account
import ../../src/surveys { Survey }
import ./layout { Shell }
import ./wording

data Row {
  id: Text,
  name: Text,
  river: Text,
  reading: Text,
  band: Text,
  standing: Text,
  remaining: Int,
}

Row is fields.Fields

fn Row.new(survey: Survey) -> Row {
  Row {
    id: survey.id,
    name: survey.station.name,
    river: survey.station.river,
    reading: survey.latest.map(
      it => "{wording.metres(it.level)} {wording.when(it.day, survey.today)}"
    ) else "",
    band: survey.standing.gap()?.band.name else "",
    standing: wording.standing(survey.standing),
    remaining: total_remaining(survey.gaps),
  }
}

view StationsScreen() at "/stations" in Shell {
  live surveyed = await Server.surveys.all()
  live is_hydrologist = await Server.account.is_hydrologist()
  live rows = @surveyed.map(survey => Row(survey))
  live columns = [
    data_table.column("name", "Station"),
    data_table.column("river", "River", filter: true),
    data_table.column("reading", "Latest reading", sortable: false),
    data_table.column("band", "Band now"),
    data_table.column("standing", "Status"),
    data_table.column("remaining", "Needed in all bands"),
  ]
  live table = data_table.table(@rows, row => row.id, @columns)

  <title>"Stations"</title>
  <header>
    <h1>"Stations"</h1>
    if @is_hydrologist {
      <a class="button primary" href="/stations/new"><Icon name={icons.plus}/>"Add a station"</a>
    }
  </header>
  <DataTable table={@table} label="Stations" empty="There are no stations yet.">
    view cell(row, field) {
      match field {
        "name" => <a class="row-link" href="/stations/{row.id}">{row.name}</a>
        else => "{@table.cell_text(row, field)}"
      }
    }
  </DataTable>
}
