// Every station, in a table.
import fields
import icons { Icon }
import extra/data_table { DataTable }
import ../../src/account
import ../../src/stations
import ./layout { Shell }

data Row { id: Text, name: Text, river: Text }
Row is fields.Fields

view StationsScreen() at "/" in Shell {
  live listed = await Server.stations.list()
  live is_hydrologist = await Server.account.is_hydrologist()
  live rows = @listed.map(it => Row { id: it.id, name: it.name, river: it.river })
  live columns = [
    data_table.column("name", "Station"),
    data_table.column("river", "River", filter: true),
  ]
  live table = data_table.table(@rows, row => row.id, @columns)

  <title>"Stations"</title>
  <header>
    <h1>"Stations"</h1>
    if @is_hydrologist {
      <a class="button primary" href="/stations/new"><Icon name={icons.plus}/>"Add a station"</a>
    }
  </header>
  <DataTable table={@table} label="Stations" empty="There are no stations yet.">
    view cell(row, field) {
      match field {
        "name" => <a class="row-link" href="/stations/{row.id}">{row.name}</a>
        else => "{@table.cell_text(row, field)}"
      }
    }
  </DataTable>
}
