// A station's bands, from the highest down, with how far each is from finished.
import fields
import extra/data_table
import ../../src/surveys { Survey }
import ./wording

data Row { name: Text, levels: Text, seen: Text, measured: Text, remaining: Int }
Row is fields.Fields

pub view BandsTable(survey: Survey) {
  live rows = survey.gaps.reversed().map(gap => Row {
    name: gap.band.name,
    levels: wording.range(gap.band),
    seen: wording.days_seen(gap, survey.days_read),
    measured: wording.progress(gap),
    remaining: gap.remaining(),
  })

  live columns = [
    data_table.column("name", "Band", sortable: false),
    data_table.column("levels", "Levels", sortable: false),
    data_table.column("seen", "Seen in the last year", sortable: false),
    data_table.column("measured", "Measured", sortable: false),
    data_table.column("remaining", "Still needed", sortable: false),
  ]
  live table = data_table.table(@rows, row => row.name, @columns)

  <data_table.Table table={@table} label="Bands"/>
}
