// What a station's measurements are checked against, which everyone may read.
import fields
import locale
import extra/data_table
import ../../share/bands { Level }
import ../../share/ratings { Flow, Rating }
import ../../src/surveys { Survey }

pub view StationChecks(survey: Survey) {
  station = survey.station

  <div id="checks" class="stack">
    <p class="muted">
      "A measurement here counts for {station.months_counted.with_noun("month", "months")}."
    </p>
    <p class="muted">
      if station.days_for_flow is some(days) {
        "One with no flow counts for {days.with_noun("day", "days")} after its date."
      } else {
        "There's no time limit for adding a flow."
      }
    </p>
    if station.channel_changed_on is some(day) {
      <p class="muted">
        "The channel changed on {locale.date(day)}, and nothing from before then counts."
        if day > survey.today {
          <strong class="danger">" That day is in the future."</strong>
        }
      </p>
    }
    if station.rating is some(rating) {
      <details>
        <summary>
          "The rating has {rating.points.size} points, and a tolerance of {rating.tolerance}%."
        </summary>
        <RatingTable rating={rating}/>
      </details>
    } else {
      <p class="muted">"There's no rating, so no flow is queried."</p>
    }
  </div>
}

data Row { level: Level, flow: Flow }
Row is fields.Fields

view RatingTable(rating: Rating) {
  live rows = rating.points.map(it => Row { level: it.level, flow: it.flow })
  live columns = [
    data_table.column("level", "Level (m)", sortable: false),
    data_table.column("flow", "Flow (m³/s)", sortable: false),
  ]
  live table = data_table.table(@rows, row => "{row.level}", @columns)

  <data_table.Table table={@table} label="Rating" cards={false}>
    view cell(row, field) {
      if field == "level" { "{row.level}" } else { "{row.flow}" }
    }
  </data_table.Table>
  if @table.page_count > 1 { <data_table.Footer table={@table}/> }
}
