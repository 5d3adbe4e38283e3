// A station's readings and measurements, drawn to scale over its bands. Positions are percentages,
// so that a plot can be any width while its text stays the same size.
import locale
import time { Date }
import ../../share/gaps { Gap, Reading }
import ../../share/ratings
import ../../src/measurements { ListedMeasurement }
import ../../src/surveys { Survey }
import ./scale
import ./scale { Scale }
import ./wording

// The line is broken where nobody read the gauge for longer than this.
const most_days_joined = 7

// A band's name doesn't fit in less of the plot's height than this.
const least_percent_for_name = 5.0

pub view Hydrograph(survey: Survey, readings: List<Reading>, measured: List<ListedMeasurement>) {
  days = last_year(survey.today)
  recent = measured.filter(it => days.low <= it.recorded.finding.taken_on.day_number() <= days.high)
  levels = level_scale(
    survey,
    readings.map(it => it.level.units) + recent.map(it => it.recorded.finding.level.units),
  )

  <Plot label="The last year's readings" survey={survey} levels={levels}>
    for month in month_starts(survey.today) key month {
      <text class="tick across" x="{days.percent(month.day_number())}%" y="100%" dy="18">
        {locale.month_name(month.month, short: true)}
      </text>
    }
    <svg viewBox="0 0 100 100" preserveAspectRatio="none">
      <path class="river" d={line_through(readings, days, levels)}/>
    </svg>
    for i, listed in recent key i {
      <Point
        listed={listed}
        x={days.percent(listed.recorded.finding.taken_on.day_number())}
        levels={levels}
      />
    }
  </Plot>
}

// This is the curve that the measurements are for. A gap shows as a stretch with no points.
pub view RatingPlot(survey: Survey, measured: List<ListedMeasurement>) {
  rated = survey.station.rating?.points[..] else []
  plotted = rated + measured.filter_map(it => ratings.Point {
    level: it.recorded.finding.level,
    flow: try it.recorded.finding.flow,
  })

  flows = scale.from_zero(plotted.map(it => it.flow.units))
  levels = level_scale(survey, plotted.map(it => it.level.units))

  if plotted.is_empty() {
    <p class="empty">"No flows have been entered yet."</p>
    return
  }

  <Plot label="Level against flow" survey={survey} levels={levels}>
    for tick in flows.ticks() {
      <text class="tick across" x="{flows.percent(tick)}%" y="100%" dy="18">
        {from_thousandths(tick)}
      </text>
    }
    if not rated.is_empty() {
      <svg viewBox="0 0 100 100" preserveAspectRatio="none">
        <path class="rating" d={curve_through(rated, flows, levels)}/>
      </svg>
    }
    for i, listed in measured key i {
      flow = listed.recorded.finding.flow else continue
      <Point listed={listed} x={flows.percent(flow.units)} levels={levels}/>
    }
  </Plot>
}

view Plot(label: Str, survey: Survey, levels: Scale, children: view()) {
  <div class="plot">
    <svg role="img" aria-label={label}>
      for gap in survey.gaps key gap.band.id { <Stripe gap={gap} levels={levels}/> }
      for tick in levels.ticks() {
        <text class="tick up" x="-8" y="{levels.percent_down(tick)}%">
          "{from_thousandths(tick)} m"
        </text>
      }
      children()
    </svg>
  </div>
}

view Stripe(gap: Gap, levels: Scale) {
  top = levels.percent_down(gap.band.below?.units else levels.high)
  height = levels.percent_down(gap.band.from?.units else levels.low) - top

  <rect
    class="stripe"
    class.unfinished={gap.remaining() > 0}
    y="{top}%"
    width="100%"
    height="{height}%"
  />
  if height >= least_percent_for_name {
    <text class="band-name" x="100%" dx="6" y="{top + height / 2.0}%">
      {shortened(gap.band.name)}
    </text>
  }
}

view Point(listed: ListedMeasurement, x: F64, levels: Scale) {
  finding = listed.recorded.finding
  remark = match listed.verdict {
    :struck_out => ", struck out"
    :in_future => ", in the future"
    :too_old => ", too old to count"
    :old_channel => ", from the old channel"
    :flow_overdue => ", flow overdue"
    :queried => ", queried"
    :counts => ""
  }

  flow = finding.flow.map(it => ", {it} m³/s") else ""

  <circle
    class="point"
    class.old={listed.verdict is not :queried | :counts}
    class.queried={listed.verdict is :queried}
    cx="{x}%"
    cy="{levels.percent_down(finding.level.units)}%"
    r="5.5"
    data-tip="{locale.date(finding.taken_on)}: {wording.metres(finding.level)}{flow}{remark}"
  />
}

// Every band is in view, even one that the river has never reached.
fn level_scale(survey: Survey, millimetres: [Int]) -> Scale {
  limits =
    survey.station.bands.flat_map(band => [band.from, band.below].filter_map(it => it?.units))
  scale.around(limits + millimetres)
}

fn last_year(today: Date) -> Scale {
  Scale { low: today.day_number() - 364, high: today.day_number(), step: 1 }
}

// Returns the first day of every other month in the last year.
fn month_starts(today: Date) -> List<Date> {
  [10, 8, 6, 4, 2, 0].filter_map(back => today.with_day(1).plus_months(-back))
}

// The margin has room for about eight letters.
fn shortened(name: Str) -> Text {
  if name.char_count() <= 8 { name } else { "{name.first_bytes(7)}…" }
}

fn from_thousandths(count: Int) -> Text { locale.number(F64(count) / 1_000.0) }

fn line_through(readings: [Reading], days: Scale, levels: Scale) -> Text {
  var path = ""
  for i, reading in readings {
    day = reading.day.day_number()
    at = "{days.percent(day).to_fixed(1)} {levels.percent_down(reading.level.units).to_fixed(1)}"
    is_joined = i > 0 and day - readings[i - 1].day.day_number() <= most_days_joined

    // The step of no length draws a reading that stands alone as a dot.
    path.add(if is_joined { "L{at}" } else { "M{at}h0" })
  }

  path
}

fn curve_through(points: [ratings.Point], flows: Scale, levels: Scale) -> Text {
  corners = points.map(
    it => "{flows.percent(it.flow.units).to_fixed(1)} {levels.percent_down(it.level.units).to_fixed(1)}"
  )
  "M{corners.join("L")}"
}
