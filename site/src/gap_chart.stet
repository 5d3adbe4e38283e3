// The chart of a station's gaps. Its bands are stacked like a staff gauge, with a dot for each
// measurement that's needed, and water up to the current reading.
import ../../share/bands { Band, Level }
import ../../share/gaps { Gap }
import ../../src/surveys { Survey }
import ./wording

// The bands are drawn equally tall, so that a narrow one can still be read.
pub view GapChart(survey: Survey) {
  <ol class="gap-chart" aria-label="Gaps at {survey.station.name}">
    for gap in survey.gaps.reversed() key gap.band.id {
      <li class.unfinished={gap.remaining() > 0} class.now={survey.standing.gap() == gap}>
        <Water survey={survey} band={gap.band}/>
        <div class="band">
          <strong>{gap.band.name}</strong>
          if survey.standing.gap() == gap and survey.latest is some(latest) {
            <span class="badge primary">{wording.metres(latest.level)}</span>
          }
          <small>{wording.range(gap.band)}</small>
        </div>
        <Dots gap={gap}/>
      </li>
    }
  </ol>
}

// The same with no words, to go beside a station's name.
pub view SmallGauge(survey: Survey) {
  <div class="small-gauge" aria-hidden="true">
    for gap in survey.gaps.reversed() key gap.band.id {
      <Water survey={survey} band={gap.band}/>
    }
  </div>
}

pub view Dots(gap: Gap) {
  filled = min(Int(gap.counted), Int(gap.band.needed))

  <span class="dots" role="img" aria-label="{gap.band.name}: {wording.progress(gap)} measured">
    for i in 0..filled + gap.remaining() key i {
      <span class="dot" class.filled={i < filled}></span>
    }
  </span>
}

pub view Legend() {
  <p class="legend">
    <span><span class="dot filled"></span>"Measured"</span>
    <span><span class="dot"></span>"Still needed"</span>
    <span><span class="swatch"></span>"Water now"</span>
  </p>
}

view Water(survey: Survey, band: Band) {
  current = if survey.latest is some(it) and it.is_current(survey.today) { it.level } else { none }

  <div class="tube">
    if current is some(level) {
      <div class="water" style.height="{percent_flooded(band, level)}%"></div>
    }
  </div>
}

// A band that's open at one end has no scale, so it's drawn half full while the river is in it.
fn percent_flooded(band: Band, level: Level) -> Int {
  if band.below is some(top) and level >= top { return 100 }
  if not band.contains(level) { return 0 }
  (some(low), some(high)) = (band.from, band.below) else return 50
  (level - low).units * 100 / (high - low).units
}
