// The remaining gaps at every station, side by side.
import ../../share/gaps { total_remaining }
import ../../src/surveys { Survey }
import ./gap_chart { GapChart, Legend }
import ./layout { Shell }
import ./wording

view GapsScreen() at "/gaps" in Shell {
  live surveyed = await Server.surveys.all()
  live working = @surveyed.filter(survey => not survey.station.is_retired)

  <title>"Gaps"</title>
  <header>
    <hgroup><h1>"Gaps"</h1><p>"The stations that need the most come first."</p></hgroup>
    <Legend/>
  </header>
  if @working.is_empty() {
    <p class="empty">"There are no stations to chart yet."</p>
  } else {
    <Totals surveyed={@working}/>
    <ul class="charts">
      for survey in @working.sorted_by(it => -total_remaining(it.gaps)) {
        <StationCard survey={survey}/>
      }
    </ul>
  }
}

view Totals(surveyed: List<Survey>) {
  all_gaps = surveyed.flat_map(survey => survey.gaps)

  <dl class="stats">
    <div>
      <dt>"Measurements still needed"</dt>
      <dd>"{total_remaining(all_gaps)} of {all_gaps.sum(gap => Int(gap.band.needed))}"</dd>
    </div>
    <div>
      <dt>"Bands finished"</dt>
      <dd>"{all_gaps.count(gap => gap.remaining() == 0)} of {all_gaps.size}"</dd>
    </div>
    <div>
      <dt>"Stations finished"</dt>
      <dd>"{surveyed.count(survey => total_remaining(survey.gaps) == 0)} of {surveyed.size}"</dd>
    </div>
  </dl>
}

view StationCard(survey: Survey) {
  <li class="card">
    <header>
      <div>
        <h2><a href="/stations/{survey.id}">{survey.station.name}</a></h2>
        <small class="muted">{survey.station.river}</small>
      </div>
      if survey.open_claim is not none {
        <span class="badge primary">"Claimed"</span>
      } else if survey.standing is :unfinished(_) {
        <span class="badge warning">"Job now"</span>
      } else {
        <span class="badge">{wording.standing(survey.standing)}</span>
      }
    </header>
    <GapChart survey={survey}/>
  </li>
}
