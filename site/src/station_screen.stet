// One station, and all that's known about it.
import ../../share/gaps { total_remaining }
import ../../src/account
import ../../src/measurements
import ../../src/surveys { Survey }
import ./bands_table { BandsTable }
import ./claiming { ClaimButtons, Holder, JobWarnings }
import ./finding_form { AddMeasurement }
import ./gap_chart { GapChart, Legend }
import ./layout { Shell }
import ./paste_readings { PasteReadings }
import ./plots { Hydrograph, RatingPlot }
import ./station_checks { StationChecks }
import ./station_measurements { StationMeasurements, download }
import ./wording

view StationScreen(id: Text) at "/stations/{id}" in Shell {
  live survey = await Server.surveys.one(id)
  live measured = await Server.measurements.at_station(id)
  live readings = await Server.surveys.year_of_readings(id)
  live is_hydrologist = await Server.account.is_hydrologist()
  live station = @survey.station
  live plotted = @measured.filter(it => not it.recorded.is_struck_out)
  var is_adding = false
  var is_pasting = false

  <title>{@station.name}</title>
  <header>
    <hgroup><h1>{@station.name}</h1><p>{@station.river}</p></hgroup>
    if @is_hydrologist { <a class="button" href="/stations/{id}/setup">"Set up"</a> }
    <ClaimButtons survey={@survey}/>
  </header>
  if @survey.open_claim is some(held) { <p class="alert primary"><Holder held={held}/></p> }
  <JobWarnings survey={@survey}/>
  if not @station.directions.is_blank() {
    <p class="directions"><strong>"Access and safety: "</strong>{@station.directions}</p>
  }
  <Summary survey={@survey}/>
  <div class="pair">
    <section>
      <h2>"Remaining gaps"</h2>
      <div class="stack"><GapChart survey={@survey}/><Legend/></div>
    </section>
    <section id="year">
      <header>
        <h2>"The last year"</h2>
        if @is_hydrologist and not @station.is_retired {
          <button class="link" on.click={@is_pasting = true}>"Paste earlier readings"</button>
        }
      </header>
      <Hydrograph survey={@survey} readings={@readings} measured={@plotted}/>
      <small class="muted">
        "The line is the daily readings, and each dot is a measurement, ringed in red if it's queried. Amber bands are unfinished."
      </small>
    </section>
  </div>
  <div class="pair">
    <section id="rating">
      <h2>"Level against flow (m³/s)"</h2>
      <RatingPlot survey={@survey} measured={@plotted}/>
      if @station.rating is not none {
        <small class="muted">
          "The line is the rating, and a red ring is a queried measurement."
        </small>
      }
    </section>
    <section id="bands">
      <h2>"Bands"</h2>
      <BandsTable survey={@survey}/>
      <StationChecks survey={@survey}/>
    </section>
  </div>
  <section id="measurements">
    <header>
      <h2>"Measurements"</h2>
      if not @measured.is_empty() {
        <button class="ghost" on.click={download(@measured, @survey)}>"Download CSV"</button>
      }
      if @is_hydrologist {
        <button on.click={@is_adding = true}>"Add a measurement"</button>
      }
    </header>
    <StationMeasurements listed={@measured} survey={@survey} is_hydrologist={@is_hydrologist}/>
  </section>
  if @is_pasting {
    <PasteReadings station_id={id} on.close={@is_pasting = false}/>
  }
  if @is_adding {
    <AddMeasurement
      station_id={id}
      station={@station}
      today={@survey.today}
      on.close={@is_adding = false}
    />
  }
}

view Summary(survey: Survey) {
  unfinished = survey.gaps.count(gap => gap.remaining() > 0)

  <dl class="stats">
    <div>
      <dt>"Latest reading"</dt>
      if survey.latest is some(latest) {
        <dd>{wording.metres(latest.level)}</dd>
        <dd>{wording.when_and_trend(latest, survey.previous, survey.today)}</dd>
      } else {
        <dd>"None"</dd>
        <dd>"in the last year"</dd>
      }
    </div>
    <div>
      <dt>"Band now"</dt>
      <dd>{survey.standing.gap()?.band.name else "–"}</dd>
      <dd>{wording.standing(survey.standing)}</dd>
    </div>
    <div>
      <dt>"Measurements still needed"</dt>
      <dd>"{total_remaining(survey.gaps)}"</dd>
      <dd>"in {unfinished} of {survey.gaps.size.with_noun("band", "bands")}"</dd>
    </div>
  </dl>
}
