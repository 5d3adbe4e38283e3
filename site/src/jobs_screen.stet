// The first screen: where to go today, and who is already going.
import icons { Icon }
import locale
import widgets/dialog
import ../../src/account
import ../../src/jobs { Board, Job }
import ../../src/surveys { Survey }
import ../../src/visit_log { LoggedVisit }
import ./claiming { ClaimButtons, Holder, JobWarnings }
import ./gap_chart { Dots, SmallGauge }
import ./layout { Shell }
import ./wording
import ../../src/sample

// With fewer readings than this, how rare a band seems is mostly chance.
const short_record = 30

view JobsScreen() at "/" in Shell {
  live board = await Server.jobs.board()
  live released = await Server.visit_log.lately_released()
  live is_hydrologist = await Server.account.is_hydrologist()
  live mine = @board.claimed.filter(survey => survey.open_claim?.is_mine == true)
  live others = @board.claimed.filter(survey => survey.open_claim?.is_mine == false)

  <title>"Jobs"</title>
  <header>
    <hgroup><h1>"Jobs"</h1><p>{locale.date(@board.today, :full)}</p></hgroup>
  </header>
  if @board.station_count == 0 {
    <NoStations is_hydrologist={@is_hydrologist}/>
  } else {
    for visit in @released { <ReleaseNotice visit={visit}/> }
    <UnreadNotice names={@board.unread} is_hydrologist={@is_hydrologist}/>
    if not @mine.is_empty() {
      <section id="mine"><h2>"Your visits"</h2><Claims surveyed={@mine}/></section>
    }
    <OpenJobs board={@board}/>
    if not @others.is_empty() {
      <section id="others"><h2>"Claimed by others"</h2><Claims surveyed={@others}/></section>
    }
  }
}

view NoStations(is_hydrologist: Bool) {
  <div class="empty">
    <Icon name={icons.map_pin}/>
    <h2>"There are no stations yet"</h2>
    if is_hydrologist {
      <p>"Add one with its level bands, and enter a reading. Its jobs will then appear here."</p>
      <div class="row">
        <a class="button primary" href="/stations/new">"Add a station"</a>
        <button on.click={await load_sample()}>"Load sample stations"</button>
      </div>
    } else {
      <p>"Jobs will appear here once the hydrologist has set some up."</p>
    }
  </div>
}

fn load_sample() {
  detail =
    "They're invented, with a year of readings. You can retire them later, but not delete them."
  if await dialog.confirm("Load seven sample stations?", detail, accept: "Load them") {
    await Server.sample.load()
  }
}

view ReleaseNotice(visit: LoggedVisit) {
  :released(name) = visit.outcome else return

  <div class="alert row">
    <p>"{name} released your claim on {visit.station_name}."</p>
    <a class="button small end" href="/visits/{visit.id}">"I went anyway"</a>
  </div>
}

view UnreadNotice(names: List<Text>, is_hydrologist: Bool) {
  if names.is_empty() { return }

  which = if names.size <= 3 { locale.list(names) } else { "{names.size} stations" }

  <div class="alert warning row">
    <p>"There's no reading from today or yesterday for {which}, so a job may be missing."</p>
    if is_hydrologist {
      <a class="button small end" href="/readings">"Enter readings"</a>
    }
  </div>
}

view OpenJobs(board: Board) {
  <section id="open">
    <hgroup>
      <h2>"Where the river is right"</h2>
      <p>"These stations are in a band that needs measuring. The most rarely seen come first."</p>
    </hgroup>
    if board.jobs.is_empty() {
      <p class="empty">
        "There's nothing to claim. A job will appear when a river moves into a gap."
      </p>
    }
    <ol class="jobs">
      for job in board.jobs key job.survey.id { <JobRow job={job}/> }
    </ol>
  </section>
}

view JobRow(job: Job) {
  (survey, gap) = (job.survey, job.gap)

  <li class="card job">
    <Place survey={survey}/>
    <p class="fact band">
      <strong>{gap.band.name}</strong>
      <small>{wording.range(gap.band)}</small>
    </p>
    <p class="fact rarity">
      <strong>"Seen {wording.share(gap.days_seen, survey.days_read)} of days"</strong>
      <small>
        {wording.days_seen(gap, survey.days_read)}
        if survey.days_read < short_record { ", a short record" }
      </small>
    </p>
    <p class="fact progress">
      <strong>"Needs {gap.remaining()} more"</strong>
      <small><Dots gap={gap}/></small>
    </p>
    <div class="row buttons"><ClaimButtons survey={survey}/></div>
    <JobWarnings survey={survey}/>
  </li>
}

view Claims(surveyed: List<Survey>) {
  <ul class="jobs">
    for survey in surveyed { <ClaimRow survey={survey}/> }
  </ul>
}

view ClaimRow(survey: Survey) {
  held = survey.open_claim else return

  <li class="card job claimed" class.mine={held.is_mine}>
    <Place survey={survey}/>
    <div class="about">
      <p><Holder held={held}/></p>
      if wording.change_since_claim(survey.standing, held.band_name) is some(news) {
        <p class="warning news">{news}</p>
      }
      <JobWarnings survey={survey}/>
      if held.is_mine and not survey.station.directions.is_blank() {
        <p class="muted directions">{survey.station.directions}</p>
      }
    </div>
    <div class="row buttons"><ClaimButtons survey={survey}/></div>
  </li>
}

view Place(survey: Survey) {
  <div class="place">
    <SmallGauge survey={survey}/>
    <div>
      <h3><a href="/stations/{survey.id}">{survey.station.name}</a></h3>
      <small>{survey.station.river}</small>
      if survey.latest is some(latest) {
        <p class="reading">
          <strong>{wording.metres(latest.level)}</strong>
          " {wording.when_and_trend(latest, survey.previous, survey.today)}"
        </p>
      }
    </div>
  </div>
}
