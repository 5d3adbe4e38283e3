// Where someone who is back from the river enters what they found.
import drafts
import editing { Draft }
import router
import widgets/toasts
import ../../src/rows { Finding }
import ../../src/visits { Trip }
import ./finding_form { FindingFields }
import ./gap_chart { GapChart, Legend }
import ./layout { Shell }
import ./typed_finding
import ./wording

// Whether they've pressed anything since Save and measure again. What they type is held until the
// next form comes, and would go into any field that took the focus there, whichever they'd chosen.
var has_gone_ahead = false

action watch_for_going_ahead() {
  restart if running

  @has_gone_ahead = false
  _ = await Window.wait_for_input(takes_escape: false)
  @has_gone_ahead = true
}

// `again` says that they've come straight from saving their last result.
view VisitScreen(id: Text, again: Bool = false) at "/visits/{id}" in Shell {
  live trip = await Server.visits.trip(id)
  live station = @trip.survey.station

  <title>"Your visit to {@station.name}"</title>
  if @trip.stage is :closed(reason) {
    // With no form here, the layout lists anything that was typed, to pass on or to discard.
    <h1>"Your earlier visit to {@station.name}"</h1>
    <p class="alert warning">{reason}</p>
    <a href="/stations/{@trip.survey.id}">"Go to the station's page"</a>
  } else {
    <ResultEntry id={id} trip={@trip} follows_result={again}/>
  }
}

view ResultEntry(id: Text, trip: Trip, follows_result: Bool) {
  var has_form = trip.stage is not :measured

  // Once the form has gone, the layout lists anything that was typed. If the result is its own, it
  // has to be reset first, or its text could be quoted as unsaved.
  task drop_the_form {
    run while trip.stage is :measured

    await sleep(0s)
    @has_form = false
  }

  <header>
    <hgroup>
      <h1>"What did you find at {trip.survey.station.name}?"</h1>
      <p>
        "You went for {trip.band_name}. Enter the level that was really there, whichever band it's in."
      </p>
    </hgroup>
  </header>
  if trip.entered is some(entered) {
    <Measured id={id} station_id={trip.survey.id} entered={entered}/>
  } else if trip.stage is :released(name) {
    <p class="alert warning">
      "{name} released this claim. If you went anyway, your measurement still counts."
    </p>
  } else if follows_result {
    <p class="alert success">
      "Your last result was saved. {trip.survey.station.name} is yours, so you can measure again."
    </p>
  }

  if not @has_form { return }
  <div class="beside">
    <TripForm id={id} trip={trip} takes_focus={not (follows_result and @has_gone_ahead)}/>
    <div class="stack"><GapChart survey={trip.survey}/><Legend/></div>
  </div>
}

view Measured(id: Text, station_id: Text, entered: Finding) {
  // If the layout listed the very result that was saved as unsaved, they'd enter that twice.
  task discard_the_saved {
    restart on drafts.all

    for draft in copy drafts.all {
      if draft.path == "/visits/{id}" and typed_finding.is_same(draft.unshown, entered) {
        drafts.discard(draft)
      }
    }
  }

  <p class="alert success">"This visit has its measurement."</p>
  <a href="/stations/{station_id}">"See it on the station's page"</a>
}

view TripForm(id: Text, trip: Trip, takes_focus: Bool) {
  var draft = Draft<Finding>.blank().preset((edit new) => new.taken_on.set(trip.survey.today))

  // Returns the visit that follows this one, if they asked for one and got it.
  fn save(finding: Finding, goes_on: Bool = false) -> Text? {
    if not goes_on {
      await Server.visits.record(id, finding)
      say_saved(finding)
      return none
    }

    watch_for_going_ahead()
    sequel = await Server.visits.record_and_claim(id, finding)
    say_saved(finding)
    reason = match sequel {
      :claimed(next_id) => return next_id
      :held(name) => "{name} has claimed {trip.survey.station.name}."
      :no_job(standing) =>
        wording.change_since_claim(standing, trip.band_name) else panic("it would be a job")
    }

    // This stays for longer, since it isn't what they asked for.
    toasts.show("You have no new claim. {reason}", kind: :warning, duration: 30s)
    none
  }

  fn say_saved(finding: Finding) {
    toasts.show(
      "Saved. {wording.where_it_falls(trip.survey.station.bands, finding.level)}",
      kind: :success,
    )
  }

  <form
    class="card form wide-form"
    edits={edit @draft}
    key={id}
    on.submit={
      next = await save(form)
      form.reset()
      match next {
        some(next_id) => router.push("/visits/{next_id}?again=true")
        none => router.push("/stations/{trip.survey.id}")
      }
    }
  >
    <drafts.Autosave name="result"/>
    <FindingFields finding={edit @draft} station={trip.survey.station} takes_focus={takes_focus}/>
    <footer>
      // Enter in a field presses the first button.
      <button class="primary">"Save the measurement"</button>
      <button name="goes_on" value="true">"Save and measure again"</button>
      <button
        type="button"
        on.click={
          form.reset()
          router.push("/")
        }
      >
        "Cancel"
      </button>
    </footer>
  </form>
}
