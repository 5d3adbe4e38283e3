// Where someone who is back from the river enters what they found.
import drafts
import ../../src/visits { Trip }
import ./gap_chart { GapChart, Legend }
import ./layout { Shell }
import ./result_form { ResultForm }
import ./typed_finding

// `again` says that they've come straight from saving their last result.
view VisitScreen(id: Text, again: Bool = false) at "/visits/{id}" in Shell {
  live trip = await Server.visits.trip(id)
  live name = @trip.survey.station.name
  var has_form_finished = @trip.stage is :measured

  // Once the form has gone, the layout lists anything that was typed, to pass on or to discard.
  live has_form = match @trip.stage {
    :open | :released(_) => true
    :measured => not @has_form_finished
    :closed(_) => false
  }

  // If the result is the form's own, that has to be reset before it goes, or its text could be
  // quoted as unsaved. So it stays for a moment.
  task let_the_form_finish {
    run while @trip.stage is :measured

    await sleep(0s)
    @has_form_finished = true
  }

  <title>"Your visit to {@name}"</title>
  <Heading trip={@trip}/>
  match @trip.stage {
    :open => if again {
      <p class="alert success">
        "Your last result was saved. {@name} is yours, so you can measure again."
      </p>
    }
    :released(by) => <p class="alert warning">
      "{by} released this claim. If you went anyway, your measurement still counts."
    </p>
    :measured => {
      <p class="alert success">"This visit has its measurement."</p>
      <a href="/stations/{@trip.survey.id}">"See it on the station's page"</a>
      <DiscardSavedTyping id={id} trip={@trip}/>
    }
    :closed(reason) => {
      <p class="alert warning">{reason}</p>
      <a href="/stations/{@trip.survey.id}">"Go to the station's page"</a>
    }
  }
  if @has_form {
    <div class="beside">
      <ResultForm id={id} trip={@trip} follows_result={again}/>
      <div class="stack"><GapChart survey={@trip.survey}/><Legend/></div>
    </div>
  }
}

view Heading(trip: Trip) {
  if trip.stage is :closed(_) {
    <h1>"Your earlier visit to {trip.survey.station.name}"</h1>
  } else {
    <header>
      <hgroup>
        <h1>"What did you find at {trip.survey.station.name}?"</h1>
        <p>
          "You went for {trip.band_name}. Enter the level that was really there, whichever band it's in."
        </p>
      </hgroup>
    </header>
  }
}

// If the layout listed the very result that was saved as unsaved, they'd enter that twice.
view DiscardSavedTyping(id: Text, trip: Trip) {
  task discard_the_saved {
    restart on drafts.all

    entered = trip.entered else panic("a measured visit has its result")
    for draft in copy drafts.all {
      if draft.path == "/visits/{id}" and typed_finding.is_same(draft.unshown, entered) {
        drafts.discard(draft)
      }
    }
  }
}
