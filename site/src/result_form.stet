// The form for a visit's result, which saves it and leads on to the station or to the next visit.
import drafts
import editing { Draft }
import router
import widgets/toasts
import ../../share/bands { Level }
import ../../src/rows { Finding }
import ../../src/visits { Sequel, Trip }
import ./finding_form { FindingFields }
import ./layout { CancelButton }
import ./wording

// `follows_result` says that they've come straight from saving their last result.
pub view ResultForm(id: Text, trip: Trip, follows_result: Bool) {
  var draft = Draft<Finding>.blank().preset((edit new) => new.taken_on.set(trip.survey.today))

  <form
    class="card form wide-form"
    edits={edit @draft}
    key={id}
    on.submit={
      saved = await save(id, form)
      announce(saved, trip)
      form.reset()
      match saved.sequel {
        some(:claimed(next_id)) => router.push("/visits/{next_id}?again=true")
        else => router.push("/stations/{trip.survey.id}")
      }
    }
  >
    <drafts.Autosave name="result"/>
    <FindingFields
      finding={edit @draft}
      station={trip.survey.station}
      takes_focus={not (follows_result and @has_gone_ahead)}
    />
    <footer>
      // Enter in a field presses the first button.
      <button class="primary">"Save the measurement"</button>
      <button name="goes_on" value="true">"Save and measure again"</button>
      <CancelButton on.cancel={router.push("/")}/>
    </footer>
  </form>
}

// ## Saving

// There's only a sequel if they asked to measure again.
data Saved { level: Level, sequel: Sequel? = none }

fn save(id: Text, finding: Finding, goes_on: Bool = false) -> Saved {
  if goes_on {
    return Saved { level: finding.level, sequel: await save_and_claim(id, finding) }
  }

  await Server.visits.record(id, finding)
  Saved { level: finding.level }
}

// ## Measuring again

// Whether they've pressed anything since Save and measure again. What they type is held until the
// next form comes, and would go into any field that took the focus there, whichever they'd chosen.
var has_gone_ahead = false

action watch_for_going_ahead() {
  restart if running

  @has_gone_ahead = false
  _ = await Window.wait_for_input(takes_escape: false)
  @has_gone_ahead = true
}

fn save_and_claim(id: Text, finding: Finding) -> Sequel {
  watch_for_going_ahead()
  await Server.visits.record_and_claim(id, finding)
}

// ## What they're told

fn announce(saved: Saved, trip: Trip) {
  toasts.show(
    "Saved. {wording.where_it_falls(trip.survey.station.bands, saved.level)}",
    kind: :success,
  )

  // This stays for longer, since it isn't what they asked for.
  if saved.sequel is some(sequel) and why_no_claim(sequel, trip) is some(reason) {
    toasts.show("You have no new claim. {reason}", kind: :warning, duration: 30s)
  }
}

fn why_no_claim(sequel: Sequel, trip: Trip) -> Text? {
  match sequel {
    :claimed(_) => none
    :held(name) => "{name} has claimed {trip.survey.station.name}."
    :no_job(standing) =>
      wording.change_since_claim(standing, trip.band_name) else panic("it would be a job")
  }
}
