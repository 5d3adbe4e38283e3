// The buttons that claim a visit and release it, and the lines that go with them.
import calls
import widgets/dialog
import widgets/relative_time { RelativeTime }
import widgets/toasts
import ../../share/gaps { Gap }
import ../../src/surveys { Survey }
import ../../src/visits { Offer, OpenClaim }
import ./wording

// Draws whatever this person can do about the station, which may be nothing.
pub view ClaimButtons(survey: Survey) {
  if survey.open_claim is some(held) {
    if held.may_release {
      <ReleaseButton held={held} station_name={survey.station.name} key={held.visit_id}/>
    }
    if held.is_mine {
      <a
        class="button primary"
        href="/visits/{held.visit_id}"
        aria-label="Enter result for {survey.station.name}"
      >
        "Enter result"
      </a>
    }
  } else if survey.standing is :unfinished(gap) {
    <ClaimButton survey={survey} gap={gap}/>
  }
}

view ClaimButton(survey: Survey, gap: Gap) {
  live decision = calls.deciding_on(Offer { station_id: survey.id, band_name: gap.band.name })

  <button
    class="primary"
    aria-label="Claim {survey.station.name}"
    on.click={
      _ = await Server.visits.claim_job(@decision.seen)
      toasts.show("{survey.station.name} is yours.", kind: :success)
    }
  >
    "Claim visit"
  </button>
}

pub view ReleaseButton(held: OpenClaim, station_name: Text) {
  fn release() {
    (whose, detail) = if held.is_mine {
      ("your", "Someone else will be able to claim it.")
    } else {
      ("{held.holder}'s", "They may already be on their way, so let them know.")
    }

    if await dialog.confirm(
      "Release {whose} claim on {station_name}?",
      detail,
      accept: "Release the claim",
    ) {
      await Server.visits.release(held.visit_id)
    }
  }

  <button aria-label="Release {station_name}" on.click={await release()}>"Release"</button>
}

// Says that the river may have left the band, and how many measurements are queried in it. Draw
// this wherever there are ClaimButtons.
pub view JobWarnings(survey: Survey) {
  if survey.found_instead is some(found) {
    <p class="warning doubt">
      "A visit {wording.when(found.day, survey.today)} found {wording.metres(found.level)}, so the river may have left this band."
    </p>
  }
  if survey.standing is :unfinished(gap) and gap.queried > 0 {
    <p class="warning queries">
      "{gap.queried.with_noun("measurement is", "measurements are")} queried in {gap.band.name}."
    </p>
  }
}

pub view Holder(held: OpenClaim) {
  <span class="holder">
    "{if held.is_mine { "You" } else { held.holder }} claimed this for {held.band_name} · "
    <RelativeTime at={held.claimed_at} is_past={true}/>
  </span>
}
