// The fields for what was found at the river, and the dialogs that add and correct a measurement.
import drafts
import editing { Draft }
import form_state
import time { Date }
import widgets/dialog
import ../../share/bands { Level }
import ../../share/gaps { is_old_channel }
import ../../share/ratings { Flow }
import ../../src/measurements { ListedMeasurement }
import ../../src/rows { Finding, Fixed, Station }
import ./layout { CancelButton, Field }
import ./typed_finding
import ./wording

const why_fixed = "Fixed: a hydrologist corrected this, so only a hydrologist can change it."

// `accepted` is what's saved, if a hydrologist has accepted it.
pub view FindingFields(
  edit finding: Draft<Finding>,
  station: Station,
  fixed: Fixed = Fixed {},
  accepted: Finding? = none,
  takes_focus: Bool = true,
) {
  <div class="columns" style.--column-width="9rem">
    <Field
      label={typed_finding.level_label}
      hint={if fixed.level { why_fixed } else { "" }}
      autocomplete="off"
      value={edit @finding.level}
      disabled={fixed.level}
      required
      autofocus={takes_focus}
    />
    <Field
      label={typed_finding.flow_label}
      hint={if fixed.flow { why_fixed } else { "You can add this later." }}
      inputmode="decimal"
      autocomplete="off"
      value={edit @finding.flow}
      disabled={fixed.flow}
    />
    <Field
      label={typed_finding.date_label}
      hint={if fixed.taken_on { why_fixed } else { "" }}
      type="date"
      value={edit @finding.taken_on}
      disabled={fixed.taken_on}
      required
    />
  </div>
  <p class="alert primary" role="status">
    if @finding.level.value() is some(level) {
      {wording.where_it_falls(station.bands, level)}
    } else {
      "The level that you found decides which band this counts toward."
    }
  </p>
  <div id="comparison" role="status">
    if @finding.level.value() is some(level) and @finding.flow.value() is some(flow) {
      <Comparison
        station={station}
        taken_on={@finding.taken_on.value()}
        level={level}
        flow={flow}
        accepted={accepted}
      />
    }
  </div>
  <div>
    <label>{typed_finding.note_label}<textarea value={edit @finding.note}></textarea></label>
  </div>
}

// This is shown as they type, so that they can measure again before they leave the river.
view Comparison(station: Station, taken_on: Date?, level: Level, flow: Flow, accepted: Finding?) {
  if taken_on is some(day) and is_old_channel(day, station.channel_changed_on) {
    <p class="alert">
      "That's from before the channel changed, so it won't be compared or counted."
    </p>
    return
  }

  rating = station.rating else return
  is_accepted =
    accepted is some(it) and it.taken_on == taken_on and it.level == level and it.flow == flow
  is_queried = rating.is_outside(level, flow) and not is_accepted

  <p class="alert" class.warning={is_queried}>
    if rating.figures(level, flow) is some(figures) {
      difference = figures.difference.map(it => ", and this is {wording.difference(it)}") else ""
      "The rating expects {figures.expected} m³/s{difference}."
    } else {
      "The rating doesn't reach that level, so the flow isn't checked."
    }
    if is_accepted { " A hydrologist has accepted it." }
    if is_queried {
      " That's outside the tolerance of {rating.tolerance}%, so it will be queried and won't count. Measure again if you can."
    }
  </p>
}

pub view AddMeasurement(station_id: Text, station: Station, today: Date, on.close) {
  var draft = Draft<Finding>.blank().preset((edit new) => new.taken_on.set(today))

  <dialog.Dialog aria-label="Add a measurement" class="roomy" on.close={on.close()}>
    <form
      edits={edit @draft}
      key={station_id}
      on.submit={
        await Server.measurements.add(station_id, form)
        on.close()
      }
    >
      <h2>"Add a measurement"</h2>
      <p class="muted">
        "This is for one that had no visit here, such as one from your old records."
      </p>
      <drafts.Autosave name="new measurement"/>
      <FindingFields finding={edit @draft} station={station}/>
      <footer>
        <button class="primary">"Add"</button>
        <CancelButton on.cancel={on.close()}/>
      </footer>
    </form>
  </dialog.Dialog>
}

pub view CorrectMeasurement(listed: ListedMeasurement, station: Station, on.close) {
  live recorded = listed.recorded
  live fixed = listed.fixed
  var draft = Draft.of(@recorded.finding)

  // If a value is fixed while they're typing in it, what they typed would stop every save. A form
  // that they haven't begun follows by itself, and setting a value there would count as an edit.
  task take_back_fixed {
    run while form_state.is_dirty("correction")
    restart on @fixed, @recorded.finding

    if @fixed.level { @draft.level.set(@recorded.finding.level) }
    if @fixed.flow { @draft.flow.set(@recorded.finding.flow) }
    if @fixed.taken_on { @draft.taken_on.set(@recorded.finding.taken_on) }
  }

  <dialog.Dialog aria-label="Correct a measurement" class="roomy" on.close={on.close()}>
    <form
      id="correction"
      edits={edit @draft}
      key={@recorded.id}
      on.submit={
        await Server.measurements.correct(@recorded.station_id, @recorded.id, form)
        on.close()
      }
    >
      <h2>"Correct a measurement"</h2>
      <drafts.Autosave name="correction {@recorded.id}"/>
      <FindingFields
        finding={edit @draft}
        station={station}
        fixed={@fixed}
        accepted={if listed.accepted_by is not none { @recorded.finding } else { none }}
      />
      <footer>
        <button class="primary">"Save"</button>
        <CancelButton on.cancel={on.close()}/>
      </footer>
    </form>
  </dialog.Dialog>
}
