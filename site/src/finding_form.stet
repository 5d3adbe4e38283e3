// The fields for what was found at the river, and the dialogs that add and correct a measurement.
import drafts
import editing { Draft }
import form_state
import time { Date }
import widgets/dialog
import ../../share/bands { Bands }
import ../../src/measurements { Recorded }
import ../../src/rows { Finding, Fixed }
import ./layout { Field }
import ./wording

const why_fixed = "Fixed: a hydrologist corrected this, so only a hydrologist can change it."

pub view FindingFields(edit finding: Draft<Finding>, bands: Bands, fixed: Fixed = Fixed {}) {
  <div class="columns" style.--column-width="9rem">
    <Field
      label="Level found (m)"
      hint={if fixed.level { why_fixed } else { "" }}
      autocomplete="off"
      value={edit @finding.level}
      disabled={fixed.level}
      required
      autofocus
    />
    <Field
      label="Flow (m³/s)"
      hint={if fixed.flow { why_fixed } else { "You can add this later." }}
      inputmode="decimal"
      autocomplete="off"
      value={edit @finding.flow}
      disabled={fixed.flow}
    />
    <Field
      label="Date"
      hint={if fixed.taken_on { why_fixed } else { "" }}
      type="date"
      value={edit @finding.taken_on}
      disabled={fixed.taken_on}
      required
    />
  </div>
  <p class="alert primary" role="status">
    if @finding.level.value() is some(level) {
      {wording.where_it_falls(bands, level)}
    } else {
      "The level that you found decides which band this counts toward."
    }
  </p>
  <div><label>"Notes"<textarea value={edit @finding.note}></textarea></label></div>
}

pub view AddMeasurement(station_id: Text, bands: Bands, today: Date, on.close) {
  var draft = Draft<Finding>.blank().preset((edit new) => new.taken_on.set(today))

  <dialog.Dialog aria-label="Add a measurement" class="roomy" on.close={on.close()}>
    <form
      edits={edit @draft}
      key={station_id}
      on.submit={
        await Server.measurements.add(station_id, form)
        on.close()
      }
    >
      <h2>"Add a measurement"</h2>
      <p class="muted">
        "This is for one that had no visit here, such as one from your old records."
      </p>
      <drafts.Autosave name="new measurement"/>
      <FindingFields finding={edit @draft} bands={bands}/>
      <footer>
        <button class="primary">"Add"</button>
        <button
          type="button"
          on.click={
            form.reset()
            on.close()
          }
        >
          "Cancel"
        </button>
      </footer>
    </form>
  </dialog.Dialog>
}

pub view CorrectMeasurement(recorded: Recorded, fixed: Fixed, bands: Bands, on.close) {
  var draft = Draft.of(recorded.finding)

  // If a value is fixed while they're typing in it, what they typed would stop every save. A form
  // that they haven't begun follows by itself, and setting a value there would count as an edit.
  task take_back_fixed {
    run while form_state.is_dirty("correction")
    restart on fixed, recorded.finding

    if fixed.level { @draft.level.set(recorded.finding.level) }
    if fixed.flow { @draft.flow.set(recorded.finding.flow) }
    if fixed.taken_on { @draft.taken_on.set(recorded.finding.taken_on) }
  }

  <dialog.Dialog aria-label="Correct a measurement" class="roomy" on.close={on.close()}>
    <form
      id="correction"
      edits={edit @draft}
      key={recorded.id}
      on.submit={
        await Server.measurements.correct(recorded.station_id, recorded.id, form)
        on.close()
      }
    >
      <h2>"Correct a measurement"</h2>
      <drafts.Autosave name="correction {recorded.id}"/>
      <FindingFields finding={edit @draft} bands={bands} fixed={fixed}/>
      <footer>
        <button class="primary">"Save"</button>
        <button
          type="button"
          on.click={
            form.reset()
            on.close()
          }
        >
          "Cancel"
        </button>
      </footer>
    </form>
  </dialog.Dialog>
}
