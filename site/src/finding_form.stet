// The fields for what was found at the river, and the dialogs that add and correct a measurement.
import drafts
import editing { Draft }
import time { Date }
import widgets/dialog
import ../../share/bands { Bands }
import ../../src/measurements { Recorded }
import ../../src/rows { Finding }
import ./layout { Field }
import ./wording

pub view FindingFields(edit finding: Draft<Finding>, bands: Bands) {
  <div class="columns" style.--column-width="9rem">
    <Field
      label="Level found (m)"
      autocomplete="off"
      value={edit @finding.level}
      required
      autofocus
    />
    <Field
      label="Flow (m³/s)"
      hint="You can add this later."
      inputmode="decimal"
      autocomplete="off"
      value={edit @finding.flow}
    />
    <Field label="Date" type="date" value={edit @finding.taken_on} required/>
  </div>
  <p class="alert primary" role="status">
    if @finding.level.value() is some(level) {
      {wording.where_it_falls(bands, level)}
    } else {
      "The level that you found decides which band this counts toward."
    }
  </p>
  <div><label>"Notes"<textarea value={edit @finding.note}></textarea></label></div>
}

pub view AddMeasurement(station_id: Text, bands: Bands, today: Date, on.close) {
  var draft = Draft<Finding>.blank().preset((edit new) => new.taken_on.set(today))

  <dialog.Dialog aria-label="Add a measurement" class="roomy" on.close={on.close()}>
    <form
      edits={edit @draft}
      key={station_id}
      on.submit={
        await Server.measurements.add(station_id, form)
        on.close()
      }
    >
      <h2>"Add a measurement"</h2>
      <p class="muted">
        "This is for one that had no visit here, such as one from your old records."
      </p>
      <drafts.Autosave name="new measurement"/>
      <FindingFields finding={edit @draft} bands={bands}/>
      <footer>
        <button class="primary">"Add"</button>
        <button
          type="button"
          on.click={
            form.reset()
            on.close()
          }
        >
          "Cancel"
        </button>
      </footer>
    </form>
  </dialog.Dialog>
}

pub view CorrectMeasurement(recorded: Recorded, bands: Bands, on.close) {
  var draft = Draft.of(recorded.finding)

  <dialog.Dialog aria-label="Correct a measurement" class="roomy" on.close={on.close()}>
    <form
      edits={edit @draft}
      key={recorded.id}
      on.submit={
        await Server.measurements.correct(recorded.station_id, recorded.id, form)
        on.close()
      }
    >
      <h2>"Correct a measurement"</h2>
      <drafts.Autosave name="correction {recorded.id}"/>
      <FindingFields finding={edit @draft} bands={bands}/>
      <footer>
        <button class="primary">"Save"</button>
        <button
          type="button"
          on.click={
            form.reset()
            on.close()
          }
        >
          "Cancel"
        </button>
      </footer>
    </form>
  </dialog.Dialog>
}
