// The screens where a hydrologist adds a station, and changes one.
import drafts
import editing { Draft }
import icons { Icon }
import router
import ../../share/bands { Band, max_bands }
import ../../share/ratings { max_points }
import ../../src/stations { Setup }
import ./layout { CancelButton, Field, Shell }

view NewStation() at "/stations/new" in Shell {
  var draft = Draft<Setup>.blank().preset((edit new) => {
    add_usual_bands(edit new.bands)
    new.days_for_flow.set(14)
  })

  <title>"Add a station"</title>
  <h1>"Add a station"</h1>
  <form
    class="form wide-form"
    edits={edit @draft}
    key={1}
    on.submit={
      id = await Server.stations.add(form)
      router.push("/stations/{id}")
    }
  >
    <drafts.Autosave name="station"/>
    <SetupFields setup={edit @draft}/>
    <footer>
      <button class="primary">"Add the station"</button>
      <CancelButton on.cancel={router.push("/stations")}/>
    </footer>
  </form>
}

fn add_usual_bands(edit rows: Draft<List<Band>>) {
  for i, name in ["Low", "Middle", "High"] {
    edit row = rows.add()
    row.id.set(i)
    row.name.set(bands.BandName.of(name) else panic("that's short enough"))
    row.needed.set(3)
  }
}

view StationSetup(id: Text) at "/stations/{id}/setup" in Shell {
  live saved = await Server.stations.setup(id)
  var draft = Draft.of(@saved)

  <title>"Set up {@saved.name}"</title>
  <h1>"Set up {@saved.name}"</h1>
  <form
    class="form wide-form"
    edits={edit @draft}
    key={id}
    on.submit={
      await Server.stations.update(id, form)
      router.push("/stations/{id}")
    }
  >
    <drafts.Autosave name="station"/>
    <SetupFields setup={edit @draft}/>
    <label>
      <input type="checkbox" checked={edit @draft.is_retired}/>
      "Retired: keep its records, but take no more readings or claims"
    </label>
    <footer>
      <button class="primary">"Save"</button>
      <CancelButton on.cancel={router.push("/stations/{id}")}/>
    </footer>
  </form>
}

view SetupFields(edit setup: Draft<Setup>) {
  <div class="columns">
    <Field label="Station name" value={edit @setup.name} required/>
    <Field label="River" value={edit @setup.river} required/>
  </div>
  <div>
    <label>
      "Access and safety"
      <textarea aria-label="Access and safety" value={edit @setup.directions}></textarea>
      <small>"Technicians see this when they claim a visit."</small>
    </label>
  </div>
  <BandsFields rows={edit @setup.bands}/>
  <Field
    label="Months that a measurement counts"
    hint="After that it no longer fills its band, and the job comes back."
    class="short"
    inputmode="numeric"
    value={edit @setup.months_counted}
    required
  />
  <ChecksFields setup={edit @setup}/>
}

view ChecksFields(edit setup: Draft<Setup>) {
  <fieldset class="stack">
    <legend>"Checks on each flow"</legend>
    <div>
      <label>
        "Rating"
        <textarea
          aria-label="Rating"
          class="pasted"
          placeholder="1.250, 4.5"
          value={edit @setup.rating_lines}
        ></textarea>
        <small>
          "Paste 2 to {max_points} lines of “level, flow”, with both rising. Leave it blank for no rating."
        </small>
      </label>
    </div>
    <Field
      label="Tolerance (%)"
      hint="A flow that's further than this from the rating is queried, and doesn't count."
      class="short"
      inputmode="numeric"
      value={edit @setup.tolerance}
      required
    />
    <Field
      label="Days allowed for a flow"
      hint="After that, a measurement doesn't count until it has one. Leave it blank for no limit."
      class="short"
      inputmode="numeric"
      value={edit @setup.days_for_flow}
    />
    <Field
      label="Day the channel changed"
      hint="Earlier measurements count toward nothing. Leave it blank if they all still apply."
      class="day"
      type="date"
      value={edit @setup.channel_changed_on}
    />
  </fieldset>
}

view BandsFields(edit rows: Draft<List<Band>>) {
  fn add_band() {
    top = @rows.last()?.below.value()
    edit row = @rows.add()
    row.id.set(Random.below(1 << 50))
    row.from.set(top)
    row.needed.set(3)
  }

  <fieldset class="stack">
    <legend>"Level bands"</legend>
    <p class="muted">
      "A band runs from its lower limit to just below its upper one. Leave the lowest or the highest limit blank to take in any drought or flood."
    </p>
    for i, _ in @rows {
      <BandFields band={edit @rows[i]} number={i + 1} on.remove={_ = @rows.remove(i)}/>
    }
    <div>
      <button type="button" disabled={@rows.size >= max_bands} on.click={add_band()}>
        <Icon name={icons.plus}/>"Add a band"
      </button>
    </div>
  </fieldset>
}

view BandFields(edit band: Draft<Band>, number: Int, on.remove) {
  <div class="band-fields">
    <div>
      <label>
        "Name"<input aria-label="Name of band {number}" value={edit @band.name} required/>
      </label>
    </div>
    <div>
      <label>"From (m)"<input aria-label="Band {number} from" value={edit @band.from}/></label>
    </div>
    <div>
      <label>"Below (m)"<input aria-label="Band {number} below" value={edit @band.below}/></label>
    </div>
    <div>
      <label>
        "Measurements"
        <input
          aria-label="Measurements in band {number}"
          inputmode="numeric"
          value={edit @band.needed}
          required
        />
      </label>
    </div>
    <button
      type="button"
      class="ghost icon"
      aria-label="Remove band {number}"
      on.click={on.remove()}
    >
      <Icon name={icons.x}/>
    </button>
  </div>
}
