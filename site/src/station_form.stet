// The screens where a hydrologist adds a station, and changes one.
import editing { Draft }
import router
import ../../src/stations { Setup }
import ./layout { Field, Shell }

view NewStation() at "/stations/new" in Shell {
  var draft = Draft<Setup>.blank()

  <title>"Add a station"</title>
  <h1>"Add a station"</h1>
  <form
    class="form wide-form"
    edits={edit @draft}
    key={1}
    on.submit={
      _ = await Server.stations.add(form)
      router.push("/")
    }
  >
    <SetupFields setup={edit @draft}/>
    <footer>
      <button class="primary">"Add the station"</button>
      <button type="button" on.click={router.push("/")}>"Cancel"</button>
    </footer>
  </form>
}

view StationSetup(id: Text) at "/stations/{id}/setup" in Shell {
  live saved = await Server.stations.setup(id)
  var draft = Draft.of(@saved)

  <title>"Set up {@saved.name}"</title>
  <h1>"Set up {@saved.name}"</h1>
  <form
    class="form wide-form"
    edits={edit @draft}
    key={id}
    on.submit={
      await Server.stations.update(id, form)
      router.push("/")
    }
  >
    <SetupFields setup={edit @draft}/>
    <footer>
      <button class="primary">"Save"</button>
      <button type="button" on.click={router.push("/")}>"Cancel"</button>
    </footer>
  </form>
}

view SetupFields(edit setup: Draft<Setup>) {
  <div class="columns">
    <Field label="Station name" value={edit @setup.name} required/>
    <Field label="River" value={edit @setup.river} required/>
  </div>
  <div>
    <label>
      "Access and safety"
      <textarea aria-label="Access and safety" value={edit @setup.directions}></textarea>
      <small>"Technicians see this when they claim a visit."</small>
    </label>
  </div>
}
