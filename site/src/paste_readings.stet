// The dialog in which a hydrologist pastes a station's earlier readings.
import widgets/dialog
import widgets/toasts
import ../../src/history { Imported }

pub view PasteReadings(station_id: Text, on.close) {
  <dialog.Dialog aria-label="Paste earlier readings" class="roomy" on.close={on.close()}>
    <form
      key={station_id}
      on.submit={
        imported = await Server.history.add(station_id, form)
        toasts.show(summary(imported), kind: :success)
        on.close()
      }
    >
      <h2>"Paste earlier readings"</h2>
      <p class="muted">
        "A year of them shows which bands are rare. Put a date and a level in metres on each line, as two columns from a spreadsheet give. A day that already has a reading keeps it."
      </p>
      <div>
        <textarea
          name="lines"
          aria-label="Readings"
          class="pasted"
          placeholder="2026-03-01, 0.450"
          required
          autofocus
        ></textarea>
      </div>
      <footer>
        <button class="primary">"Add the readings"</button>
        <button type="button" on.click={on.close()}>"Cancel"</button>
      </footer>
    </form>
  </dialog.Dialog>
}

fn summary(imported: Imported) -> Text {
  added = "Added {imported.added.with_noun("reading", "readings")}."
  if imported.already_there == 0 { return added }
  "{added} {imported.already_there.with_noun("day", "days")} already had one."
}
