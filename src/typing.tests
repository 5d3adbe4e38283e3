// What someone has typed stays until they save it or cancel it.
import test_tabs { BrowserTab, css }
import server/scenarios { TestClient, wait }
import ./account { hydrologist, joined }
import ./main { days_ago, play }
import ./readings { add_thirty_weirs }
import ./visits { claiming, ford_in_flood }
import ./measurements

with scenarios, test_tabs

// Types wherever the focus is.
pub fn press_keys(tab: BrowserTab, text: Str) {
  for character in text.chars { tab.press("{character}") }
}

pub fn not_taken(text: Str) -> Text {
  "The form was busy, so it didn't take what you typed: “{text}”"
}

test "a sheet of several pages outlasts a reload" {
  play(() => {
    hana = hydrologist()
    add_thirty_weirs(hana)
    tab = hana.open_tab("/readings")
    tab.set_allowed(:dialogs, true)
    tab.type("Level at Weir 10", "0.1")
    tab.click("Next page")
    tab.type("Level at Weir 39", "3.9")
    tab.reload()
    tab.click("Save the readings")
    expect hana.send(Server.readings.sheet(none)).entries.filter_map(it => it.level) == [0.1, 3.9]
  })
}

test "a result that's typed at the river can be saved the next day, with its own date" {
  play(() => {
    (ford, ann) = (ford_in_flood(hydrologist()), joined("ann"))
    address = "/visits/{ann.send(claiming(ford))}"
    at_the_river = ann.open_tab(address)
    at_the_river.type("Level found (m)", "2.4")
    at_the_river.close()
    wait(30h)

    tab = ann.open_tab(address)
    tab.click("Continue here")
    tab.press_in("Level found (m)", "enter")
    expect measurements.newest_at(ann, ford).finding == measurements.found(2.4)
  })
}

table Form    | button: Str                              | field: Str        | submit: Str {
  sheet       | ""                                       | "Level at Ford"   | "Save the readings"
  result      | "Enter result for Ford"                  | "Level found (m)" | "Save the measurement"
  new_station | "Add a station"                          | "Band 4 from"     | "Add the station"
  setup       | "Set up"                                 | "Band 3 below"    | "Save"
  measurement | "Add a measurement"                      | "Level found (m)" | "Add"
  correction  | "Correct 1.000 m on Mar 1, 2027"         | "Flow (m³/s)"     | "Save"
  to_check    | "Correct 1.000 m at Ford on Mar 1, 2027" | "Flow (m³/s)"     | "Save"
}

// Plays `scene` with 7.125 typed into the form, and gives it the address to open the form from.
fn play_typing_into(form: Form, scene: fn(TestClient, BrowserTab, Str)) {
  play(() => {
    hana = hydrologist()
    ford = ford_in_flood(hana)
    hana.send(Server.measurements.add(ford, measurements.found(1)))
    _ = hana.send(claiming(ford))
    address = match form {
      :sheet => "/readings"
      :new_station => "/stations"
      :to_check => "/to-check"
      else => "/stations/{ford}"
    }

    tab = hana.open_tab(address)
    tab.set_allowed(:dialogs, true)
    open(form, tab)
    if form is :new_station { tab.click("Add a band") }
    tab.type(form.field, "7.125")
    scene(hana, tab, address)
  })
}

fn open(form: Form, tab: BrowserTab) {
  if form is not :sheet { tab.click(form.button) }
}

test "every form of the fieldwork keeps what was typed, however it's left" {
  set_time_limit(2m)
  form = each(Form.all)
  play_typing_into(form, (hana, first_tab, address) => {
    var tab = copy first_tab
    if each(true, false) {
      tab.press("escape")
      tab.click("Gaps")
      tab.visit(address)
    } else {
      tab.close()
      tab = hana.open_tab(address)
    }

    open(form, tab)
    expect tab.value(form.field) == "7.125"
  })
}

fn stored_drafts(tab: BrowserTab) -> Int {
  wait(5s)
  keys = tab.stored_keys(:unsent) + tab.stored_keys(:device) + tab.stored_keys(:local)
  keys.count(name => name.starts_with("stet-draft/"))
}

test "nothing is kept once it has been canceled or saved" {
  set_time_limit(2m)
  form = each(Form.all)
  play_typing_into(form, (_, tab, address) => {
    is_saved = form is :sheet or (form is not :new_station and each(true, false))
    expect stored_drafts(tab) == 1
    tab.click(if is_saved { form.submit } else { "Cancel" })
    expect stored_drafts(tab) == 0
    tab.visit(address)
    if not (is_saved and form is :result | :correction | :to_check) { open(form, tab) }
    expect not tab.has_text(css("body"), "hasn't been saved")
  })
}
