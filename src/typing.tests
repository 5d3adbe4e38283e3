// What someone has typed stays until they save it or cancel it.
import test_tabs { BrowserTab, css }
import server/scenarios { TestClient, wait }
import ./helpers {
  Outing, add_thirty_weirs, claiming, ford_in_flood, found, hydrologist, joined, newest_at,
  not_taken, press_keys, set_out,
}
import ./main { play }
import ./readings
import ./measurements

with scenarios, test_tabs

test "a sheet of several pages outlasts a reload" {
  play(() => {
    hana = hydrologist()
    add_thirty_weirs(hana)
    tab = hana.open_tab("/readings")
    tab.set_allowed(:dialogs, true)
    tab.type("Level at Weir 10", "0.1")
    tab.click("Next page")
    tab.type("Level at Weir 39", "3.9")
    tab.reload()
    tab.click("Save the readings")
    expect hana.send(Server.readings.sheet(none)).entries.filter_map(it => it.level) == [0.1, 3.9]
  })
}

test "a result that's typed at the river can be saved the next day, with its own date" {
  play(() => {
    (ford, ann) = (ford_in_flood(hydrologist()), joined("ann"))
    address = "/visits/{ann.send(claiming(ford))}"
    at_the_river = ann.open_tab(address)
    at_the_river.type("Level found (m)", "2.4")
    at_the_river.close()
    wait(30h)

    tab = ann.open_tab(address)
    tab.click("Continue here")
    tab.press_in("Level found (m)", "enter")
    expect newest_at(ann, ford).finding == found(2.4)
  })
}

table Form    | button: Str                              | field: Str        | submit: Str {
  sheet       | ""                                       | "Level at Ford"   | "Save the readings"
  result      | "Enter result for Ford"                  | "Level found (m)" | "Save the measurement"
  new_station | "Add a station"                          | "Band 4 from"     | "Add the station"
  setup       | "Set up"                                 | "Band 3 below"    | "Save"
  measurement | "Add a measurement"                      | "Level found (m)" | "Add"
  correction  | "Correct 1.000 m on Mar 1, 2027"         | "Flow (m³/s)"     | "Save"
  to_check    | "Correct 1.000 m at Ford on Mar 1, 2027" | "Flow (m³/s)"     | "Save"
}

// Plays `scene` with 7.125 typed into the form, and gives it the address to open the form from.
fn play_typing_into(form: Form, scene: fn(TestClient, BrowserTab, Str)) {
  play(() => {
    hana = hydrologist()
    ford = ford_in_flood(hana)
    hana.send(Server.measurements.add(ford, found(1)))
    _ = hana.send(claiming(ford))
    address = match form {
      :sheet => "/readings"
      :new_station => "/stations"
      :to_check => "/to-check"
      else => "/stations/{ford}"
    }

    tab = hana.open_tab(address)
    tab.set_allowed(:dialogs, true)
    open(form, tab)
    if form is :new_station { tab.click("Add a band") }
    tab.type(form.field, "7.125")
    scene(hana, tab, address)
  })
}

fn open(form: Form, tab: BrowserTab) {
  if form is not :sheet { tab.click(form.button) }
}

test "every form of the fieldwork keeps what was typed, however it's left" {
  set_time_limit(2m)
  form = each(Form.all)
  play_typing_into(form, (hana, first_tab, address) => {
    var tab = copy first_tab
    if each(true, false) {
      tab.press("escape")
      tab.click("Gaps")
      tab.visit(address)
    } else {
      tab.close()
      tab = hana.open_tab(address)
    }

    open(form, tab)
    expect tab.value(form.field) == "7.125"
  })
}

fn stored_drafts(tab: BrowserTab) -> Int {
  wait(5s)
  keys = tab.stored_keys(:unsent) + tab.stored_keys(:device) + tab.stored_keys(:local)
  keys.count(name => name.starts_with("stet-draft/"))
}

test "nothing is kept once it has been canceled or saved" {
  set_time_limit(2m)
  form = each(Form.all)
  play_typing_into(form, (_, tab, address) => {
    is_saved = form is :sheet or (form is not :new_station and each(true, false))
    expect stored_drafts(tab) == 1
    tab.click(if is_saved { form.submit } else { "Cancel" })
    expect stored_drafts(tab) == 0
    tab.visit(address)
    if not (is_saved and form is :result | :correction | :to_check) { open(form, tab) }
    expect not tab.has_text(css("body"), "hasn't been saved")
  })
}

test "pasted readings are quoted as perhaps unsaved, until their dialog is opened again" {
  play(() => {
    Outing { hana, ford, .. } = set_out()
    (tab, line) = (hana.open_tab("/stations/{ford}"), "2027-02-01, 0.4")
    tab.click("Paste earlier readings")
    tab.type("Readings", line)
    wait(3s)
    tab.reload()
    expect tab.has_text(css("body"), "may not have been saved. You had typed: “{line}”")

    is_reopened = each(true, false)
    if is_reopened {
      tab.click("Paste earlier readings")
      expect tab.value("Readings") == ""
    }

    tab.close()
    expect hana.open_tab("/stations/{ford}").screen().contains(line) == not is_reopened
  })
}

// ## Typing during a save

// Returns the label and the text of each field that's showing.
fn fields_shown(tab: BrowserTab) -> List<(Text, Text)> {
  tab.screen().split('<').list()[1..].filter_map(part => {
    (label, rest) = part.cut_text(": \"")
    some((Text(label), Text((try rest).cut('"').0)))
  })
}

// Tries each way to send the form that's open, with each field that can be typed in.
fn check_typing_during_save(tab: BrowserTab) {
  place = if tab.count(css("dialog form")) > 0 { "dialog" } else { "main" }
  button = each(tab.texts(css("{place} form button:not([type=button])")))
  labels = fields_shown(tab).map(it => it.0)
  chosen = each(labels.filter(label => label != "Their role" and tab.is_enabled(label)))
  is_date = tab.attribute(chosen, "type") == "date"
  tab.set_network(:late_reply(1500ms))
  tab.click(button)
  tab.focus(chosen)
  press_keys(tab, "864")
  wait(5s)
  holders = fields_shown(tab).filter(it => it.1.contains("864")).map(it => it.0)
  expect holders.all(label => label == chosen)
  expect is_date or holders == [chosen] or tab.is_visible(not_taken("864"))
}

test "what's typed during a save stays in the chosen field, or is said not to be taken" {
  set_time_limit(5m)
  form = each(Form.all)
  play_typing_into(form, (_, tab, _) => {
    // The name is taken, so this save is refused, which moves the focus.
    if form is :new_station {
      tab.type("Station name", "Ford")
      tab.type("River", "Ash")
      for _ in 0..3 { tab.click("Remove band 1") }
      tab.type("Name of band 1", "High")
    }

    check_typing_during_save(tab)
  })
}

table OtherForm | button: Str                | field: Str     | text: Str {
  paste         | "Paste earlier readings"   | "Readings"     | "2027-02-01, 0.4"
  invitation    | "People"                   | "Their email"  | "cy@example.com"
  renaming      | "Rename admin@example.com" | "Name"         | "Hana"
  password      | "Your account"             | "New password" | "another-password"
}

test "so it does in the forms that keep no draft" {
  set_time_limit(2m)
  play(() => {
    (hana, form) = (hydrologist(), each(OtherForm.all))
    ford = ford_in_flood(hana)
    tab = hana.open_tab(if form is :paste { "/stations/{ford}" } else { "/people" })
    tab.click(form.button)
    if form is :invitation { tab.type("Their name", "Cy") }
    if form is :password { tab.type("Current password", "a-password") }
    tab.type(form.field, form.text)
    check_typing_during_save(tab)
  })
}
