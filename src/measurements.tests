import tasks
import test_tabs { BrowserTab, css }
import server/scenarios { TestClient, becomes_true, kill, move_clock, start, wait }
import ./helpers {
  add_station, change_newest, claiming, counted_at, days_ago, enter_result, found, hydrologist,
  id_of, invited, joined, measured_column, newest_at, signed_in, two_band_ford,
}
import ./main { play }
import ./people
import ./visits
import ./readings
import ./surveys

with scenarios

test "a hydrologist adds an old measurement, corrects it and strikes it out" with test_tabs {
  play(() => {
    hana = hydrologist()
    ford = add_station(hana, "Ford")
    hana.send(Server.measurements.add(ford, found(2.5, age_in_days: 3)))
    tab = hana.open_tab("/stations/{ford}")
    tab.click("Add a measurement")
    tab.type("Level found (m)", "1.2")
    expect tab.is_visible("1.200 m is in no band. It will be kept, but won't fill a gap.")
    tab.type("Flow (m³/s)", "4.25")
    tab.type("Date", "2027-03-02")
    tab.click("Add")
    expect tab.is_visible("That day hasn't come yet.") and tab.is_focused("Date")
    tab.type("Date", "2026-11-20")
    tab.click("Add")
    expect measured_column(tab, "Date") == ["Feb 26, 2027", "Nov 20, 2026"]
    expect measured_column(tab, "Level (m)") == ["2.500", "1.200"]
      and measured_column(tab, "Flow (m³/s)") == ["", "4.250"]
    expect measured_column(tab, "Counts toward") == ["High", "No band"]

    tab.click("Correct 1.200 m on Nov 20, 2026")
    tab.type("Level found (m)", "1.02")
    expect tab.is_visible("1.020 m is in Middle.")
    tab.click("Save")
    tab.click("Strike out 2.500 m on Feb 26, 2027")
    expect measured_column(tab, "Counts toward") == ["Struck out", "Middle"]
    expect measured_column(tab, "Notes") == ["", "Corrected by Hydrologist"]
    tab.click("Restore 2.500 m on Feb 26, 2027")
    expect measured_column(tab, "Counts toward") == ["High", "Middle"]
  })
}

test "a technician can't add, strike out or correct what isn't theirs" with test_tabs {
  play(() => {
    (hana, ann) = (hydrologist(), joined("ann"))
    ford = add_station(hana, "Ford")
    hana.send(Server.measurements.add(ford, found(2.5)))
    expect ann.open_tab("/stations/{ford}").count(css("#measurements td button")) == 0

    seen = newest_at(ann, ford)
    expect ann.send(Server.measurements.add(ford, found(1))) fails e and e.kind is :forbidden
    expect ann.send(Server.measurements.set_struck_out(Seen.of(seen), true)) fails e
      and e.kind is :forbidden
    expect ann.send(
      Server.measurements.correct(ford, seen.id, Edit.of(seen.finding, found(1)))
    ) fails e and e.message == "Only whoever made a measurement, or a hydrologist, can correct it."
  })
}

test "a measurement isn't struck out if it has been corrected since it was seen" {
  play(() => {
    hana = hydrologist()
    ford = add_station(hana, "Ford")
    hana.send(Server.measurements.add(ford, found(25)))
    seen = newest_at(hana, ford)
    _ = hana.send(Server.measurements.correct(ford, seen.id, Edit.of(seen.finding, found(2.5))))
    expect hana.send(Server.measurements.set_struck_out(Seen.of(seen), true)) fails e
      and e.message.contains("changed since you saw it")
  })
}

test "the download has every measurement, and no note that a spreadsheet would run" with test_tabs {
  play(() => {
    hana = hydrologist()
    ford = add_station(hana, "Ford")
    hana.send(Server.measurements.add(ford, Finding {
      ..found(-0.05, age_in_days: 2),
      note: "=1+1",
    }))

    hana.send(Server.measurements.add(ford, Finding { ..found(2.5), flow: 31.4 }))
    tab = hana.open_tab("/stations/{ford}")
    tab.click("Download CSV")
    file = tab.downloads()[0]
    expect file.name == "Ford measurements.csv"
    expect file.text().replace("\"", "").lines()[1..] == [
      "2027-03-01,2.500,31.400,High,Hydrologist,,,",
      "2027-02-27,-0.050,,Low,Hydrologist,'=1+1,,",
    ]
  })
}

// ## Corrections

test "each correction is kept with its day, and a save that changes nothing adds none" {
  play(() => {
    (hana, ann, bo) = (hydrologist(), joined("ann"), joined("bo"))
    ford = two_band_ford(hana)
    enter_result(ann, ford, found(1.5))
    id = newest_at(ann, ford).id
    change_newest(ann, ford, it => it.level = 1.6)
    change_newest(hana, ford, it => it.level = 1.6)

    // At 19:00 UTC on March 1, it's March 2 in Auckland.
    wait(10h)
    hana.send(Server.readings.set_time_zone("Pacific/Auckland"))
    change_newest(hana, ford, it => it.note = "Weedy")
    hana.send(Server.readings.set_time_zone("UTC"))
    hana.send(Server.measurements.set_struck_out(Seen.of(newest_at(hana, ford)), true))
    kill()
    start([])

    noted = Finding { ..found(1.6), note: "Weedy" }
    expect bo.send(Server.measurements.history(ford, id)).corrections == [
      ListedCorrection { by: "Hydrologist", day: days_ago(-1), before: found(1.6), after: noted },
      ListedCorrection { by: "ann", day: days_ago(0), before: found(1.5), after: found(1.6) },
    ]
    expect bo.send(Server.measurements.at_station(ford))[0].corrected_by == "Hydrologist"
  })
}

test "a row names whoever corrected it before corrections were kept, until there's a later one" {
  saved = Measurement { finding: found(1), author_id: "ann", earlier_corrector_id: "hana" }
  var db = State {}
  expect last_corrector_id(db, ("ford", "1"), saved) == "hana"
  later = Correction { by_id: "ann", day: days_ago(0), before: found(1), after: found(2) }
  db.corrections.insert(("ford", "1", 0), later)
  expect last_corrector_id(db, ("ford", "1"), saved) == "ann"
  expect last_corrector_id(db, ("ford", "10"), saved) == "hana"
}

// Opens the corrections of the station's one measurement, and returns the cells of their table.
fn history_cells(client: TestClient, station_id: Str) -> List<Text> {
  tab = client.open_tab("/stations/{station_id}")
  tab.click(css("#measurements button", text: "History"))
  tab.texts(css("dialog td:nth-child(-n+2), dialog .change"))
}

test "anyone can open a measurement's corrections, and see each value that changed" with test_tabs {
  play(() => {
    (hana, ann, bo) = (hydrologist(), joined("ann"), joined("bo"))
    ford = two_band_ford(hana)
    enter_result(ann, ford, Finding { ..found(1.5), flow: 32 })
    change_newest(ann, ford, it => it.note = "Weedy")
    wait(48h)
    change_newest(hana, ford, it => it = found(-0.25, age_in_days: -1))
    expect history_cells(bo, ford) == [
      "Mar 3, 2027",
      "Hydrologist",
      "Date from Mar 1, 2027 to Mar 2, 2027",
      "Level from 1.500 m to -0.250 m",
      "Flow from 32.000 m³/s to blank",
      "Notes from “Weedy” to blank",
      "Mar 1, 2027",
      "ann",
      "Notes from blank to “Weedy”",
    ]
  })
}

test "a long history is in pages, back to the value that was first entered" with test_tabs {
  play(() => {
    (hana, ann) = (hydrologist(), joined("ann"))
    ford = two_band_ford(hana)
    enter_result(ann, ford, found(1.5))
    for i in 0..26 {
      change_newest(ann, ford, it => it.level = if i % 2 == 0 { 2 } else { 3 })
    }

    tab = ann.open_tab("/stations/{ford}")
    tab.click("History of 3.000 m on Mar 1, 2027")
    expect tab.count(css(".change")) == 25
    tab.click("Next page")
    expect tab.texts(css(".change")) == ["Level from 1.500 m to 2.000 m"]
    tab.click("Close")
    expect tab.count(css("dialog[open]")) == 0
  })
}

// ## What a technician can't undo

const fixed_level = "A hydrologist corrected the level, so only a hydrologist can change it."
const fixed_flow = "A hydrologist corrected the flow, so only a hydrologist can change it."
const fixed_date = "A hydrologist corrected the date, so only a hydrologist can change it."
const later_date = "Only a hydrologist can move a measurement's date later."

test "a hydrologist's level stands, and its author can still add the flow" with test_tabs {
  play(() => {
    (hana, ann, bo) = (hydrologist(), joined("ann"), joined("bo"))
    ford = two_band_ford(hana)
    enter_result(ann, ford, found(1.5))
    tab = ann.open_tab("/stations/{ford}")
    tab.click("Correct 1.500 m on Mar 1, 2027")
    change_newest(hana, ford, it => it.level = 0.5)
    expect becomes_true(5s, () => tab.value("Level found (m)") == "0.500")
    tab.type("Flow (m³/s)", "3.2")
    tab.click("Save")
    expect newest_at(ann, ford).finding == Finding { ..found(0.5), flow: 3.2 }

    expect change_newest(ann, ford, it => it = Finding { ..found(1.5), flow: 3.3 }) fails e
      and e.message == fixed_level
    expect newest_at(ann, ford).finding == Finding { ..found(0.5), flow: 3.2 }
    expect counted_at(ann, ford) == [1, 0]
    expect history_cells(bo, ford) == [
      "Mar 1, 2027", "ann", "Flow from blank to 3.200 m³/s",
      "Mar 1, 2027", "Hydrologist", "Level from 1.500 m to 0.500 m",
    ]
  })
}

test "a flow is fixed until it's cleared, and a level even after its corrector is demoted" {
  play(() => {
    (hana, ann) = (hydrologist(), joined("ann"))
    ford = two_band_ford(hana)
    enter_result(ann, ford, Finding { ..found(1.5), flow: 32 })
    id = newest_at(ann, ford).id
    change_newest(hana, ford, it => it.flow = 3.2)
    expect change_newest(ann, ford, it => it.flow = 32) fails e and e.message == fixed_flow
    expect change_newest(ann, ford, it => it.flow = none) fails e and e.message == fixed_flow
    change_newest(hana, ford, it => it.flow = none)
    change_newest(ann, ford, it => it.flow = 3.4)
    change_newest(ann, ford, it => it.flow = 3.5)
    expect ann.send(Server.measurements.history(ford, id)).corrections.map(it => it.after.flow)
      == [3.5, 3.4, none, 3.2]

    change_newest(hana, ford, it => it.level = 0.5)
    (ida, _) = invited("ida", :hydrologist)
    _ = ida.send(Server.people.set_role(id_of(ida, "admin"), :technician))
    kill()
    start([])
    expect change_newest(ann, ford, it => it.level = 1.5) fails e and e.message == fixed_level
  })
}

test "only a hydrologist moves a date later, or makes a lapsed measurement count again" {
  play(() => {
    (ford, ann) = (two_band_ford(hydrologist()), joined("ann"))
    visit = ann.send(claiming(ford))
    (march_2, march_3) = (days_ago(-1), days_ago(-2))
    wait(48h)
    ann.send(Server.visits.record(visit, Finding { ..found(1.5), taken_on: march_3 }))
    change_newest(ann, ford, it => it.taken_on = march_2)
    expect change_newest(ann, ford, it => it.taken_on = march_3) fails e and e.message == later_date

    move_clock(24h * 730)
    (hana, older_ann) = (hydrologist(), signed_in("ann"))
    today = hana.send(Server.surveys.one(ford)).today
    expect "{today}" == "2029-03-02" and counted_at(hana, ford) == [0, 0]
    expect change_newest(older_ann, ford, it => it.taken_on = today) fails e
      and e.message == later_date
    change_newest(hana, ford, it => it.taken_on = march_3)
    expect counted_at(hana, ford) == [0, 1]
    expect change_newest(older_ann, ford, it => it.taken_on = march_2) fails e
      and e.message == fixed_date
    wait(24h)
    expect counted_at(hana, ford) == [0, 0]
  })
}

table Value | label: Str        | typed: Str   | corrected: Str {
  level     | "Level found (m)" | "1.7"        | "0.500"
  flow      | "Flow (m³/s)"     | "33"         | "3.200"
  date      | "Date"            | "2027-03-01" | "2027-03-02"
}

// Plays `scene` on March 3, with Ann's form open on the result that she has just entered. It's
// given Hana, that tab and Ford's id.
fn play_correcting(scene: fn(TestClient, BrowserTab, Str)) {
  play(() => {
    (hana, ann) = (hydrologist(), joined("ann"))
    ford = two_band_ford(hana)
    visit = ann.send(claiming(ford))
    wait(48h)
    ann.send(Server.visits.record(visit, Finding { ..found(1.5, age_in_days: -2), flow: 32 }))
    tab = ann.open_tab("/stations/{ford}")
    tab.set_allowed(:dialogs, true)
    open_correction(tab)
    scene(hana, tab, ford)
  })
}

fn open_correction(tab: BrowserTab) { tab.click(css("#measurements button", text: "Correct")) }

fn fix(hana: TestClient, station_id: Str, value: Value) {
  change_newest(hana, station_id, it => match value {
    :level => it.level = 0.5
    :flow => it.flow = 3.2
    :date => it.taken_on = days_ago(-1)
  })

  wait(5s)
}

fn fixed_in(tab: BrowserTab) -> List<Value> { Value.all.filter(it => tab.is_disabled(it.label)) }

test "its author's form shows a value as fixed and says why, but a hydrologist's doesn't"
    with test_tabs {
  value = each(Value.all)
  play_correcting((hana, tab, ford) => {
    expect fixed_in(tab).is_empty()
    fix(hana, ford, value)
    expect fixed_in(tab) == [value] and tab.value(value.label) == value.corrected
    expect tab.has_text(css("dialog label:has(:disabled)"), "a hydrologist corrected this")

    office = hana.open_tab("/stations/{ford}")
    open_correction(office)
    expect fixed_in(office).is_empty()

    change_newest(hana, ford, it => it.flow = none)
    wait(5s)
    expect not tab.is_disabled("Flow (m³/s)") and tab.value("Flow (m³/s)") == ""
  })
}

test "a value that's fixed while it's being typed is put back, and the rest can be saved"
    with test_tabs {
  value = each(Value.all)
  play_correcting((hana, tab, ford) => {
    tab.type(value.label, each(value.typed, if value is :date { "" } else { "1..7" }))
    tab.type("Notes", "Weedy")
    fix(hana, ford, value)
    hanas = newest_at(hana, ford).finding
    expect tab.value(value.label) == value.corrected

    // The first press points out the change, as it does in any form that someone has begun.
    tab.click("Save")
    expect tab.has_text(css("dialog"), "This changed while you were editing.")
    tab.click("Save")
    expect newest_at(hana, ford).finding == Finding { ..hanas, note: "Weedy" }
  })
}

test "a draft of a value that has since been fixed doesn't block the form" with test_tabs {
  value = each(Value.all)
  play_correcting((hana, tab, ford) => {
    tab.type(value.label, value.typed)
    tab.press("escape")
    fix(hana, ford, value)
    hanas = newest_at(hana, ford).finding
    tab.reload()
    open_correction(tab)
    expect tab.value(value.label) == value.corrected
    tab.type("Notes", "Weedy")
    tab.click("Save")
    expect newest_at(hana, ford).finding == Finding { ..hanas, note: "Weedy" }
  })
}

test "a later date is refused at its field, and the rest of that form isn't saved" with test_tabs {
  play_correcting((hana, tab, ford) => {
    tab.type("Date", "2027-03-02")
    tab.click("Save")
    open_correction(tab)
    tab.type("Date", "2027-03-03")
    tab.type("Flow (m³/s)", "3.3")
    tab.click("Save")
    expect tab.is_visible(later_date) and tab.is_focused("Date")
    expect newest_at(hana, ford).finding == Finding { ..found(1.5, age_in_days: -1), flow: 32 }
  })
}

test "of two corrections that cross, one is kept and the other is told to look again" {
  play(() => {
    (hana, ann) = (hydrologist(), joined("ann"))
    ford = two_band_ford(hana)
    enter_result(ann, ford, found(1.5))
    id = newest_at(ann, ford).id
    simulate(only: [], () => {
      typed = [found(0.5), found(1.6)]
      calls_made = [
        hana.new_call(Server.measurements.correct(ford, id, Edit.of(found(1.5), typed[0]))),
        ann.new_call(Server.measurements.correct(ford, id, Edit.of(found(1.5), typed[1]))),
      ]
      replies = tasks.map_index(2, i => calls_made[i].send())
      winner = replies.find_where(it => it.status() == 200) else panic("both were refused")
      expect replies[1 - winner].contains("changed since")
      expect newest_at(ann, ford).finding == typed[winner]
      expect ann.send(Server.measurements.history(ford, id)).corrections
          .map(it => (it.before, it.after))
        == [(found(1.5), typed[winner])]
    })
  })
}
