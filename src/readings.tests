import tasks
import test_tabs { BrowserTab, css, open_blank_tab }
import server/scenarios { TestClient, becomes_true, wait }
import ./helpers {
  Outing, add_station, add_thirty_weirs, change_setup, days_ago, enter_result, example_setup,
  ford_in_flood, found, hydrologist, invited, joined, read_gauge, set_out, sign_in_by_form,
}
import ./main { play }
import ./stations
import ./jobs
import ./history
import ./surveys

with scenarios

fn levels_on(hana: TestClient, day: Date?) -> List<Level?> {
  hana.send(Server.readings.sheet(day)).entries.map(it => it.level)
}

test "the sheet shows each reading's band and change, and queries a big jump" with test_tabs {
  play(() => {
    hana = hydrologist()
    (weir, ford) = (add_station(hana, "Weir"), add_station(hana, "Ford"))
    read_gauge(hana, ford, 0.9, days_ago(5))
    read_gauge(hana, ford, 0.6, days_ago(2))
    read_gauge(hana, weir, 0.15, days_ago(1))

    tab = hana.open_tab("/readings")
    expect tab.is_visible("Monday, March 1, 2027 · 0 of 2 saved")
    expect tab.is_visible("0.600 m on Feb 27") and tab.is_visible("0.150 m on Feb 28")
    tab.type("Level at Ford", "0.45")
    tab.type("Level at Weir", "1.5")
    expect tab.texts(css(".preview")) == ["Low down 0.150 m", "No band up 1.350 m. Is that right?"]
    tab.type("Level at Weir", "")
    tab.click("Save the readings")
    expect tab.is_visible("Monday, March 1, 2027 · 1 of 2 saved")
    expect levels_on(hana, none) == [0.45, none]

    tab.click("Previous day")
    expect tab.value("Level at Ford") == "" and tab.value("Level at Weir") == "0.150"
    tab.type("Level at Weir", "")
    tab.click("Save the readings")
    expect levels_on(hana, days_ago(1)) == [none, none] and levels_on(hana, none) == [0.45, none]
  })
}

test "two people filling in one sheet keep each other's readings" with test_tabs {
  play(() => {
    hana = hydrologist()
    (_, weir) = (add_station(hana, "Ford"), add_station(hana, "Weir"))
    tab = hana.open_tab("/readings")
    tab.type("Level at Ford", "0.45")
    read_gauge(hana, weir, 2.5)
    wait(2s)
    tab.click("Save the readings")
    expect tab.has_text(css("form"), "changed")
    tab.click("Save the readings")
    expect levels_on(hana, none) == [0.45, 2.5]
  })
}

test "there's no reading for tomorrow, or for a station that's retired or made up" {
  play(() => {
    hana = hydrologist()
    ford = add_station(hana, "Ford")
    typed: List<Entry> = [Entry { station_id: ford, level: 1 }]
    blank: Edit<List<Entry>> = Edit.of([Entry { station_id: ford, level: none }], typed)
    expect hana.send(Server.readings.save(days_ago(-1), blank)) fails e
      and e.message == "That day hasn't come yet."

    setup = example_setup("Ford")
    _ = hana.send(Server.stations.update(ford, Edit.of(setup, stations.Setup {
      ..setup,
      is_retired: true,
    })))

    expect hana.send(Server.readings.save(days_ago(0), Edit.of([], typed))) fails e
      and e.message == "Ford has been retired."
    made_up: Edit<List<Entry>> = Edit.of([], [Entry { station_id: "nowhere", level: 1 }])
    expect hana.send(Server.readings.save(days_ago(0), made_up)) fails e and e.kind is :not_found
  })
}

test "the day changes at midnight in the zone that the hydrologist chose" with test_tabs {
  play(() => {
    hana = hydrologist()
    tab = open_blank_tab()
    tab.set_time_zone("Pacific/Honolulu")
    tab.visit("/readings")
    sign_in_by_form(tab, "admin", "a-password")
    tab.click("Use Pacific/Honolulu")
    expect tab.is_visible("Sunday, February 28, 2027 · 0 of 0 saved")
    tab.close()
    wait(1h)
    expect hana.send(Server.readings.sheet(none)).day == days_ago(0)
    expect hana.send(Server.readings.set_time_zone("Atlantis")) fails e and e.kind is :invalid
  })
}

test "the time zone can't take today back to before a reading or a measurement" {
  play(() => {
    (hana, ann) = (hydrologist(), joined("ann"))
    ford = ford_in_flood(hana)

    // At 19:00 UTC on March 1, it's March 2 in Auckland.
    wait(10h)
    hana.send(Server.readings.set_time_zone("Pacific/Auckland"))
    if each(true, false) {
      read_gauge(hana, ford, 2.6, days_ago(-1))
    } else {
      enter_result(ann, ford, found(2.6, age_in_days: -1))
    }

    expect hana.send(Server.readings.set_time_zone("UTC")) fails e
      and e.message
        == "It's still 2027-03-01 in UTC, and there's a reading, a measurement or a channel change for a later day. Try again once that day has begun there."
    expect hana.send(Server.jobs.board()).today == days_ago(-1)

    // Sydney is behind Auckland too, but on the same day.
    hana.send(Server.readings.set_time_zone("Australia/Sydney"))
    wait(5h)
    hana.send(Server.readings.set_time_zone("UTC"))
    expect hana.send(Server.readings.sheet(none)).time_zone == "UTC"
  })
}

test "a hydrologist is told why their time zone has to wait" with test_tabs {
  play(() => {
    _ = ford_in_flood(hydrologist())
    tab = open_blank_tab()
    tab.set_time_zone("Pacific/Honolulu")
    tab.visit("/readings")
    sign_in_by_form(tab, "admin", "a-password")
    tab.click("Use Pacific/Honolulu")
    expect tab.has_text(css("body"), "It's still 2027-02-28 in Pacific/Honolulu")
    expect tab.is_visible("Monday, March 1, 2027 · 1 of 1 saved")
  })
}

test "of a reading and a change of time zone that would put it in the future, just one is saved" {
  play(() => {
    hana = hydrologist()
    ford = add_station(hana, "Ford")
    wait(10h)
    hana.send(Server.readings.set_time_zone("Pacific/Auckland"))
    simulate(only: [], () => {
      calls_made = [
        hana.new_call(Server.history.add(ford, "2027-03-02, 0.4")),
        hana.new_call(Server.readings.set_time_zone("UTC")),
      ]
      statuses = tasks.map_index(2, i => calls_made[i].send().status())
      is_in_utc = hana.send(Server.readings.sheet(none)).time_zone == "UTC"
      expect statuses == if is_in_utc { [400, 200] } else { [200, 400] }
    })
  })
}

test "a sheet of several pages is saved as one" with test_tabs {
  play(() => {
    hana = hydrologist()
    add_thirty_weirs(hana)
    tab = hana.open_tab("/readings")
    tab.type("Level at Weir 10", "0.1")
    tab.click("Next page")
    tab.type("Level at Weir 39", "3.9")
    tab.click("Save the readings")
    saved = levels_on(hana, none)
    expect saved[0] == 0.1 and saved[29] == 3.9 and saved.count(it => it is none) == 28
  })
}

test "a bad level on another page of the sheet is named" with test_tabs {
  play(() => {
    hana = hydrologist()
    add_thirty_weirs(hana)
    tab = hana.open_tab("/readings")
    tab.type("Level at Weir 11", "0..4")
    tab.click("Next page")
    tab.click("Save the readings")
    expect tab.is_visible("Check the level at Weir 11, on another page.")
  })
}

test "whatever stops the sheet from being saved can be seen, on any page and in any order"
    with test_tabs {
  set_time_limit(2m)
  play(() => {
    hana = hydrologist()
    add_thirty_weirs(hana)
    tab = hana.open_tab("/readings")
    tab.type("Level at Weir 11", each("0..4", "0.4001", "9001"))
    tab.type("Level at Weir 12", "0.4")
    for _ in 0..each(0, 2) { tab.click("Station") }
    if each(false, true) { tab.click("Next page") }
    tab.click("Save the readings")
    has_field = tab.is_visible("Level at Weir 11")
    expect tab.texts(css("#sheet .alert"))
      == if has_field { List<Text>() } else { ["Check the level at Weir 11, on another page."] }
    expect not has_field or tab.is_focused("Level at Weir 11")
  })
}

test "readings that haven't been saved aren't left behind without asking" with test_tabs {
  play(() => {
    hana = hydrologist()
    _ = add_station(hana, "Ford")
    tab = hana.open_tab("/readings")
    tab.type("Day", "2027-02-01")
    expect tab.is_visible("Monday, February 1, 2027 · 0 of 1 saved")
    tab.click("Today")
    tab.type("Level at Ford", "0.45")
    expect tab.is_disabled("Day")
    tab.click("Previous day")
    expect tab.is_visible("Monday, March 1, 2027 · 0 of 1 saved")
      and tab.value("Level at Ford") == "0.45"
  })
}

test "readings that are being typed at midnight stay on their day until they're saved"
    with test_tabs {
  play(() => {
    hana = hydrologist()
    _ = (add_station(hana, "Ford"), add_station(hana, "Weir"))
    wait(14h + 55m)
    tab = hana.open_tab("/readings")
    tab.type("Level at Ford", "0.45")
    wait(10m)
    expect tab.is_visible("Monday, March 1, 2027 · 0 of 2 saved")
    tab.type("Level at Weir", "0.75")
    tab.click("Save the readings")
    expect levels_on(hana, days_ago(0)) == [0.45, 0.75]

    // Otherwise the next morning's readings would be typed over these.
    expect tab.is_visible("Tuesday, March 2, 2027 · 0 of 2 saved")
  })
}

test "a level that's kept for a station that has been retired doesn't block the sheet"
    with test_tabs {
  play(() => {
    hana = hydrologist()
    (ford, _) = (add_station(hana, "Ford"), add_station(hana, "Weir"))
    tab = hana.open_tab("/readings")
    tab.type("Level at Ford", "0.45")
    tab.type("Level at Weir", "0.75")
    change_setup(hana, ford, setup => setup.is_retired = true)
    wait(5s)
    tab.click("Save the readings")
    tab.click("Keep mine")
    tab.click("Save the readings")
    expect tab.is_visible("Ford has been retired.")
    tab.click("Leave it out")
    tab.click("Save the readings")
    expect levels_on(hana, none) == [0.75]
  })
}

type Interruption = midnight | new_zone | new_station | renaming | retiring | other_reading

test "whatever happens meanwhile, a typed reading can be saved under the day that was shown"
    with test_tabs {
  set_time_limit(2m)
  play(() => {
    hana = hydrologist()
    (ford, weir) = (add_station(hana, "Ford"), add_station(hana, "Weir"))
    wait(14h + 55m)
    tab = hana.open_tab(each("/readings", "/readings?day=2027-03-01"))
    tab.type("Level at Ford", "0.45")
    tab.type("Level at Weir", "0.75")
    match each(Interruption.all) {
      :midnight => wait(10m)
      :new_zone => hana.send(Server.readings.set_time_zone("Pacific/Auckland"))
      :new_station => _ = add_station(hana, "Abbey")
      :renaming => change_setup(hana, ford, setup => setup.name = "Yarde")
      :retiring => change_setup(hana, ford, setup => setup.is_retired = true)
      :other_reading => read_gauge(hana, weir, 2.5)
    }

    wait(5s)
    for _ in 0..3 {
      tab.click("Save the readings")
      for answer in ["Keep mine", "Leave it out"] {
        if tab.is_visible(answer) { tab.click(answer) }
      }
    }

    expect hana.send(Server.surveys.year_of_readings(weir))
      == [Reading { day: days_ago(0), level: 0.75 }]
  })
}

// ## A sheet stays on the day that it showed

// `start` is counted from 09:00.
table Upset             | start: Duration {
  outage_at_midnight    | 14h + 59m + 40s
  new_zone_in_outage    | 10h
  tomorrow_in_day_field | 14h + 55m
}

test "readings that are typed on 1 March are saved for it, and the sheet then moves on"
    with test_tabs {
  play(() => {
    (hana, (ida, _), upset) = (hydrologist(), invited("ida", :hydrologist), each(Upset.all))
    _ = (add_station(hana, "Ford"), add_station(hana, "Weir"))
    wait(upset.start)
    tab = hana.open_tab("/readings")
    wait(8s)
    if upset is :tomorrow_in_day_field {
      tab.type("Day", "2027-03-02")
    } else {
      tab.set_network(:offline)
    }

    tab.type("Level at Ford", "0.45")
    tab.type("Level at Weir", "0.75")
    if upset is :new_zone_in_outage { ida.send(Server.readings.set_time_zone("Pacific/Auckland")) }
    wait(15s)
    tab.set_network(:ok)
    wait(if upset is :tomorrow_in_day_field { 10m } else { 1m })
    expect tab.is_visible("Monday, March 1, 2027 · 0 of 2 saved")
    expect tab.value("Level at Ford") == "0.45" and tab.value("Level at Weir") == "0.75"

    tab.click("Save the readings")
    expect tab.is_visible("The readings are saved.")
    expect levels_on(hana, days_ago(0)) == [0.45, 0.75]
    expect levels_on(hana, days_ago(-1)) == [none, none]
    expect tab.is_visible("Tuesday, March 2, 2027 · 0 of 2 saved") and tab.address() == "/readings"
  })
}

table Zone | title: Str {
  utc      | "UTC"
  auckland | "Pacific/Auckland"
  honolulu | "Pacific/Honolulu"
}

type Mishap = go_offline | go_online | slow_sheet | wait_a_second | wait_12_seconds | set_zone(Zone)
type Before = suffer(Mishap) | previous_day | pick_tomorrow | save_another
type After = suffer(Mishap) | erase_and_retype
type Befores = List<Before> where it.size <= 5
type Afters = List<After> where it.size <= 6

fn day_shown(tab: BrowserTab) -> Date {
  previous = tab.attribute("Previous day", "href")?.strip_prefix("/readings?day=")
  Date.parse(previous else "")?.plus_days(1) else panic("that link has a date")
}

fn suffer(hana: TestClient, tab: BrowserTab, mishap: Mishap) {
  match mishap {
    :go_offline => tab.set_network(:offline, optional: true)
    :go_online => tab.set_network(:ok)
    :slow_sheet => tab.set_network(:late_reply(3s), only: "readings/sheet", optional: true)
    :wait_a_second => wait(1s)
    :wait_12_seconds => wait(12s)

    // This is refused if it would leave a reading in the future.
    :set_zone(zone) => _ = hana.post_call(Server.readings.set_time_zone(zone.title))
  }
}

test "whatever comes before and after, typing stays on the day that was shown when it began" (
  before: Befores,
  after: Afters,
) with test_tabs {
  set_time_limit(5m)
  play(() => {
    hana = hydrologist()
    (ford, _) = (add_station(hana, "Ford"), add_station(hana, "Weir"))
    wait(14h + 59m + 50s)
    tab = hana.open_tab("/readings")
    for i, step in before {
      match step {
        :suffer(mishap) => suffer(hana, tab, mishap)
        :previous_day => tab.click("Previous day")
        :pick_tomorrow => tab.type("Day", "2027-03-02")
        :save_another => {
          tab.set_network(:ok)
          tab.type("Level at Weir", "{i}")
          tab.click("Save the readings")
          expect becomes_true(20s, () => tab.is_enabled("Day"))
        }
      }
    }

    day = day_shown(tab)
    tab.type("Level at Ford", "0.45")
    for step in after + [After.suffer(:go_online), :suffer(:wait_12_seconds)] {
      match step {
        :suffer(mishap) => suffer(hana, tab, mishap)
        :erase_and_retype => {
          tab.type("Level at Ford", "")
          wait(5s)
          tab.type("Level at Ford", "0.45")
        }
      }

      expect day_shown(tab) == day and tab.value("Level at Ford") == "0.45"
    }

    // A change of time zone may have taken today back to before it.
    has_come = day <= hana.send(Server.readings.sheet(none)).today
    tab.click("Save the readings")
    expect hana.send(Server.surveys.year_of_readings(ford))
      == if has_come { [Reading { day, level: 0.45 }] } else { List<Reading>() }
    expect tab.is_visible(
      if has_come { "The readings are saved." } else { "That day hasn't come yet." }
    )
  })
}

// It's just past midnight, and Ford's 0.45 was typed for 1 March.
fn sheet_past_midnight(hana: TestClient) -> BrowserTab {
  _ = (add_station(hana, "Ford"), add_station(hana, "Weir"))
  wait(14h + 59m + 50s)
  tab = hana.open_tab("/readings")
  tab.set_allowed(:dialogs, true)
  tab.type("Level at Ford", "0.45")
  wait(15s)
  tab
}

test "a sheet that's held on its day can still be left, and its typing is there to come back to"
    with test_tabs {
  play(() => {
    tab = sheet_past_midnight(hydrologist())
    if each(false, true) { tab.set_network(:late_reply(3s), only: "readings/sheet") }
    (link, age) = each(("Previous day", 1), ("Next day", -1), ("Today", -1), ("Readings", -1))
    tab.click(link)
    wait(5s)
    expect day_shown(tab) == days_ago(age) and tab.value("Level at Ford") == ""
    expect tab.address() == if age == 1 { "/readings?day=2027-02-28" } else { "/readings" }
    tab.click(if age == 1 { "Next day" } else { "Previous day" })
    expect day_shown(tab) == days_ago(0) and tab.value("Level at Ford") == "0.45"
  })
}

test "an earlier day that they chose stays, though it's typed in over midnight and saved"
    with test_tabs {
  play(() => {
    Outing { hana, ford, .. } = set_out()
    wait(14h + 55m)
    tab = hana.open_tab("/readings")
    tab.click("Previous day")
    tab.type("Level at Ford", "0.45")
    wait(10m)
    tab.click("Save the readings")
    wait(3m)
    expect tab.is_visible("Sunday, February 28, 2027 · 1 of 1 saved")
    expect tab.value("Level at Ford") == "0.450"
    expect hana.send(Server.surveys.year_of_readings(ford))
      == [Reading { day: days_ago(1), level: 0.45 }, Reading { day: days_ago(0), level: 1.5 }]
  })
}

test "a held sheet outlasts a reload" with test_tabs {
  play(() => {
    tab = sheet_past_midnight(hydrologist())
    tab.reload()
    expect day_shown(tab) == days_ago(0) and tab.value("Level at Ford") == "0.45"
  })
}

test "a sheet whose typing is all erased moves on after two minutes" with test_tabs {
  play(() => {
    tab = sheet_past_midnight(hydrologist())
    tab.type("Level at Ford", "")
    wait(115s)
    expect day_shown(tab) == days_ago(0)
    wait(10s)
    expect day_shown(tab) == days_ago(-1) and tab.address() == "/readings"
  })
}

test "a reading that's typed while a held sheet is being saved stays on its day" with test_tabs {
  play(() => {
    hana = hydrologist()
    tab = sheet_past_midnight(hana)
    tab.set_network(:late_reply(1500ms), only: each("readings/save", "readings/sheet"))
    tab.click("Save the readings")
    tab.type("Level at Weir", "0.75")
    wait(5s)
    expect day_shown(tab) == days_ago(0) and tab.value("Level at Weir") == "0.75"
    tab.click("Save the readings")
    expect levels_on(hana, days_ago(0)) == [0.45, 0.75] and day_shown(tab) == days_ago(-1)
  })
}

test "a sheet that was saved isn't put in doubt by a lost reply and a reload" with test_tabs {
  play(() => {
    tab = sheet_past_midnight(hydrologist())
    tab.set_network(:lost_reply(1))
    tab.click("Save the readings")
    tab.reload()
    wait(20s)
    expect tab.is_visible("The form that you sent before this page loaded was saved.")
    expect not tab.screen().contains("may not have been saved")
  })
}
