import calls { Edit }
import test_tabs { css }
import server/scenarios { TestClient, becomes_true, kill, move_clock, start, wait }
import ../share/bands { Level }
import ./helpers {
  Outing, add_station, claiming, days_ago, enter_result, ford_in_flood, found, gauged, hydrologist,
  job_names, joined, measured_column, newest_at, read_gauge, set_out,
}
import ./main { play }
import ./measurements
import ./rows { Finding, PlaceName }
import ./visits

with scenarios

// Adds a station with a reading for each day, going back from today.
fn add_with_readings(hana: TestClient, name: PlaceName, levels: [Level]) -> Text {
  id = add_station(hana, name)
  for age, level in levels { read_gauge(hana, id, level, days_ago(age)) }
  id
}

test "jobs are in order of the share of days that their band was seen" with test_tabs {
  play(() => {
    hana = hydrologist()

    // Abbey's band was seen on the fewest days, but on the greatest share of them. Dam ties with
    // Bridge, and needs more.
    _ = add_with_readings(hana, "Abbey", [0.2])
    _ = add_with_readings(hana, "Bridge", [0.2, 0.3, 1, 1])
    _ = add_with_readings(hana, "Cross", [1, 2.5, 2.5, 1, 2.5, 2.5])
    _ = add_with_readings(hana, "Dam", [2.5, 1])

    tab = joined("ann").open_tab("/")
    expect tab.texts(css("#open h3")) == ["Cross", "Dam", "Bridge", "Abbey"]
    expect tab.texts(css(".band strong")) == ["Middle", "High", "Low", "Low"]
    expect tab.texts(css(".band small"))[..2] == ["0.500 to 1.200 m", "2.000 m and above"]
    dots = [1, 2, 3, 4].map(row => tab.count(css(".job:nth-child({row}) .dot:not(.filled)")))
    expect dots == [1, 3, 2, 2]
    expect tab.texts(css(".rarity strong"))
      == ["Seen 33% of days", "Seen 50% of days", "Seen 50% of days", "Seen 100% of days"]
    expect tab.texts(css(".rarity small"))[0] == "2 of 6 days, a short record"
    expect tab.texts(css(".progress strong"))
      == ["Needs 1 more", "Needs 3 more", "Needs 2 more", "Needs 2 more"]
    expect tab.texts(css(".reading")) == [
      "1.000 m today, down 1.500 m",
      "2.500 m today, up 1.500 m",
      "0.200 m today, down 0.100 m",
      "0.200 m today",
    ]
  })
}

test "jobs that are equally rare and need as many go by name, whatever its case" with test_tabs {
  play(() => {
    hana = hydrologist()

    // Each is in Low on a third of its days. They aren't added in order of name, or its reverse.
    _ = add_with_readings(hana, "Cross", [0.2, 1, 1])
    _ = add_with_readings(hana, "abbey", [0.2, 0.2, 1, 1, 1, 1])
    _ = add_with_readings(hana, "Dam", [0.2, 1, 0.2, 1, 1, 1])
    _ = add_with_readings(hana, "Bridge", [0.2, 1, 1])
    expect hana.open_tab("/").texts(css("#open h3")) == ["abbey", "Bridge", "Cross", "Dam"]
  })
}

test "a finished band, a level in no band and a stale reading make no job" with test_tabs {
  play(() => {
    hana = hydrologist()
    hana.send(Server.measurements.add(add_with_readings(hana, "Abbey", [1]), found(0.6)))
    _ = add_with_readings(hana, "Bridge", [1.5])
    read_gauge(hana, add_station(hana, "Cross"), 2.5, days_ago(2))

    tab = joined("ann").open_tab("/")
    expect tab.count(css(".job")) == 0 and tab.has_text(css("#open"), "There's nothing to claim.")
    expect tab.has_text(css(".alert"), "no reading from today or yesterday for Cross, so")
    expect not tab.is_visible("Enter readings")
  })
}

test "a claimed job moves to its holder, and they're told if the river moves on" with test_tabs {
  play(() => {
    hana = hydrologist()
    ford = ford_in_flood(hana)
    (ann, bo) = (joined("ann").open_tab("/"), joined("bo").open_tab("/"))
    ann.click("Claim Ford")
    expect ann.texts(css("#mine h3")) == ["Ford"] and ann.count(css("#open .job")) == 0
    expect becomes_true(5s, () => bo.texts(css("#others h3")) == ["Ford"])
    expect bo.count(css("#mine")) == 0 and ann.count(css(".news")) == 0

    read_gauge(hana, ford, 1)
    expect becomes_true(5s, () => ann.is_visible("The river is now in Middle, which needs 1 more."))
    hana.send(Server.measurements.add(ford, found(1)))
    expect becomes_true(5s, () => ann.is_visible("The river is in Middle, which is finished."))
  })
}

test "a job comes back when the measurement that finished its band gets too old" {
  play(() => {
    hana = hydrologist()
    ford = add_with_readings(hana, "Ford", [1])
    hana.send(Server.measurements.add(ford, found(1, age_in_days: 729)))
    expect job_names(hana).is_empty()
    wait(24h)
    expect job_names(hana) == ["Ford"]
    _ = hana.send(claiming(ford, "Middle"))
  })
}

test "a list that's left open drops a job whose reading goes stale overnight" with test_tabs {
  play(() => {
    hana = hydrologist()
    read_gauge(hana, add_station(hana, "Ford"), 2.5, days_ago(1))
    wait(14h + 50m)
    tab = hana.open_tab("/")
    expect tab.is_visible("Claim Ford") and tab.texts(css(".reading")) == ["2.500 m yesterday"]
    expect becomes_true(20m, () => not tab.is_visible("Claim Ford"))
  })
}

test "a job warns that the last visit since its reading found another band" with test_tabs {
  play(() => {
    (hana, ann) = (hydrologist(), joined("ann"))
    ford = ford_in_flood(hana)
    hana.send(Server.measurements.add(ford, found(0.1, age_in_days: 1)))
    tab = ann.open_tab("/")
    expect tab.count(css(".doubt")) == 0

    enter_result(ann, ford, found(1.1))
    tab.reload()
    expect tab.texts(css(".doubt"))
      == ["A visit today found 1.100 m, so the river may have left this band."]
    enter_result(ann, ford, found(2.1))
    tab.reload()
    expect tab.count(css(".doubt")) == 0
  })
}

test "a measurement that a fast clock has left in the future hides no job" with test_tabs {
  play(() => {
    hana = hydrologist()
    (ford, weir) = (add_with_readings(hana, "Ford", [1]), add_with_readings(hana, "Weir", [2.5]))
    move_clock(72h)
    for id in [copy ford, weir] {
      hana.send(Server.measurements.add(id, Finding { ..found(1, age_in_days: -3), flow: 4 }))
    }

    move_clock(-72h)
    tab = hana.open_tab("/")
    expect tab.texts(css("#open h3")) == ["Weir", "Ford"] and tab.count(css(".doubt")) == 0

    // The station's page says why, so that someone can correct its date.
    tab.click("Ford")
    expect measured_column(tab, "Counts toward") == ["In the future"]
      and tab.count(css("#year .point")) == 0
    expect tab.attribute(css("#rating .point"), "data-tip")
      == "Mar 4, 2027: 1.000 m, 4.000 m³/s, in the future"
  })
}

test "a reading that a fast clock has left in the future is hidden until its day, and then counts" {
  play(() => {
    hana = hydrologist()
    ford = add_station(hana, "Ford")
    move_clock(72h)
    read_gauge(hana, ford, 2.5)
    move_clock(-72h)
    wait(48h)
    expect job_names(hana).is_empty() and hana.send(Server.surveys.one(ford)).latest is none
    wait(24h)
    expect job_names(hana) == ["Ford"]
  })
}

// Ford's reading is in High, but Ann has just been and found it in Low.
fn ford_that_has_dropped() -> Text {
  (ford, ann) = (ford_in_flood(hydrologist()), joined("ann"))
  enter_result(ann, ford, found(0.2))
  ford
}

const dropped_warning = "A visit today found 0.200 m, so the river may have left this band."

test "someone who claims from the station's page is warned that the river may have moved"
    with test_tabs {
  play(() => {
    ford = ford_that_has_dropped()
    tab = joined("bo").open_tab("/stations/{ford}")
    expect tab.is_visible("Claim Ford") and tab.is_visible(dropped_warning)
  })
}

test "that warning is on every screen that offers the trip, before and after it's claimed"
    with test_tabs {
  play(() => {
    (ford, bo) = (ford_that_has_dropped(), joined("bo"))
    if each(true, false) { _ = bo.send(claiming(ford)) }
    tab = bo.open_tab(each("/", "/gaps", "/stations", "/stations/{ford}", "/visits"))
    offers_trip = tab.is_visible("Claim Ford") or tab.is_visible("Release Ford")
    expect tab.is_visible(dropped_warning) == offers_trip
  })
}

// Returns what Ford's High needs, and its warnings on Jobs and on its own page.
fn doubts_about(client: TestClient, ford: Str) -> (Int, List<Text>) {
  warnings =
    ["/", "/stations/{ford}"].flat_map(address => client.open_tab(address).texts(css(".doubt")))
  (client.send(Server.jobs.board()).jobs[0].gap.remaining(), warnings)
}

const warned_twice =
  List.filled(2, Text("A visit today found 0.900 m, so the river may have left this band."))

test "the warning follows the last measurement entered, though its visit was claimed earlier"
    with test_tabs {
  play(() => {
    Outing { hana, ann, bo, ford, visit } = set_out()
    hana.send(Server.measurements.add(ford, gauged(10)))
    hanas = newest_at(hana, ford)
    wait(5h)
    ann.send(Server.visits.record(visit, gauged(3.5, 0.9)))
    expect doubts_about(bo, ford) == (2, warned_twice)

    _ = hana.send(Server.measurements.correct(ford, hanas.id, Edit.of(gauged(10), gauged(10.2))))
    expect doubts_about(bo, ford) == (2, warned_twice)
    kill()
    start([])
    expect doubts_about(bo, ford) == (2, warned_twice)

    enter_result(bo, ford, gauged(10))
    expect doubts_about(bo, ford) == (1, List<Text>())
  })
}

test "a released visit's result gives the warning, if it's entered after a later claim's"
    with test_tabs {
  play(() => {
    Outing { hana, ann, bo, ford, visit } = set_out()
    hana.send(Server.visits.release(visit))
    enter_result(bo, ford, gauged(10))
    ann.send(Server.visits.record(visit, gauged(3.5, 0.9)))
    expect doubts_about(bo, ford) == (2, warned_twice)
  })
}
