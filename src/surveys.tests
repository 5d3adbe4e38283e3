import calls { Edit, Seen }
import test_tabs { BrowserTab, css }
import server/saved_state
import server/scenarios { TestClient }
import ./helpers {
  accept_newest, add_all, add_station, change_setup, column, days_ago, example_setup, found, gauged,
  hydrologist, measured_column, newest_at, rated_ford, read_gauge, rows_under, two_band_ford,
}
import ./main { play }
import ./measurements
import ./rows { Finding }
import ./stations { Setup }
import ../share/bands { Band, example_bands }

with scenarios

fn band_cells(tab: BrowserTab) -> List<Text> { tab.texts(css("#bands tbody td")) }

test "a station shows each band's gap, and how often it was seen in the last year" with test_tabs {
  play(() => {
    hana = hydrologist()
    (ford, weir) = (add_station(hana, "Ford"), add_station(hana, "Weir"))
    read_gauge(hana, weir, 2.2)
    read_gauge(hana, ford, 2.9, days_ago(365))
    read_gauge(hana, ford, 0.2, days_ago(364))
    read_gauge(hana, ford, 1.5, days_ago(9))
    read_gauge(hana, ford, 0.7, days_ago(1))
    read_gauge(hana, ford, 0.4)
    for finding in [found(0.1, 729), found(0.1, 730), found(0.8, 5), found(0.9, 4), found(1.5, 3)] {
      hana.send(Server.measurements.add(ford, finding))
    }

    tab = hana.open_tab("/stations/{ford}")
    expect band_cells(tab) == [
      "High", "2.000 m and above", "0 of 4 days", "0 of 3", "3",
      "Middle", "0.500 to 1.200 m", "1 of 4 days", "1 of 1, and 1 extra", "0",
      "Low", "below 0.500 m", "2 of 4 days", "1 of 2", "1",
    ]
    expect measured_column(tab, "Counts toward")
      == ["No band", "Middle", "Middle", "Low", "Too old"]
    expect tab.texts(css(".stats dd"))
      == ["0.400 m", "today, down 0.300 m", "Low", "Needs 1 more", "4", "in 2 of 3 bands"]

    tab.visit("/stations")
    expect tab.texts(css("tbody td")) == [
      "Ford", "Ash", "0.400 m today", "Low", "Needs 1 more", "4",
      "Weir", "Ash", "2.200 m today", "High", "Needs 3 more", "6",
    ]
  })
}

test "redrawing the bands recounts the measurements" {
  play(() => {
    hana = hydrologist()
    (ford, seen) = (add_station(hana, "Ford"), example_setup("Ford"))
    hana.send(Server.measurements.add(ford, found(1.1)))
    redrawn: List<Band> = [
      Band { ..example_bands[1], below: 1 },
      Band { ..example_bands[2], from: 1 },
    ]
    _ = hana.send(Server.stations.update(ford, Edit.of(seen, Setup { ..seen, bands: redrawn })))
    expect hana.send(Server.surveys.one(ford)).gaps.map(gap => gap.counted) == [0, 1]
  })
}

// Returns how many dots are filled and how many are hollow, for each band from the top down.
fn dots_in(tab: BrowserTab, chart: Str) -> List<(Int, Int)> {
  List.filled_by(tab.count(css("{chart} .gap-chart > li")), i => {
    band = "{chart} .gap-chart > li:nth-child({i + 1})"
    (tab.count(css("{band} .dot.filled")), tab.count(css("{band} .dot:not(.filled)")))
  })
}

test "the charts show each station's gaps, and the totals leave out extras and retired stations"
    with test_tabs {
  play(() => {
    hana = hydrologist()
    tab = hana.open_tab("/gaps")
    expect tab.is_visible("There are no stations to chart yet.")

    (ford, weir) = (add_station(hana, "Ford"), add_station(hana, "Weir"))
    _ = hana.send(Server.stations.add(Setup { ..example_setup("Abbey"), is_retired: true }))
    for finding in [found(0.6), found(0.7), found(2), found(2.1), found(0.1, age_in_days: 800)] {
      hana.send(Server.measurements.add(ford, finding))
    }

    read_gauge(hana, ford, 0.675)
    read_gauge(hana, weir, 2.5, days_ago(2))
    tab.reload()
    expect tab.texts(css(".stats dd")) == ["9 of 12", "1 of 6", "0 of 2"]
    expect tab.texts(css(".charts h2")) == ["Weir", "Ford"]
    expect tab.texts(css(".charts header .badge")) == ["No current reading", "Band finished"]
    expect dots_in(tab, ".charts > li:nth-child(1)") == [(0, 3), (0, 1), (0, 2)]
    expect dots_in(tab, ".charts > li:nth-child(2)") == [(2, 1), (1, 0), (0, 2)]
    expect tab.texts(css(".now strong")) == ["Middle"]
      and tab.texts(css(".now .badge")) == ["0.675 m"]
    expect tab.count(css(".water")) == 3 and tab.count(css(".unfinished")) == 5

    tab.click("Ford")
    expect dots_in(tab, "main") == [(2, 1), (1, 0), (0, 2)]
    expect tab.attribute(css(".now .water"), "style")?.contains("25%") == true
    expect tab.count(css("#year .stripe.unfinished")) == 2

    tab.click("Stations")
    expect column(tab, "Stations", "Status") == ["Retired", "Band finished", "No current reading"]
    expect column(tab, "Stations", "Needed in all bands") == ["0", "3", "6"]
  })
}

test "a retired station needs nothing, and shows what was measured, until it's back in use"
    with test_tabs {
  play(() => {
    hana = hydrologist()
    ford = two_band_ford(hana)
    hana.send(Server.measurements.add(ford, Finding { ..found(1.5), flow: 3 }))
    change_setup(hana, ford, it => it.is_retired = true)
    tab = hana.open_tab("/stations/{ford}")
    expect tab.texts(css(".stats dd"))[4..] == ["0", "in 0 of 2 bands"]
    expect rows_under(tab, "Bands", ["Measured", "Still needed"]) == ["1 of 2 | 0", "0 of 2 | 0"]
    expect tab.count(css(".unfinished")) == 0 and dots_in(tab, "main") == [(1, 0), (0, 0)]
    expect tab.count(css(".point")) == 2
    tab.click("Stations")
    expect column(tab, "Stations", "Needed in all bands") == ["0"]

    change_setup(hana, ford, it => it.is_retired = false)
    tab.reload()
    expect column(tab, "Stations", "Needed in all bands") == ["3"]
    tab.click("Ford")
    expect tab.texts(css(".stats dd"))[4..] == ["3", "in 2 of 2 bands"]
    expect rows_under(tab, "Bands", ["Measured", "Still needed"]) == ["1 of 2 | 1", "0 of 2 | 2"]
    expect tab.count(css(".unfinished")) == 6 and dots_in(tab, "main") == [(1, 1), (0, 2)]
  })
}

// Returns an attribute of the one element that matches, as a whole percentage.
fn percent_at(tab: BrowserTab, selector: Str, name: Str) -> Text {
  text = tab.attribute(css(selector), name) else panic("it has no {name}")
  (text.strip_suffix("%")?.to_float() else panic("{text} isn't a percentage")).to_fixed(0)
}

test "the plots put each reading, band and measurement at its level" with test_tabs {
  play(() => {
    hana = hydrologist()
    ford = add_station(hana, "Ford")
    read_gauge(hana, ford, 0.25, days_ago(182))
    read_gauge(hana, ford, 1, days_ago(7))
    read_gauge(hana, ford, 2.25)
    hana.send(Server.measurements.add(ford, found(9)))
    hana.send(Server.measurements.set_struck_out(Seen.of(newest_at(hana, ford)), true))
    hana.send(Server.measurements.add(ford, Finding { ..found(1.5, age_in_days: 91), flow: 12 }))
    hana.send(Server.measurements.add(ford, Finding { ..found(0.25, age_in_days: 900), flow: 3 }))

    // The year goes from 0 to 2.5 m. The rating does too, and from 0 to 15 m³/s.
    tab = hana.open_tab("/stations/{ford}")
    expect tab.texts(css("#year .tick.up")) == ["0 m", "0.5 m", "1 m", "1.5 m", "2 m", "2.5 m"]
    expect tab.texts(css("#year .tick.across")) == ["May", "Jul", "Sep", "Nov", "Jan", "Mar"]
    expect tab.attribute(css(".river"), "d") == "M50.0 90.0h0M98.1 60.0h0L100.0 10.0"
    expect percent_at(tab, "#year .point", "cx") == "75"
      and percent_at(tab, "#year .point", "cy") == "40"

    middle = "#year .stripe:nth-of-type(2)"
    expect percent_at(tab, middle, "y") == "52" and percent_at(tab, middle, "height") == "28"

    (counted, too_old) = ("#rating .point:not(.old)", "#rating .point.old")
    expect tab.texts(css("#rating .tick.across")) == ["0", "5", "10", "15"]
    expect percent_at(tab, counted, "cx") == "80" and percent_at(tab, counted, "cy") == "40"
    expect percent_at(tab, too_old, "cx") == "20"
    expect tab.attribute(css(counted), "data-tip") == "Nov 30, 2026: 1.500 m, 12.000 m³/s"
  })
}

test "the flow plot draws the rating, and marks only what's queried" with test_tabs {
  play(() => {
    hana = hydrologist()
    ford = rated_ford(hana)

    // It goes from 0 to 2.5 m, and from 0 to 20 m³/s.
    tab = hana.open_tab("/stations/{ford}")
    expect tab.attribute(css("path.rating"), "d") == "M0.0 92.0L20.0 60.0L80.0 20.0"

    add_all(hana, ford, [gauged(10), gauged(15), gauged(1, age_in_days: 9), gauged(12)])
    accept_newest(hana, ford)
    change_setup(hana, ford, it => it.channel_changed_on = days_ago(5))
    tab.reload()
    queried = "#rating .point.queried"
    expect tab.count(css("#rating .point")) == 4
    expect percent_at(tab, queried, "cx") == "75" and percent_at(tab, queried, "cy") == "40"
    expect tab.attribute(css(queried), "data-tip") == "Mar 1, 2027: 1.500 m, 15.000 m³/s, queried"
    expect tab.attribute(css("#rating .point.old"), "data-tip")
      == "Feb 20, 2027: 1.500 m, 1.000 m³/s, from the old channel"
  })
}

test "measurements from before entries were numbered keep their order, and come before any since" {
  var db = State {}
  station = Station { name: "Ford", river: "Ash", bands: example_bands }
  db.readings.put(("ford", days_ago(0)), Reading { day: days_ago(0), level: 2.5 })
  db.measurements.put(("ford", "c"), Measurement { finding: found(0.3), author_id: "ann" })
  db.measurements.put(("ford", "b"), Measurement { finding: found(0.2), author_id: "ann" })
  expect river_at(db, "ford", station, days_ago(0)).found_instead?.level == 0.3

  tx = saved_state.fake_tx("ann", days_ago(0).start_of_day())
  measurements.enter(edit db, tx, "ford", "a", found(0.1))
  expect river_at(db, "ford", station, days_ago(0)).found_instead?.level == 0.1
}
