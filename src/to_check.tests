import calls { Seen }
import test_tabs { BrowserTab, css }
import server/scenarios { TestClient, move_clock, wait }
import ./helpers {
  Outing, accept_newest, add_all, add_station, change_newest, change_setup, column, comparison,
  counted_at, days_ago, enter_result, gauged, headings, holder_of, hydrologist, is_warned, joined,
  newest_at, progress, rated_ford, rows_under, set_out, two_band_ford, waiting_for,
}
import ./main { play }
import ./measurements
import ./visits

with scenarios

test "the oldest come first, and then they go by station name" {
  play(() => {
    hana = hydrologist()
    (weir, ford, abbey) = (add_station(hana, "Weir"), rated_ford(hana), add_station(hana, "abbey"))
    add_all(hana, weir, [gauged(none), gauged(none, age_in_days: 20)])
    add_all(hana, ford, [gauged(100), gauged(none, age_in_days: 15), gauged(10, age_in_days: 30)])
    add_all(hana, abbey, [gauged(none)])
    expect waiting_for(hana)
        .map(it => (it.station_name, it.listed.recorded.finding.taken_on, it.last_day))
      == [
        ("Weir", days_ago(20), none),
        ("Ford", days_ago(15), days_ago(1)),
        ("abbey", days_ago(0), none),
        ("Ford", days_ago(0), none),
        ("Weir", days_ago(0), none),
      ]
  })
}

test "a hydrologist is sent everyone's, and a technician their own" {
  play(() => {
    (hana, ann, bo) = (hydrologist(), joined("ann"), joined("bo"))
    ford = rated_ford(hana)
    enter_result(ann, ford, gauged(100))
    add_all(hana, ford, [gauged(none)])
    expect waiting_for(hana).map(it => it.listed.author) == ["ann", "Hydrologist"]
    expect waiting_for(ann).map(it => it.listed.author) == ["ann"] and waiting_for(bo).is_empty()
  })
}

type Reason = retired | struck_out | in_future | too_old | old_channel

test "what couldn't count anyway is left out" {
  play(() => {
    hana = hydrologist()
    ford = rated_ford(hana)
    add_all(hana, ford, [gauged(each(100, none), age_in_days: 40)])
    expect waiting_for(hana).size == 1
    match each(Reason.all) {
      :retired => change_setup(hana, ford, it => it.is_retired = true)
      :struck_out =>
        hana.send(Server.measurements.set_struck_out(Seen.of(newest_at(hana, ford)), true))
      :in_future => move_clock(24h * -41)
      :too_old => change_setup(hana, ford, it => it.months_counted = 1)
      :old_channel => change_setup(hana, ford, it => it.channel_changed_on = days_ago(39))
    }

    // Setting the clock so far back signs her out.
    expect waiting_for(hydrologist()).is_empty()
  })
}

// ## The screen

fn rows_in(tab: BrowserTab) -> List<Text> {
  rows_under(tab, "To check", [
    "Level (m)", "Flow (m³/s)", "Expected", "Difference", "Problem", "By",
  ])
}

fn menu_count(tab: BrowserTab) -> List<Text> { tab.texts(css("nav .count")) }

test "To check and a station's page each have their own columns around the same figures"
    with test_tabs {
  play(() => {
    hana = hydrologist()
    ford = rated_ford(hana)
    add_all(hana, ford, [gauged(100)])
    expect headings(hana.open_tab("/to-check"), "To check").join(", ")
      == "Date, Station, Level (m), Flow (m³/s), Expected, Difference, Problem, By, Changes"
    expect headings(hana.open_tab("/stations/{ford}"), "Measurements").join(", ")
      == "Date, Level (m), Flow (m³/s), Expected, Difference, Counts toward, By, Notes, Changes"
  })
}

test "a flow that's ten times too large is warned of, queried, and corrected from To check"
    with test_tabs {
  play(() => {
    (hana, ann, bo) = (hydrologist(), joined("ann"), joined("bo"))
    ford = rated_ford(hana)
    add_all(hana, ford, [gauged(10)])
    tab = ann.open_tab("/")
    tab.click("Claim Ford")
    tab.click("Enter result for Ford")
    tab.type("Level found (m)", "1.5")
    tab.type("Flow (m³/s)", "100")
    expect comparison(tab).starts_with("The rating expects 10.000 m³/s, and this is +900.0%.")
      and is_warned(tab)
    tab.click("Save the measurement")
    expect holder_of(ann, ford) is none and progress(tab)[0] == "1 of 2"
    tab.click("Jobs")
    expect tab.texts(css("#open .queries")) == ["1 measurement is queried in High."]

    (office, bos) = (hana.open_tab("/to-check"), bo.open_tab("/to-check"))
    tab.click(css("nav a[href='/to-check']"))
    for it in [copy tab, copy office] {
      expect rows_in(it) == ["1.500 | 100.000 | 10.000 | +900.0% | Queried | ann"]
        and menu_count(it) == ["1"]
    }

    expect bos.is_visible("There's nothing to check.") and menu_count(bos).is_empty()
    expect tab.texts(css("main td button")) == ["Correct"]

    tab.click("Correct 1.500 m at Ford on Mar 1, 2027")
    expect is_warned(tab)
    tab.type("Flow (m³/s)", "10")
    tab.click("Save")
    wait(5s)
    for it in [copy tab, office] {
      expect it.is_visible("There's nothing to check.") and menu_count(it).is_empty()
    }

    expect tab.count(css("dialog[open]")) == 0
    tab.visit("/stations/{ford}")
    expect progress(tab)[0] == "2 of 2"
    tab.click("History of 1.500 m on Mar 1, 2027")
    expect tab.texts(css(".change")) == ["Flow from 100.000 m³/s to 10.000 m³/s"]
  })
}

test "a hydrologist accepts a measurement there, or strikes it out" with test_tabs {
  play(() => {
    hana = hydrologist()
    ford = rated_ford(hana)
    add_all(hana, ford, [gauged(none, 1.6), gauged(12)])
    change_newest(hana, ford, it => it.flow = 13)
    tab = hana.open_tab("/to-check")
    expect tab.texts(css("main td button"))
      == ["Correct", "Strike out", "History", "Correct", "Accept", "Strike out"]
    tab.click("History of 1.500 m at Ford on Mar 1, 2027")
    expect tab.texts(css(".change")) == ["Flow from 12.000 m³/s to 13.000 m³/s"]
    tab.click("Close")
    tab.click("Accept 1.500 m at Ford on Mar 1, 2027")
    expect counted_at(hana, ford) == [0, 2] and menu_count(tab) == ["1"]
    tab.click("Strike out 1.600 m at Ford on Mar 1, 2027")
    expect counted_at(hana, ford) == [0, 1] and tab.is_visible("There's nothing to check.")
  })
}

test "a correction that's being typed stays open if its measurement leaves the list"
    with test_tabs {
  play(() => {
    (hana, ann) = (hydrologist(), joined("ann"))
    ford = rated_ford(hana)
    enter_result(ann, ford, gauged(12))
    tab = ann.open_tab("/to-check")
    tab.click("Correct 1.500 m at Ford on Mar 1, 2027")
    tab.type("Flow (m³/s)", "10.2")
    accept_newest(hana, ford)
    wait(5s)
    tab.click("Save")
    expect newest_at(ann, ford).finding == gauged(10.2)
  })
}

// Ann's flow of 12 has been corrected to 13. Returns her To check, with that History open.
fn history_on_to_check(outing: Outing) -> BrowserTab {
  outing.ann.send(Server.visits.record(outing.visit, gauged(12)))
  change_newest(outing.ann, outing.ford, it => it.flow = 13)
  tab = outing.ann.open_tab("/to-check")
  tab.click("History of 1.500 m at Ford on Mar 1, 2027")
  tab
}

const flow_change = "Flow from 12.000 m³/s to 13.000 m³/s"

test "a History stays open if its measurement leaves the list" with test_tabs {
  play(() => {
    outing = set_out()
    tab = history_on_to_check(outing)
    accept_newest(outing.hana, outing.ford)
    wait(5s)
    expect tab.has_text(css("main"), "There's nothing to check.")
    expect tab.texts(css("dialog[open] .change")) == [flow_change]
  })
}

test "a History follows a correction, on To check and on the station's page" with test_tabs {
  play(() => {
    outing = set_out()
    (anns, bos) = (history_on_to_check(outing), outing.bo.open_tab("/stations/{outing.ford}"))
    bos.click("History of 1.500 m on Mar 1, 2027")
    change_newest(outing.hana, outing.ford, it => it.level = 1.4)
    wait(5s)
    for tab in [anns, bos] {
      expect tab.is_visible("It now stands at 1.400 m on Mar 1, 2027.")
      expect tab.texts(css("dialog[open] .change"))
        == ["Level from 1.500 m to 1.400 m", flow_change]
    }
  })
}

test "each table starts in its own order, and both sort the differences as numbers" with test_tabs {
  play(() => {
    Outing { hana, ford, .. } = set_out()
    add_all(hana, ford, [gauged(100), gauged(2), gauged(12)])
    (address, table, unsorted) = each(
      ("/to-check", "To check", "+900.0%, −80.0%, +20.0%"),
      ("/stations/{ford}", "Measurements", "+20.0%, −80.0%, +900.0%"),
    )
    tab = hana.open_tab(address)
    expect column(tab, table, "Difference").join(", ") == unsorted
    tab.click("Difference")
    expect column(tab, table, "Difference") == ["−80.0%", "+20.0%", "+900.0%"]
  })
}

test "a flow's last day is given, before and after it has passed" with test_tabs {
  play(() => {
    (hana, ann) = (hydrologist(), joined("ann"))
    enter_result(ann, rated_ford(hana), gauged(none))
    move_clock(24h * 14)
    tab = ann.open_tab("/to-check")
    expect rows_in(tab) == ["1.500 |  | 10.000 |  | No flow, last day is Mar 15, 2027 | ann"]
    move_clock(24h)
    tab.reload()
    expect rows_in(tab) == ["1.500 |  | 10.000 |  | No flow, last day was Mar 15, 2027 | ann"]
  })
}

test "a station with none of the settings counts every flow, and lists a blank one with no last day"
    with test_tabs {
  play(() => {
    move_clock(24h * -365)
    (ford, ann) = (two_band_ford(hydrologist()), joined("ann"))
    enter_result(ann, ford, gauged(none, age_in_days: 365))
    move_clock(24h * 365)
    hana = hydrologist()
    add_all(hana, ford, [gauged(100)])
    tab = hana.open_tab("/to-check")
    expect counted_at(hana, ford) == [0, 2] and rows_in(tab) == ["1.500 |  |  |  | No flow | ann"]
    change_setup(hana, ford, it => it.days_for_flow = 14)
    expect counted_at(hana, ford) == [0, 1]
    change_setup(hana, ford, it => it.is_retired = true)
    wait(5s)
    expect tab.is_visible("There's nothing to check.")
  })
}

test "an open screen and its menu drop a measurement on the day that it gets too old"
    with test_tabs {
  play(() => {
    hana = hydrologist()
    add_all(hana, rated_ford(hana), [gauged(100, age_in_days: 729)])
    wait(14h + 50m)
    tab = hana.open_tab("/to-check")
    expect menu_count(tab) == ["1"]
    wait(20m)
    expect tab.is_visible("There's nothing to check.") and menu_count(tab).is_empty()
  })
}

test "at 1280 px, a row's Correct, Accept and Strike out share a line, and its table fits"
    with test_tabs {
  play(() => {
    (hana, ann) = (hydrologist(), joined("annabelle-featherstone"))
    ford = rated_ford(hana)
    enter_result(ann, ford, gauged(100))

    // This gives the row a History button too.
    change_newest(ann, ford, it => it.note = "The left bank was weedy, and the meter stuck twice.")
    (address, place) = each(("/to-check", " at Ford"), ("/stations/{ford}", ""))
    tab = hana.open_tab(address)
    tab.resize(1280, 800)
    boxes = ["Correct", "Accept", "Strike out"].map(
      verb => tab.bounding_box("{verb} 1.500 m{place} on Mar 1, 2027")
    )
    expect boxes.all(box => box.y == boxes[0].y)
    expect not tab.overflows_horizontally(css("html, div:has(> table), td"))
  })
}
