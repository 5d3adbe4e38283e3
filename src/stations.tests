import test_tabs { css }
import server/scenarios { TestClient, anonymous }
import ../share/bands { example_bands }
import ../share/ratings { example_rating }
import ./helpers {
  add_station, example_lines, example_setup, hydrologist, joined, rated_ford, two_band_ford,
}
import ./main { play }
import ./surveys

with scenarios

test "a hydrologist adds a station and renames it, and a technician sees it" with test_tabs {
  play(() => {
    tab = hydrologist().open_tab("/stations")
    expect tab.is_visible("There are no stations yet.")
    tab.click("Add a station")
    tab.type("Station name", "Ford")
    tab.type("River", "Ash")
    tab.type("Band 1 below", "0.5")
    tab.type("Band 2 from", "0.5")
    tab.type("Band 2 below", "1.2")
    tab.type("Band 3 from", "1.1")
    tab.click("Add the station")
    expect tab.is_visible("Middle and High overlap. A level can be in only one band.")
    tab.type("Band 3 from", "1.2")
    tab.click("Add the station")
    tab.click("Set up")
    tab.type("Station name", "Old Ford")
    tab.click("Save")

    anns = joined("ann").open_tab("/stations", browser: "phone")
    expect anns.texts(css("tbody td")) == ["Old Ford", "Ash", "", "", "No current reading", "9"]
    expect not anns.is_visible("Add a station")
  })
}

test "two stations can't have one name, however it's typed" {
  play(() => {
    hana = hydrologist()
    _ = hana.send(Server.stations.add(example_setup("Ford")))
    expect hana.send(Server.stations.add(example_setup(" FORD"))) fails e
      and e.message == "Another station has that name."
  })
}

test "only a hydrologist sets up a station, and a stranger sees none" {
  play(() => {
    adding = Server.stations.add(example_setup("Ford"))
    expect joined("ann").send(adding) fails e and e.kind is :forbidden
    expect anonymous().send(Server.surveys.all()) fails e and e.kind is :signed_out
  })
}

test "a new band starts where the last one ends, and an empty one is pointed out" with test_tabs {
  play(() => {
    hana = hydrologist()
    id = hana.send(Server.stations.add(example_setup("Ford")))
    tab = hana.open_tab("/stations/{id}/setup")
    tab.click("Remove band 1")
    tab.type("Band 2 below", "3.5")
    tab.click("Add a band")
    expect tab.value("Band 3 from") == "3.500"
    tab.type("Name of band 3", "Flood")
    tab.type("Band 3 below", "3.5")
    tab.click("Save")
    expect tab.is_visible("This has to be above the lower limit.")
      and tab.is_focused("Band 3 below")
    tab.type("Band 3 below", "")
    tab.click("Save")
    expect hana.send(Server.stations.setup(id)).bands.map(it => it.name)
      == ["Middle", "High", "Flood"]
  })
}

test "one hydrologist's save doesn't undo another's" {
  play(() => {
    (hana, seen) = (hydrologist(), example_setup("Ford"))
    id = hana.send(Server.stations.add(seen))
    _ = hana.send(Server.stations.update(id, Edit.of(seen, Setup { ..seen, months_counted: 6 })))
    expect hana.send(Server.stations.update(id, Edit.of(seen, Setup {
      ..seen,
      river: "Elm",
    }))) fails _

    expect hana.send(Server.stations.setup(id)).months_counted == 6
  })
}

test "bands are put in order, and a station needs some, each with its own name" {
  expect arranged(example_bands.reversed()) == example_bands
  expect arranged([]) fails e and e.message == "A station needs from 1 to 12 bands."
  expect arranged([example_bands[0], Band { ..example_bands[1], name: "low " }]) fails e
    and e.message == "This band is listed twice."
}

test "a station has up to twelve bands" {
  metre_bands = List.filled_by(13, i => Band {
    id: i,
    name: bands.BandName.of("Band {i}") else panic("that's short enough"),
    from: bands.Level.of(bands.Metres.units(i * 1_000)),
    below: bands.Level.of(bands.Metres.units((i + 1) * 1_000)),
    needed: 1,
  })

  expect arranged(metre_bands[..12]).size == 12
  expect arranged(metre_bands) fails e and e.message == "A station needs from 1 to 12 bands."
}

test "whatever bands are typed, they're all kept or the station is refused" (typed: List<Band>) {
  kept = arranged(typed) catch _ { return }
  expect kept.size == typed.size and typed.all(band => kept.has(band))
}

// ## Checks on each flow

test "a hydrologist pastes a rating and clears it, and a technician sees it" with test_tabs {
  play(() => {
    (hana, ann) = (hydrologist(), joined("ann"))
    ford = two_band_ford(hana)
    tab = hana.open_tab("/stations/{ford}/setup")
    expect tab.value("Rating") == "" and tab.value("Tolerance (%)") == "10"
    tab.type("Rating", example_lines)
    tab.type("Tolerance (%)", "15")
    tab.click("Save")

    anns = ann.open_tab("/stations/{ford}")
    anns.click("The rating has 3 points, and a tolerance of 15%.")
    expect anns.texts(css("#checks td")) == ["0.200", "0.000", "1.000", "4.000", "2.000", "16.000"]

    tab.click("Set up")
    expect tab.value("Tolerance (%)") == "15"
    tab.type("Rating", "")
    tab.click("Save")
    expect tab.is_visible("There's no rating, so no flow is queried.")
  })
}

test "a bad rating is refused at its field, and so is a technician's" with test_tabs {
  play(() => {
    (hana, ann) = (hydrologist(), joined("ann"))
    ford = rated_ford(hana)
    tab = hana.open_tab("/stations/{ford}/setup")
    tab.type("River", "Elm")
    tab.type("Rating", "1.000, 4")
    tab.click("Save")
    expect tab.is_visible("A rating has from 2 to 100 lines.") and tab.is_focused("Rating")
    for second in ["1.000, 5", "2.000, 4", "2.000, lots"] {
      tab.type("Rating", "1.000, 4\n{second}")
      tab.click("Save")
      expect tab.has_text(css(".field-error"), "Line 2 ")
    }

    tab.type("Rating", "1.000, 4\n2.000, 5")
    for tolerance in ["0", "51"] {
      tab.type("Tolerance (%)", tolerance)
      tab.click("Save")
      expect tab.is_visible("Choose a whole number from 1 to 50.")
    }

    seen = hana.send(Server.stations.setup(ford))
    change = Edit.of(seen, Setup { ..seen, rating_lines: "1.000, 4\n2.000, 5" })
    expect ann.send(Server.stations.update(ford, change)) fails e and e.kind is :forbidden
    station = ann.send(Server.surveys.one(ford)).station
    expect station.rating == example_rating and station.river == "Ash"
  })
}

test "only a new station's form starts at 14 days for a flow, which can be changed or cleared"
    with test_tabs {
  play(() => {
    hana = hydrologist()
    tab = hana.open_tab("/stations/new")
    expect tab.value("Days allowed for a flow") == "14"
    tab.visit("/stations/{add_station(hana, "Ford")}/setup")
    expect tab.value("Days allowed for a flow") == ""
    for days in ["0", "366"] {
      tab.type("Days allowed for a flow", days)
      tab.click("Save")
      expect tab.is_visible("Choose from 1 to 365 days.")
    }

    tab.type("Days allowed for a flow", "365")
    tab.click("Save")
    expect tab.is_visible("One with no flow counts for 365 days after its date.")
    tab.click("Set up")
    tab.type("Days allowed for a flow", "")
    tab.click("Save")
    expect tab.is_visible("There's no time limit for adding a flow.")
  })
}
