import test_tabs { css }
import server/scenarios { anonymous }
import ./account { hydrologist, joined }
import ./main { play }

with scenarios

test "a hydrologist adds a station and renames it, and a technician sees it" with test_tabs {
  play(() => {
    tab = hydrologist().open_tab("/")
    expect tab.is_visible("There are no stations yet.")
    tab.click("Add a station")
    tab.type("Station name", "Ford")
    tab.type("River", "Ash")
    tab.click("Add the station")
    tab.click("Ford")
    tab.type("Station name", "Old Ford")
    tab.click("Save")

    anns = joined("ann").open_tab("/", browser: "phone")
    expect anns.texts(css("tbody td")) == ["Old Ford", "Ash"]
    expect not anns.is_visible("Add a station")
  })
}

test "two stations can't have one name, however it's typed" {
  play(() => {
    hana = hydrologist()
    _ = hana.send(Server.stations.add(Setup { name: "Ford", river: "Ash" }))
    expect hana.send(Server.stations.add(Setup { name: " FORD", river: "Elm" })) fails e
      and e.message == "Another station has that name."
  })
}

test "only a hydrologist sets up a station, and a stranger sees none" {
  play(() => {
    adding = Server.stations.add(Setup { name: "Ford", river: "Ash" })
    expect joined("ann").send(adding) fails e and e.kind is :forbidden
    expect anonymous().send(Server.stations.list()) fails e and e.kind is :signed_out
  })
}
