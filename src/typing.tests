// What someone has typed stays until they save it or cancel it.
import test_tabs { css }
import server/scenarios { wait }
import ./account { hydrologist, joined }
import ./main { days_ago, play }
import ./readings { add_thirty_weirs }
import ./visits { claiming, ford_in_flood }
import ./measurements

with scenarios, test_tabs

test "a sheet of several pages outlasts a reload" {
  play(() => {
    hana = hydrologist()
    add_thirty_weirs(hana)
    tab = hana.open_tab("/readings")
    tab.set_allowed(:dialogs, true)
    tab.type("Level at Weir 10", "0.1")
    tab.click("Next page")
    tab.type("Level at Weir 39", "3.9")
    tab.reload()
    tab.click("Save the readings")
    expect hana.send(Server.readings.sheet(none)).entries.filter_map(it => it.level) == [0.1, 3.9]
  })
}

test "a result that's typed at the river can be saved the next day, with its own date" {
  play(() => {
    (ford, ann) = (ford_in_flood(hydrologist()), joined("ann"))
    address = "/visits/{ann.send(claiming(ford))}"
    at_the_river = ann.open_tab(address)
    at_the_river.type("Level found (m)", "2.4")
    at_the_river.close()
    wait(30h)

    tab = ann.open_tab(address)
    tab.click("Continue here")
    tab.press_in("Level found (m)", "enter")
    expect measurements.newest_at(ann, ford).finding == measurements.found(2.4)
  })
}
