import test_tabs { css }
import server/scenarios
import ./account { hydrologist, joined }
import ./main { play }
import ./jobs

with scenarios

test "a hydrologist loads the sample once, and it has jobs to claim" with test_tabs {
  play(() => {
    (hana, ann) = (hydrologist(), joined("ann"))
    expect not ann.open_tab("/").is_visible("Load sample stations")
    expect ann.send(Server.sample.load()) fails e and e.kind is :forbidden

    tab = hana.open_tab("/")
    tab.click("Load sample stations")
    tab.click("Load them")
    expect tab.texts(css("#open h3"))[0] == "Alder Bridge"
    expect hana.send(Server.sample.load()) fails e
      and e.message.contains("while there are no stations")
    expect hana.send(Server.jobs.board()).station_count == 7
  })
}
