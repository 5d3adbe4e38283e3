import test_tabs { css }
import server/scenarios
import ./helpers { hydrologist, joined, waiting_for }
import ./main { play }
import ./jobs
import ./surveys

with scenarios

test "a hydrologist loads the sample once, and it has jobs to claim" with test_tabs {
  play(() => {
    (hana, ann) = (hydrologist(), joined("ann"))
    expect not ann.open_tab("/").is_visible("Load sample stations")
    expect ann.send(Server.sample.load()) fails e and e.kind is :forbidden

    tab = hana.open_tab("/")
    tab.click("Load sample stations")
    tab.click("Load them")
    expect tab.texts(css("#open h3"))[0] == "Alder Bridge"
    expect hana.send(Server.sample.load()) fails e
      and e.message.contains("while there are no stations")
    expect hana.send(Server.jobs.board()).station_count == 7
  })
}

test "every sample station has a rating, and one measurement is queried" with test_tabs {
  play(() => {
    hana = hydrologist()
    hana.send(Server.sample.load())
    expect hana.send(Server.surveys.all()).all(it => it.station.rating is not none)
    expect waiting_for(hana).map(it => (it.station_name, it.listed.verdict))
      == [("Alder Bridge", :queried)]
    expect hana.open_tab("/").texts(css(".queries")) == ["1 measurement is queried in Flood."]
  })
}
