// Which flows count. Ford's bands meet at 1 m and need two each, and 10 m³/s is expected at 1.5 m.
import test_tabs { BrowserTab, css }
import server/scenarios { TestClient }
import ../share/bands { Level }
import ../share/ratings { Flow }
import ./account { hydrologist, joined }
import ./main { play }
import ./measurements { found, measured_column }
import ./rows { Finding }
import ./stations { rated_ford }
import ./visits { claiming }

with scenarios, test_tabs

pub fn gauged(flow: Flow?, level: Level = 1.5, age_in_days: Int = 0) -> Finding {
  Finding { ..found(level, age_in_days), flow }
}

pub fn add_all(hana: TestClient, station_id: Str, findings: [Finding]) {
  for finding in findings { hana.send(Server.measurements.add(station_id, finding)) }
}

// Returns each measurement's flow, expected flow, difference and what it counts toward, oldest
// first.
pub fn checked_rows(tab: BrowserTab) -> List<Text> {
  tab.texts(css("#measurements tbody td:nth-child(n+3):nth-child(-n+6)"))
    .chunks(4)
    .map(cells => cells.join(" | "))
    .reversed()
}

// Returns what High has, and then Low.
pub fn progress(tab: BrowserTab) -> List<Text> { tab.texts(css("#bands tbody td:nth-child(4)")) }

test "a flow outside the tolerance is queried, and the download has the same figures" {
  play(() => {
    hana = hydrologist()
    ford = rated_ford(hana)
    add_all(hana, ford, [gauged(11), gauged(9), gauged(11.001), gauged(16, 2), gauged(99, 2.001)])
    add_all(hana, ford, [gauged(0, 0.2), gauged(0.001, 0.2)])
    tab = hana.open_tab("/stations/{ford}")
    expect checked_rows(tab) == [
      "11.000 | 10.000 | +10.0% | High",
      "9.000 | 10.000 | −10.0% | High",
      "11.001 | 10.000 | +10.0% | Queried",
      "16.000 | 16.000 | 0.0% | High",
      "99.000 |  |  | High",
      "0.000 | 0.000 |  | Low",
      "0.001 | 0.000 |  | Queried",
    ]
    expect progress(tab) == ["2 of 2, and 2 extra", "1 of 2"]

    tab.click("Download CSV")
    expect tab.downloads()[0].text().replace("\"", "").lines()[1..].reversed() == [
      "2027-03-01,1.500,11.000,High,Hydrologist,,10.000,+10.0%",
      "2027-03-01,1.500,9.000,High,Hydrologist,,10.000,-10.0%",
      "2027-03-01,1.500,11.001,Queried,Hydrologist,,10.000,+10.0%",
      "2027-03-01,2.000,16.000,High,Hydrologist,,16.000,0.0%",
      "2027-03-01,2.001,99.000,High,Hydrologist,,,",
      "2027-03-01,0.200,0.000,Low,Hydrologist,,0.000,",
      "2027-03-01,0.200,0.001,Queried,Hydrologist,,0.000,",
    ]
  })
}

test "a job says how many are queried in its own band, whether or not it's claimed" {
  play(() => {
    (hana, ann) = (hydrologist(), joined("ann"))
    ford = rated_ford(hana)
    add_all(hana, ford, [gauged(100, 0.5), gauged(100, age_in_days: 800)])
    tab = ann.open_tab("/")
    expect tab.is_visible("Claim Ford") and tab.count(css(".queries")) == 0

    add_all(hana, ford, [gauged(100), gauged(1)])
    if each(false, true) { _ = ann.send(claiming(ford)) }
    for address in ["/", "/stations/{ford}"] {
      tab.visit(address)
      expect tab.texts(css(".queries")) == ["2 measurements are queried in High."]
    }
  })
}
