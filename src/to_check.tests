import calls { Seen }
import server/scenarios { TestClient, move_clock }
import ./account { hydrologist, joined }
import ./flow_checks { accept_newest, add_all, enter_result, gauged }
import ./main { days_ago, play }
import ./measurements { newest_at }
import ./stations { add_station, change_setup, rated_ford }

with scenarios

// Returns the list, once the menu's number has agreed with it.
pub fn waiting_for(client: TestClient) -> List<ToCheck> {
  waiting = client.send(Server.to_check.list())
  expect client.send(Server.to_check.count()) == waiting.size
  waiting
}

test "the oldest come first, and then they go by station name" {
  play(() => {
    hana = hydrologist()
    (weir, ford, abbey) = (add_station(hana, "Weir"), rated_ford(hana), add_station(hana, "abbey"))
    add_all(hana, weir, [gauged(none), gauged(none, age_in_days: 20)])
    add_all(hana, ford, [gauged(100), gauged(none, age_in_days: 15), gauged(10, age_in_days: 30)])
    add_all(hana, abbey, [gauged(none)])
    expect waiting_for(hana)
        .map(it => (it.station_name, it.listed.recorded.finding.taken_on, it.last_day))
      == [
        ("Weir", days_ago(20), none),
        ("Ford", days_ago(15), days_ago(1)),
        ("abbey", days_ago(0), none),
        ("Ford", days_ago(0), none),
        ("Weir", days_ago(0), none),
      ]
  })
}

test "a hydrologist is sent everyone's, and a technician their own" {
  play(() => {
    (hana, ann, bo) = (hydrologist(), joined("ann"), joined("bo"))
    ford = rated_ford(hana)
    enter_result(ann, ford, gauged(100))
    add_all(hana, ford, [gauged(none)])
    expect waiting_for(hana).map(it => it.listed.author) == ["ann", "Hydrologist"]
    expect waiting_for(ann).map(it => it.listed.author) == ["ann"] and waiting_for(bo).is_empty()
  })
}

type Reason = retired | struck_out | in_future | too_old | old_channel

test "what couldn't count anyway is left out" {
  play(() => {
    hana = hydrologist()
    ford = rated_ford(hana)
    add_all(hana, ford, [gauged(each(100, none), age_in_days: 40)])
    expect waiting_for(hana).size == 1
    match each(Reason.all) {
      :retired => change_setup(hana, ford, it => it.is_retired = true)
      :struck_out =>
        hana.send(Server.measurements.set_struck_out(Seen.of(newest_at(hana, ford)), true))
      :in_future => move_clock(24h * -41)
      :too_old => change_setup(hana, ford, it => it.months_counted = 1)
      :old_channel => change_setup(hana, ford, it => it.channel_changed_on = days_ago(39))
    }

    // Setting the clock so far back signs her out.
    expect waiting_for(hydrologist()).is_empty()
  })
}
