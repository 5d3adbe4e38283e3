// Save and measure again. Ford's Low needs 2, its High needs 3, and it expects 10 m³/s at 1.5 m.
import tasks
import server/scenarios { TestClient, kill, start, wait }
import ../share/bands { Band }
import ./account { hydrologist, joined }
import ./flow_checks { add_all, gauged }
import ./main { play }
import ./measurements
import ./rating_lines { example_lines }
import ./readings { read_gauge }
import ./rows { Finding }
import ./stations { Setup, change_setup }
import ./visit_log
import ./visits { Sequel, claiming, counted_at, holder_of }

with scenarios

// The river is at 1.5 m, and Ann has just claimed Ford by `visit`.
data Outing { hana: TestClient, ann: TestClient, bo: TestClient, ford: Text, visit: Text }

fn set_out() -> Outing {
  (hana, ann, bo) = (hydrologist(), joined("ann"), joined("bo"))
  drawn: List<Band> = [
    Band { id: 1, name: "Low", from: none, below: 1, needed: 2 },
    Band { id: 2, name: "High", from: 1, below: none, needed: 3 },
  ]
  setup = Setup { name: "Ford", river: "Ash", bands: drawn, rating_lines: example_lines }
  ford = hana.send(Server.stations.add(setup))
  read_gauge(hana, ford, 1.5)
  visit = ann.send(claiming(ford))
  Outing { hana, ann, bo, ford, visit }
}

// Returns the new visit's id.
pub fn going_on(client: TestClient, visit: Str, finding: Finding) -> Text {
  sequel = client.send(Server.visits.record_and_claim(visit, finding))
  :claimed(next) = sequel else panic("there should be a new claim")
  next
}

// Returns who made each visit, for which band, and how it ended, oldest first.
fn logged(client: TestClient) -> List<Text> {
  client.send(Server.visit_log.latest()).reversed().map(it => {
    outcome = match it.outcome {
      :open => "open"
      :released(_) => "released"
      :measured(level) => "{level}"
    }

    "{it.holder} | {it.band_name} | {outcome}"
  })
}

test "the new visit is for the band of the current reading, whatever was found" {
  play(() => {
    Outing { hana, ann, ford, visit, .. } = set_out()
    has_fallen = each(false, true)
    if has_fallen { read_gauge(hana, ford, 0.8) }
    _ = going_on(ann, visit, gauged(3.5, 0.9))
    expect counted_at(ann, ford) == [1, 0]
    expect logged(ann)
      == ["ann | High | 0.900", if has_fallen { "ann | Low | open" } else { "ann | High | open" }]
  })
}

test "nobody but its holder goes on from a visit, not even the hydrologist" {
  play(() => {
    Outing { hana, ann, bo, ford, visit } = set_out()
    for other in [copy hana, copy bo] {
      expect going_on(other, visit, gauged(10)) fails e
        and e.message == "That's someone else's visit."
    }

    expect logged(ann) == ["ann | High | open"]
    expect ann.send(Server.measurements.at_station(ford)).is_empty()
  })
}

test "a visit that's closed gives no result and no new claim" {
  play(() => {
    Outing { ann, ford, visit, .. } = set_out()
    ann.send(Server.visits.release(visit))
    ann.send(Server.visits.release(ann.send(claiming(ford))))
    expect going_on(ann, visit, gauged(10)) fails e
      and e.message.starts_with("You've claimed Ford since")
    expect counted_at(ann, ford) == [0, 0] and holder_of(ann, ford) is none
  })
}

test "a result that would finish the band but is queried still gives a new claim" {
  play(() => {
    Outing { hana, ann, ford, visit, .. } = set_out()
    add_all(hana, ford, [gauged(10), gauged(10)])
    second = going_on(ann, visit, gauged(100))
    expect ann.send(Server.visits.record_and_claim(second, gauged(10))) is :no_job(:finished(_))
    expect counted_at(ann, ford) == [0, 3] and holder_of(ann, ford) is none
  })
}

test "a rival's claim never gets in between the result and the new claim" {
  play(() => {
    Outing { hana, ann, bo, ford, visit } = set_out()
    simulate(only: [], () => {
      calls_made = [
        bo.new_call(claiming(ford)),
        ann.new_call(Server.visits.record_and_claim(visit, gauged(10))),
        hana.new_call(claiming(ford)),
      ]
      replies = tasks.map_index(3, i => calls_made[i].send())
      expect replies.map(it => it.status()) == [400, 200, 400]
      expect logged(ann) == ["ann | High | 1.500", "ann | High | open"]
    })
  })
}

test "after a release, the result is saved and one of two rivals gets the station" {
  play(() => {
    Outing { hana, ann, bo, ford, visit } = set_out()
    hana.send(Server.visits.release(visit))
    simulate(only: [], () => {
      calls_made = [
        ann.new_call(Server.visits.record_and_claim(visit, gauged(10))),
        bo.new_call(claiming(ford)),
      ]
      replies = tasks.map_index(2, i => calls_made[i].send())
      winner = if replies[1].status() == 200 { "bo" } else { "ann" }
      expect replies[0].status() == 200
      expect logged(ann) == ["ann | High | 1.500", "{winner} | High | open"]
    })
  })
}

test "going on from one visit on two devices at once makes one measurement and one visit" {
  play(() => {
    Outing { ann, visit, .. } = set_out()
    simulate(only: [], () => {
      replies =
        tasks.map_index(2, _ => ann.post_call(Server.visits.record_and_claim(visit, gauged(10))))
      expect replies.map(it => it.status()).sorted() == [200, 400]
      expect logged(ann) == ["ann | High | 1.500", "ann | High | open"]
    })
  })
}
