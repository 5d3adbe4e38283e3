import calls { Edit }
import server/access_test { Customer }
import server/request_search
import server/scenarios { anonymous }
import server/two_worlds
import ./account { hydrologist, joined }
import ./main { days_ago, play }
import ./measurements { found, newest_at }
import ./people { invited }
import ./readings { read_gauge }
import ./rows { PlaceName }
import ./visits { claiming, ford_in_flood }
import ./stations { Setup, add_station, example_setup }
import ./surveys
import ./history
import ./sample

// Everyone works on the same rivers, so this is about roles. It finds each export by itself, and
// fails if a technician or someone who has left can use one that isn't meant for them.
test "each route is kept to the people that it's for" with scenarios {
  set_time_limit(5m)
  access_test.run(play_with_a_station, set_up_users, [:shared("/*")])
}

// This plays a scene twice, changing only a secret, and fails if any route then sends an outsider
// something different.
test "only a hydrologist can tell what someone's email address is" with scenarios {
  set_time_limit(5m)
  two_worlds.run(play, worlds => {
    (hana, bo) = (hydrologist(), joined("bo"))
    _ = worlds.secretly_either(
      owner: hana,
      outsiders: [bo, anonymous()],
      () => hana.post_call(Server.people.invite("Ann", "ann@example.com", :technician)),
      () => hana.post_call(Server.people.invite("Ann", "amy@example.com", :technician)),
    )

    // The test can't make up these calls by itself.
    ford = ford_in_flood(hana)
    for outsider in [copy bo, anonymous()] {
      _ = outsider.post_call(claiming(ford))
      _ = outsider.post_call(Server.history.add(ford, "2027-02-01, 0.4"))
      _ = outsider.post_call(Server.readings.save(days_ago(0), Edit.of([], [])))
      _ = outsider.post_call(Server.sample.load())
    }
  })
}

// This sends generated requests as everyone, and fails on a broken rule, a panic or a 500.
test "no request breaks a rule" (seed: request_search.Seed) with scenarios {
  set_time_limit(5m)
  request_search.run(play_with_a_station, seed, set_up_users)
}

// What they may use comes after `except`, so that a route that's added later is refused too.
const not_for_technicians = """
  /_calls/* except /_calls/account/* /_calls/reset/* /_calls/session /_calls/sign_out
  /_calls/surveys/* /_calls/measurements/at_station
  /_calls/measurements/correct /_calls/visits/* /_calls/jobs/board /_calls/visit_log/*
  """

const not_for_leavers = """
  /_calls/* except /_calls/account/join /_calls/account/sign_in /_calls/reset/* /_calls/session
  /_calls/sign_out
  """

fn play_with_a_station(scene: fn()) {
  play(() => {
    _ = add_station(hydrologist(), "Ford")
    scene()
  })
}

// This is called for each of two users, on one server.
fn set_up_users(name: Str) -> Customer {
  (technician, hana) = (joined(name), hydrologist())
  (leaver, leaver_id) = invited("left-{name}", :hydrologist)
  hana.send(Server.people.set_disabled(leaver_id, true))
  old_name = PlaceName.of("Weir of {name}") else panic("that's short enough")
  _ = hana.send(Server.stations.add(Setup { ..example_setup(old_name), is_retired: true }))
  station = copy hana.send(Server.surveys.all())[0].id
  read_gauge(hana, station, 0.3)
  hana.send(Server.measurements.add(station, found(1)))
  seen = newest_at(hana, station)
  _ = hana.send(Server.measurements.correct(station, seen.id, Edit.of(seen.finding, found(2))))
  _ = hana.send(Server.history.add(station, "2027-02-01, 0.4"))
  hana.send(Server.readings.set_time_zone("Europe/London"))
  technician.send(Server.visits.release(technician.send(claiming(station, "Low"))))
  technician.send(Server.visits.record(technician.send(claiming(station, "Low")), found(1.5)))
  Customer {
    people: [copy technician],
    staff: [hana],
    staff_only: ["/_calls/people/*"],
    refused: [(technician, not_for_technicians), (leaver, not_for_leavers)],
  }
}
