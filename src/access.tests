import calls { Edit, Seen }
import server/access_test { Customer }
import server/request_search
import server/scenarios { TestClient, anonymous }
import server/two_worlds
import ./helpers {
  accept_newest, add_all, add_station, change_setup, claiming, days_ago, example_lines,
  example_setup, ford_in_flood, found, gauged, going_on, hydrologist, invited, joined, newest_at,
  read_gauge, seeing_newest,
}
import ./main { play }
import ./measurements
import ./people
import ./readings
import ./rows { PlaceName }
import ./visits
import ./stations { Setup }
import ./surveys
import ./history
import ./sample

// Everyone works on the same rivers, so this is about roles. It finds each export by itself, and
// fails if a technician or someone who has left can use one that isn't meant for them.
test "each route is kept to the people that it's for" with scenarios {
  set_time_limit(5m)
  access_test.run(play_with_a_station, set_up_users, [:shared("/*")])
}

// This plays a scene twice, changing only a secret, and fails if any route then sends an outsider
// something different.
test "only a hydrologist can tell what someone's email address is" with scenarios {
  set_time_limit(5m)
  two_worlds.run(play, worlds => {
    (hana, bo) = (hydrologist(), joined("bo"))
    _ = worlds.secretly_either(
      owner: hana,
      outsiders: [bo, anonymous()],
      () => hana.post_call(Server.people.invite("Ann", "ann@example.com", :technician)),
      () => hana.post_call(Server.people.invite("Ann", "amy@example.com", :technician)),
    )

    // The test can't make up these calls by itself.
    ford = ford_in_flood(hana)
    for outsider in [copy bo, anonymous()] {
      _ = outsider.post_call(claiming(ford))
      _ = outsider.post_call(Server.history.add(ford, "2027-02-01, 0.4"))
      _ = outsider.post_call(Server.readings.save(days_ago(0), Edit.of([], [])))
      _ = outsider.post_call(Server.sample.load())
    }
  })
}

// This sends generated requests as everyone, and fails on a broken rule, a panic or a 500.
test "no request breaks a rule" (seed: request_search.Seed) with scenarios {
  set_time_limit(5m)
  request_search.run(play_with_a_station, seed, set_up_users, except: out_of_reach)
}

// The search can't get these to save. Joining is closed, the sample needs an app with no stations,
// a paste needs a new date in its text, and the last two need an invitation that's still open.
const out_of_reach: [Str] = [
  "POST /_calls/account/join",
  "POST /_calls/sample/load",
  "POST /_calls/history/add",
  "POST /_calls/reset/set_password",
  "POST /_calls/people/withdraw",
]

// What they may use comes after `except`, so that a route that's added later is refused too.
const not_for_technicians = """
  /_calls/* except /_calls/account/* /_calls/reset/* /_calls/session /_calls/sign_out
  /_calls/surveys/* /_calls/jobs/board /_calls/visits/* /_calls/visit_log/* /_calls/to_check/*
  /_calls/measurements/at_station /_calls/measurements/correct /_calls/measurements/history
  """

const not_for_leavers = """
  /_calls/* except /_calls/account/join /_calls/account/sign_in /_calls/reset/* /_calls/session
  /_calls/sign_out
  """

fn play_with_a_station(scene: fn()) {
  play(() => {
    _ = add_station(hydrologist(), "Ford")
    scene()
  })
}

// This is called for each of two users, on one server.
fn set_up_users(name: Str) -> Customer {
  (technician, hana) = (joined(name), hydrologist())
  (leaver, leaver_id) = invited("left-{name}", :hydrologist)
  _ = hana.send(Server.people.set_disabled(leaver_id, true))
  add_retired_station(hana, name)
  work_at_the_ford(hana, technician)
  Customer {
    people: [copy technician],
    staff: [hana],
    staff_only: ["/_calls/people/*"],
    refused: [(technician, not_for_technicians), (leaver, not_for_leavers)],
  }
}

// The tests copy these calls, and those below. Both users' sheets have to be the same size, which
// is why this station is retired.
fn add_retired_station(hana: TestClient, name: Str) {
  setup = example_setup(PlaceName.of("Weir of {name}") else panic("that's short enough"))
  id = hana.send(Server.stations.add(setup))
  _ = hana.send(Server.stations.update(id, Edit.of(setup, Setup { ..setup, is_retired: true })))
}

fn work_at_the_ford(hana: TestClient, technician: TestClient) {
  ford = copy hana.send(Server.surveys.all())[0].id
  for zone in ["Europe/London", "Europe/Dublin"] { hana.send(Server.readings.set_time_zone(zone)) }
  read_gauge(hana, ford, 0.3)
  _ = hana.send(Server.history.add(ford, "2027-02-01, 0.4"))

  hana.send(Server.measurements.add(ford, found(1)))
  seen = newest_at(hana, ford)
  _ = hana.send(Server.measurements.correct(ford, seen.id, Edit.of(seen.finding, found(2))))
  hana.send(Server.measurements.set_struck_out(Seen.of(newest_at(hana, ford)), true))

  technician.send(Server.visits.release(technician.send(claiming(ford, "Low"))))
  last = going_on(technician, technician.send(claiming(ford, "Low")), found(1.5))
  technician.send(Server.visits.record(last, found(1.5)))

  // This leaves one measurement queried, and another accepted.
  change_setup(hana, ford, it => it = Setup {
    ..it,
    rating_lines: example_lines,
    days_for_flow: 14,
    channel_changed_on: days_ago(30),
  })

  add_all(hana, ford, [gauged(12)])
  accept_newest(hana, ford)
  hana.send(Server.measurements.withdraw_acceptance(seeing_newest(hana, ford)))
  add_all(hana, ford, [gauged(13)])
  accept_newest(hana, ford)
}
